// The counts and lists that `edits` prints.
import server/scenarios
import /src/main { output_of }

with scenarios

test "edits counts a record just if that one edit decides its text" {
  text = """
    nodes ann bo
    edits ann
    ann: enter vase place=Bombay
    ann: enter jar place=Bombay
    wait 20
    ann: bulk set place=Mumbai where place=Bombay
    bo: bulk set place=Mumbai where place=Bombay
    bo: enter coin*2 place=Bombay
    bo: correct ann/jar place=Poona
    wait 20
    edits ann bo#1
    ann: undo bo#1
    edits ann ann#3
    edits bo
    """
  expect output_of(text) == """
    edits at ann
    no bulk edits

    edits at ann
    bo#1  bulk set place="Mumbai" where place="Bombay"
            undoing it would change 0 records

    edits at ann
    ann#3  bulk set place="Mumbai" where place="Bombay"
             undoing it would change 3 records
    record     now       if undone
    ann/vase   "Mumbai"  "Bombay"
    bo/coin-1  "Mumbai"  "Bombay"
    bo/coin-2  "Mumbai"  "Bombay"

    edits at bo
    ann#3  bulk set place="Mumbai" where place="Bombay"
             undoing it would change 2 records
    bo#1   bulk set place="Mumbai" where place="Bombay"
             undoing it would change 0 records
    """
}

test "edits leaves out a record that would only lose a blank field" {
  expect output_of("nodes a\na: enter x\na: bulk set t=\nedits {each("a", "a a#2")}")
    .ends_with("undoing it would change 0 records")
}
