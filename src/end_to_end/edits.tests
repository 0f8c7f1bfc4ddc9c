// The counts and lists that `edits` prints.
import server/scenarios
import /src/main { output_of }

with scenarios

test "edits counts a record just if that one edit decides its text" {
  text = """
    nodes ann bo
    edits ann
    ann: enter vase place=Bombay
    ann: enter jar place=Bombay
    wait 20
    ann: bulk set place=Mumbai where place=Bombay
    bo: bulk set place=Mumbai where place=Bombay
    bo: enter coin*2 place=Bombay
    bo: correct ann/jar place=Poona
    wait 20
    edits ann bo#1
    ann: undo bo#1
    edits ann ann#3
    edits bo
    """
  expect output_of(text) == """
    edits at ann
    no bulk edits

    edits at ann
    bo#1  bulk set place="Mumbai" where place="Bombay"
            undoing it would change 0 records

    edits at ann
    ann#3  bulk set place="Mumbai" where place="Bombay"
             undoing it would change 3 records
    record     now       if undone
    ann/vase   "Mumbai"  "Bombay"
    bo/coin-1  "Mumbai"  "Bombay"
    bo/coin-2  "Mumbai"  "Bombay"

    edits at bo
    ann#3  bulk set place="Mumbai" where place="Bombay"
             undoing it would change 2 records
    bo#1   bulk set place="Mumbai" where place="Bombay"
             undoing it would change 0 records
    """
}

test "edits leaves out a record that would only lose a blank field" {
  expect output_of("nodes a\na: enter x\na: bulk set t=\nedits {each("a", "a a#2")}")
    .ends_with("undoing it would change 0 records")
}

test "edits counts and lists replacements that overlap, or make up for one another" {
  text = """
    nodes ann
    ann: enter rug title="Siam mat"
    ann: enter odd title=Siamat
    ann: enter tea title=Ceylon
    ann: bulk replace Siam with Thailand in title
    ann: bulk replace mat with rug in title
    ann: bulk replace Ceylon with Lanka in title
    ann: bulk replace Lanka with Ceylon in title
    edits ann
    edits ann ann#4
    edits ann ann#6
    """
  expect output_of(text) == """
    edits at ann
    ann#4  bulk replace "Siam" with "Thailand" in title
             undoing it would change 2 records
    ann#5  bulk replace "mat" with "rug" in title
             undoing it would change 1 record
    ann#6  bulk replace "Ceylon" with "Lanka" in title
             undoing it would change 0 records
    ann#7  bulk replace "Lanka" with "Ceylon" in title
             undoing it would change 1 record

    edits at ann
    ann#4  bulk replace "Siam" with "Thailand" in title
             undoing it would change 2 records
    record   now             if undone
    ann/rug  "Thailand rug"  "Siam rug"
    ann/odd  "Thailandat"    "Siarug"

    edits at ann
    ann#6  bulk replace "Ceylon" with "Lanka" in title
             undoing it would change 0 records
    """
}

test "edits counts such replacements in a long text too" {
  title = "A long account of a voyage to Siam and back by way of Ceylon, with notes on the "
    + "weaving of a mat, the price of pepper, the state of each harbor, the health of the "
    + "crew, the weather on every day at sea, and the goods that were bought and sold along"
    + " the way"
  text = """
    nodes ann
    ann: enter rug title="Siam mat"
    ann: enter odd title=Siamat
    ann: enter tea title=Ceylon
    ann: enter log "title={title}"
    ann: bulk replace Siam with Thailand in title
    ann: bulk replace mat with rug in title
    ann: bulk replace Ceylon with Lanka in title
    ann: bulk replace Lanka with Ceylon in title
    edits ann
    """
  expect output_of(text) == """
    edits at ann
    ann#5  bulk replace "Siam" with "Thailand" in title
             undoing it would change 3 records
    ann#6  bulk replace "mat" with "rug" in title
             undoing it would change 2 records
    ann#7  bulk replace "Ceylon" with "Lanka" in title
             undoing it would change 0 records
    ann#8  bulk replace "Lanka" with "Ceylon" in title
             undoing it would change 2 records
    """
}
