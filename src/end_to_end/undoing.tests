// What an undo does to the catalog, to conditions and to traces.
import server/scenarios { CommandResult }
import /src/main { output_of, refused, run_script }

with scenarios

test "an undo restores the text, keeps corrections and spares late records" {
  text = """
    nodes ann bo
    ann: enter cat title="Siamese cat"
    ann: enter flag title="Flag of Thailand"
    ann: enter map title="Map of Siam"
    ann: bulk replace Siam with Thailand in title
    ann: correct ann/map title="Map of Thailand, 1950"
    edits ann ann#4
    ann: undo ann#4
    bo: enter bowl title="Siamese bowl"
    wait 20
    show
    trace bo ann/cat
    edits bo ann#4
    """
  expect output_of(text) == """
    edits at ann
    ann#4  bulk replace "Siam" with "Thailand" in title
             undoing it would change 1 record
    record   now                if undone
    ann/cat  "Thailandese cat"  "Siamese cat"

    catalog at ann, bo (7 operations)
    record    title
    ann/cat   Siamese cat
    ann/flag  Flag of Thailand
    ann/map   Map of Thailand, 1950
    bo/bowl   Siamese bowl

    trace at bo
    ann/cat title = "Siamese cat"
      * ann#1  entered "Siamese cat"
        ann#4  bulk replace "Siam" with "Thailand" in title
                 undone by ann#6

    edits at bo
    ann#4  bulk replace "Siam" with "Thailand" in title
             undone by ann#6
    """
}

test "a condition counts an undone edit unless its author had seen the undo" {
  text = """
    nodes ann bo
    ann: enter vase place=Bombay
    ann: bulk set place=Mumbai where place=Bombay
    wait 20
    bo: bulk set coast=west where place=Mumbai
    ann: undo ann#2
    ann: bulk set room=1 where place=Mumbai
    ann: bulk set shelf=2 where place=Bombay
    wait 20
    show
    trace bo ann/vase room
    edits bo
    """
  expect output_of(text) == """
    catalog at ann, bo (6 operations)
    record    place   coast  shelf
    ann/vase  Bombay  west   2

    trace at bo
    ann/vase room = ""
      * ann#1  entered ""
        ann#4  bulk set room="1" where place="Mumbai"
                 no match: place was "Bombay"

    edits at bo
    ann#2  bulk set place="Mumbai" where place="Bombay"
             undone by ann#3
    bo#1   bulk set coast="west" where place="Mumbai"
             undoing it would change 1 record
    ann#4  bulk set room="1" where place="Mumbai"
             undoing it would change 0 records
    ann#5  bulk set shelf="2" where place="Bombay"
             undoing it would change 1 record
    """
}

test "concurrent undos act as one, and later edits change the text that they now find" {
  text = """
    nodes ann bo
    ann: enter map title="Siam and Ceylon"
    ann: bulk replace Siam with Thailand in title
    ann: bulk replace Ceylon with "Sri Lanka" in title where title~Thailand
    ann: bulk replace Thailand with THAILAND in title
    wait 20
    edits bo ann#2
    bo: undo ann#2
    crash bo
    restart bo
    ann: undo ann#2
    wait 20
    trace ann
    """
  expect output_of(text) == """
    edits at bo
    ann#2  bulk replace "Siam" with "Thailand" in title
             undoing it would change 1 record
    record   now                       if undone
    ann/map  "THAILAND and Sri Lanka"  "Siam and Sri Lanka"

    trace at ann
    ann/map title = "Siam and Sri Lanka"
        ann#1  entered "Siam and Ceylon"
        ann#2  bulk replace "Siam" with "Thailand" in title
                 undone by ann#5
      * ann#3  bulk replace "Ceylon" with "Sri Lanka" in title where title~"Thailand"
                 gave "Siam and Sri Lanka"
        ann#4  bulk replace "Thailand" with "THAILAND" in title
                 no match: title was "Siam and Sri Lanka"
    """
}

test "an undone edit's field is gone but stays known, and the edit can be made again" {
  text = """
    nodes ann
    ann: enter vase place=Goa
    ann: bulk set status=lost
    ann: undo ann#2
    show
    ann: bulk set room=store where status=
    ann: bulk set status=lost
    show
    trace ann ann/vase status
    ann: undo ann#2
    """
  printed = """
    catalog at ann (3 operations)
    record    place
    ann/vase  Goa

    catalog at ann (5 operations)
    record    place  room   status
    ann/vase  Goa    store  lost

    trace at ann
    ann/vase status = "lost"
        ann#1  entered ""
        ann#2  bulk set status="lost"
                 undone by ann#3
      * ann#5  bulk set status="lost"
                 gave "lost"
    """
  expect run_script(text)
    == CommandResult { ..refused("line 10: ann#2 is already undone"), stdout: "{printed}\n\n" }
}
