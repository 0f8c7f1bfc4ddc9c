// What `trace` prints: its rows, its reasons and its star.
import server/scenarios
import /src/main { museum, output_of }

with scenarios

test "a trace says why each bulk edit did or didn't reach a field" {
  traces = "trace cy bo/coin-2\ntrace cy ann/jar\ntrace ann cy/map place"
  expect output_of("{museum}\n{traces}") == """
    trace at cy
    bo/coin-2 place = "Mumbai"
        bo#2   entered "Bombay"
      * ann#3  bulk set place="Mumbai" where place="Bombay"
                 gave "Mumbai", though ann hadn't seen this record

    trace at cy
    ann/jar place = "Poona"
        ann#2  entered "Bombay"
        ann#3  bulk set place="Mumbai" where place="Bombay"
                 skipped: the concurrent hand correction bo#3 wins
      * bo#3   corrected by hand to "Poona"

    trace at ann
    cy/map place = "Bombay"
      * cy#1   entered "Bombay"
        ann#3  bulk set place="Mumbai" where place="Bombay"
                 skipped: cy had seen it before entering this record
    """
}

test "a trace covers every field, with rival corrections and edits that don't match" {
  text = """
    nodes a b
    a: enter x t='say "hi"'
    settle
    a: correct a/x u=1
    b: correct a/x u=2
    a: bulk replace hi with bye in t
    a: bulk replace hi with ho in t
    a: bulk set v=3 where t~bye and u=1
    settle
    trace b
    trace b a/x v
    """
  expect output_of(text) == """
    trace at b
    a/x t = "say \\"bye\\""
        a#1  entered "say \\"hi\\""
      * a#3  bulk replace "hi" with "bye" in t
               gave "say \\"bye\\""
        a#4  bulk replace "hi" with "ho" in t
               no match: t was "say \\"bye\\""
    a/x u = "2"
        a#1  entered ""
        a#2  corrected by hand to "1"
      * b#1  corrected by hand to "2", over the concurrent a#2

    trace at b
    a/x v = ""
      * a#1  entered ""
        a#5  bulk set v="3" where t~"bye" and u="1"
               no match: u was "2"
    """
}

test "a trace only says that a correction wins if it has the star" {
  text = """
    nodes ann bo
    ann: enter vase place=Goa
    ann: enter jar place=Bombay
    wait 20
    ann: correct ann/vase place=Poona
    ann: correct ann/jar place=Surat
    bo: correct ann/vase place=Bombay
    bo: bulk set place=Mumbai where place=Bombay
    wait 20
    trace ann
    """
  expect output_of(text) == """
    trace at ann
    ann/vase place = "Bombay"
        ann#1  entered "Goa"
        ann#3  corrected by hand to "Poona"
      * bo#1   corrected by hand to "Bombay", over the concurrent ann#3
        bo#2   bulk set place="Mumbai" where place="Bombay"
                 skipped: the concurrent hand correction ann#3 stopped it
    ann/jar place = "Surat"
        ann#2  entered "Bombay"
      * ann#4  corrected by hand to "Surat"
        bo#2   bulk set place="Mumbai" where place="Bombay"
                 skipped: the concurrent hand correction ann#4 wins
    """
}

test "a correction no longer wins once someone has seen it and changed the field" {
  text = """
    nodes a b
    a: enter x t=1
    settle
    a: correct a/x t=2
    b: bulk set t=3
    settle
    """
  (later, verdict) =
    each(("", "wins"), ("a: correct a/x t=2", "stopped it"), ("a: bulk set t=4", "stopped it"))
  expect output_of("{text}\n{later}\ntrace a").contains("correction a#2 {verdict}")
}

test "a replacement that leaves the text alone doesn't get the star" {
  text = """
    nodes a b
    a: enter x place="New York"
    b: bulk replace York with "New York" in place
    settle
    trace a
    """
  expect output_of(text) == """
    trace at a
    a/x place = "New York"
      * a#1  entered "New York"
        b#1  bulk replace "York" with "New York" in place
               no match: place was "New York"
    """
}
