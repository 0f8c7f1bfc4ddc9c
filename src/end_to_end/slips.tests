// Misspelled lines, which stop the script before anything runs. script.tests tries each rule
// further.
import server/scenarios { run_command }
import /src/main { output_of, printed_by, refused, run_script, with_tool }

with scenarios

// Expects the line to stop a script before its earlier lines print anything.
fn expect_misspelled(line: Str, message: Str) {
  text = """
    nodes ann
    ann: enter vase "place=Hsi'an" lot=1
    ann: enter jar place=Goa lot=2
    show
    {line}
    show
    """
  expect run_script(text) == refused("line 5: {message}")
}

test "a condition with != stops the script before anything runs" {
  text = """
    nodes ann
    ann: enter vase place=Goa status=ok
    show
    ann: bulk set status=placed where place!=
    show
    """
  expect run_script(text)
    == refused("line 4: expected a name with no !, < or >, but found 'place!='")
}

test "a misspelled undo stops the script before anything runs" {
  text = """
    nodes ann
    ann: bulk set place=Mumbai where place=Bombay
    show
    ann: undo ann#0
    """
  expect run_script(text)
    == refused("line 4: expected a node's name, # and a number from 1, but found 'ann#0'")
}

test "apostrophes don't swallow a condition" {
  expect_misspelled(
    "ann: bulk set place=Xi'an where place=Hsi'an",
    "a quote opens inside the word place=Xi'an: quote the whole text, or put a backslash before the quote",
  )
}

test "a # doesn't swallow a condition" {
  expect_misspelled(
    "ann: bulk set lot=No #5 where place=Goa",
    "this line can't end in a comment: quote the text that has the #, or give the comment its own line",
  )
}

test "no-break spaces don't swallow a condition" {
  expect_misspelled(
    "ann: bulk set note=x\u{a0}where\u{a0}place=Goa",
    "U+00A0 isn't a plain space: type one in its place, or quote the text that has it",
  )
}

test "a test with two signs is misspelled" {
  (start, word) =
    each(("", "place==Goa"), ("", "place~=Go"), ("", "place=~Go"), ("lot=2 and ", "place==Goa"))
  expect_misspelled(
    "ann: bulk set lot=3 where {start}{word}",
    "the test {word} has two signs: keep just one = or ~, or quote the text",
  )
}

test "a test in curly quotes is misspelled" {
  expect_misspelled(
    "ann: bulk set lot=3 where place=“Goa”",
    `“ is a curly quote: type a straight " in its place, or quote the text that has it`,
  )
}

test "what's quoted, escaped or in a permitted comment is no slip" {
  text = """
    nodes ann # Ann's “own”\u{a0}node
    # It's a comment.
    ann: enter vase "place=Hsi'an" date=~1900 lot=#4
    ann: enter jar place=Hsi\\'an date=1850 lot='12" jar'
    ann: enter cup place=Xi’an date=1900 lot="“A”\u{a0}set"
    ann: bulk set place="Xi'an" where place="Hsi'an"
    ann: bulk set lot="No #5" where date="~1900"
    ann: bulk replace '12"' with "12 inch" in lot
    show # all of them
    """
  expect output_of(text) == """
    catalog at ann (6 operations)
    record    place  date   lot
    ann/vase  Xi'an  ~1900  No #5
    ann/jar   Xi'an  1850   12 inch jar
    ann/cup   Xi’an  1900   “A”\u{a0}set
    """
}

test "a file's lines may end in CR LF, and a backslash is dropped unless it's quoted" {
  text = """
    nodes ann
    ann: enter vase title=$'Ann\\'s\\tvase' path=C:\\scans cost=$5
    ann: enter jar title=Jar path='C:\\scans'
    show
    trace ann ann/jar path
    """
  file = "{text}\n".replace("\n", "\r\n")
  with_tool(files: [("museum.txt", file)], () => {
    expect printed_by(run_command("--seed 7 museum.txt")) == """
      catalog at ann (2 operations)
      record    title       path      cost
      ann/vase  Ann's\u{FFFD}vase  C:scans   $5
      ann/jar   Jar         C:\\scans

      trace at ann
      ann/jar path = "C:\\\\scans"
        * ann#2  entered "C:\\\\scans"
      """
  })
}

test "two signs outside a test, a text that's a keyword and a comment on an undo are no slips" {
  text = """
    nodes ann
    ann: enter vase note=where date=~1900 place=Goa
    ann: enter jar note=where date=1900 place=Goa
    ann: bulk replace where with a==b in note where place=Goa and date="~1900"
    ann: bulk set date==1900 where note=where
    ann: undo ann#4 # It was a slip.
    show
    edits ann
    """
  expect output_of(text) == """
    catalog at ann (5 operations)
    record    note   date   place
    ann/vase  a==b   ~1900  Goa
    ann/jar   where  1900   Goa

    edits at ann
    ann#3  bulk replace "where" with "a==b" in note where place="Goa" and date="~1900"
             undoing it would change 1 record
    ann#4  bulk set date="=1900" where note="where"
             undone by ann#5
    """
}
