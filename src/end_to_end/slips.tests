// Misspelled lines, which stop the script before anything runs. script.tests tries each rule
// further.
import server/scenarios
import /src/main { output_of, refused, run_script }

with scenarios

// Expects the line to stop a script before its earlier lines print anything.
fn expect_misspelled(line: Str, message: Str) {
  text = """
    nodes ann
    ann: enter vase "place=Hsi'an" lot=1
    ann: enter jar place=Goa lot=2
    show
    {line}
    show
    """
  expect run_script(text) == refused("line 5: {message}")
}

test "a condition with != stops the script before anything runs" {
  text = """
    nodes ann
    ann: enter vase place=Goa status=ok
    show
    ann: bulk set status=placed where place!=
    show
    """
  expect run_script(text)
    == refused("line 4: expected a name with no !, < or >, but found 'place!='")
}

test "a misspelled undo stops the script before anything runs" {
  text = """
    nodes ann
    ann: bulk set place=Mumbai where place=Bombay
    show
    ann: undo ann#0
    """
  expect run_script(text)
    == refused("line 4: expected a node's name, # and a number from 1, but found 'ann#0'")
}

test "apostrophes don't swallow a condition" {
  expect_misspelled(
    "ann: bulk set place=Xi'an where place=Hsi'an",
    "a quote opens inside the word place=Xi'an: quote the whole text, or put a backslash before the quote",
  )
}

test "a # doesn't swallow a condition" {
  expect_misspelled(
    "ann: bulk set lot=No #5 where place=Goa",
    "this line can't end in a comment: quote the text that has the #, or give the comment its own line",
  )
}

test "no-break spaces don't swallow a condition" {
  expect_misspelled(
    "ann: bulk set note=x\u{a0}where\u{a0}place=Goa",
    "U+00A0 isn't a plain space: type one in its place, or quote the text that has it",
  )
}

test "a test with two signs is misspelled" {
  (start, word) =
    each(("", "place==Goa"), ("", "place~=Go"), ("", "place=~Go"), ("lot=2 and ", "place==Goa"))
  expect_misspelled(
    "ann: bulk set lot=3 where {start}{word}",
    "the test {word} has two signs: keep just one = or ~, or quote the text",
  )
}

test "a test in curly quotes is misspelled" {
  expect_misspelled(
    "ann: bulk set lot=3 where place=“Goa”",
    `“ is a curly quote: type a straight " in its place, or quote the text that has it`,
  )
}

test "what's quoted, escaped or in a permitted comment is no slip" {
  text = """
    nodes ann # Ann's “own”\u{a0}node
    # It's a comment.
    ann: enter vase "place=Hsi'an" date=~1900 lot=#4
    ann: enter jar place=Hsi\\'an date=1850 lot='12" jar'
    ann: enter cup place=Xi’an date=1900 lot="“A”\u{a0}set"
    ann: bulk set place="Xi'an" where place="Hsi'an"
    ann: bulk set lot="No #5" where date="~1900"
    ann: bulk replace '12"' with "12 inch" in lot
    show # all of them
    """
  expect output_of(text) == """
    catalog at ann (6 operations)
    record    place  date   lot
    ann/vase  Xi'an  ~1900  No #5
    ann/jar   Xi'an  1850   12 inch jar
    ann/cup   Xi’an  1900   “A”\u{a0}set
    """
}
