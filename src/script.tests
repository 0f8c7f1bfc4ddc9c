import unicode { nfc }
import ./samples { texts_of }

fn command(line: Str) -> Command { parse("nodes ann bo\n{line}").steps[0].command }

fn mistake(text: Str) -> Text {
  _ = parse(text) catch e { return "{e.line_number}: {e.message}" }
  "none"
}

test "comments and blank lines are skipped, but counted" {
  expect parse("# A museum\nnodes ann bo\r\n\nsettle  # Wait.\n")
    == Script { nodes: ["ann", "bo"], steps: [Step { line_number: 4, command: :settle }] }
}

test "entries and corrections" {
  entry = Entry { label: "vase", fields: [FieldText { field: "title", text: "A = B #2" }] }
  expect command(`bo: enter vase title="A = B #2"`) == :perform(1, :enter(entry))
  expect command(`bo: enter vase*50 title='A = B #2'`) == :enter_many(1, entry, 50)

  record = RecordName { author: 1, label: "vase" }
  expect command("ann: correct bo/vase place=")
    == :perform(0, :correct(Correction { record, field: "place", text: "" }))
}

test "bulk edits" {
  expect command("ann: bulk set place=Goa")
    == :perform(0, :bulk(BulkEdit { condition: [], field: "place", change: :set("Goa") }))

  condition: List<Test> = [
    Test { field: "a", comparison: :equals, text: "x~y" },
    Test { field: "b", comparison: :contains, text: "x=y" },
  ]
  expect command("ann: bulk replace with with where in note where a=x~y and b~x=y")
    == :perform(0, :bulk(BulkEdit { condition, field: "note", change: :replace("with", "where") }))
}

test "an operation's name is cut at its last #" {
  expect command("ann: undo bo#3") == :perform(0, :undo(OperationName { author: 1, number: 3 }))
  expect parse("nodes a a#1\na: undo a#1#05000000000").steps[0].command
    == :perform(0, :undo(OperationName { author: 1, number: 5_000_000_000 }))
}

test "any other name for an operation is misspelled" {
  word = each("", "a", "1", "a#", "#1", "b#1", "a#0", "a#-1", "a#+1", "a#1x", "a#1#1", "a/x")
  expect mistake("nodes a\n{each("a: undo", "edits a")} '{word}'")
    == "2: expected a node's name, # and a number from 1, but found '{word}'"
}

test command {
  "faults loss=30 delay=4 crash=5" => :faults(NetworkFaults { loss: 30, duplicate: 0, delay: 4 }, 5)
  "faults duplicate=99"            => :faults(NetworkFaults { loss: 0, duplicate: 99, delay: 0 }, 0)
  "offline bo ann"                 => :offline([1, 0])
  "partition bo ann"               => :partition([1, 0])
  "online bo"                      => :online([1])
  "crash bo"                       => :crash(1)
  "crash bo after 3"               => :crash_after(1, 3)
  "restart bo"                     => :restart(1)
  "wait 7"                         => :wait(7)
  "show"                           => :show(none)
  "show bo"                        => :show(1)
  "trace bo"                       => :trace(:full, 1, none, none)
  "why bo"                         => :trace(:short, 1, none, none)
  "edits bo"                       => :edits(1, none)
  "edits bo ann#4"                 => :edits(1, OperationName { author: 0, number: 4 })
  "trace bo ann/jar place"         => :trace(:full, 1, some(RecordName { author: 0, label: "jar" }), some("place"))
  "why bo ann/jar place"           => :trace(:short, 1, some(RecordName { author: 0, label: "jar" }), some("place"))
}

test mistake {
  "settle"                                    => "1: expected the script to begin with: nodes NAME..."
  "nodes a a"                                 => "1: two nodes are called a"
  "nodes a/b"                                 => "1: expected a name with no spaces or =~/:*, but found 'a/b'"
  "nodes a\nb: enter x"                       => "2: no node is called 'b'"
  "nodes a\na: enter x t='y"                  => "2: a quote or a backslash is left open"
  "nodes a\na: enter x t=Blue vase"           => "2: expected NAME=VALUE, but found 'vase'"
  "nodes a\na: enter x t=y t=z"               => "2: t is given twice"
  "nodes a\na: correct x t=y"                 => "2: expected NODE/LABEL, but found 'x'"
  "nodes a\na: bulk replace '' with y in t"   => "2: expected some text to replace"
  "nodes a\na: bulk set t=y where"            => "2: expected the line to end, or: where TEST"
  "nodes a\na: bulk set t=y where t=x or t=z" => "2: expected the line to end, or: and TEST"
  "nodes a\na: bulk set t=y where t"          => "2: expected FIELD=TEXT or FIELD~TEXT, but found 't'"
  "nodes a\nfaults loss=100"                  => "2: expected a percentage from 0 to 99, but found '100'"
  "nodes a\nfaults fire=1"                    => "2: expected loss, duplicate, delay or crash, but found 'fire'"
  "nodes a\nwait -1"                          => "2: expected a number from 0 to 4294967295, but found '-1'"
  "nodes a\ncrash a now"                      => "2: expected crash NODE [after WRITES]"
  "nodes a\na: undo a#1 a#2"                  => "2: expected undo NODE#NUMBER"
  "nodes a\nedits"                            => "2: expected edits NODE [NODE#NUMBER]"
  "nodes a\ntrace"                            => "2: expected trace NODE [NODE/LABEL [FIELD]]"
  "nodes a\nwhy"                              => "2: expected why NODE [NODE/LABEL [FIELD]]"
  "nodes a\nwhy a a/x t u"                    => "2: expected why NODE [NODE/LABEL [FIELD]]"
  "nodes a\nwhy a x"                          => "2: expected NODE/LABEL, but found 'x'"
}

test "a field's name can't have !, < or >, on any line" {
  symbol = each("!", "<", ">")
  name = each("{symbol}t", "t{symbol}u", "t{symbol}")
  (start, word) = each(
    ("a: enter x s=1", "{name}=1"),
    ("a: enter x*0", "{name}="),
    ("a: correct a/x", "{name}=1"),
    ("a: bulk set", "{name}=1"),
    ("a: bulk replace x with y in", "{name}"),
    ("a: bulk set s=1 where", "{name}=1950"),
    ("a: bulk replace x with y in s where s=1 and", "{name}~1"),
    ("trace a a/x", "{name}"),
    ("why a a/x", "{name}"),
  )
  expect mistake("nodes a\n{start} {word}")
    == "2: expected a name with no !, < or >, but found '{word}'"
}

test "texts, labels and nodes' names can have !, < and >" {
  line = each(
    "<a>!: enter <x>! t=<1>!",
    "<a>!: correct <a>!/<x>! t=!=",
    "<a>!: bulk set t=<1>! where t=<=1 and t~!=",
    "<a>!: bulk replace < with >! in t",
    "trace <a>! <a>!/<x>! t",
  )
  expect mistake("nodes <a>!\n{line}") == "none"
}

// Returns none if the line is misspelled.
fn bulk_edit(words: Str) -> BulkEdit? {
  parsed = command("ann: bulk {words}") catch _ { return none }
  :perform(_, :bulk(bulk)) = parsed else panic("the line is a bulk edit")
  bulk
}

test "whatever follows a text's first letter, a bulk edit keeps its condition or is misspelled" {
  texts = texts_of(["a", "'", "\"", "$", "#", " "], 3)
  for given in texts {
    for tested in texts {
      bulk = bulk_edit("set t=x{given} where u=y{tested}") else continue
      expect bulk.condition.map(test => test.field) == ["u"]
    }
  }
}

// Returns each way to quote or escape the whole text.
fn quotings(text: Str) -> List<Text> {
  doubled = text.replace(`\`, `\\`)
  var ways: List<Text> = [
    `"` + doubled.replace(`"`, `\"`) + `"`,
    `$'` + doubled.replace(`'`, `\'`) + `'`,
    text.char_list().map(c => "\\{c}").join(""),
  ]
  if not text.has('\'') { ways.push("'{text}'") }
  ways
}

test "any text that's quoted or escaped is read exactly" {
  for text in texts_of(["a", "'", "\"", "$", "#", " ", "\\", "=", "~"], 3) {
    condition: List<Test> = [
      Test { field: "u", comparison: :equals, text },
      Test { field: "v", comparison: :contains, text },
      Test { field: "w", comparison: :equals, text },
    ]
    for typed in quotings(text) {
      for whole_test in quotings("w={text}") {
        expect bulk_edit("set t={typed} where u={typed} and v~{typed}\tand {whole_test}")
          == BulkEdit { condition, field: "t", change: :set(text) }
      }
    }
  }
}

test "a quote can't open or close inside a word, on any line" {
  quoted = each(`'b'`, `"b"`, `$'b'`)
  word = each("a{quoted}", "{quoted}c", "{quoted}{quoted}", "{quoted}#", "\\${quoted}")
  line =
    each("nodes {word}", "nodes a\na: enter x t={word}", "nodes a\na: bulk set t= where t~{word}")
  expect mistake(line).contains("inside the word")
}

test "a line that enters, corrects or bulk edits can't end in a comment" {
  line =
    each("enter x", "enter x*2 t=", "correct a/x t=1", "bulk set t=1 where t=2", "bulk replace")
  expect mistake("nodes a\na: {line}{each(" #", "\t#5", " # Why.")}")
    .starts_with("2: this line can't end in a comment")
}

test "any other line can end in a comment" {
  line = each("ann: undo bo#3", "faults loss=1", "offline bo", "wait 1", "show", "edits bo bo#3")
  expect command("{line} # It's \"so\\") == command(line)
  expect mistake("nodes bulk # A node.\nshow bulk # Its catalog.") == "none"
}

// All of Unicode's whitespace, but for a plain space, a tab and the LF that ends a line.
const odd_spaces =
  "\u{b}\u{c}\r\u{85}\u{a0}\u{1680}\u{2000}\u{2001}\u{2002}\u{2003}\u{2004}\u{2005}"
    + "\u{2006}\u{2007}\u{2008}\u{2009}\u{200a}\u{2028}\u{2029}\u{202f}\u{205f}\u{3000}"

// Expects the character to be a slip wherever it's bare, and nowhere else.
fn expect_slip(slip: Char, message: Str) {
  for line in ["", "show a", "a: enter x t=1", "a: bulk replace x with y in t where u=z"] {
    for at in 0..=line.size {
      expect mistake("nodes a\n{line[..at]}{slip}{line[at..]}\r\n").contains(message)
    }
  }

  expect mistake("nodes a{slip}b").contains(message)
  expect mistake("nodes a\na: bulk set t='x'{slip}where u=z").contains(message)
  expect mistake("nodes a #{slip}\r\n#{slip}\r\na: enter x t='1'\r\n") == "none"
  for typed in quotings("{slip}") {
    expect bulk_edit("set t={typed} where u=z")?.change == :set(nfc("{slip}"))
  }
}

test "any whitespace but a plain space or a tab is a slip" {
  expect_slip(each(odd_spaces.char_list()), "isn't a plain space")
}

test "two spellings of a node's name are one name" {
  expect mistake("nodes é e\u{301}") == "1: two nodes are called é"
}

test "a text is composed, however it's quoted, and other look-alikes are kept" {
  (text, composed) = each(("e\u{301}", "é"), ("\u{1112}\u{1161}\u{11ab}", "한"), ("ﬁ²Ａ’", "ﬁ²Ａ’"))
  expect bulk_edit("set t={each(quotings(text))}")?.change == :set(composed)
}

// Composing the whole word would turn = and U+0338 into ≠.
test "a text isn't composed with the sign before it" {
  condition: List<Test> = [Test { field: "u", comparison: :equals, text: "\u{338}" }]
  expect bulk_edit("set t='\u{338}=' where u=\u{338}")
    == BulkEdit { condition, field: "t", change: :set("\u{338}=") }
}

test "a name can't have an = that composing would hide, but can have a < that it would" {
  expect mistake("nodes a=\u{338}") == "1: expected a name with no spaces or =~/:*, but found 'a≠'"
  expect bulk_edit("set t<\u{338}=1")?.field == "t≮"
}

test "a curly double quote is a slip" { expect_slip(each('“', '”'), "is a curly quote") }

test "a test's bare text is read exactly, or is misspelled if it begins with a sign" {
  (start, end) = each(
    ("set t=1 where", ""),
    ("set t=1 where", "and v='=' and w=1"),
    ("replace where with and in t where v=1 and", ""),
  )
  (typed, field) = each(("u", "u"), (`u\'`, "u'"), ("e\u{301}", "é"))
  comparison = each(Comparison.all)
  for text in texts_of(["a", "=", "~", "‘", "’"], 3) {
    parsed = bulk_edit("{start} {typed}{comparison.symbol}{text} {end}")
    if text.starts_with("=") or text.starts_with("~") {
      expect parsed is none
    } else {
      expect parsed is some(bulk) and bulk.condition.has(Test { field, comparison, text })
    }
  }
}

test "a second sign is a slip even if what's beside it is quoted or escaped" {
  word = each(`u=="a"`, `u~=$'a'`, `u=~\a`, `u\==a`)
  expect bulk_edit("set t=1 where {word}") is none
}

test "any text but a test's can begin with a sign" {
  line = each(
    "enter x t=~1 where==1",
    "correct a/x t==1",
    "bulk set t=~1",
    "bulk set t==1 where u=1",
    "bulk replace a==b with ~~ in t where u=1",
  )
  expect mistake("nodes a\na: {line}") == "none"
}

test "a line with two mistakes is refused for the one that's looked for first" {
  (text, message) = each(
    ("a: enter x t=$'\\c' u=a'b'", "a quote opens inside"),
    ("a: enter x t=$'\\c' # Why.", "is left open"),
    ("b: enter x # Why.", "can't end in a comment"),
    ("a: bulk set t=1 where u==1 or v=1", "or: and TEST"),
    ("a: bulk set t=1 where u or v=1", "but found 'u'"),
    ("a: bulk replace x with y in t! where u", "but found 'u'"),
    ("a: bulk replace x with y in t! where u==1", "but found 't!'"),
  )
  expect mistake("nodes a\n{text}").contains(message)
  expect mistake("a: enter x # Why.").contains("can't end in a comment")
}
