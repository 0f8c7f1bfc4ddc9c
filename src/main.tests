// These tests run the real main on a simulated machine. Those for one subject are in end_to_end/,
// and share the helpers here.
import random
import server/scenarios { CommandResult, run_command }
import ./rehearsal { Rehearsal }

with scenarios

pub const museum = """
  nodes ann bo cy
  ann: enter vase title="Blue vase" place=Bombay
  ann: enter jar place=Bombay
  settle
  faults loss=30 duplicate=10 delay=3 crash=5
  offline bo
  ann: bulk set place=Mumbai where place=Bombay
  bo: enter coin*2 place=Bombay
  bo: correct ann/jar place=Poona
  settle
  cy: enter map place=Bombay date=1909
  online bo
  settle
  """

// Starts a fresh machine, on which the scene can call `run_command`. A test should start only one,
// since `stet test --thorough` only damages the inputs on its first.
pub fn with_tool(files: [(Str, [u8])] = [], scene: fn()) {
  scenarios.run(main, autostart: false, files: files, scene)
}

// Runs the script on a machine of its own. To try several, use `each` or `with_tool`.
pub fn run_script(text: Str, seed: Int = 1) -> CommandResult {
  var outcome: CommandResult? = none
  with_tool(() => { outcome = run_command("--seed {seed}", input: text) })
  outcome else panic("the scene has run")
}

// Runs a script that should succeed, and returns what it prints, apart from the lines about
// settling.
pub fn output_of(text: Str, seed: Int = 1) -> Text { printed_by(run_script(text, seed)) }

pub fn printed_by(outcome: CommandResult) -> Text {
  expect outcome.exit_code == 0 and outcome.stderr == ""
  without_settling(outcome.stdout)
}

fn without_settling(output: Str) -> Text {
  output.split_text("\n\n").filter(part => not part.starts_with("settled")).join("\n\n").trim()
}

pub fn refused(message: Str) -> CommandResult {
  CommandResult { exit_code: 1, stderr: "bulk-edits: {message}\n" }
}

test "the spec's story ends the same way, whatever the faults" {
  expect output_of("{museum}\nshow", seed: each(1..=5)) == """
    catalog at ann, bo, cy (7 operations)
    record     title      place   date
    ann/vase   Blue vase  Mumbai
    ann/jar               Poona
    bo/coin-1             Mumbai
    bo/coin-2             Mumbai
    cy/map                Bombay  1909
    """
}

test "a random script prints just the tables and traces that the model does" (
  script_seed: u64,
  fault_seed: u32,
) {
  rehearsal = Rehearsal(script_seed, 50)
  with_tool(() => {
    expect printed_by(run_command("--seed {fault_seed}", input: rehearsal.script))
      == rehearsal.output.trim()
    for refusal in rehearsal.refusals {
      outcome = run_command("--seed {fault_seed}", input: refusal.script)
      expect outcome.exit_code == 1 and outcome.stderr.contains("no field {refusal.field},")
      expect without_settling(outcome.stdout) == refusal.output.trim()
    }
  })
}

test "some random scripts meet a refusal" {
  expect any seed in 0..40 { not Rehearsal(u64(seed), 50).refusals.is_empty() }
}

test "show keeps apart the nodes that hold different operations" {
  expect output_of("nodes a b c d\npartition a c\ncrash d\na: enter x t=1\nsettle\nshow") == """
    d is down

    catalog at a, c (1 operation)
    record  t
    a/x     1

    catalog at b (0 operations)
    no records
    """
}

test "text can't forge a row of the table or a line of a trace" {
  expect output_of("nodes a\na: enter x t='1\r2\t3'\nshow\ntrace a") == """
    catalog at a (1 operation)
    record  t
    a/x     1\u{FFFD}2\u{FFFD}3

    trace at a
    a/x t = "1\u{FFFD}2\u{FFFD}3"
      * a#1  entered "1\u{FFFD}2\u{FFFD}3"
    """
}

test "a condition with != stops the script before anything runs" {
  text = """
    nodes ann
    ann: enter vase place=Goa status=ok
    show
    ann: bulk set status=placed where place!=
    show
    """
  expect run_script(text)
    == refused("line 4: expected a name with no !, < or >, but found 'place!='")
}

test "a misspelled undo stops the script before anything runs" {
  text = """
    nodes ann
    ann: bulk set place=Mumbai where place=Bombay
    show
    ann: undo ann#0
    """
  expect run_script(text)
    == refused("line 4: expected a node's name, # and a number from 1, but found 'ann#0'")
}

test "a line that's wrong or refused exits with 1" {
  (text, message) = each(
    ("nodes a\nshow\nshow b", "line 3: no node is called 'b'"),
    ("nodes a\ncrash a\na: enter x", "line 3: a is down"),
    ("nodes a\na: enter x-2\na: enter x*2", "line 3: a/x-2 already exists"),
    ("nodes a b\na: enter x\nb: correct a/x t=1", "line 3: this node has no record a/x"),
    ("nodes a\ntrace a a/x", "line 2: this node has no record a/x"),
    ("nodes a\ncrash a\ntrace a", "line 3: a is down"),
  )
  expect run_script(text) == refused(message)
}

test "a missing script or a wrong option exits with 2" {
  with_tool(() => {
    expect run_command("x")
      == CommandResult { exit_code: 2, stderr: "bulk-edits: \"x\": no such file or folder\n" }
    expect run_command("--seed -1").exit_code == 2
  })
}

// Expects the line to stop a script before its earlier lines print anything.
fn expect_misspelled(line: Str, message: Str) {
  text = """
    nodes ann
    ann: enter vase "place=Hsi'an" lot=1
    ann: enter jar place=Goa lot=2
    show
    {line}
    show
    """
  expect run_script(text) == refused("line 5: {message}")
}

test "apostrophes don't swallow a condition" {
  expect_misspelled(
    "ann: bulk set place=Xi'an where place=Hsi'an",
    "a quote opens inside the word place=Xi'an: quote the whole text, or put a backslash before the quote",
  )
}

test "a # doesn't swallow a condition" {
  expect_misspelled(
    "ann: bulk set lot=No #5 where place=Goa",
    "this line can't end in a comment: quote the text that has the #, or give the comment its own line",
  )
}

test "no-break spaces don't swallow a condition" {
  expect_misspelled(
    "ann: bulk set note=x\u{a0}where\u{a0}place=Goa",
    "U+00A0 isn't a plain space: type one in its place, or quote the text that has it",
  )
}

test "a bulk edit reaches a record whose accent was typed separately" {
  text = """
    nodes ann bo
    offline bo
    bo: enter jar place=Bogota\u{301}
    ann: enter vase place=Bogotá
    ann: enter cup place=Bogota
    ann: bulk set country=Colombia where place=Bogotá
    ann: bulk replace Bogota with Bacata\u{301} in place
    online bo
    wait 20
    show
    trace ann bo/jar
    """
  expect output_of(text) == """
    catalog at ann, bo (5 operations)
    record    place   country
    ann/vase  Bogotá  Colombia
    ann/cup   Bacatá
    bo/jar    Bogotá  Colombia

    trace at ann
    bo/jar place = "Bogotá"
      * bo#1   entered "Bogotá"
        ann#4  bulk replace "Bogota" with "Bacatá" in place
                 no match: place was "Bogotá"
    bo/jar country = "Colombia"
        bo#1   entered ""
      * ann#3  bulk set country="Colombia" where place="Bogotá"
                 gave "Colombia", though ann hadn't seen this record
    """
}

// Each % is an accented letter. They're in every kind of name and text that a script has.
const accented = """
  nodes '%a' '%b'
  '%a:' enter '%' '%=%' 't=x%y'
  '%b:' enter '%*2' '%=%' 't=%'
  offline '%a'
  partition '%b'
  online '%a' '%b'
  crash '%a' after 9
  crash '%a'
  restart '%a'
  settle
  '%b:' correct '%a/%' '%=%%'
  '%a:' bulk set '%2=%' where '%=%' and 't~%'
  '%a:' bulk replace '%' with '(%)' in '%'
  '%b:' bulk set 't=%'
  '%b:' undo '%b#4'
  settle
  show '%a'
  trace '%a' '%a/%' '%'
  why '%b' '%b/%-1'
  edits '%b' '%a#3'
  """

test "a script prints the same, even in an error, however each accent is typed" (seed: u64) {
  (ending, exit_code) = each(
    ("", 0),
    ("show '%c'", 1),
    ("wait '%'", 1),
    ("'%a:' enter '%'", 1),
    ("'%a:' enter x '%=' '%='", 1),
  )
  template = "{accented}\n{ending}"
  ways: List<Text> = [
    "ệ",
    "ê\u{323}",
    "ẹ\u{302}",
    "e\u{323}\u{302}",
    "e\u{302}\u{323}",
    `\xc3\xaa\xcc\xa3`,
  ]
  var rng = random.new(seed), typed = ""
  for c in template.replace(" '", " $'").replace("\n'", "\n$'").chars {
    if c == '%' { typed.add(ways[rng.below(ways.size)]) } else { typed.push_char(c) }
  }

  with_tool(() => {
    composed = run_command("", input: template.replace("%", "ệ"))
    expect composed.exit_code == exit_code and (composed.stdout + composed.stderr).contains("ệ")
    expect run_command("", input: typed) == composed
  })
}

test "a test with two signs is misspelled" {
  (start, word) =
    each(("", "place==Goa"), ("", "place~=Go"), ("", "place=~Go"), ("lot=2 and ", "place==Goa"))
  expect_misspelled(
    "ann: bulk set lot=3 where {start}{word}",
    "the test {word} has two signs: keep just one = or ~, or quote the text",
  )
}

test "a test in curly quotes is misspelled" {
  expect_misspelled(
    "ann: bulk set lot=3 where place=“Goa”",
    `“ is a curly quote: type a straight " in its place, or quote the text that has it`,
  )
}

test "what's quoted, escaped or in a permitted comment is no slip" {
  text = """
    nodes ann # Ann's “own”\u{a0}node
    # It's a comment.
    ann: enter vase "place=Hsi'an" date=~1900 lot=#4
    ann: enter jar place=Hsi\\'an date=1850 lot='12" jar'
    ann: enter cup place=Xi’an date=1900 lot="“A”\u{a0}set"
    ann: bulk set place="Xi'an" where place="Hsi'an"
    ann: bulk set lot="No #5" where date="~1900"
    ann: bulk replace '12"' with "12 inch" in lot
    show # all of them
    """
  expect output_of(text) == """
    catalog at ann (6 operations)
    record    place  date   lot
    ann/vase  Xi'an  ~1900  No #5
    ann/jar   Xi'an  1850   12 inch jar
    ann/cup   Xi’an  1900   “A”\u{a0}set
    """
}
