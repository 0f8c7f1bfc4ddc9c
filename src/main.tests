// These tests run the real main on a simulated machine. Those for one subject are in end_to_end/,
// and share the helpers here.
import random
import server/scenarios { CommandResult, run_command }
import ./rehearsal { Rehearsal }

with scenarios

pub const museum = """
  nodes ann bo cy
  ann: enter vase title="Blue vase" place=Bombay
  ann: enter jar place=Bombay
  settle
  faults loss=30 duplicate=10 delay=3 crash=5
  offline bo
  ann: bulk set place=Mumbai where place=Bombay
  bo: enter coin*2 place=Bombay
  bo: correct ann/jar place=Poona
  settle
  cy: enter map place=Bombay date=1909
  online bo
  settle
  """

// Starts a fresh machine, on which the scene can call `run_command`. A test should start only one,
// since `stet test --thorough` only damages the inputs on its first.
pub fn with_tool(files: [(Str, [u8])] = [], scene: fn()) {
  scenarios.run(main, autostart: false, files: files, scene)
}

// Runs the script on a machine of its own. To try several, use `each` or `with_tool`.
pub fn run_script(text: Str, seed: Int = 1) -> CommandResult {
  var outcome: CommandResult? = none
  with_tool(() => { outcome = run_command("--seed {seed}", input: text) })
  outcome else panic("the scene has run")
}

// Runs a script that should succeed, and returns what it prints, apart from the lines about
// settling.
pub fn output_of(text: Str, seed: Int = 1) -> Text { printed_by(run_script(text, seed)) }

pub fn printed_by(outcome: CommandResult) -> Text {
  expect outcome.exit_code == 0 and outcome.stderr == ""
  without_settling(outcome.stdout)
}

fn without_settling(output: Str) -> Text {
  output.split_text("\n\n").filter(part => not part.starts_with("settled")).join("\n\n").trim()
}

pub fn refused(message: Str) -> CommandResult {
  CommandResult { exit_code: 1, stderr: "bulk-edits: {message}\n" }
}

test "the spec's story ends the same way, whatever the faults" {
  expect output_of("{museum}\nshow", seed: each(1..=5)) == """
    catalog at ann, bo, cy (7 operations)
    record     title      place   date
    ann/vase   Blue vase  Mumbai
    ann/jar               Poona
    bo/coin-1             Mumbai
    bo/coin-2             Mumbai
    cy/map                Bombay  1909
    """
}

test "a random script prints just the tables and traces that the model does" (
  script_seed: u64,
  fault_seed: u32,
) {
  rehearsal = Rehearsal(script_seed, 50)
  with_tool(() => {
    expect printed_by(run_command("--seed {fault_seed}", input: rehearsal.script))
      == rehearsal.output.trim()
    for refusal in rehearsal.refusals {
      outcome = run_command("--seed {fault_seed}", input: refusal.script)
      expect outcome.exit_code == 1 and outcome.stderr.contains("no field {refusal.field},")
      expect without_settling(outcome.stdout) == refusal.output.trim()
    }
  })
}

test "some random scripts meet a refusal" {
  expect any seed in 0..40 { not Rehearsal(u64(seed), 50).refusals.is_empty() }
}

test "show keeps apart the nodes that hold different operations" {
  expect output_of("nodes a b c d\npartition a c\ncrash d\na: enter x t=1\nsettle\nshow") == """
    d is down

    catalog at a, c (1 operation)
    record  t
    a/x     1

    catalog at b (0 operations)
    no records
    """
}

test "text can't forge a row of the table or a line of a trace" {
  expect output_of("nodes a\na: enter x t='1\r2\t3'\nshow\ntrace a") == """
    catalog at a (1 operation)
    record  t
    a/x     1\u{FFFD}2\u{FFFD}3

    trace at a
    a/x t = "1\u{FFFD}2\u{FFFD}3"
      * a#1  entered "1\u{FFFD}2\u{FFFD}3"
    """
}

test "an undo restores the text, keeps corrections and spares late records" {
  text = """
    nodes ann bo
    ann: enter cat title="Siamese cat"
    ann: enter flag title="Flag of Thailand"
    ann: enter map title="Map of Siam"
    ann: bulk replace Siam with Thailand in title
    ann: correct ann/map title="Map of Thailand, 1950"
    edits ann ann#4
    ann: undo ann#4
    bo: enter bowl title="Siamese bowl"
    wait 20
    show
    trace bo ann/cat
    edits bo ann#4
    """
  expect output_of(text) == """
    edits at ann
    ann#4  bulk replace "Siam" with "Thailand" in title
             undoing it would change 1 record
    record   now                if undone
    ann/cat  "Thailandese cat"  "Siamese cat"

    catalog at ann, bo (7 operations)
    record    title
    ann/cat   Siamese cat
    ann/flag  Flag of Thailand
    ann/map   Map of Thailand, 1950
    bo/bowl   Siamese bowl

    trace at bo
    ann/cat title = "Siamese cat"
      * ann#1  entered "Siamese cat"
        ann#4  bulk replace "Siam" with "Thailand" in title
                 undone by ann#6

    edits at bo
    ann#4  bulk replace "Siam" with "Thailand" in title
             undone by ann#6
    """
}

test "a condition counts an undone edit unless its author had seen the undo" {
  text = """
    nodes ann bo
    ann: enter vase place=Bombay
    ann: bulk set place=Mumbai where place=Bombay
    wait 20
    bo: bulk set coast=west where place=Mumbai
    ann: undo ann#2
    ann: bulk set room=1 where place=Mumbai
    ann: bulk set shelf=2 where place=Bombay
    wait 20
    show
    trace bo ann/vase room
    edits bo
    """
  expect output_of(text) == """
    catalog at ann, bo (6 operations)
    record    place   coast  shelf
    ann/vase  Bombay  west   2

    trace at bo
    ann/vase room = ""
      * ann#1  entered ""
        ann#4  bulk set room="1" where place="Mumbai"
                 no match: place was "Bombay"

    edits at bo
    ann#2  bulk set place="Mumbai" where place="Bombay"
             undone by ann#3
    bo#1   bulk set coast="west" where place="Mumbai"
             undoing it would change 1 record
    ann#4  bulk set room="1" where place="Mumbai"
             undoing it would change 0 records
    ann#5  bulk set shelf="2" where place="Bombay"
             undoing it would change 1 record
    """
}

test "concurrent undos act as one, and later edits change the text that they now find" {
  text = """
    nodes ann bo
    ann: enter map title="Siam and Ceylon"
    ann: bulk replace Siam with Thailand in title
    ann: bulk replace Ceylon with "Sri Lanka" in title where title~Thailand
    ann: bulk replace Thailand with THAILAND in title
    wait 20
    edits bo ann#2
    bo: undo ann#2
    crash bo
    restart bo
    ann: undo ann#2
    wait 20
    trace ann
    """
  expect output_of(text) == """
    edits at bo
    ann#2  bulk replace "Siam" with "Thailand" in title
             undoing it would change 1 record
    record   now                       if undone
    ann/map  "THAILAND and Sri Lanka"  "Siam and Sri Lanka"

    trace at ann
    ann/map title = "Siam and Sri Lanka"
        ann#1  entered "Siam and Ceylon"
        ann#2  bulk replace "Siam" with "Thailand" in title
                 undone by ann#5
      * ann#3  bulk replace "Ceylon" with "Sri Lanka" in title where title~"Thailand"
                 gave "Siam and Sri Lanka"
        ann#4  bulk replace "Thailand" with "THAILAND" in title
                 no match: title was "Siam and Sri Lanka"
    """
}

test "edits counts a record just if that one edit decides its text" {
  text = """
    nodes ann bo
    edits ann
    ann: enter vase place=Bombay
    ann: enter jar place=Bombay
    wait 20
    ann: bulk set place=Mumbai where place=Bombay
    bo: bulk set place=Mumbai where place=Bombay
    bo: enter coin*2 place=Bombay
    bo: correct ann/jar place=Poona
    wait 20
    edits ann bo#1
    ann: undo bo#1
    edits ann ann#3
    edits bo
    """
  expect output_of(text) == """
    edits at ann
    no bulk edits

    edits at ann
    bo#1  bulk set place="Mumbai" where place="Bombay"
            undoing it would change 0 records

    edits at ann
    ann#3  bulk set place="Mumbai" where place="Bombay"
             undoing it would change 3 records
    record     now       if undone
    ann/vase   "Mumbai"  "Bombay"
    bo/coin-1  "Mumbai"  "Bombay"
    bo/coin-2  "Mumbai"  "Bombay"

    edits at bo
    ann#3  bulk set place="Mumbai" where place="Bombay"
             undoing it would change 2 records
    bo#1   bulk set place="Mumbai" where place="Bombay"
             undoing it would change 0 records
    """
}

test "edits leaves out a record that would only lose a blank field" {
  expect output_of("nodes a\na: enter x\na: bulk set t=\nedits {each("a", "a a#2")}")
    .ends_with("undoing it would change 0 records")
}

test "a condition with != stops the script before anything runs" {
  text = """
    nodes ann
    ann: enter vase place=Goa status=ok
    show
    ann: bulk set status=placed where place!=
    show
    """
  expect run_script(text)
    == refused("line 4: expected a name with no !, < or >, but found 'place!='")
}

test "a blank test of an unknown field stops the script after what it has printed" {
  text = """
    nodes ann
    ann: enter vase place=Goa status=ok
    show
    ann: bulk set status=unplaced where {each("plce=", "plce~", "place=Goa and plce=")}
    show
    """
  expect run_script(text) == CommandResult {
    ..refused("line 4: this node knows no field plce, so it won't test it against blank text"),
    stdout: "catalog at ann (1 operation)\nrecord    place  status\nann/vase  Goa    ok\n\n",
  }
}

test "a blank test can name a known field or the edit's own, and other tests can name any" {
  text = """
    nodes ann bo
    ann: enter vase title="<Vase>!" maker=
    ann: bulk set status=anonymous where maker=
    ann: bulk set room=store where room=
    ann: bulk set room=vault where metal=gold
    bo: enter coin metal=gold
    wait 20
    show
    """
  expect output_of(text) == """
    catalog at ann, bo (5 operations)
    record    title    maker  status     room   metal
    ann/vase  <Vase>!         anonymous  store
    bo/coin                   anonymous  vault  gold
    """
}

test "a field is known once the node holds an operation that's aimed at it, even after a restart" {
  aimed = each(
    "enter y t=",
    "correct b/x t=",
    "bulk set t=1 where u=nothing",
    "bulk replace nothing with 1 in t",
  )
  (between, is_known) = each(("", false), ("settle", true), ("settle\ncrash a\nrestart a", true))
  text = "nodes a b\nb: enter x\nb: {aimed}\n{between}\na: bulk set v=1 where t="
  if is_known {
    expect output_of(text) == ""
  } else {
    expect run_script(text).stderr.contains("no field t,")
  }
}

test "testing a field doesn't make it known" {
  expect run_script("nodes a\na: bulk set v=1 where t=1\na: bulk set v=1 where t=")
    == refused("line 3: this node knows no field t, so it won't test it against blank text")
}

test "an undone edit's field is gone but stays known, and the edit can be made again" {
  text = """
    nodes ann
    ann: enter vase place=Goa
    ann: bulk set status=lost
    ann: undo ann#2
    show
    ann: bulk set room=store where status=
    ann: bulk set status=lost
    show
    trace ann ann/vase status
    ann: undo ann#2
    """
  printed = """
    catalog at ann (3 operations)
    record    place
    ann/vase  Goa

    catalog at ann (5 operations)
    record    place  room   status
    ann/vase  Goa    store  lost

    trace at ann
    ann/vase status = "lost"
        ann#1  entered ""
        ann#2  bulk set status="lost"
                 undone by ann#3
      * ann#5  bulk set status="lost"
                 gave "lost"
    """
  expect run_script(text)
    == CommandResult { ..refused("line 10: ann#2 is already undone"), stdout: "{printed}\n\n" }
}

test "a node can't undo an edit that only its peer holds" {
  text = """
    nodes ann bo
    bo: bulk set place=Mumbai where place=Bombay
    edits bo
    ann: undo bo#1
    """
  printed = """
    edits at bo
    bo#1  bulk set place="Mumbai" where place="Bombay"
            undoing it would change 0 records
    """
  expect run_script(text) == CommandResult {
    ..refused("line 4: this node has no operation bo#1"),
    stdout: "{printed}\n\n",
  }
}

test "an undo can't be undone" {
  text = """
    nodes ann
    ann: bulk set place=Mumbai where place=Bombay
    ann: undo ann#1
    edits ann
    ann: undo ann#2
    """
  printed = """
    edits at ann
    ann#1  bulk set place="Mumbai" where place="Bombay"
             undone by ann#2
    """
  expect run_script(text)
    == CommandResult { ..refused("line 5: ann#2 isn't a bulk edit"), stdout: "{printed}\n\n" }
}

test "a refused undo names the operation, unless the node is down" {
  (lines, message) = each(
    ("b: undo a#2", "line 4: this node has no operation a#2"),
    ("a: undo a#5000000000", "line 4: this node has no operation a#5000000000"),
    ("a: undo a#1", "line 4: a#1 isn't a bulk edit"),
    ("a: undo a#2\na: undo a#3", "line 5: a#3 isn't a bulk edit"),
    ("a: undo a#2\ncrash a\nrestart a\na: undo a#2", "line 7: a#2 is already undone"),
    ("wait 9\nb: undo a#2\nwait 9\na: undo a#2", "line 7: a#2 is already undone"),
    ("crash a\na: undo a#9", "line 5: a is down"),
  )
  expect run_script("nodes a b\na: enter x\na: bulk set t=1\n{lines}\nshow") == refused(message)
}

test "edits is refused as an undo is" {
  (lines, message) = each(
    ("edits b a#2", "line 4: this node has no operation a#2"),
    ("edits a a#1", "line 4: a#1 isn't a bulk edit"),
    ("a: undo a#2\nedits a a#3", "line 5: a#3 isn't a bulk edit"),
    ("crash a\nedits a a#2", "line 5: a is down"),
    ("crash a\nedits a", "line 5: a is down"),
  )
  expect run_script("nodes a b\na: enter x\na: bulk set t=1\n{lines}\nshow") == refused(message)
}

test "a misspelled undo stops the script before anything runs" {
  text = """
    nodes ann
    ann: bulk set place=Mumbai where place=Bombay
    show
    ann: undo ann#0
    """
  expect run_script(text)
    == refused("line 4: expected a node's name, # and a number from 1, but found 'ann#0'")
}

test "why is refused as a trace is, after what the script has printed" {
  text = "nodes ann bo\nann: enter vase place=Goa\nwhy ann ann/vase place\nwhy bo ann/vase\nshow"
  printed = """
    short trace at ann
    ann/vase place = "Goa"
      * ann#1  entered "Goa"
    """
  expect run_script(text) == CommandResult {
    ..refused("line 4: this node has no record ann/vase"),
    stdout: "{printed}\n\n",
  }
}

test "why is refused while the node is down" {
  expect run_script("nodes ann bo\nann: enter vase place=Goa\ncrash ann\nwhy ann")
    == refused("line 4: ann is down")
}

test "a line that's wrong or refused exits with 1" {
  (text, message) = each(
    ("nodes a\nshow\nshow b", "line 3: no node is called 'b'"),
    ("nodes a\ncrash a\na: enter x", "line 3: a is down"),
    ("nodes a\na: enter x-2\na: enter x*2", "line 3: a/x-2 already exists"),
    ("nodes a b\na: enter x\nb: correct a/x t=1", "line 3: this node has no record a/x"),
    ("nodes a\ntrace a a/x", "line 2: this node has no record a/x"),
    ("nodes a\ncrash a\ntrace a", "line 3: a is down"),
  )
  expect run_script(text) == refused(message)
}

test "a missing script or a wrong option exits with 2" {
  with_tool(() => {
    expect run_command("x")
      == CommandResult { exit_code: 2, stderr: "bulk-edits: \"x\": no such file or folder\n" }
    expect run_command("--seed -1").exit_code == 2
  })
}

// Expects the line to stop a script before its earlier lines print anything.
fn expect_misspelled(line: Str, message: Str) {
  text = """
    nodes ann
    ann: enter vase "place=Hsi'an" lot=1
    ann: enter jar place=Goa lot=2
    show
    {line}
    show
    """
  expect run_script(text) == refused("line 5: {message}")
}

test "apostrophes don't swallow a condition" {
  expect_misspelled(
    "ann: bulk set place=Xi'an where place=Hsi'an",
    "a quote opens inside the word place=Xi'an: quote the whole text, or put a backslash before the quote",
  )
}

test "a # doesn't swallow a condition" {
  expect_misspelled(
    "ann: bulk set lot=No #5 where place=Goa",
    "this line can't end in a comment: quote the text that has the #, or give the comment its own line",
  )
}

test "no-break spaces don't swallow a condition" {
  expect_misspelled(
    "ann: bulk set note=x\u{a0}where\u{a0}place=Goa",
    "U+00A0 isn't a plain space: type one in its place, or quote the text that has it",
  )
}

test "a bulk edit reaches a record whose accent was typed separately" {
  text = """
    nodes ann bo
    offline bo
    bo: enter jar place=Bogota\u{301}
    ann: enter vase place=Bogotá
    ann: enter cup place=Bogota
    ann: bulk set country=Colombia where place=Bogotá
    ann: bulk replace Bogota with Bacata\u{301} in place
    online bo
    wait 20
    show
    trace ann bo/jar
    """
  expect output_of(text) == """
    catalog at ann, bo (5 operations)
    record    place   country
    ann/vase  Bogotá  Colombia
    ann/cup   Bacatá
    bo/jar    Bogotá  Colombia

    trace at ann
    bo/jar place = "Bogotá"
      * bo#1   entered "Bogotá"
        ann#4  bulk replace "Bogota" with "Bacatá" in place
                 no match: place was "Bogotá"
    bo/jar country = "Colombia"
        bo#1   entered ""
      * ann#3  bulk set country="Colombia" where place="Bogotá"
                 gave "Colombia", though ann hadn't seen this record
    """
}

// Each % is an accented letter. They're in every kind of name and text that a script has.
const accented = """
  nodes '%a' '%b'
  '%a:' enter '%' '%=%' 't=x%y'
  '%b:' enter '%*2' '%=%' 't=%'
  offline '%a'
  partition '%b'
  online '%a' '%b'
  crash '%a' after 9
  crash '%a'
  restart '%a'
  settle
  '%b:' correct '%a/%' '%=%%'
  '%a:' bulk set '%2=%' where '%=%' and 't~%'
  '%a:' bulk replace '%' with '(%)' in '%'
  '%b:' bulk set 't=%'
  '%b:' undo '%b#4'
  settle
  show '%a'
  trace '%a' '%a/%' '%'
  why '%b' '%b/%-1'
  edits '%b' '%a#3'
  """

test "a script prints the same, even in an error, however each accent is typed" (seed: u64) {
  (ending, exit_code) = each(
    ("", 0),
    ("show '%c'", 1),
    ("wait '%'", 1),
    ("'%a:' enter '%'", 1),
    ("'%a:' enter x '%=' '%='", 1),
  )
  template = "{accented}\n{ending}"
  ways: List<Text> = [
    "ệ",
    "ê\u{323}",
    "ẹ\u{302}",
    "e\u{323}\u{302}",
    "e\u{302}\u{323}",
    `\xc3\xaa\xcc\xa3`,
  ]
  var rng = random.new(seed), typed = ""
  for c in template.replace(" '", " $'").replace("\n'", "\n$'").chars {
    if c == '%' { typed.add(ways[rng.below(ways.size)]) } else { typed.push_char(c) }
  }

  with_tool(() => {
    composed = run_command("", input: template.replace("%", "ệ"))
    expect composed.exit_code == exit_code and (composed.stdout + composed.stderr).contains("ệ")
    expect run_command("", input: typed) == composed
  })
}

test "a test with two signs is misspelled" {
  (start, word) =
    each(("", "place==Goa"), ("", "place~=Go"), ("", "place=~Go"), ("lot=2 and ", "place==Goa"))
  expect_misspelled(
    "ann: bulk set lot=3 where {start}{word}",
    "the test {word} has two signs: keep just one = or ~, or quote the text",
  )
}

test "a test in curly quotes is misspelled" {
  expect_misspelled(
    "ann: bulk set lot=3 where place=“Goa”",
    `“ is a curly quote: type a straight " in its place, or quote the text that has it`,
  )
}

test "what's quoted, escaped or in a permitted comment is no slip" {
  text = """
    nodes ann # Ann's “own”\u{a0}node
    # It's a comment.
    ann: enter vase "place=Hsi'an" date=~1900 lot=#4
    ann: enter jar place=Hsi\\'an date=1850 lot='12" jar'
    ann: enter cup place=Xi’an date=1900 lot="“A”\u{a0}set"
    ann: bulk set place="Xi'an" where place="Hsi'an"
    ann: bulk set lot="No #5" where date="~1900"
    ann: bulk replace '12"' with "12 inch" in lot
    show # all of them
    """
  expect output_of(text) == """
    catalog at ann (6 operations)
    record    place  date   lot
    ann/vase  Xi'an  ~1900  No #5
    ann/jar   Xi'an  1850   12 inch jar
    ann/cup   Xi’an  1900   “A”\u{a0}set
    """
}
