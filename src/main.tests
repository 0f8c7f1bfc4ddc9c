// These tests run the real main on a simulated machine. Those for one subject are in end_to_end/,
// and share the helpers here.
import server/scenarios { CommandResult, run_command }
import ./rehearsal { Rehearsal }

with scenarios

pub const museum = """
  nodes ann bo cy
  ann: enter vase title="Blue vase" place=Bombay
  ann: enter jar place=Bombay
  settle
  faults loss=30 duplicate=10 delay=3 crash=5
  offline bo
  ann: bulk set place=Mumbai where place=Bombay
  bo: enter coin*2 place=Bombay
  bo: correct ann/jar place=Poona
  settle
  cy: enter map place=Bombay date=1909
  online bo
  settle
  """

// Starts a fresh machine, on which the scene can call `run_command`. A test should start only one,
// since `stet test --thorough` only damages the inputs on its first.
pub fn with_tool(files: [(Str, [u8])] = [], scene: fn()) {
  scenarios.run(main, autostart: false, files: files, scene)
}

// Runs the script on a machine of its own. To try several, use `each` or `with_tool`.
pub fn run_script(text: Str, seed: Int = 1) -> CommandResult {
  var outcome: CommandResult? = none
  with_tool(() => { outcome = run_command("--seed {seed}", input: text) })
  outcome else panic("the scene has run")
}

// Runs a script that should succeed, and returns what it prints, apart from the lines about
// settling.
pub fn output_of(text: Str, seed: Int = 1) -> Text { printed_by(run_script(text, seed)) }

pub fn printed_by(outcome: CommandResult) -> Text {
  expect outcome.exit_code == 0 and outcome.stderr == ""
  without_settling(outcome.stdout)
}

fn without_settling(output: Str) -> Text {
  output.split_text("\n\n").filter(part => not part.starts_with("settled")).join("\n\n").trim()
}

pub fn refused(message: Str) -> CommandResult {
  CommandResult { exit_code: 1, stderr: "bulk-edits: {message}\n" }
}

test "the spec's story ends the same way, whatever the faults" {
  expect output_of("{museum}\nshow", seed: each(1..=5)) == """
    catalog at ann, bo, cy (7 operations)
    record     title      place   date
    ann/vase   Blue vase  Mumbai
    ann/jar               Poona
    bo/coin-1             Mumbai
    bo/coin-2             Mumbai
    cy/map                Bombay  1909
    """
}

const readme: Str = embed "../README.md"
const first_example: Str = embed "../examples/rename.txt"

// Returns the text as README.md shows it, between two paragraphs.
fn as_block(text: Str) -> Text {
  lines = text.trim().lines().map(line => if line.is_empty() { "" } else { "    {line}" })
  "\n\n{lines.join("\n")}\n\n"
}

test "README.md shows its first example, and all that it prints" {
  expect readme.contains(as_block(first_example))
  expect readme.contains("The script prints:{as_block(run_script(first_example).stdout)}The rename")
}

test "a random script prints just the tables and traces that the model does" (
  script_seed: u64,
  fault_seed: u32,
) {
  rehearsal = Rehearsal(script_seed, 50)
  with_tool(() => {
    expect printed_by(run_command("--seed {fault_seed}", input: rehearsal.script))
      == rehearsal.output.trim()
    for refusal in rehearsal.refusals {
      outcome = run_command("--seed {fault_seed}", input: refusal.script)
      expect outcome.exit_code == 1 and outcome.stderr.contains("no field {refusal.field},")
      expect without_settling(outcome.stdout) == refusal.output.trim()
    }
  })
}

test "some random scripts meet a refusal" {
  expect any seed in 0..40 { not Rehearsal(u64(seed), 50).refusals.is_empty() }
}

test "show keeps apart the nodes that hold different operations" {
  expect output_of("nodes a b c d\npartition a c\ncrash d\na: enter x t=1\nsettle\nshow") == """
    d is down

    catalog at a, c (1 operation)
    record  t
    a/x     1

    catalog at b (0 operations)
    no records
    """
}

test "text can't forge a row of the table or a line of a trace" {
  expect output_of("nodes a\na: enter x t='1\r2\t3'\nshow\ntrace a") == """
    catalog at a (1 operation)
    record  t
    a/x     1\u{FFFD}2\u{FFFD}3

    trace at a
    a/x t = "1\u{FFFD}2\u{FFFD}3"
      * a#1  entered "1\u{FFFD}2\u{FFFD}3"
    """
}

test "a line that's wrong or refused exits with 1" {
  (text, message) = each(
    ("nodes a\nshow\nshow b", "line 3: no node is called 'b'"),
    ("nodes a\ncrash a\na: enter x", "line 3: a is down"),
    ("nodes a\na: enter x-2\na: enter x*2", "line 3: a/x-2 already exists"),
    ("nodes a b\na: enter x\nb: correct a/x t=1", "line 3: this node has no record a/x"),
    ("nodes a\ntrace a a/x", "line 2: this node has no record a/x"),
    ("nodes a\ncrash a\ntrace a", "line 3: a is down"),
  )
  expect run_script(text) == refused(message)
}

test "a missing script or a wrong option exits with 2" {
  with_tool(() => {
    expect run_command("x")
      == CommandResult { exit_code: 2, stderr: "bulk-edits: \"x\": no such file or folder\n" }
    expect run_command("--seed -1").exit_code == 2
  })
}
