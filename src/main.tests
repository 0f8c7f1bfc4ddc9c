// These tests run the real main on a simulated machine.
import server/scenarios { CommandResult, run_command }

const museum = """
  nodes ann bo cy
  ann: enter vase title="Blue vase" place=Bombay
  ann: enter jar place=Bombay
  settle
  faults loss=30 duplicate=10 delay=3 crash=5
  offline bo
  ann: bulk set place=Mumbai where place=Bombay
  bo: enter coin*2 place=Bombay
  bo: correct ann/jar place=Poona
  settle
  cy: enter map place=Bombay date=1909
  online bo
  settle
  """

fn with_tool(scene: fn()) {
  scenarios.run(main, autostart: false, files: [("museum", "{museum}\nshow")], scene)
}

// Returns what a script prints, apart from the lines about settling.
fn output_of(text: Str, seed: Int = 1) -> Text {
  outcome = run_command("--seed {seed}", input: text)
  expect outcome.exit_code == 0 and outcome.stderr == ""
  outcome.stdout.split_text("\n\n")
    .filter(part => not part.starts_with("settled"))
    .join("\n\n")
    .trim()
}

test "the spec's story ends the same way, whatever the faults" with scenarios {
  with_tool(() => {
    expect output_of("{museum}\nshow", seed: each(1..=5)) == """
      catalog at ann, bo, cy (7 operations)
      record     title      place   date
      ann/vase   Blue vase  Mumbai
      ann/jar               Poona
      bo/coin-1             Mumbai
      bo/coin-2             Mumbai
      cy/map                Bombay  1909
      """
  })
}

test "a seed repeats a run, and another gives other faults" with scenarios {
  with_tool(() => {
    first = run_command("museum --seed 7")
    expect first.exit_code == 0 and first == run_command("museum --seed 7")
    expect first != run_command("museum --seed 8")
  })
}

test "show keeps apart the nodes that hold different operations" with scenarios {
  with_tool(() => {
    expect output_of("nodes a b c d\npartition a c\ncrash d\na: enter x t=1\nsettle\nshow") == """
      d is down

      catalog at a, c (1 operation)
      record  t
      a/x     1

      catalog at b (0 operations)
      no records
      """
    expect output_of("nodes a b\noffline a b\na: enter x\nwait 9\nshow b")
      == "catalog at b (0 operations)\nno records"
  })
}

test "a power cut stops a run of entries, and the seed decides if the last is saved"
    with scenarios {
  text = "nodes a\ncrash a after 2\na: enter x*9\nshow\nrestart a\nshow"
  notice = "a lost power during the entry of x-3, which may or may not be saved\n\na is down\n\n"
  with_tool(() => {
    expect output_of(text, seed: 1)
      == "{notice}catalog at a (3 operations)\nrecord\na/x-1\na/x-2\na/x-3"
    expect output_of(text, seed: 2) == "{notice}catalog at a (2 operations)\nrecord\na/x-1\na/x-2"
  })
}

test "concurrent replacements both take effect, and the same one doesn't repeat" with scenarios {
  text = """
    nodes a b c
    a: bulk replace York with "New York" in route
    b: bulk replace York with "New York" in route
    b: bulk replace Siam with Thailand in route
    c: enter x route="Siam to York"
    settle
    show
    """
  with_tool(() => {
    expect output_of(text).ends_with("c/x     Thailand to New York")
  })
}

fn refused(message: Str) -> CommandResult {
  CommandResult { exit_code: 1, stderr: "bulk-edits: {message}\n" }
}

test "each way to fail has its exit code" with scenarios {
  with_tool(() => {
    expect run_command("", input: "nodes a\nshow\nshow b")
      == refused("line 3: no node is called 'b'")
    expect run_command("", input: "nodes a\ncrash a\na: enter x") == refused("line 3: a is down")
    expect run_command("", input: "nodes a\na: enter x-2\na: enter x*2")
      == refused("line 3: a/x-2 already exists")
    expect run_command("", input: "nodes a b\na: enter x\nb: correct a/x t=1")
      == refused("line 3: this node has no record a/x")
    expect run_command("x")
      == CommandResult { exit_code: 2, stderr: "bulk-edits: \"x\": no such file or folder\n" }
    expect run_command("--seed -1").exit_code == 2
  })
}
