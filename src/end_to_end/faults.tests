// The simulated network, crashes and power cuts.
import server/scenarios { CommandResult, run_command }
import /src/main { museum, output_of, printed_by, refused, run_script, with_tool }

with scenarios

test "a seed repeats a run, and another gives other faults" {
  with_tool(files: [("museum", "{museum}\nshow")], () => {
    first = run_command("museum --seed 7")
    expect first.exit_code == 0 and first == run_command("museum --seed 7")
    expect first != run_command("museum --seed 8")
  })
}

test "wait moves messages by one step in each tick" {
  (ticks, printed) = each(
    (1, "catalog at b (0 operations)\nno records"),
    (2, "catalog at b (1 operation)\nrecord\na/x"),
  )
  expect output_of("nodes a b\na: enter x\nwait {ticks}\nshow b") == printed
}

test "nodes that are offline can't reach each other either" {
  expect output_of("nodes a b\noffline a b\na: enter x\nwait 9\nshow b")
    == "catalog at b (0 operations)\nno records"
}

data Tally { ticks: Int, messages: Int, lost: Int, crashes: Int }

// Runs these lines on two nodes, settles them, and returns the numbers that `settle` prints.
fn tally_after(lines: Str) -> Tally {
  printed = run_command("", input: "nodes a b\n{lines}\nsettle").stdout
  numbers = printed.replace(",", "").words().filter_map(word => word.to_int())
  [ticks, messages, lost, crashes] = numbers else panic("settle prints four numbers")
  Tally { ticks, messages, lost, crashes }
}

// The other tests want the same catalog whatever fails, so they would pass if nothing ever did.
test "losses and crashes really happen, at the script's rates, until they're turned off" {
  faulty = "faults loss=30 crash=5\nwait 2000"
  with_tool(() => {
    tally = tally_after(faulty)
    expect tally.ticks == 2000 and tally.messages == 4000
    expect 1100 < tally.lost < 1300 and 160 < tally.crashes < 240
    expect tally_after("{faulty}\nfaults\nwait 500")
      == Tally { ..tally, ticks: 2500, messages: 5000 }
  })
}

test "repeats and delays really happen" {
  with_tool(() => {
    expect tally_after("a: enter x") == Tally { ticks: 2, messages: 6, lost: 0, crashes: 0 }

    // Each of b's two requests arrives twice, and so gets two replies.
    expect tally_after("faults duplicate=99\na: enter x").messages == 8
    expect tally_after("faults delay=1000\na: enter x").ticks > 20
  })
}

test "a random crash can interrupt a batch that's being saved" {
  crash = each(0, 99)
  saved = output_of("nodes a b\na: enter x*20\nfaults crash={crash}\nwait 2\nshow b").count("a/x-")
  expect if crash == 0 { saved == 20 } else { saved <= 8 }
}

test "random crashes don't displace a planned one" {
  expect output_of("nodes a\nfaults crash=99\ncrash a after 1\nwait 50\na: enter x*3")
    == "a lost power during the entry of x-2, which may or may not be saved"
}

test "a power cut stops a run of entries, and the seed decides if the last is saved" {
  text = "nodes a\ncrash a after 2\na: enter x*9\nshow\nrestart a\nshow"
  notice = "a lost power during the entry of x-3, which may or may not be saved\n\na is down\n\n"
  (seed, catalog) = each(
    (1, "catalog at a (3 operations)\nrecord\na/x-1\na/x-2\na/x-3"),
    (2, "catalog at a (2 operations)\nrecord\na/x-1\na/x-2"),
  )
  expect output_of(text, seed) == "{notice}{catalog}"
}

test "a power cut names the correction, bulk edit or undo that it interrupts" {
  (earlier, action, work) = each(
    ("enter x", "correct a/x t=1", "a correction to a/x"),
    ("enter x", "bulk set t=1", "a bulk edit of t"),
    ("bulk set t=1", "undo a#1", "the undo of a#1"),
  )
  expect output_of("nodes a\na: {earlier}\ncrash a after 0\na: {action}")
    == "a lost power during {work}, which may or may not be saved"
}

test "a restarted node still refuses a used label, and still knows what it had seen" {
  text = """
    nodes a b
    b: enter x place=Bombay
    a: bulk set place=Mumbai where place=Bombay
    settle
    offline b
    crash b
    restart b
    b: enter y place=Bombay
    online b
    settle
    show a
    """
  with_tool(() => {
    expect printed_by(run_command("", input: text)).ends_with("b/x     Mumbai\nb/y     Bombay")
    expect run_command("", input: "{text}\nb: enter x").stderr
      == "bulk-edits: line 12: b/x already exists\n"
  })
}

test "a bulk edit reaches a partition's records once it heals, but not those entered after it" {
  text = """
    nodes ann bo cy dee
    ann: enter vase place=Bombay
    wait 20
    partition bo cy
    crash dee
    ann: bulk set place=Mumbai where place=Bombay
    bo: enter coin*2 place=Bombay
    wait 20
    show
    restart dee
    online bo cy
    wait 20
    dee: enter map place=Bombay
    wait 20
    show
    trace cy dee/map
    """
  expect output_of(text) == """
    dee is down

    catalog at ann (2 operations)
    record    place
    ann/vase  Mumbai

    catalog at bo, cy (3 operations)
    record     place
    ann/vase   Bombay
    bo/coin-1  Bombay
    bo/coin-2  Bombay

    catalog at ann, bo, cy, dee (5 operations)
    record     place
    ann/vase   Mumbai
    bo/coin-1  Mumbai
    bo/coin-2  Mumbai
    dee/map    Bombay

    trace at cy
    dee/map place = "Bombay"
      * dee#1  entered "Bombay"
        ann#2  bulk set place="Mumbai" where place="Bombay"
                 skipped: dee had seen it before entering this record
    """
}

test "a node that lost power refuses the next action" {
  notice = "ann lost power during the entry of coin-3, which may or may not be saved"
  expect run_script(
    "nodes ann\ncrash ann after 2\nann: enter coin*5 place=Goa\nshow\nann: enter jar"
  ) == CommandResult { ..refused("line 5: ann is down"), stdout: "{notice}\n\nann is down\n\n" }
}
