// Lines that a node refuses, which stop the script after what it has printed.
import server/scenarios { CommandResult }
import /src/main { output_of, refused, run_script }

with scenarios

test "a blank test of an unknown field stops the script after what it has printed" {
  text = """
    nodes ann
    ann: enter vase place=Goa status=ok
    show
    ann: bulk set status=unplaced where {each("plce=", "plce~", "place=Goa and plce=")}
    show
    """
  expect run_script(text) == CommandResult {
    ..refused("line 4: this node knows no field plce, so it won't test it against blank text"),
    stdout: "catalog at ann (1 operation)\nrecord    place  status\nann/vase  Goa    ok\n\n",
  }
}

test "a blank test can name a known field or the edit's own, and other tests can name any" {
  text = """
    nodes ann bo
    ann: enter vase title="<Vase>!" maker=
    ann: bulk set status=anonymous where maker=
    ann: bulk set room=store where room=
    ann: bulk set room=vault where metal=gold
    bo: enter coin metal=gold
    wait 20
    show
    """
  expect output_of(text) == """
    catalog at ann, bo (5 operations)
    record    title    maker  status     room   metal
    ann/vase  <Vase>!         anonymous  store
    bo/coin                   anonymous  vault  gold
    """
}

test "a field is known once the node holds an operation that's aimed at it, even after a restart" {
  aimed = each(
    "enter y t=",
    "correct b/x t=",
    "bulk set t=1 where u=nothing",
    "bulk replace nothing with 1 in t",
  )
  (between, is_known) = each(("", false), ("settle", true), ("settle\ncrash a\nrestart a", true))
  text = "nodes a b\nb: enter x\nb: {aimed}\n{between}\na: bulk set v=1 where t="
  if is_known {
    expect output_of(text) == ""
  } else {
    expect run_script(text).stderr.contains("no field t,")
  }
}

test "testing a field doesn't make it known" {
  expect run_script("nodes a\na: bulk set v=1 where t=1\na: bulk set v=1 where t=")
    == refused("line 3: this node knows no field t, so it won't test it against blank text")
}

test "a node can't undo an edit that only its peer holds" {
  text = """
    nodes ann bo
    bo: bulk set place=Mumbai where place=Bombay
    edits bo
    ann: undo bo#1
    """
  printed = """
    edits at bo
    bo#1  bulk set place="Mumbai" where place="Bombay"
            undoing it would change 0 records
    """
  expect run_script(text) == CommandResult {
    ..refused("line 4: this node has no operation bo#1"),
    stdout: "{printed}\n\n",
  }
}

test "an undo can't be undone" {
  text = """
    nodes ann
    ann: bulk set place=Mumbai where place=Bombay
    ann: undo ann#1
    edits ann
    ann: undo ann#2
    """
  printed = """
    edits at ann
    ann#1  bulk set place="Mumbai" where place="Bombay"
             undone by ann#2
    """
  expect run_script(text)
    == CommandResult { ..refused("line 5: ann#2 isn't a bulk edit"), stdout: "{printed}\n\n" }
}

test "a refused undo names the operation, unless the node is down" {
  (lines, message) = each(
    ("b: undo a#2", "line 4: this node has no operation a#2"),
    ("a: undo a#5000000000", "line 4: this node has no operation a#5000000000"),
    ("a: undo a#1", "line 4: a#1 isn't a bulk edit"),
    ("a: undo a#2\na: undo a#3", "line 5: a#3 isn't a bulk edit"),
    ("a: undo a#2\ncrash a\nrestart a\na: undo a#2", "line 7: a#2 is already undone"),
    ("wait 9\nb: undo a#2\nwait 9\na: undo a#2", "line 7: a#2 is already undone"),
    ("crash a\na: undo a#9", "line 5: a is down"),
  )
  expect run_script("nodes a b\na: enter x\na: bulk set t=1\n{lines}\nshow") == refused(message)
}

test "edits is refused as an undo is" {
  (lines, message) = each(
    ("edits b a#2", "line 4: this node has no operation a#2"),
    ("edits a a#1", "line 4: a#1 isn't a bulk edit"),
    ("a: undo a#2\nedits a a#3", "line 5: a#3 isn't a bulk edit"),
    ("crash a\nedits a a#2", "line 5: a is down"),
    ("crash a\nedits a", "line 5: a is down"),
  )
  expect run_script("nodes a b\na: enter x\na: bulk set t=1\n{lines}\nshow") == refused(message)
}

test "why is refused as a trace is, after what the script has printed" {
  text = "nodes ann bo\nann: enter vase place=Goa\nwhy ann ann/vase place\nwhy bo ann/vase\nshow"
  printed = """
    short trace at ann
    ann/vase place = "Goa"
      * ann#1  entered "Goa"
    """
  expect run_script(text) == CommandResult {
    ..refused("line 4: this node has no record ann/vase"),
    stdout: "{printed}\n\n",
  }
}

test "why is refused while the node is down" {
  expect run_script("nodes ann bo\nann: enter vase place=Goa\ncrash ann\nwhy ann")
    == refused("line 4: ann is down")
}
