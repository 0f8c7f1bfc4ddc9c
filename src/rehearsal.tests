// Writes a random script, and works out from the model alone what it should print. Messages only
// move in `settle`, so what each node holds doesn't depend on the faults.
import random
import ./model { Event }
import ./operation { Action, NodeId }
import ./printout { nodes, quoted }
import ./samples

// Nodes can talk if they're in the same group.
data Peer { held: List<Event> = [], group: Int = 0, is_down: Bool = false }

// A refusal ends a script, so it's tried in a script of its own, and the main one goes on without
// it.
pub data RefusedScript { script: Text, output: Text, field: Text }

pub type Rehearsal {
  pub readonly script: Text,
  pub readonly output: Text = "",  // This leaves out what `settle` prints.
  pub readonly refusals: List<RefusedScript> = [],
  rng: random.Rng,
  peers: List<Peer>,
  step_count: Int = 0,
}

pub fn Rehearsal.new(seed: u64, steps: Size) -> Rehearsal {
  var rehearsal = Rehearsal {
    script: "nodes {nodes.join(" ")}\nfaults loss=30 duplicate=20 delay=3 crash=10\n",
    rng: random.new(seed),
    peers: List.filled(nodes.size, Peer {}),
  }

  for _ in 0..steps { rehearsal.step() }
  rehearsal.show()
  for id in 0..nodes.size {
    rehearsal.restart(id)
    rehearsal.join_group("online", [id], 0)
  }

  rehearsal.settle()
  rehearsal.show()
  rehearsal.trace(0)
  rehearsal.edits(1)
  rehearsal
}

fn Rehearsal.step(edit self) {
  @step_count += 1
  id = @rng.below(nodes.size)
  other = @rng.below(nodes.size)
  if @peers[id].is_down { return @restart(id) }
  match @rng.below(27) {
    0 => @crash(id)
    1 => @join_group("offline", [id], @step_count)
    2 => @join_group("partition", [id, other], @step_count)
    3 | 4 => @join_group("online", [id, other], 0)
    5 => @show()
    6 => @trace(id)
    7..=10 => @settle()
    11 | 12 => @preview(id)
    13 => @edits(id)
    else => @act(id)
  }
}

fn Rehearsal.crash(edit self, id: NodeId) {
  @script.add("crash {nodes[id]}\n")
  @peers[id].is_down = true
}

fn Rehearsal.restart(edit self, id: NodeId) {
  @script.add("restart {nodes[id]}\n")
  @peers[id].is_down = false
}

fn Rehearsal.join_group(edit self, command: Str, ids: [NodeId], group: Int) {
  @script.add("{command} {ids.map(id => nodes[id]).join(" ")}\n")
  for id in ids { @peers[id].group = group }
}

fn Rehearsal.settle(edit self) {
  @script.add("settle\n")
  running = @peers.filter(peer => not peer.is_down)
  for edit peer in @peers {
    for other in running {
      if peer.is_down or peer.group != other.group { continue }
      for event in other.held { peer.held.push_unique(event) }
    }
  }
}

fn Rehearsal.act(edit self, id: NodeId) {
  edit held = @peers[id].held
  action = samples.random_action(edit @rng, "r{@step_count}", model.catalog_of(held).keys(), held)
  line = "{nodes[id]}: {action_words(action)}\n"
  if model.unknown_field(held, action) is some(field) {
    @refusals.push(RefusedScript { script: "{@script}{line}show\n", output: @output, field })
  } else {
    held.push(model.new_event(@step_count, id, held, action))
    @script.add(line)
  }
}

fn action_words(action: Action) -> Text {
  match action {
    :enter(entry) => {
      fields = entry.fields.map(each => " {each.field}={quoted(each.text)}")
      "enter {entry.label}{fields.join("")}"
    }
    :correct(correction) => {
      record = "{nodes[correction.record.author]}/{correction.record.label}"
      "correct {record} {correction.field}={quoted(correction.text)}"
    }
    :bulk(bulk) => printout.bulk_words(bulk)
    :undo(name) => "undo {nodes[name.author]}#{name.number}"
  }
}

fn Rehearsal.show(edit self) {
  @script.add("show\n")
  var holders = Map<List<Int>, List<NodeId>>()  // By the ids of the events that they hold.
  for id, peer in @peers {
    if peer.is_down {
      @output.add("{nodes[id]} is down\n\n")
    } else {
      holders.get_or_insert(peer.held.map(event => event.id).sorted(), []).push(id)
    }
  }

  for events, ids in holders {
    names = ids.map(id => nodes[id]).join(", ")
    operations = if events.size == 1 { "1 operation" } else { "{events.size} operations" }
    @output.add("catalog at {names} ({operations})\n{printout.table_of(@peers[ids[0]].held)}\n")
  }
}

// The short trace comes first, so the full one would show anything that it had changed.
fn Rehearsal.trace(edit self, id: NodeId) {
  held = @peers[id].held
  stories = model.stories_of(held)
  for (command, heading) in [("why", "short trace"), ("trace", "trace")] {
    @script.add("{command} {nodes[id]}\n")
    @output.add("{heading} at {nodes[id]}\n")
    for story in stories {
      for field in printout.fields_of(story) {
        @output.add(printout.trace_of(story, field, held, is_short: command == "why"))
      }
    }

    @output.add("\n")
  }
}

fn Rehearsal.edits(edit self, id: NodeId) {
  @script.add("edits {nodes[id]}\n")
  @output.add("edits at {nodes[id]}\n{printout.edits_of(@peers[id].held)}\n")
}

fn Rehearsal.preview(edit self, id: NodeId) {
  held = @peers[id].held
  bulk = @rng.choice(held.filter(event => event.action is :bulk(_))) else return
  @script.add("edits {nodes[id]} {printout.event_title(bulk)}\n")
  @output.add("edits at {nodes[id]}\n{printout.preview_of(bulk, held)}\n")
}
