import random
import ./model { Event }
import ./operation { Action, NodeId, Operation }
import ./printout
import ./samples { rows_of }
import ./trace as tracing

// Three nodes that act, and pass on what they hold, at random. `held` is the model's side of
// `logs`.
type World {
  rng: random.Rng,
  logs: List<OperationLog> = List.filled(3, OperationLog(3)),
  held: List<List<Event>> = List.filled(3, List<Event>()),
  event_count: Int = 0,
}

fn World.act(edit self, node: NodeId) -> Action {
  records = Catalog(@logs[node]).names()
  action = samples.random_action(edit @rng, "r{@event_count}", records)
  @logs[node].add(Operation { stamp: @logs[node].next_stamp(node), action })
  @held[node].push(model.new_event(@event_count, node, @held[node], action))
  @event_count += 1
  action
}

fn World.pull(edit self, to: NodeId, from: NodeId) {
  for operation in @logs[from].missing_from(@logs[to].version(), 99) { @logs[to].add(operation) }
  for event in copy @held[from] { @held[to].push_unique(event) }
}

// Returns the node that changed.
fn World.step(edit self) -> NodeId {
  node = @rng.below(3)
  if @rng.chance(0.6) { _ = @act(node) } else { @pull(node, @rng.below(3)) }
  node
}

test "every node's catalog matches the model's at every step" (seed: u64) {
  var world = World { rng: random.new(seed) }
  for _ in 0..30 {
    node = world.step()
    expect rows_of(world.logs[node]) == model.catalog_of(world.held[node])
  }
}

test "whatever came before, a cataloger's action does just what it says to what they see" (
  seed: u64,
) {
  var world = World { rng: random.new(seed) }
  for _ in 0..25 {
    node = world.step()
    var rows = rows_of(world.logs[node])
    match world.act(node) {
      :enter(entry) => {
        name = RecordName { author: node, label: entry.label }
        rows[name] = Map.of(entry.fields, each => (each.field, each.text))
      }
      :correct(correction) => rows[correction.record][correction.field] = correction.text
      :bulk(bulk) => for name in rows.keys() {
        verdict = model.verdict_on(bulk, rows[name], rows[name])
        if verdict is :wrote(text) { rows[name][bulk.field] = text }
      }
    }

    expect rows_of(world.logs[node]) == rows
  }
}

// Returns the traces of every field at the first node, after a random run. Each has to be the
// model's, even for a field that the record lacks.
fn checked_traces(seed: u64) -> Text {
  var world = World { rng: random.new(seed) }, traces = ""
  for _ in 0..40 { _ = world.step() }
  catalog = Catalog(world.logs[0])
  for story in model.stories_of(world.held[0]) {
    record = catalog.record(story.name) else panic("an entered record exists")
    for field in samples.field_names {
      printed = tracing.of_field(printout.nodes, record, field, catalog.bulk_edits)
      expect printed == printout.trace_of(story, field, world.held[0])
      traces.add(printed)
    }
  }

  traces
}

test "a trace has the model's star, and its reason for each operation" (seed: u64) {
  _ = checked_traces(seed)
}

test "the random runs meet every reason, and replace parts of a text" {
  var traces = ""
  for seed in 0..40 { traces.add(checked_traces(u64(seed))) }
  for words in [
    "hadn't seen this record",
    "had seen it before entering",
    " wins",
    " stopped it",
    "over the concurrent",
    "no match",
    `gave "New York, New York, New York"`,
    `gave "Goa, New Goa, Goa"`,
  ] {
    expect traces.contains(words)
  }
}
