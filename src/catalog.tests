import random
import ./model { Event }
import ./operation { Action, NodeId, Operation }
import ./samples { rows_of }
import ./trace as tracing

// Three nodes that act, and pass on what they hold, at random. `held` is the model's side of
// `logs`.
type World {
  rng: random.Rng,
  logs: List<OperationLog> = List.filled(3, OperationLog(3)),
  held: List<List<Event>> = List.filled(3, List<Event>()),
  event_count: Int = 0,
}

fn World.act(edit self, node: NodeId) -> Action {
  records = Catalog(@logs[node]).names()
  action = samples.random_action(edit @rng, "r{@event_count}", records)
  @logs[node].add(Operation { stamp: @logs[node].next_stamp(node), action })
  @held[node].push(model.new_event(@event_count, node, @held[node], action))
  @event_count += 1
  action
}

fn World.pull(edit self, to: NodeId, from: NodeId) {
  for operation in @logs[from].missing_from(@logs[to].version(), 99) { @logs[to].add(operation) }
  for event in copy @held[from] { @held[to].push_unique(event) }
}

// Returns the node that changed.
fn World.step(edit self) -> NodeId {
  node = @rng.below(3)
  if @rng.chance(0.6) { _ = @act(node) } else { @pull(node, @rng.below(3)) }
  node
}

test "every node's catalog matches the model's at every step" (seed: u64) {
  var world = World { rng: random.new(seed) }
  for _ in 0..30 {
    node = world.step()
    expect rows_of(world.logs[node]) == model.catalog_of(world.held[node])
  }
}

test "whatever came before, a cataloger's action does just what it says to what they see" (
  seed: u64,
) {
  var world = World { rng: random.new(seed) }
  for _ in 0..25 {
    node = world.step()
    var rows = rows_of(world.logs[node])
    match world.act(node) {
      :enter(entry) => {
        name = RecordName { author: node, label: entry.label }
        rows[name] = Map.of(entry.fields, each => (each.field, each.text))
      }
      :correct(correction) => rows[correction.record][correction.field] = correction.text
      :bulk(bulk) => for name in rows.keys() {
        if model.bulk_text(bulk, rows[name]) is some(text) { rows[name][bulk.field] = text }
      }
    }

    expect rows_of(world.logs[node]) == rows
  }
}

test "a trace stars just the operation that the model takes the text from" (seed: u64) {
  var world = World { rng: random.new(seed) }
  for _ in 0..40 { _ = world.step() }
  nodes: List<Text> = ["a", "b", "c"]
  catalog = Catalog(world.logs[0])
  held = world.held[0]
  for event in held {
    :enter(entry) = event.action else continue
    name = RecordName { author: event.author, label: entry.label }
    record = catalog.record(name) else panic("an entered record exists")
    for field, _ in record.fields {
      source = model.source_of(event, entry, field, held)
      number = held.count(other => other.author == source.author and other.id <= source.id)
      printed = tracing.of_field(nodes, record, field, catalog.bulk_edits)
      expect printed.count("*") == 1 and printed.contains("* {nodes[source.author]}#{number} ")
    }
  }
}
