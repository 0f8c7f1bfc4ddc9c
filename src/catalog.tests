import random
import ./bulk { Change, Test }
import ./counts
import ./model { Event }
import ./operation { Action, FieldText, NodeId, Operation }
import ./preview
import ./printout
import ./samples { rows_of }
import ./trace as tracing

// Three nodes that act, and pass on what they hold, at random. `held` is the model's side of
// `logs`.
type World {
  rng: random.Rng,
  logs: List<OperationLog> = List.filled(3, OperationLog(3)),
  held: List<List<Event>> = List.filled(3, List<Event>()),
  event_count: Int = 0,
}

fn World.act(edit self, node: NodeId) -> Action {
  records = Catalog(@logs[node]).names()
  action = samples.random_action(edit @rng, "r{@event_count}", records, @held[node])
  @perform(node, action)
  action
}

fn World.perform(edit self, node: NodeId, action: Action) {
  @logs[node].add(Operation { stamp: @logs[node].next_stamp(node), action })
  @held[node].push(model.new_event(@event_count, node, @held[node], action))
  @event_count += 1
}

fn World.pull(edit self, to: NodeId, from: NodeId) {
  for operation in @logs[from].missing_from(@logs[to].version(), 99) { @logs[to].add(operation) }
  for event in copy @held[from] { @held[to].push_unique(event) }
}

// Returns the node that changed.
fn World.step(edit self) -> NodeId {
  node = @rng.below(3)
  if @rng.chance(0.6) { _ = @act(node) } else { @pull(node, @rng.below(3)) }
  node
}

// Returns a world that has taken 40 random steps.
fn busy_world(seed: u64) -> World {
  var world = World { rng: random.new(seed) }
  for _ in 0..40 { _ = world.step() }
  world
}

test "every node's catalog matches the model's at every step" (seed: u64) {
  var world = World { rng: random.new(seed) }
  for _ in 0..30 {
    node = world.step()
    expect rows_of(world.logs[node]) == model.catalog_of(world.held[node])
  }
}

test "whatever came before, a cataloger's action does just what it says to what they see" (
  seed: u64,
) {
  var world = World { rng: random.new(seed) }
  for _ in 0..25 {
    node = world.step()
    before = Catalog(world.logs[node])
    var rows = rows_of(world.logs[node])
    match world.act(node) {
      :enter(entry) => {
        name = RecordName { author: node, label: entry.label }
        rows[name] = Map.of(entry.fields, each => (each.field, each.text))
      }
      :correct(correction) => rows[correction.record][correction.field] = correction.text
      :bulk(bulk) => for name in rows.keys() {
        verdict = model.verdict_on(bulk, rows[name], rows[name])
        if verdict is :wrote(text) { rows[name][bulk.field] = text }
      }
      :undo(name) => for at, bulk in before.bulk_edits {
        if bulk.stamp.name() != name { continue }
        for each in preview.differences(before, at) {
          expect model.text_in(rows[each.record], bulk.body.field) == each.now
          rows[each.record][bulk.body.field] = each.if_undone
        }

        // A field that only the edit gave a record is gone, and the model says which those are.
        for record, row in model.catalog_of(world.held[node]) {
          if not row.has(bulk.body.field) and rows[record].get(bulk.body.field) == "" {
            _ = rows[record].swap_remove(bulk.body.field)
          }
        }
      }
    }

    expect rows_of(world.logs[node]) == rows
  }
}

// Returns the traces of every field at the first node. Each has to be the model's, and so does its
// short form, even for a field that the record lacks.
fn checked_traces(world: World) -> Text {
  var traces = ""
  catalog = Catalog(world.logs[0])
  for story in model.stories_of(world.held[0]) {
    record = catalog.record(story.name) else panic("an entered record exists")
    for field in samples.field_names {
      printed = tracing.of_field(printout.nodes, record, field, catalog, :full)
      expect printed == printout.trace_of(story, field, world.held[0])
      short = tracing.of_field(printout.nodes, record, field, catalog, :short)
      expect short == printout.trace_of(story, field, world.held[0], is_short: true)
      check_abridges(short, printed)
      traces.add(printed)
    }
  }

  traces
}

// This goes by the printed words alone. The short trace has the full one's star, and some of its
// rows in the same order, and it counts the rest.
fn check_abridges(short: Str, full: Str) {
  var rows = short.lines().map(line => line.words().list().join(" ")), counted = 0
  all = full.lines().map(line => line.words().list().join(" "))
  if rows[rows.size - 1].strip_prefix("and ")?.strip_suffix(" more that changed nothing")
      is some(digits) {
    counted = digits.to_int() else panic("a count is a number")
    _ = rows.pop()
  }

  var matched = 0
  for row in all {
    if rows.get(matched) == row { matched += 1 }
  }

  expect matched == rows.size
  expect rows.count(row => row.starts_with("* ")) == 1
  expect rows.count(begins_operation) + counted == all.count(begins_operation)
}

fn begins_operation(row: Text) -> Bool { row.trim_prefix("* ").cut(' ').0.contains("#") }

test "a trace has the model's star, and its reason for each operation" (seed: u64) {
  _ = checked_traces(busy_world(seed))
}

test "the random runs meet every reason, and replace parts of a text" {
  var traces = ""
  for seed in 0..40 { traces.add(checked_traces(busy_world(u64(seed)))) }
  for words in [
    "hadn't seen this record",
    "had seen it before entering",
    " wins",
    " stopped it",
    "over the concurrent",
    "no match",
    "undone by",
    `gave "New York, New York, New York"`,
    `gave "Goa, New Goa, Goa"`,
  ] {
    expect traces.contains(words)
  }
}

test "the random runs meet writes of the text that was there, with and without the star" {
  var stars = Set<Bool>()
  for seed in 0..40 {
    world = busy_world(u64(seed))
    for story in model.stories_of(world.held[0]) {
      for write in story.writes.filter(each => not story.is_changed_by(each.field, each.event)) {
        stars.add(story.source_of(write.field).id == write.event.id)
      }
    }
  }

  expect stars.size == 2
}

// Nearly all of these edits reach one field, and each leaves its mark there. Some tests always
// fail, so that the trace quotes the whole text that they were judged on.
fn World.crowded_action(edit self, node: NodeId, undo_chance: F64) -> Action {
  if @rng.chance(undo_chance) and @rng.choice(model.undoable(@held[node])) is some(name) {
    return :undo(name)
  }

  letter = "abcd"[@rng.below(4)..][..1]
  marked = "{@event_count}{letter}"
  if @rng.below(12) == 0 {
    record = RecordName { author: 0, label: "vase" }
    return :correct(Correction { record, field: "note", text: "abcd{marked}" })
  }

  tested = match @rng.below(4) {
    0 => "never"
    1 => "{@rng.below(10)}"
    else => "a"
  }

  change: Change = match @rng.below(8) {
    0 => :set("abcd{marked}")
    1 => :replace(letter, "")
    else => :replace(letter, marked)
  }

  condition: List<Test> = [Test { field: "note", comparison: :contains, text: tested }]
  :bulk(BulkEdit { condition, field: "note", change })
}

test "many overlapping edits of one field are each judged on what the model says" (seed: u64) {
  undo_chance = each(0.0, 0.25)
  var world = World { rng: random.new(seed) }
  fields: List<FieldText> = [FieldText { field: "note", text: "abcd" }]
  world.perform(0, :enter(Entry { label: "vase", fields }))
  for node in 1..3 { world.pull(node, 0) }
  for _ in 0..50 {
    node = world.rng.below(3)
    if world.rng.chance(0.6) {
      world.perform(node, world.crowded_action(node, undo_chance))
    } else {
      world.pull(node, world.rng.below(3))
    }
  }

  for node in 1..3 { world.pull(0, node) }
  _ = checked_traces(world)
  catalog = Catalog(world.logs[0])
  for at, count in counts.of_every_edit(catalog) {
    expect count == preview.differences(catalog, at).size
  }
}

test "whether an edit reaches a record doesn't depend on edits or undos that its author hadn't seen" (
  seed: u64,
) {
  world = busy_world(seed)
  catalog = Catalog(world.logs[0])
  for name, entry in catalog.entries {
    corrections = catalog.corrections.get(name) else []
    record = Record(entry, corrections, catalog.bulk_edits, catalog.undos)
    for index, bulk in catalog.bulk_edits {
      seen = catalog.bulk_edits.filter(other => bulk.stamp.has_seen(other.stamp))
      var seen_undos = Undos()
      for undo in catalog.undos.all {
        if bulk.stamp.has_seen(undo.stamp) { seen_undos.add(undo) }
      }

      alone = Record(entry, corrections, seen + [bulk], seen_undos).outcomes[seen.size]
      if alone is not :applied(_) | :nothing_to_replace(_) {
        expect record.outcomes[index] == alone
      } else if catalog.undos.has_undone(bulk.stamp) {
        expect record.outcomes[index] is :undone(_)
      } else {
        expect record.outcomes[index] is :applied(_) | :nothing_to_replace(_)
      }
    }
  }
}
