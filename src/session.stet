// Carries out a script's commands on a simulated cluster.
import ./catalog { Catalog }
import ./cluster { Cluster, NodeDown }
import ./edits
import ./node { PowerCut, Refusal }
import ./operation { Action, Entry, NodeId, OperationName, RecordName, Version }
import ./report
import ./script { Command, ScriptError, Step }
import ./trace as tracing { Form }
import ./wording

pub type Session { nodes: List<Text>, cluster: Cluster }

pub fn Session.new(nodes: [Text], seed: u64) -> Session {
  Session { nodes: copy nodes, cluster: Cluster(nodes.size, seed) }
}

// Returns what the step prints.
pub fn Session.run(edit self, step: Step) -> Text {
  // Neither `trace` nor `why` changes anything, even if it's refused.
  claim if step.command is :trace(_, _, _, _) { identical(self, old self) }

  @carry_out(step.command) catch e {
    message = match e {
      NodeDown(down) => "{@nodes[down.id]} is down"
      Refusal(:label_taken(name)) => "{wording.record_title(@nodes, name)} already exists"
      Refusal(:unknown_record(name)) =>
        "this node has no record {wording.record_title(@nodes, name)}"
      Refusal(:unknown_field(field)) =>
        "this node knows no field {field}, so it won't test it against blank text"
      Refusal(:unknown_operation(name)) =>
        "this node has no operation {wording.operation_title(@nodes, name)}"
      Refusal(:not_a_bulk_edit(name)) => "{wording.operation_title(@nodes, name)} isn't a bulk edit"
      Refusal(:already_undone(name)) => "{wording.operation_title(@nodes, name)} is already undone"
    }

    fail ScriptError { line_number: step.line_number, message }
  }
}

fn Session.carry_out(edit self, command: Command) -> Text {
  match command {
    :perform(id, action) => return @perform(id, action) else ""
    :enter_many(id, entry, count) => return @enter_many(id, entry, count) else ""
    :faults(faults, crash_rate) => @cluster.set_faults(faults, crash_rate)
    :offline(ids) => for id in ids { @cluster.network.split_off([id]) }
    :partition(ids) => @cluster.network.split_off(ids)
    :online(ids) => for id in ids { @cluster.network.rejoin(id) }
    :crash(id) => @cluster.crash(id)
    :crash_after(id, writes) => @cluster.crash_after(id, writes)
    :restart(id) => @cluster.restart(id)
    :wait(ticks) => for _ in 0..ticks { @cluster.tick() }
    :settle => return @settle()
    :show(some(id)) => return @show([id])
    :show(none) => return @show(List.filled_by(@nodes.size, id => id))
    :trace(form, id, record, field) => return @trace(form, id, record, field)
    :edits(id, name) => return @edits(id, name)
  }

  ""
}

// Returns a notice if the power failed.
fn Session.perform(edit self, id: NodeId, action: Action) -> Text? {
  @cluster.perform(id, action) catch PowerCut(_) {
    work = match action {
      :enter(entry) => "the entry of {entry.label}"
      :correct(correction) => "a correction to {wording.record_title(@nodes, correction.record)}"
      :bulk(bulk) => "a bulk edit of {bulk.field}"
      :undo(name) => "the undo of {wording.operation_title(@nodes, name)}"
    }

    return "{@nodes[id]} lost power during {work}, which may or may not be saved\n\n"
  }

  none
}

// Stops, and returns a notice, if the power fails.
fn Session.enter_many(edit self, id: NodeId, entry: Entry, count: u32) -> Text? {
  for number in 1..=count {
    numbered = Entry { ..entry, label: "{entry.label}-{number}" }
    if @perform(id, :enter(numbered)) is some(notice) { return notice }
  }

  none
}

fn Session.settle(edit self) -> Text {
  @cluster.settle()
  network = @cluster.network
  sent = network.sent.with_noun("message", "messages")
  crashes = @cluster.crash_count.with_noun("crash", "crashes")
  "settled at tick {network.now} (so far {sent}, {network.lost} lost, {crashes})\n\n"
}

// Each node works out its own catalog. Those with the same operations and text share one table.
fn Session.show(self, ids: [NodeId]) -> Text {
  var holders = Map<(Version, Text), List<Text>>(), output = ""
  for id in ids {
    if @cluster.node(id) is some(node) {
      text = report.catalog_table(@nodes, Catalog(node.log))
      holders.get_or_insert((node.log.version(), text), []).push(@nodes[id])
    } else {
      output.add("{@nodes[id]} is down\n\n")
    }
  }

  for (version, text), names in holders {
    operations = version.sum(count => Int(count)).with_noun("operation", "operations")
    output.add("catalog at {names.join(", ")} ({operations})\n{text}\n")
  }

  output
}

// Covers every record and every field, unless one is named.
fn Session.trace(
  self,
  form: Form,
  id: NodeId,
  only_record: RecordName?,
  only_field: Text?,
) -> Text {
  node = @cluster.node(id) else fail NodeDown { id }
  catalog = Catalog(node.log)
  names: List<RecordName> = if only_record is some(name) { [name] } else { catalog.names() }
  var output = "{form.heading} at {@nodes[id]}\n"
  for name in names {
    record = catalog.record(name) else fail Refusal.unknown_record(name)
    fields: List<Text> = if only_field is some(field) { [field] } else { record.fields.keys() }
    for field in fields {
      output.add(tracing.of_field(@nodes, record, field, catalog, form))
    }
  }

  output + "\n"
}

// Covers every bulk edit, unless one is named.
fn Session.edits(self, id: NodeId, only: OperationName?) -> Text {
  node = @cluster.node(id) else fail NodeDown { id }
  listing = if only is some(name) {
    if node.missing_edit(name) is some(reason) { fail reason }
    edits.of_one(@nodes, Catalog(node.log), name)
  } else {
    edits.of_all(@nodes, Catalog(node.log))
  }

  "edits at {@nodes[id]}\n{listing}\n"
}
