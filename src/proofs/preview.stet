// Why replaying a chain without one edit gives the text that rules.stet gives once it's undone.
part of preview

// All that one record's text is worked out from.
spec data Inputs {
  entry: Stamped<Entry>,
  corrections: List<Stamped<Correction>>,
  bulk_edits: List<Stamped<BulkEdit>>,
  undos: List<Stamped<OperationName>>,
}

spec fn inputs_of(catalog: Catalog, name: RecordName) -> Inputs? {
  entry = catalog.entries.get(name) else return none
  Inputs {
    entry,
    corrections: catalog.corrections.get(name) else [],
    bulk_edits: catalog.bulk_edits,
    undos: catalog.undos.all,
  }
}

spec fn Inputs.hand(self, field: Text) -> ByHand { rules.by_hand(@entry.body, @corrections, field) }

// Returns those of the first `count` bulk edits that reach the record.
spec fn Inputs.reaching(self, count: Int) -> List<Stamped<BulkEdit>> {
  if 0 <= count <= @bulk_edits.size {
    rules.reaching(@entry, @corrections, @bulk_edits[..count], @undos)
  } else {
    []
  }
}

spec fn Inputs.is_reached(self, at: Int) -> Bool {
  @bulk_edits.get(at) is some(bulk)
    and rules.reaches(@entry, @corrections, @reaching(at), @undos, bulk)
}

spec fn is_standing(catalog: Catalog, field: [u8], at: Int) -> Bool {
  catalog.bulk_edits.get(at) is some(bulk)
    and bulk.body.field == field
    and not rules.is_undone(bulk.stamp, catalog.undos.all)
}

spec fn typed_text(hand: ByHand) -> List<u8> { hand.corrections.last()?.text else hand.entered }

spec fn is_since(hand: ByHand, bulk: Stamp) -> Bool {
  if hand.corrections.last() is some(last) { bulk.has_seen(last.stamp) }
}

// The edit at this position is in the field's chain.
spec fn Inputs.is_link(self, field: Text, at: Int) -> Bool {
  opaque

  @bulk_edits.get(at) is some(bulk)
    and bulk.body.field == field
    and not rules.is_undone(bulk.stamp, @undos)
    and @is_reached(at)
    and is_since(@hand(field), bulk.stamp)
}

// Returns the text that the first `count` bulk edits leave, without the one at `undone`.
spec fn Inputs.text_without(self, field: Text, undone: Int, count: Int) -> List<u8> {
  if not (0 < count <= @bulk_edits.size) { return typed_text(@hand(field)) }
  before = @text_without(field, undone, count - 1)
  if count - 1 == undone or not @is_link(field, count - 1) { return before }
  rules.changed(@bulk_edits[count - 1].body.change, before) else before
}

spec fn replayed(typed: [u8], edits: [Size], bulk_edits: [Stamped<BulkEdit>]) -> List<u8> {
  at = edits.last() else return typed
  before = replayed(typed, edits[..edits.size - 1], bulk_edits)
  bulk = bulk_edits.get(at) else return before
  rules.changed(bulk.body.change, before) else before
}

spec fn is_ascending(positions: [Size]) -> Bool {
  every i, first in positions {
    every j, second in positions {
      if i < j { first < second }
    }
  }
}

proof fn replays_the_links(inputs: Inputs, field: Text, undone: Int, edits: [Size], count: Int) {
  require 0 <= count <= inputs.bulk_edits.size, is_ascending(edits)
  require every at in edits { at < count and at != undone and inputs.is_link(field, at) }
  require every at in 0..count {
    if at != undone and inputs.is_link(field, at) {
      any each in edits { each == at }
    }
  }

  claim replayed(typed_text(inputs.hand(field)), edits, inputs.bulk_edits)
    == inputs.text_without(field, undone, count)

  if count == 0 { return }
  if edits.last() is some(last) and last == count - 1 {
    replays_the_links(inputs, field, undone, edits[..edits.size - 1], count - 1)
  } else {
    replays_the_links(inputs, field, undone, edits, count - 1)
  }
}

// The record's text in this field is `now`, and its chain without that edit gives `if_undone`.
spec fn is_difference(catalog: Catalog, undone: Int, each: Difference) -> Bool {
  catalog.bulk_edits.get(undone) is some(bulk)
    and inputs_of(catalog, each.record) is some(inputs)
    and each.now == inputs.text(bulk.body.field)
    and each.if_undone == inputs.text_without(bulk.body.field, undone, inputs.bulk_edits.size)
    and each.now != each.if_undone
}

spec fn Inputs.text(self, field: Text) -> List<u8> {
  rules.final_write(@entry, @corrections, @bulk_edits, @undos, field).text
}

spec fn Inputs.write_with(
  self,
  undos: [Stamped<OperationName>],
  field: Text,
  count: Int,
) -> Written? {
  rules.last_write(@hand(field), rules.standing(rules.edits_of(field, @reaching(count)), undos))
}

// `undos` are the record's own, and one of the edit at `undone`.
proof fn chain_is_the_rule(
  inputs: Inputs,
  undos: [Stamped<OperationName>],
  field: Text,
  undone: Int,
  count: Int,
) {
  require 0 <= count <= inputs.bulk_edits.size
  require rules.are_all_in_turn(inputs.corrections, inputs.bulk_edits), is_rising(inputs.bulk_edits)
  require every at, bulk in inputs.bulk_edits {
    rules.is_undone(bulk.stamp, undos)
      == (at == undone or rules.is_undone(bulk.stamp, inputs.undos))
  }

  spec hand = inputs.hand(field)
  claim inputs.text_without(field, undone, count)
    == (rules.later(hand.corrections.last(), inputs.write_with(undos, field, count))?.text
      else hand.entered)
  claim if inputs.write_with(undos, field, count) is some(write) {
    any at in 0..count { inputs.bulk_edits[at].stamp == write.stamp }
  }

  claim if count > 0 and hand.corrections.last() is some(last) {
    if inputs.bulk_edits[count - 1].stamp.turn() < last.stamp.turn() {
      inputs.text_without(field, undone, count) == last.text
    }
  }

  if count == 0 { return }
  chain_is_the_rule(inputs, undos, field, undone, count - 1)
  one_more_write(inputs, undos, field, count)
  prove if hand.corrections.last() is some(last) {
    any each in inputs.corrections { each.stamp == last.stamp }
  }
}

proof fn one_more_write(inputs: Inputs, undos: [Stamped<OperationName>], field: Text, count: Int) {
  require 0 < count <= inputs.bulk_edits.size

  spec bulk = inputs.bulk_edits[count - 1]
  spec earlier = inputs.write_with(undos, field, count - 1)
  claim inputs.write_with(undos, field, count)
    == if inputs.is_reached(count - 1)
        and bulk.body.field == field
        and not rules.is_undone(bulk.stamp, undos) {
          rules.write_after(inputs.hand(field), earlier, bulk)
        } else {
          earlier
        }
}

proof fn unseen_undo_changes_no_reach(inputs: Inputs, undo: Stamped<OperationName>, count: Int) {
  require 0 <= count <= inputs.bulk_edits.size
  require every bulk in inputs.bulk_edits { not bulk.stamp.has_seen(undo.stamp) }

  claim inputs.with_undo(undo).reaching(count) == inputs.reaching(count)

  if count > 0 {
    unseen_undo_changes_no_reach(inputs, undo, count - 1)
    stamp = inputs.bulk_edits[count - 1].stamp
    prove rules.seen_by(stamp, inputs.undos + [undo]) == rules.seen_by(stamp, inputs.undos)
  }
}

spec fn Inputs.with_undo(self, undo: Stamped<OperationName>) -> Inputs {
  Inputs { ..self, undos: @undos + [undo] }
}

proof fn text_after_undo(inputs: Inputs, undo: Stamped<OperationName>, undone: Int, field: Text) {
  require 0 <= undone < inputs.bulk_edits.size,
    rules.are_all_in_turn(inputs.corrections, inputs.bulk_edits),
    is_rising(inputs.bulk_edits)
  require every at, bulk in inputs.bulk_edits {
    not bulk.stamp.has_seen(undo.stamp) and (bulk.stamp.name() == undo.body) == (at == undone)
  }

  spec count = inputs.bulk_edits.size
  claim inputs.with_undo(undo).text(field) == inputs.text_without(field, undone, count)
  claim if field != inputs.bulk_edits[undone].body.field {
    inputs.with_undo(undo).text(field) == inputs.text(field)
  }

  unseen_undo_changes_no_reach(inputs, undo, count)
  chain_is_the_rule(inputs, inputs.undos + [undo], field, undone, count)
  if field != inputs.bulk_edits[undone].body.field {
    chain_is_the_rule(inputs, inputs.undos, field, -1, count)
    other_fields_keep_their_chains(inputs, field, undone, count)
  }
}

proof fn other_fields_keep_their_chains(inputs: Inputs, field: Text, undone: Int, count: Int) {
  require not inputs.is_link(field, undone)

  claim inputs.text_without(field, undone, count) == inputs.text_without(field, -1, count)

  if count > 0 {
    other_fields_keep_their_chains(inputs, field, undone, count - 1)
  }
}

// Of a correction and a bulk edit, one that had seen the other comes later in the agreed order.
// That's so in the catalog of any log.
spec fn has_corrections_in_turn(catalog: Catalog) -> Bool {
  every _, corrections in catalog.corrections {
    rules.are_all_in_turn(corrections, catalog.bulk_edits)
  }
}

spec fn Chain.is_of(
  self,
  record: Record,
  field: Text,
  standing: [Size],
  bulk_edits: [Stamped<BulkEdit>],
) -> Bool {
  @typed == typed_text(record.by_hand(field))
    and (if is_ascending(standing) { is_ascending(@edits) })
    and every at: Size {
      @edits.has(at)
        == (standing.has(at)
          and record.outcomes.get(at) is some(outcome)
          and outcome.is_reached()
          and (record.by_hand(field).corrections.is_empty()
            or bulk_edits.get(at) is some(bulk) and is_since(record.by_hand(field), bulk.stamp)))
    }
}

proof fn replays_the_chain(
  catalog: Catalog,
  name: RecordName,
  record: Record,
  field: Text,
  undone: Int,
  others: [Size],
  chain: Chain,
) {
  require inputs_of(catalog, name) is some(inputs)
    and record.reports_reach(inputs.entry, inputs.corrections, catalog.bulk_edits, catalog.undos)
    and record.by_hand(field) == inputs.hand(field)
  require record.outcomes.size == catalog.bulk_edits.size
  require is_ascending(others), chain.is_of(record, field, others, catalog.bulk_edits)
  require every at: Size {
    others.has(at) == (at != undone and is_standing(catalog, field, at))
  }

  claim inputs_of(catalog, name) is some(inputs)
    and replayed(chain.typed, chain.edits, catalog.bulk_edits)
      == inputs.text_without(field, undone, catalog.bulk_edits.size)

  inputs = inputs_of(catalog, name) else return
  replays_the_links(inputs, field, undone, chain.edits, catalog.bulk_edits.size)
}

proof fn undo_comes_last(before: OperationLog, after: OperationLog, undo: Operation) {
  require every operation: Operation {
    after.holds(operation) == (before.holds(operation) or operation == undo)
      and if before.holds(operation) { operation.stamp.turn() < undo.stamp.turn() }
  }

  claim every each in before.in_order() { not each.stamp.has_seen(undo.stamp) }
  claim after.in_order() == before.in_order() + [undo]
  claim every first in before.in_order() {
    every second in before.in_order() {
      if first.stamp.name() == second.stamp.name() { first == second }
    }
  }

  same_members_sorted(
    after.in_order(),
    before.in_order() + [undo],
    (a, b) => a.stamp.turn() < b.stamp.turn(),
  )
}

proof fn undo_gives_the_differences(
  catalog: Catalog,
  operations: [Operation],
  undo: Operation,
  undone: Int,
  name: RecordName,
  field: Text,
) {
  require catalog.has_gathered(operations), log.is_agreed_order(operations)
  require every each in operations { not each.stamp.has_seen(undo.stamp) }
  require 0 <= undone < catalog.bulk_edits.size
  require undo.action == :undo(catalog.bulk_edits[undone].stamp.name())
  require every first in operations {
    every second in operations {
      if first.stamp.name() == second.stamp.name() { first == second }
    }
  }

  claim has_corrections_in_turn(catalog)
  claim if inputs_of(catalog, name) is some(inputs) {
    rules.field_of(operations, name, field)?.text == inputs.text(field)
      and rules.field_of(operations + [undo], name, field)?.text
        == if field == catalog.bulk_edits[undone].body.field {
          inputs.text_without(field, undone, inputs.bulk_edits.size)
        } else {
          inputs.text(field)
        }
  } else {
    rules.field_of(operations + [undo], name, field) is none
  }

  prove every each: RecordName {
    rules.are_all_in_turn(rules.corrections_of(each, operations), rules.bulk_edits_of(operations))
  }

  stamped = Stamped { stamp: undo.stamp, body: catalog.bulk_edits[undone].stamp.name() }
  prove rules.entry_of(name, operations + [undo]) == rules.entry_of(name, operations)
  prove rules.corrections_of(name, operations + [undo]) == rules.corrections_of(name, operations)
  prove rules.bulk_edits_of(operations + [undo]) == rules.bulk_edits_of(operations)
  prove rules.undos_of(operations + [undo]) == rules.undos_of(operations) + [stamped]
  bulk_edits_rise(operations)
  prove every bulk in catalog.bulk_edits {
    any each in operations { each.stamp == bulk.stamp }
  }

  inputs = inputs_of(catalog, name) else return
  text_after_undo(inputs, stamped, undone, field)
}

proof fn lists_the_change(catalog: Catalog, undone: Int, listed: [Difference], change: Difference) {
  require every each: Difference { listed.has(each) == is_difference(catalog, undone, each) }
  require catalog.bulk_edits.get(undone) is some(bulk)
    and inputs_of(catalog, change.record) is some(inputs)
    and change.now == inputs.text(bulk.body.field)
    and change.if_undone == inputs.text_without(bulk.body.field, undone, inputs.bulk_edits.size)

  claim is_listed_rightly(listed, change.record, change.now, change.if_undone)
}
