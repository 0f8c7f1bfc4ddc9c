// Works out what undoing a bulk edit would change. Nobody has seen an undo that's yet to be made,
// so it can't change which edits reach a record, and only the edit's own field has to be replayed.
//
// This is the plain way, for one edit, and it's proved. counts.stet takes shortcuts, for all edits.
part proofs/preview

import ./bulk { BulkEdit }
import ./catalog { Catalog, bulk_edits_rise, follows_rules, is_rising }
import ./log { OperationLog }
import ./operation { Correction, Entry, Operation, OperationName, RecordName, Stamp, Stamped }
import ./record { Record }
import ./rules { ByHand, Written }

// A record whose text would change, in the edit's field.
pub data Difference { record: RecordName, now: Text, if_undone: Text }

// All that a field's text rests on: what was last typed into it, and the standing bulk edits that
// have reached it since. Those are given by their positions in the catalog's list.
pub data Chain { typed: Text, edits: List<Size> }

// Lists the records in the catalog's order. `undone` is the position of a bulk edit.
pub fn differences(catalog: Catalog, undone: Size) -> List<Difference> {
  require undone < catalog.bulk_edits.size

  claim if has_corrections_in_turn(catalog) {
    every each: Difference { result.has(each) == is_difference(catalog, undone, each) }
  }

  others = standing_edits(catalog, catalog.bulk_edits[undone].body.field).filter(at => at != undone)
  names = catalog.names()
  var found = List<Difference>()
  for done, name in names {
    invariant if has_corrections_in_turn(catalog) {
      every each: Difference {
        found.has(each) == (names[..done].has(each.record) and is_difference(catalog, undone, each))
      }
    }

    if difference(catalog, name, undone, others) is some(each) { found.push(each) }
  }

  found
}

// `others` are the positions of the field's other standing edits.
fn difference(catalog: Catalog, name: RecordName, undone: Size, others: [Size]) -> Difference? {
  proved require undone < catalog.bulk_edits.size and is_ascending(others)
  proved require every at: Size {
    others.has(at)
      == (at != undone and is_standing(catalog, catalog.bulk_edits[undone].body.field, at))
  }

  claim if has_corrections_in_turn(catalog) {
    every each: Difference {
      (result == each) == (each.record == name and is_difference(catalog, undone, each))
    }
  }

  field = catalog.bulk_edits[undone].body.field
  record = catalog.record(name) else panic("a listed record exists")
  chain = chain_of(record, field, others, catalog.bulk_edits)
  proof replays_the_chain(catalog, name, record, field, undone, others, chain)
  now = record.text(field)
  if_undone = chain.text(catalog.bulk_edits)
  if now == if_undone { none } else { Difference { record: name, now, if_undone } }
}

// Returns the positions of the field's bulk edits that aren't undone.
pub fn standing_edits(catalog: Catalog, field: Str) -> List<Size> {
  claim is_ascending(result)
  claim every at: Size { result.has(at) == is_standing(catalog, field, at) }

  var positions = List<Size>()
  for at, bulk in catalog.bulk_edits {
    if bulk.body.field == field and not catalog.undos.has_undone(bulk.stamp) { positions.push(at) }
  }

  positions
}

// Only the edits in `standing` are considered.
pub fn chain_of(
  record: Record,
  name: Str,
  standing: [Size],
  bulk_edits: [Stamped<BulkEdit>],
) -> Chain {
  claim result.is_of(record, name, standing, bulk_edits)

  reached = standing.filter(at => record.outcomes[at].is_reached())
  field = record.fields.get(name) else return Chain { typed: "", edits: reached }
  correction = field.corrections.last() else return Chain { typed: field.entered, edits: reached }
  since = reached.filter(at => bulk_edits[at].stamp.has_seen(correction.stamp))
  Chain { typed: correction.text, edits: since }
}

fn Chain.text(self, bulk_edits: [Stamped<BulkEdit>]) -> Text {
  claim result == replayed(@typed, @edits, bulk_edits)

  var text = @typed
  for at in @edits {
    if bulk_edits[at].body.change.applied_to(text) is some(changed) { text = changed }
  }

  text
}

// If I undo an edit straight after its records are listed, just those records change, in that field
// alone, to the very texts that were listed. `after` is `before` with that undo, which comes last
// in the agreed order, as `next_stamp` claims of any new operation. `was` and `now` are any one
// record, before and after.
pub proof fn preview_comes_true(
  before: OperationLog,
  after: OperationLog,
  undo: Operation,
  undone: Size,
  listed: List<Difference>,
  name: RecordName,
  was: Record,
  now: Record,
  field: Text,
) {
  require undone < Catalog(before).bulk_edits.size

  spec bulk = Catalog(before).bulk_edits[undone]

  require undo.action == :undo(bulk.stamp.name())
  require every operation: Operation {
    after.holds(operation) == (before.holds(operation) or operation == undo)
      and if before.holds(operation) { operation.stamp.turn() < undo.stamp.turn() }
  }

  require identical(Catalog(before).record(name), some(was)),
    identical(Catalog(after).record(name), some(now))
  require differences(Catalog(before), undone) == listed

  claim if field == bulk.body.field {
    is_listed_rightly(listed, name, was.text(field), now.text(field))
  } else {
    now.text(field) == was.text(field)
  }

  undo_comes_last(before, after, undo)
  undo_gives_the_differences(Catalog(before), before.in_order(), undo, undone, name, field)
  follows_rules(before, name, field)
  follows_rules(after, name, field)
  if field == bulk.body.field {
    change = Difference { record: name, now: was.text(field), if_undone: now.text(field) }
    lists_the_change(Catalog(before), undone, listed, change)
  }
}

// The record is listed just if its text changes, and then with both texts.
spec fn is_listed_rightly(listed: [Difference], name: RecordName, was: [u8], now: [u8]) -> Bool {
  (was != now) == (any each in listed { each.record == name }) and every each in listed {
    if each.record == name { each.now == was and each.if_undone == now }
  }
}
