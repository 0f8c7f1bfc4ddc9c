// The rules in README.md and NOTES.md, as definitions for claims. None of this is built. Keep it
// apart from the code that it judges, so that one slip can't change both.
import ./bulk { BulkEdit, Change, Test }
import ./operation { Correction, Entry, Operation, OperationName, RecordName, Stamp, Stamped }

// Some text, and the operation that put it in a field.
pub spec data Written { stamp: Stamp, text: List<u8> }

// What was typed into one field of a record. The corrections are in the agreed order.
pub spec data ByHand { entered: List<u8>, corrections: List<Written> }

// Returns a field's text, and the operation that gave it, or none if there's no such record.
pub spec fn field_of(operations: [Operation], record: RecordName, field: Text) -> Written? {
  entry = entry_of(record, operations) else return none
  corrections = corrections_of(record, operations)
  final_write(entry, corrections, bulk_edits_of(operations), undos_of(operations), field)
}

pub spec fn entry_of(record: RecordName, operations: [Operation]) -> Stamped<Entry>? {
  operation = operations.last_where(each => each.enters(record)) else return none
  if operation.action is :enter(body) { Stamped { stamp: operation.stamp, body } } else { none }
}

pub spec fn corrections_of(
  record: RecordName,
  operations: [Operation],
) -> List<Stamped<Correction>> {
  operations.filter_map(each => as_correction_to(record, each))
}

pub spec fn bulk_edits_of(operations: [Operation]) -> List<Stamped<BulkEdit>> {
  operations.filter_map(each => as_bulk_edit(each))
}

pub spec fn undos_of(operations: [Operation]) -> List<Stamped<OperationName>> {
  operations.filter_map(each => as_undo(each))
}

pub spec fn as_correction_to(record: RecordName, operation: Operation) -> Stamped<Correction>? {
  :correct(body) = operation.action else return none
  if body.record == record { Stamped { stamp: operation.stamp, body } } else { none }
}

pub spec fn as_bulk_edit(operation: Operation) -> Stamped<BulkEdit>? {
  if operation.action is :bulk(body) { Stamped { stamp: operation.stamp, body } } else { none }
}

pub spec fn as_undo(operation: Operation) -> Stamped<OperationName>? {
  if operation.action is :undo(body) { Stamped { stamp: operation.stamp, body } } else { none }
}

// The lists are in the agreed order.
pub spec fn final_write(
  entry: Stamped<Entry>,
  corrections: [Stamped<Correction>],
  bulk_edits: [Stamped<BulkEdit>],
  undos: [Stamped<OperationName>],
  field: Text,
) -> Written {
  hand = by_hand(entry.body, corrections, field)
  edits = edits_of(field, reaching(entry, corrections, bulk_edits, undos))
  by_bulk = last_write(hand, standing(edits, undos))
  later(hand.corrections.last(), by_bulk) else Written { stamp: entry.stamp, text: hand.entered }
}

// Returns the bulk edits that reach a record. That includes undone ones, which still count in the
// conditions of those who hadn't seen an undo.
pub spec fn reaching(
  entry: Stamped<Entry>,
  corrections: [Stamped<Correction>],
  bulk_edits: [Stamped<BulkEdit>],
  undos: [Stamped<OperationName>],
) -> List<Stamped<BulkEdit>> {
  bulk = bulk_edits.last() else return []
  earlier = reaching(entry, corrections, bulk_edits[..bulk_edits.size - 1], undos)
  if reaches(entry, corrections, earlier, undos, bulk) { earlier + [bulk] } else { earlier }
}

// `earlier` has the bulk edits that reached the record before this one's turn. Nothing here asks
// whether its author had seen the record.
pub spec fn reaches(
  entry: Stamped<Entry>,
  corrections: [Stamped<Correction>],
  earlier: [Stamped<BulkEdit>],
  undos: [Stamped<OperationName>],
  bulk: Stamped<BulkEdit>,
) -> Bool {
  not entry.stamp.has_seen(bulk.stamp)
    and has_no_rival(bulk.body.field, corrections, bulk.stamp)
    and every test in bulk.body.condition {
      passes(
        test,
        judged_text(
          by_hand(entry.body, corrections, test.field),
          edits_of(test.field, earlier),
          undos,
          bulk.stamp,
        ),
      )
    }
}

// Nobody corrected the field by hand at the same time as the bulk edit.
pub spec fn has_no_rival(field: Text, corrections: [Stamped<Correction>], bulk: Stamp) -> Bool {
  every rival in corrections_to(field, corrections) {
    rival.stamp.has_seen(bulk) or bulk.has_seen(rival.stamp)
  }
}

// A condition is judged without the bulk edits that its author hadn't seen, or had seen undone.
pub spec fn judged_text(
  hand: ByHand,
  earlier: [Stamped<BulkEdit>],
  undos: [Stamped<OperationName>],
  bulk: Stamp,
) -> List<u8> {
  text_for(hand, bulk, last_write(hand, standing(seen_by(bulk, earlier), seen_by(bulk, undos))))
}

// Each of a field's bulk edits changes the text that it finds at its turn. Returns the last to
// write.
pub spec fn last_write(hand: ByHand, edits: [Stamped<BulkEdit>]) -> Written? {
  bulk = edits.last() else return none
  write_after(hand, last_write(hand, edits[..edits.size - 1]), bulk)
}

pub spec fn write_after(hand: ByHand, earlier: Written?, bulk: Stamped<BulkEdit>) -> Written? {
  text = changed(bulk.body.change, text_for(hand, bulk.stamp, earlier)) else return earlier
  Written { stamp: bulk.stamp, text }
}

// A bulk edit finds a field without the corrections of those who had already seen that edit.
pub spec fn text_for(hand: ByHand, bulk: Stamp, by_bulk: Written?) -> List<u8> {
  correction = hand.corrections.last_where(each => not each.stamp.has_seen(bulk))
  later(correction, by_bulk)?.text else hand.entered
}

pub spec fn edits_of(field: Text, edits: [Stamped<BulkEdit>]) -> List<Stamped<BulkEdit>> {
  edits.filter(each => each.body.field == field)
}

pub spec fn seen_by<T>(viewer: Stamp, operations: [Stamped<T>]) -> List<Stamped<T>> {
  operations.filter(each => viewer.has_seen(each.stamp))
}

pub spec fn standing(
  edits: [Stamped<BulkEdit>],
  undos: [Stamped<OperationName>],
) -> List<Stamped<BulkEdit>> {
  edits.filter(each => not is_undone(each.stamp, undos))
}

pub spec fn is_undone(bulk: Stamp, undos: [Stamped<OperationName>]) -> Bool {
  any undo in undos { undo.body == bulk.name() }
}

pub spec fn undos_for(name: OperationName, undos: [Stamped<OperationName>]) -> List<Stamp> {
  undos.filter(each => each.body == name).map(each => each.stamp)
}

pub spec fn by_hand(entry: Entry, corrections: [Stamped<Correction>], field: Text) -> ByHand {
  ByHand { entered: entered_text(entry, field), corrections: corrections_to(field, corrections) }
}

pub spec fn entered_text(entry: Entry, field: Text) -> List<u8> {
  entry.fields.last_where(each => each.field == field)?.text else ""
}

pub spec fn corrections_to(field: Text, corrections: [Stamped<Correction>]) -> List<Written> {
  corrections
    .filter(each => each.body.field == field)
    .map(each => Written { stamp: each.stamp, text: each.body.text })
}

pub spec fn passes(test: Test, text: [u8]) -> Bool {
  text == test.text or (test.comparison is :contains and text.contains(test.text))
}

pub spec fn mismatch(test: Test, text: List<u8>) -> List<u8>? {
  if passes(test, text) { none } else { text }
}

// A replacement that would change nothing writes nothing.
pub spec fn changed(change: Change, text: [u8]) -> List<u8>? {
  match change {
    :set(new_text) => new_text
    :replace(outdated, current) => {
      new_text = replaced(text, outdated, current)
      if text.contains(outdated) and new_text != text { new_text } else { none }
    }
  }
}

pub spec fn replaced(text: [u8], outdated: [u8], current: [u8]) -> List<u8> {
  if outdated.is_empty() or not current.contains(outdated) {
    return text.replace(outdated, current)
  }

  lengthened_from(text, 0, outdated, current)
}

// Returns the text from `at` on, for a current name that contains the outdated one. An outdated
// name is left alone if it shares a letter with any occurrence of the current one.
pub spec fn lengthened_from(text: [u8], at: Int, outdated: [u8], current: [u8]) -> List<u8> {
  if outdated.is_empty() or not (0 <= at < text.size) { return [] }
  end = at + outdated.size
  if occurs_at(text, at, outdated) and not overlaps(text, at, end, current) {
    current + lengthened_from(text, end, outdated, current)
  } else {
    [text[at]] + lengthened_from(text, at + 1, outdated, current)
  }
}

pub spec fn overlaps(text: [u8], start: Int, end: Int, name: [u8]) -> Bool {
  any at in 0..end { occurs_at(text, at, name) and start < at + name.size }
}

spec fn occurs_at(text: [u8], at: Int, name: [u8]) -> Bool {
  0 <= at <= text.size - name.size and text[at..at + name.size] == name
}

// Of a hand correction and a bulk edit's write, the later in the agreed order stands.
pub spec fn later(corrected: Written?, by_bulk: Written?) -> Written? {
  correction = corrected else return by_bulk
  write = by_bulk else return corrected
  if correction.stamp.turn() < write.stamp.turn() { by_bulk } else { corrected }
}

// If either had seen the other, it comes later in the agreed order.
pub spec fn are_in_turn(a: Stamp, b: Stamp) -> Bool {
  (if a.has_seen(b) { b.turn() < a.turn() }) and (if b.has_seen(a) { a.turn() < b.turn() })
}

pub spec fn are_all_in_turn(
  corrections: [Stamped<Correction>],
  bulk_edits: [Stamped<BulkEdit>],
) -> Bool {
  every correction in corrections {
    every bulk in bulk_edits { are_in_turn(correction.stamp, bulk.stamp) }
  }
}
