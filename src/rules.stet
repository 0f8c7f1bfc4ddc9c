// The rules in NOTES.md, as definitions for claims. None of this is built. Keep it apart from the
// code that it judges, so that one slip can't change both.
import ./bulk { BulkEdit, Change, Test }
import ./operation { Correction, Entry, Operation, RecordName, Stamp, Stamped }

// Some text, and the operation that put it in a field.
pub spec data Written { stamp: Stamp, text: List<u8> }

// Returns a field's text, and the operation that gave it, or none if there's no such record.
pub spec fn field_of(operations: [Operation], record: RecordName, field: Text) -> Written? {
  entry = entry_of(record, operations) else return none
  final_write(entry, corrections_of(record, operations), bulk_edits_of(operations), field)
}

pub spec fn entry_of(record: RecordName, operations: [Operation]) -> Stamped<Entry>? {
  operation = operations.last_where(each => each.enters(record)) else return none
  if operation.action is :enter(body) { Stamped { stamp: operation.stamp, body } } else { none }
}

pub spec fn corrections_of(
  record: RecordName,
  operations: [Operation],
) -> List<Stamped<Correction>> {
  operations.filter_map(each => as_correction_to(record, each))
}

pub spec fn bulk_edits_of(operations: [Operation]) -> List<Stamped<BulkEdit>> {
  operations.filter_map(each => as_bulk_edit(each))
}

pub spec fn as_correction_to(record: RecordName, operation: Operation) -> Stamped<Correction>? {
  :correct(body) = operation.action else return none
  if body.record == record { Stamped { stamp: operation.stamp, body } } else { none }
}

pub spec fn as_bulk_edit(operation: Operation) -> Stamped<BulkEdit>? {
  if operation.action is :bulk(body) { Stamped { stamp: operation.stamp, body } } else { none }
}

// Both lists are in the agreed order.
pub spec fn final_write(
  entry: Stamped<Entry>,
  corrections: [Stamped<Correction>],
  bulk_edits: [Stamped<BulkEdit>],
  field: Text,
) -> Written {
  by_hand = corrections_to(field, corrections).last()
  by_bulk = bulk_writes(entry, corrections, bulk_edits).get(field)
  later(by_hand, by_bulk) else Written { stamp: entry.stamp, text: entered_text(entry.body, field) }
}

// Every bulk edit takes its turn, and is judged on what the earlier ones left. Returns the last
// to write to each field.
pub spec fn bulk_writes(
  entry: Stamped<Entry>,
  corrections: [Stamped<Correction>],
  bulk_edits: [Stamped<BulkEdit>],
) -> SpecMap<Text, Written> {
  bulk = bulk_edits.last() else return SpecMap<Text, Written>()
  earlier = bulk_writes(entry, corrections, bulk_edits[..bulk_edits.size - 1])
  text = bulk_text(entry, corrections, earlier, bulk) else return earlier
  earlier.with_entry(bulk.body.field, Written { stamp: bulk.stamp, text })
}

// Returns what a bulk edit writes to a record, if anything. Nothing here asks whether its author
// had seen the record.
pub spec fn bulk_text(
  entry: Stamped<Entry>,
  corrections: [Stamped<Correction>],
  earlier: SpecMap<Text, Written>,
  bulk: Stamped<BulkEdit>,
) -> List<u8>? {
  if entry.stamp.has_seen(bulk.stamp) { return none }
  if any rival in corrections_to(bulk.body.field, corrections) {
    not rival.stamp.has_seen(bulk.stamp) and not bulk.stamp.has_seen(rival.stamp)
  } {
    return none
  }

  matches = every test in bulk.body.condition {
    passes(test, judged_text(entry.body, corrections, earlier, bulk.stamp, test.field))
  }

  text = judged_text(entry.body, corrections, earlier, bulk.stamp, bulk.body.field)
  if matches { changed(bulk.body.change, text) } else { none }
}

// A bulk edit is judged without the corrections of those who had already seen it.
pub spec fn judged_text(
  entry: Entry,
  corrections: [Stamped<Correction>],
  earlier: SpecMap<Text, Written>,
  bulk: Stamp,
  field: Text,
) -> List<u8> {
  by_hand = corrections_to(field, corrections).last_where(each => not each.stamp.has_seen(bulk))
  later(by_hand, earlier.get(field))?.text else entered_text(entry, field)
}

pub spec fn entered_text(entry: Entry, field: Text) -> List<u8> {
  entry.fields.last_where(each => each.field == field)?.text else ""
}

pub spec fn corrections_to(field: Text, corrections: [Stamped<Correction>]) -> List<Written> {
  corrections
    .filter(each => each.body.field == field)
    .map(each => Written { stamp: each.stamp, text: each.body.text })
}

pub spec fn passes(test: Test, text: [u8]) -> Bool {
  text == test.text or (test.comparison is :contains and text.contains(test.text))
}

// A replacement that would change nothing writes nothing.
pub spec fn changed(change: Change, text: [u8]) -> List<u8>? {
  match change {
    :set(new_text) => new_text
    :replace(outdated, current) => {
      new_text = replaced(text, outdated, current)
      if text.contains(outdated) and new_text != text { new_text } else { none }
    }
  }
}

pub spec fn replaced(text: [u8], outdated: [u8], current: [u8]) -> List<u8> {
  if outdated.is_empty() or not current.contains(outdated) {
    return text.replace(outdated, current)
  }

  lengthened_from(text, 0, outdated, current)
}

// Returns the text from `at` on, for a current name that contains the outdated one. An outdated
// name is left alone if it shares a letter with any occurrence of the current one.
pub spec fn lengthened_from(text: [u8], at: Int, outdated: [u8], current: [u8]) -> List<u8> {
  if outdated.is_empty() or not (0 <= at < text.size) { return [] }
  end = at + outdated.size
  if occurs_at(text, at, outdated) and not overlaps(text, at, end, current) {
    current + lengthened_from(text, end, outdated, current)
  } else {
    [text[at]] + lengthened_from(text, at + 1, outdated, current)
  }
}

pub spec fn overlaps(text: [u8], start: Int, end: Int, name: [u8]) -> Bool {
  any at in 0..end { occurs_at(text, at, name) and start < at + name.size }
}

spec fn occurs_at(text: [u8], at: Int, name: [u8]) -> Bool {
  0 <= at <= text.size - name.size and text[at..at + name.size] == name
}

// Of a hand correction and a bulk edit's write, the later in the agreed order stands.
pub spec fn later(by_hand: Written?, by_bulk: Written?) -> Written? {
  correction = by_hand else return by_bulk
  write = by_bulk else return by_hand
  if correction.stamp.turn() < write.stamp.turn() { by_bulk } else { by_hand }
}

// If either had seen the other, it comes later in the agreed order.
pub spec fn are_in_turn(a: Stamp, b: Stamp) -> Bool {
  (if a.has_seen(b) { b.turn() < a.turn() }) and (if b.has_seen(a) { a.turn() < b.turn() })
}

pub spec fn are_all_in_turn(
  corrections: [Stamped<Correction>],
  bulk_edits: [Stamped<BulkEdit>],
) -> Bool {
  every correction in corrections {
    every bulk in bulk_edits { are_in_turn(correction.stamp, bulk.stamp) }
  }
}
