// Works out one record's text from its entry, its hand corrections and all the bulk edits.
import ./bulk { BulkEdit }
import ./field { Field, Write }
import ./operation { Correction, Entry, RecordName, Stamp, Stamped }

// What a bulk edit did to a record, or why it did nothing.
pub type Outcome =
  | applied(Text)
  | seen_before_entry
  | yielded_to(correction: Stamp)
  | failed_test(index: Size, found: Text)
  | nothing_to_replace(found: Text)

pub type Record {
  pub readonly name: RecordName,
  pub readonly entered_at: Stamp,
  pub readonly fields: Map<Text, Field>,
  pub readonly outcomes: List<Outcome> = [],  // There's one for each bulk edit.
}
  // No bulk edit writes to a record that was entered by someone who had seen it.
  claim every _, field in @fields {
    every write in field.bulk_writes { not @entered_at.has_seen(write.stamp) }
  }

// Both lists must be in the agreed order. The entry's own place in that order doesn't matter: it
// always goes first, which is how a bulk edit reaches a record that its author never saw.
pub fn Record.new(
  entry: Stamped<Entry>,
  corrections: [Stamped<Correction>],
  bulk_edits: [Stamped<BulkEdit>],
) -> Record {
  claim result.entered_at == entry.stamp and result.outcomes.size == bulk_edits.size

  var record = Record {
    name: RecordName { author: entry.stamp.author, label: entry.body.label },
    entered_at: entry.stamp,
    fields: corrected_fields(entry.body, corrections),
  }

  for bulk in bulk_edits { record.apply(bulk) }

  record
}

fn corrected_fields(entry: Entry, corrections: [Stamped<Correction>]) -> Map<Text, Field> {
  claim every _, field in result { field.bulk_writes.is_empty() }

  var fields = Map<Text, Field>()
  for entered in entry.fields { fields[entered.field] = Field(entered.text) }
  for correction in corrections {
    edit field = fields.get_or_insert(correction.body.field, Field(""))
    field.add_correction(Write { stamp: correction.stamp, text: correction.body.text })
  }

  fields
}

pub fn Record.text(self, name: Str) -> Str {
  if @fields.get(name) is some(field) { field.text() } else { "" }
}

fn Record.text_for(self, name: Str, bulk: Stamp) -> Str {
  if @fields.get(name) is some(field) { field.text_for(bulk) } else { "" }
}

fn Record.outcome_of(self, bulk: Stamped<BulkEdit>) -> Outcome {
  if @entered_at.has_seen(bulk.stamp) { return :seen_before_entry }
  if @fields.get(bulk.body.field) is some(field)
      and field.concurrent_correction(bulk.stamp) is some(correction) {
    return :yielded_to(correction.stamp)
  }

  for index, test in bulk.body.condition {
    found = @text_for(test.field, bulk.stamp)
    if not test.accepts(found) { return :failed_test(index, found) }
  }

  text = @text_for(bulk.body.field, bulk.stamp)
  changed = bulk.body.change.applied_to(text) else return :nothing_to_replace(text)
  :applied(changed)
}

fn Record.apply(edit self, bulk: Stamped<BulkEdit>) {
  outcome = @outcome_of(bulk)
  if outcome is :applied(text) {
    edit field = @fields.get_or_insert(bulk.body.field, Field(""))
    field.add_bulk_write(Write { stamp: bulk.stamp, text })
  }

  @outcomes.push(outcome)
}
