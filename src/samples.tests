// Helpers for comparing random runs with the model.
import random
import ./bulk { BulkEdit, Change, Comparison, Test }
import ./catalog { Catalog }
import ./log { OperationLog }
import ./model { Row }
import ./operation { Action, Correction, Entry, FieldText, RecordName }

// With so few fields and words, random actions often overlap.
const field_names: List<Text> = ["place", "note"]
const words: List<Text> = ["a", "b", "c"]

fn pick(edit rng: random.Rng, choices: [Text]) -> Text { choices[rng.below(choices.size)] }

// An entry gets the given label, and a correction is to one of `records`.
pub fn random_action(edit rng: random.Rng, label: Str, records: [RecordName]) -> Action {
  field = pick(edit rng, field_names)
  text = pick(edit rng, words)
  kind = rng.below(5)
  if kind < 2 { return :bulk(random_bulk_edit(edit rng, field, text)) }
  if kind < 4 and rng.choice(records) is some(record) {
    return :correct(Correction { record, field, text })
  }

  :enter(Entry { label, fields: [FieldText { field, text }] })
}

fn random_bulk_edit(edit rng: random.Rng, field: Str, text: Str) -> BulkEdit {
  var condition = List<Test>()
  for _ in 0..rng.below(3) {
    comparison: Comparison = if rng.chance(0.5) { :equals } else { :contains }
    tested = pick(edit rng, field_names)
    condition.push(Test { field: tested, comparison, text: pick(edit rng, words) })
  }

  change: Change = if rng.chance(0.5) { :set(text) } else { :replace(pick(edit rng, words), text) }
  BulkEdit { condition, field, change }
}

// Returns the log's catalog in the model's form.
pub fn rows_of(log: OperationLog) -> Map<RecordName, Row> {
  catalog = Catalog(log)
  var rows = Map<RecordName, Row>()
  for name in catalog.names() {
    record = catalog.record(name) else panic("a listed record exists")
    rows[name] = Map<Text, Text>()
    for field, _ in record.fields { rows[name][field] = record.text(field) }
  }

  rows
}
