// Helpers for comparing random runs with the model.
import random
import ./bulk { BulkEdit, Change, Comparison, Test }
import ./catalog { Catalog }
import ./log { OperationLog }
import ./model { Row }
import ./operation { Action, Correction, Entry, FieldText, RecordName }

// With so few fields and texts, random actions often overlap. Some names are part of another, and
// some texts hold several names, so that `~` differs from `=` and a replacement has a choice.
const field_names: List<Text> = ["place", "place", "note", "note", "title"]
const place_names: List<Text> = ["York", "New York", "Goa"]
const other_texts: List<Text> = ["", "york", "York, New York, York", `"São Tomé" \ Goa`]

fn pick(edit rng: random.Rng, choices: [Text]) -> Text { choices[rng.below(choices.size)] }

fn random_text(edit rng: random.Rng) -> Text {
  if rng.chance(0.7) { pick(edit rng, place_names) } else { pick(edit rng, other_texts) }
}

// An entry gets the given label, and a correction is to one of `records`.
pub fn random_action(edit rng: random.Rng, label: Str, records: [RecordName]) -> Action {
  kind = rng.below(5)
  if kind < 2 { return :bulk(random_bulk_edit(edit rng)) }
  if kind < 4 and rng.choice(records) is some(record) {
    field = pick(edit rng, field_names)
    return :correct(Correction { record, field, text: random_text(edit rng) })
  }

  var names = Set<Text>()
  for _ in 0..rng.below(5) { names.add(pick(edit rng, field_names)) }
  :enter(Entry {
    label,
    fields: names.map(field => FieldText { field, text: random_text(edit rng) }),
  })
}

fn random_bulk_edit(edit rng: random.Rng) -> BulkEdit {
  var condition = List<Test>()
  for _ in 0..rng.below(3) {
    comparison: Comparison = if rng.chance(0.5) { :equals } else { :contains }
    tested = pick(edit rng, field_names)
    condition.push(Test { field: tested, comparison, text: random_text(edit rng) })
  }

  text = random_text(edit rng)
  outdated = pick(edit rng, place_names)
  change: Change = if rng.chance(0.4) { :set(text) } else { :replace(outdated, text) }
  BulkEdit { condition, field: pick(edit rng, field_names), change }
}

// Returns the log's catalog in the model's form.
pub fn rows_of(log: OperationLog) -> Map<RecordName, Row> {
  catalog = Catalog(log)
  var rows = Map<RecordName, Row>()
  for name in catalog.names() {
    record = catalog.record(name) else panic("a listed record exists")
    rows[name] = Map<Text, Text>()
    for field, _ in record.fields { rows[name][field] = record.text(field) }
  }

  rows
}
