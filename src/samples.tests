// Texts and actions for the tests to try, and a helper for comparing a run with the model.
import random
import ./bulk { BulkEdit, Change, Comparison, Test }
import ./catalog { Catalog }
import ./log { OperationLog }
import ./model { Event, Row }
import ./operation { Action, Correction, Entry, FieldText, RecordName }

// Returns every text of up to `count` pieces. The first is empty.
pub fn texts_of(pieces: [Str], count: Size) -> List<Text> {
  var texts: List<Text> = [""]
  if count > 0 {
    for shorter in texts_of(pieces, count - 1) {
      texts.append(pieces.map(piece => "{piece}{shorter}"))
    }
  }

  texts
}

// Returns a text of `size` random letters.
pub fn letters(edit rng: random.Rng, alphabet: [Char], size: Size) -> Text {
  List.filled_by(size, _ => "{alphabet[rng.below(alphabet.size)]}").join("")
}

// With so few fields and texts, random actions often overlap. Some names are part of another, and
// some texts hold several names, so that `~` differs from `=` and a replacement has a choice.
pub const field_names: List<Text> = ["place", "note", "title"]
const common_texts: List<Text> = ["York", "New York", "Goa", "York, New York, York"]
const odd_texts: List<Text> = ["", "york", `"São Tomé" \ Goa`]

const renames: List<Change> = [
  :replace("York", "New York"),
  :replace("York", "Goa"),
  :replace("New York", "York"),
]

fn pick(edit rng: random.Rng, choices: [Text]) -> Text { choices[rng.below(choices.size)] }

// The title comes up less often, so records differ in which fields they have.
pub fn random_field(edit rng: random.Rng) -> Text { field_names[rng.below(5) / 2] }

fn random_text(edit rng: random.Rng) -> Text {
  if rng.chance(0.8) { pick(edit rng, common_texts) } else { pick(edit rng, odd_texts) }
}

// An entry gets the given label, and a correction is to one of `records`. An undo is one that a
// node with the `held` events accepts.
pub fn random_action(
  edit rng: random.Rng,
  label: Str,
  records: [RecordName],
  held: [Event],
) -> Action {
  if rng.below(8) == 0 and rng.choice(model.undoable(held)) is some(name) { return :undo(name) }
  kind = rng.below(5)
  if kind < 2 { return :bulk(random_bulk_edit(edit rng)) }
  if kind < 4 and rng.choice(records) is some(record) {
    field = random_field(edit rng)
    return :correct(Correction { record, field, text: random_text(edit rng) })
  }

  var names = Set<Text>()
  for _ in 0..rng.below(5) { names.add(random_field(edit rng)) }
  :enter(Entry {
    label,
    fields: names.map(field => FieldText { field, text: random_text(edit rng) }),
  })
}

fn random_bulk_edit(edit rng: random.Rng) -> BulkEdit {
  var condition = List<Test>()
  for _ in 0..rng.below(5) / 2 {
    comparison: Comparison = if rng.chance(0.5) { :equals } else { :contains }
    tested = random_field(edit rng)
    condition.push(Test { field: tested, comparison, text: random_text(edit rng) })
  }

  change: Change = match rng.below(5) {
    0 | 1 => :set(random_text(edit rng))
    2 => :replace(pick(edit rng, common_texts), random_text(edit rng))
    else => renames[rng.below(renames.size)]
  }

  BulkEdit { condition, field: random_field(edit rng), change }
}

// Returns the log's catalog in the model's form.
pub fn rows_of(log: OperationLog) -> Map<RecordName, Row> {
  catalog = Catalog(log)
  var rows = Map<RecordName, Row>()
  for name in catalog.names() {
    record = catalog.record(name) else panic("a listed record exists")
    rows[name] = Map<Text, Text>()
    for field, _ in record.fields { rows[name][field] = record.text(field) }
  }

  rows
}
