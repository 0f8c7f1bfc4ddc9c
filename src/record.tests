import ./bulk { Test }
import ./operation { FieldText, NodeId, Version }

const ann = 0
const bo = 1
const cy = 2

// `seen` counts the operations of ann, bo and cy.
fn stamp(author: NodeId, seen: Version) -> Stamp {
  Stamp { author, index: seen[author], time: seen.sum() + 1, seen: Frozen.of(seen) }
}

fn vase(stamp: Stamp, place: Str) -> Stamped<Entry> {
  Stamped {
    stamp,
    body: Entry { label: "vase", fields: [FieldText { field: "place", text: place }] },
  }
}

fn correction(stamp: Stamp, field: Str, text: Str) -> Stamped<Correction> {
  Stamped {
    stamp,
    body: Correction { record: RecordName { author: ann, label: "vase" }, field, text },
  }
}

// Sets a field of every record from `place`.
fn set_where(stamp: Stamp, place: Str, field: Str, text: Str) -> Stamped<BulkEdit> {
  condition: List<Test> = [Test { field: "place", comparison: :equals, text: place }]
  Stamped { stamp, body: BulkEdit { condition, field, change: :set(text) } }
}

fn rename(stamp: Stamp) -> Stamped<BulkEdit> { set_where(stamp, "Bombay", "place", "Mumbai") }

fn record_of(
  entry: Stamped<Entry>,
  corrections: [Stamped<Correction>],
  bulk_edits: [Stamped<BulkEdit>],
) -> Record {
  Record(entry, corrections, bulk_edits, Undos())
}

fn anns_vase(place: Str) -> Stamped<Entry> { vase(stamp(ann, [0, 0, 0]), place) }

test "a bulk edit reaches a concurrent entry, whichever has the earlier turn" {
  entry = vase(stamp(bo, [0, each(0, 9), 0]), "Bombay")
  expect record_of(entry, [], [rename(stamp(ann, [4, 0, 0]))]).text("place") == "Mumbai"
}

test "a bulk edit leaves a record that doesn't match" {
  record = record_of(anns_vase("Poona"), [], [rename(stamp(bo, [0, 0, 0]))])
  expect record.text("place") == "Poona" and record.outcomes == [:failed_test(0, "Poona")]
}

test "a bulk edit leaves a record whose cataloger had seen it" {
  record = record_of(vase(stamp(bo, [1, 0, 0]), "Bombay"), [], [rename(stamp(ann, [0, 0, 0]))])
  expect record.text("place") == "Bombay" and record.outcomes == [:seen_before_entry]
}

test "a concurrent correction wins, even if it matches, whichever has the earlier turn" {
  by_hand = correction(stamp(bo, [1, each(0, 9), 0]), "place", each("Bombay", "Poona"))
  record = record_of(anns_vase("Bombay"), [by_hand], [rename(stamp(ann, [4, 0, 0]))])
  expect record.text("place") == by_hand.body.text
  expect record.outcomes == [:yielded_to(by_hand.stamp)]
}

test "a correction to another field doesn't stop a bulk edit" {
  by_hand = correction(stamp(bo, [1, 0, 0]), "title", "Jar")
  record = record_of(anns_vase("Bombay"), [by_hand], [rename(stamp(ann, [1, 0, 0]))])
  expect record.text("place") == "Mumbai" and record.text("title") == "Jar"
}

test "a bulk edit and a correction each replace the other once they've seen it" {
  before = correction(stamp(ann, [1, 0, 0]), "place", "Bombay")
  bulk = rename(stamp(ann, [2, 0, 0]))
  after = correction(stamp(ann, [3, 0, 0]), "place", "Bombay")
  expect record_of(anns_vase("Poona"), [before], [bulk]).text("place") == "Mumbai"
  expect record_of(anns_vase("Poona"), [before, after], [bulk]).text("place") == "Bombay"
}

test "a condition is judged on a concurrent correction, but not on a later one" {
  bulk = set_where(stamp(ann, [4, 0, 0]), "Bombay", "coast", "west")
  concurrent = stamp(bo, [1, each(0, 9), 0])
  later = stamp(bo, [5, 0, 0])
  moved_out = correction(concurrent, "place", "Madras")
  moved_in = correction(concurrent, "place", "Bombay")
  expect record_of(anns_vase("Bombay"), [moved_out], [bulk]).text("coast") == ""
  expect record_of(anns_vase("Madras"), [moved_in], [bulk]).text("coast") == "west"
  expect record_of(anns_vase("Bombay"), [Stamped { ..moved_out, stamp: later }], [bulk])
      .text("coast")
    == "west"
  expect record_of(anns_vase("Madras"), [Stamped { ..moved_in, stamp: later }], [bulk])
      .text("coast")
    == ""
}

test "each bulk edit is judged on what the edits that its author had seen left" {
  first = rename(stamp(bo, [0, 0, 0]))
  rival = set_where(stamp(cy, [0, 0, 0]), "Bombay", "place", "Bombay City")
  follow_up = set_where(stamp(bo, [0, 1, 0]), "Mumbai", "coast", "west")
  saw_both = set_where(stamp(bo, [0, 2, 1]), "Mumbai", "coast", "east")
  record = record_of(anns_vase("Bombay"), [], [first, rival, follow_up, saw_both])
  expect record.outcomes == [
    :applied("Mumbai"),
    :applied("Bombay City"),
    :applied("west"),
    :failed_test(0, "Bombay City"),
  ]
}

test "a later correction doesn't move a record into or out of a bulk edit by stopping another" {
  tested = each("Bombay", "Mumbai")
  bulk_edits = [
    rename(stamp(ann, [1, 0, 0])),
    set_where(stamp(bo, [1, 0, 0]), tested, "coast", "west"),
  ]
  later = correction(stamp(bo, [1, 1, 0]), "place", "Poona")
  expected = if tested == "Bombay" { "west" } else { "" }
  expect record_of(anns_vase("Bombay"), [], bulk_edits).text("coast") == expected
  expect record_of(anns_vase("Bombay"), [later], bulk_edits).text("coast") == expected
}

test "a bulk edit yields to a concurrent correction that itself lost to another" {
  loser = correction(stamp(bo, [1, 0, 0]), "place", "Poona")
  winner = correction(stamp(cy, [1, 0, 0]), "place", "Bombay")
  record = record_of(anns_vase("Goa"), [loser, winner], [rename(stamp(cy, [1, 0, 1]))])
  expect record.text("place") == "Bombay" and record.outcomes == [:yielded_to(loser.stamp)]
}
