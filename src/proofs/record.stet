// Why a record follows rules.stet: its fields hold what the rules have worked out after each turn.
part of record

spec fn field_in(fields: Map<Text, Field>, name: Text) -> Field { fields.get(name) else Field("") }

spec fn history_in(histories: Map<Text, History>, name: Text) -> History {
  histories.get(name) else History()
}

spec fn has_hand_writes(
  fields: Map<Text, Field>,
  entry: Entry,
  corrections: [Stamped<Correction>],
) -> Bool {
  every name: Text {
    field_in(fields, name).entered == rules.entered_text(entry, name)
      and are_same(field_in(fields, name).corrections, rules.corrections_to(name, corrections))
  }
}

spec fn are_same(writes: [Write], expected: [Written]) -> Bool {
  writes.size == expected.size
    and every index, write in writes { written(write) == expected[index] }
}

spec fn is_in_turn(fields: Map<Text, Field>) -> Bool {
  every name: Text { field_in(fields, name).is_in_turn() }
}

// The fields hold what the rules say once these bulk edits have had their turns.
spec fn Record.follows_rules(
  self,
  histories: Map<Text, History>,
  entry: Stamped<Entry>,
  corrections: [Stamped<Correction>],
  bulk_edits: [Stamped<BulkEdit>],
) -> Bool {
  @entered_at == entry.stamp
    and has_hand_writes(@fields, entry.body, corrections)
    and every name: Text {
      history_in(histories, name).edits
          == rules.edits_of(name, rules.reaching(entry, corrections, bulk_edits))
        and written(field_in(@fields, name).bulk_writes.last())
          == rules.last_write(field_in(@fields, name).by_hand(), history_in(histories, name).edits)
    }
}

proof fn fields_are_in_turn(
  record: Record,
  entry: Stamped<Entry>,
  corrections: [Stamped<Correction>],
  bulk_edits: [Stamped<BulkEdit>],
) {
  require rules.are_all_in_turn(corrections, bulk_edits)
  require has_hand_writes(record.fields, entry.body, corrections)
  require is_written_only_by(record.fields, bulk_edits)

  claim is_in_turn(record.fields)
}

proof fn shows_final_writes(
  record: Record,
  histories: Map<Text, History>,
  entry: Stamped<Entry>,
  corrections: [Stamped<Correction>],
  bulk_edits: [Stamped<BulkEdit>],
) {
  require record.follows_rules(histories, entry, corrections, bulk_edits)
  require is_written_only_by(record.fields, bulk_edits)

  claim if rules.are_all_in_turn(corrections, bulk_edits) {
    every field: Text {
      record.shows(field, rules.final_write(entry, corrections, bulk_edits, field))
    }
  }

  if rules.are_all_in_turn(corrections, bulk_edits) {
    fields_are_in_turn(record, entry, corrections, bulk_edits)
  }
}
