// Why a record follows rules.stet: its fields hold what the rules have worked out after each turn.
part of record

spec fn field_in(fields: Map<Text, Field>, name: Text) -> Field { fields.get(name) else Field("") }

spec fn has_hand_writes(
  fields: Map<Text, Field>,
  entry: Entry,
  corrections: [Stamped<Correction>],
) -> Bool {
  every name: Text {
    field_in(fields, name).entered == rules.entered_text(entry, name)
      and are_same(field_in(fields, name).corrections, rules.corrections_to(name, corrections))
  }
}

spec fn are_same(writes: [Write], expected: [Written]) -> Bool {
  writes.size == expected.size
    and every index, write in writes { written(write) == expected[index] }
}

spec fn has_bulk_writes(fields: Map<Text, Field>, expected: SpecMap<Text, Written>) -> Bool {
  every name: Text {
    written(field_in(fields, name).bulk_writes.last()) == expected.get(name)
  }
}

spec fn is_in_turn(fields: Map<Text, Field>) -> Bool {
  every name: Text { field_in(fields, name).is_in_turn() }
}

spec fn Record.text_from(self, bulk: Stamped<BulkEdit>) -> List<u8>? {
  if not @is_reached_by(bulk) { return none }
  rules.changed(bulk.body.change, @text_for(bulk.body.field, bulk.stamp))
}

// All that `apply` does to the fields, in the terms that the rules use.
spec fn Record.is_after(self, before: Record, bulk: Stamped<BulkEdit>) -> Bool {
  opaque

  every name: Text {
    field_in(@fields, name).entered == field_in(before.fields, name).entered
      and field_in(@fields, name).corrections == field_in(before.fields, name).corrections
      and written(field_in(@fields, name).bulk_writes.last())
        == if name == bulk.body.field and before.text_from(bulk) is some(text) {
          Written { stamp: bulk.stamp, text }
        } else {
          written(field_in(before.fields, name).bulk_writes.last())
        }
  }
}

// The fields hold what the rules say once the first `done` bulk edits have had their turns.
spec fn Record.follows_rules(
  self,
  entry: Stamped<Entry>,
  corrections: [Stamped<Correction>],
  bulk_edits: [Stamped<BulkEdit>],
  done: Int,
) -> Bool {
  @entered_at == entry.stamp
    and 0 <= done <= bulk_edits.size
    and has_hand_writes(@fields, entry.body, corrections)
    and if rules.are_all_in_turn(corrections, bulk_edits) {
      has_bulk_writes(@fields, rules.bulk_writes(entry, corrections, bulk_edits[..done]))
    }
}

proof fn fields_are_in_turn(
  record: Record,
  entry: Stamped<Entry>,
  corrections: [Stamped<Correction>],
  bulk_edits: [Stamped<BulkEdit>],
) {
  require rules.are_all_in_turn(corrections, bulk_edits)
  require has_hand_writes(record.fields, entry.body, corrections)
  require is_written_only_by(record.fields, bulk_edits)

  claim is_in_turn(record.fields)
}

proof fn writes_by_rules(
  record: Record,
  entry: Stamped<Entry>,
  corrections: [Stamped<Correction>],
  earlier: SpecMap<Text, Written>,
  bulk: Stamped<BulkEdit>,
) {
  require record.entered_at == entry.stamp, is_in_turn(record.fields)
  require has_hand_writes(record.fields, entry.body, corrections)
  require has_bulk_writes(record.fields, earlier)

  claim record.text_from(bulk) == rules.bulk_text(entry, corrections, earlier, bulk)

  prove every name: Text {
    record.text_for(name, bulk.stamp)
      == rules.judged_text(entry.body, corrections, earlier, bulk.stamp, name)
  }
}

proof fn turn_follows_rules(
  before: Record,
  after: Record,
  entry: Stamped<Entry>,
  corrections: [Stamped<Correction>],
  bulk_edits: [Stamped<BulkEdit>],
  done: Int,
) {
  require before.follows_rules(entry, corrections, bulk_edits, done), done < bulk_edits.size
  require is_written_only_by(before.fields, bulk_edits)
  require after.is_after(before, bulk_edits[done]), after.entered_at == entry.stamp

  claim after.follows_rules(entry, corrections, bulk_edits, done + 1)

  if rules.are_all_in_turn(corrections, bulk_edits) {
    // The code goes by who had seen what, and the rules by the agreed order. This is why they
    // agree.
    fields_are_in_turn(before, entry, corrections, bulk_edits)
    earlier = rules.bulk_writes(entry, corrections, bulk_edits[..done])
    writes_by_rules(before, entry, corrections, earlier, bulk_edits[done])
  }
}

proof fn shows_final_writes(
  record: Record,
  entry: Stamped<Entry>,
  corrections: [Stamped<Correction>],
  bulk_edits: [Stamped<BulkEdit>],
) {
  require record.follows_rules(entry, corrections, bulk_edits, bulk_edits.size)
  require is_written_only_by(record.fields, bulk_edits)

  claim if rules.are_all_in_turn(corrections, bulk_edits) {
    every field: Text {
      record.shows(field, rules.final_write(entry, corrections, bulk_edits, field))
    }
  }

  if rules.are_all_in_turn(corrections, bulk_edits) {
    fields_are_in_turn(record, entry, corrections, bulk_edits)
  }
}
