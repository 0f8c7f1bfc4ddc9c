// Why a record follows rules.stet: its fields hold what the rules have worked out after each turn.
part of record

spec fn field_in(fields: Map<Text, Field>, name: Text) -> Field { fields.get(name) else Field("") }

spec fn history_in(histories: Map<Text, History>, name: Text) -> History {
  histories.get(name) else History()
}

spec fn has_hand_writes(
  fields: Map<Text, Field>,
  entry: Entry,
  corrections: [Stamped<Correction>],
) -> Bool {
  every name: Text {
    field_in(fields, name).entered == rules.entered_text(entry, name)
      and are_same(field_in(fields, name).corrections, rules.corrections_to(name, corrections))
  }
}

spec fn are_same(writes: [Write], expected: [Written]) -> Bool {
  writes.size == expected.size
    and every index, write in writes { written(write) == expected[index] }
}

spec fn is_written_only_by(fields: Map<Text, Field>, bulk_edits: [Stamped<BulkEdit>]) -> Bool {
  every name, field in fields {
    every write in field.bulk_writes {
      any bulk in bulk_edits { bulk.body.field == name and bulk.stamp == write.stamp }
    }
  }
}

// All that `apply` does, in the terms that the rules use.
spec fn Record.is_after(
  self,
  histories: Map<Text, History>,
  before: Record,
  earlier: Map<Text, History>,
  bulk: Stamped<BulkEdit>,
  undos: Undos,
) -> Bool {
  opaque

  is_reached = before.is_reached_by(bulk, undos, earlier)
  are_histories_of(histories, @fields, undos)
    and @outcomes.last() is some(outcome)
    and @outcomes == before.outcomes + [outcome]
    and outcome.is_reached() == is_reached
    and every name: Text {
      field_in(@fields, name).entered == field_in(before.fields, name).entered
        and field_in(@fields, name).corrections == field_in(before.fields, name).corrections
        and history_in(histories, name).edits
          == if is_reached and name == bulk.body.field {
            history_in(earlier, name).edits + [bulk]
          } else {
            history_in(earlier, name).edits
          }
    }
}

// The fields hold what the rules say once the first `done` bulk edits have had their turns.
spec fn Record.follows_rules(
  self,
  histories: Map<Text, History>,
  entry: Stamped<Entry>,
  corrections: [Stamped<Correction>],
  bulk_edits: [Stamped<BulkEdit>],
  undos: Undos,
  done: Int,
) -> Bool {
  @entered_at == entry.stamp
    and 0 <= done <= bulk_edits.size
    and @outcomes.size == done
    and @reports_reach(entry, corrections, bulk_edits, undos)
    and has_hand_writes(@fields, entry.body, corrections)
    and are_histories_of(histories, @fields, undos)
    and have_edits(histories, rules.reaching(entry, corrections, bulk_edits[..done], undos.all))
}

spec fn have_edits(histories: Map<Text, History>, edits: [Stamped<BulkEdit>]) -> Bool {
  every name: Text {
    history_in(histories, name).edits == rules.edits_of(name, edits)
  }
}

spec fn are_histories_of(
  histories: Map<Text, History>,
  fields: Map<Text, Field>,
  undos: Undos,
) -> Bool {
  every name: Text {
    history_in(histories, name).is_of(field_in(fields, name), undos)
  }
}

spec fn have_same_edits(a: Map<Text, History>, b: Map<Text, History>) -> Bool {
  every name: Text { history_in(a, name).edits == history_in(b, name).edits }
}

proof fn fields_are_in_turn(
  record: Record,
  entry: Stamped<Entry>,
  corrections: [Stamped<Correction>],
  bulk_edits: [Stamped<BulkEdit>],
) {
  require rules.are_all_in_turn(corrections, bulk_edits)
  require has_hand_writes(record.fields, entry.body, corrections)
  require is_written_only_by(record.fields, bulk_edits)

  claim every name: Text { field_in(record.fields, name).has_writes_in_turn() }
}

proof fn reaches_by_rules(
  record: Record,
  histories: Map<Text, History>,
  entry: Stamped<Entry>,
  corrections: [Stamped<Correction>],
  earlier: [Stamped<BulkEdit>],
  bulk: Stamped<BulkEdit>,
  undos: Undos,
) {
  require record.entered_at == entry.stamp, have_edits(histories, earlier)
  require has_hand_writes(record.fields, entry.body, corrections)

  claim record.is_reached_by(bulk, undos, histories)
    == rules.reaches(entry, corrections, earlier, undos.all, bulk)

  prove every name: Text {
    field_in(record.fields, name).by_hand() == rules.by_hand(entry.body, corrections, name)
  }
}

proof fn turn_follows_rules(
  before: Record,
  earlier: Map<Text, History>,
  after: Record,
  histories: Map<Text, History>,
  entry: Stamped<Entry>,
  corrections: [Stamped<Correction>],
  bulk_edits: [Stamped<BulkEdit>],
  undos: Undos,
  done: Int,
) {
  require before.follows_rules(earlier, entry, corrections, bulk_edits, undos, done),
    done < bulk_edits.size
  require after.is_after(histories, before, earlier, bulk_edits[done], undos),
    after.entered_at == entry.stamp

  claim after.follows_rules(histories, entry, corrections, bulk_edits, undos, done + 1)

  reached = rules.reaching(entry, corrections, bulk_edits[..done], undos.all)
  reaches_by_rules(before, earlier, entry, corrections, reached, bulk_edits[done], undos)
}

proof fn shows_final_writes(
  record: Record,
  histories: Map<Text, History>,
  entry: Stamped<Entry>,
  corrections: [Stamped<Correction>],
  bulk_edits: [Stamped<BulkEdit>],
  undos: Undos,
) {
  require record.follows_rules(histories, entry, corrections, bulk_edits, undos, bulk_edits.size)
  require is_written_only_by(record.fields, bulk_edits)

  claim if rules.are_all_in_turn(corrections, bulk_edits) {
    every field: Text {
      record.shows(field, rules.final_write(entry, corrections, bulk_edits, undos.all, field))
    }
  }

  if rules.are_all_in_turn(corrections, bulk_edits) {
    fields_are_in_turn(record, entry, corrections, bulk_edits)
    prove every field: Text {
      record.shows(field, rules.final_write(entry, corrections, bulk_edits, undos.all, field))
    } by {
      prove field_in(record.fields, field).by_hand()
        == rules.by_hand(entry.body, corrections, field)
      prove history_in(histories, field).edits
        == rules.edits_of(field, rules.reaching(entry, corrections, bulk_edits, undos.all))
    }
  }
}
