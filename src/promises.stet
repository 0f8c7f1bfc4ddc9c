// What a cataloger can count on, in terms of the operations that a node holds. These don't go by
// how rules.stet works out a field, so they would catch a mistake in that too.
part of catalog

// The spec's story: a bulk edit changes a record that matched as it was entered, unless its
// cataloger had seen that edit, it's undone, or something else was aimed at the fields that it
// reads or writes. A bulk edit that its author hadn't seen is no excuse, unless it changes the same
// field.
pub proof fn bulk_edit_reaches(
  log: OperationLog,
  entry: Stamped<Entry>,
  bulk: Stamped<BulkEdit>,
  name: RecordName,
) {
  require log.holds(Operation { stamp: entry.stamp, action: :enter(entry.body) })
  require log.holds(Operation { stamp: bulk.stamp, action: :bulk(bulk.body) })
  require name == RecordName { author: entry.stamp.author, label: entry.body.label }
  require not entry.stamp.has_seen(bulk.stamp)
  require matches_as_entered(entry.body, bulk.body)
  require every other: Operation {
    if log.holds(other) { not interferes(other, entry.stamp, name, bulk) }
  }

  claim if rules.changed(bulk.body.change, rules.entered_text(entry.body, bulk.body.field))
      is some(text) {
    Catalog(log).record(name) is some(record) and record.text(bulk.body.field) == text
  } by {
    follows_rules(log, name, bulk.body.field)
    undisturbed_field(log.in_order(), entry, bulk, name)
  }
}

spec fn matches_as_entered(entry: Entry, bulk: BulkEdit) -> Bool {
  every test in bulk.condition { rules.passes(test, rules.entered_text(entry, test.field)) }
}

spec fn interferes(
  other: Operation,
  entry: Stamp,
  name: RecordName,
  bulk: Stamped<BulkEdit>,
) -> Bool {
  match other.action {
    :enter(_) => other.enters(name) and other.stamp != entry  // A node refuses to do this.
    :correct(correction) => correction.record == name and involves(bulk.body, correction.field)
    :bulk(rival) => other.stamp != bulk.stamp
      and not entry.has_seen(other.stamp)
      and disturbs(other.stamp, rival.field, bulk)
    :undo(name_of_edit) => name_of_edit == bulk.stamp.name()
  }
}

spec fn disturbs(rival: Stamp, field: Text, bulk: Stamped<BulkEdit>) -> Bool {
  field == bulk.body.field or bulk.stamp.has_seen(rival) and involves(bulk.body, field)
}

spec fn involves(bulk: BulkEdit, field: Text) -> Bool {
  field == bulk.field or any test in bulk.condition { test.field == field }
}

// A bulk edit's condition is judged on the record as it would stand with only its entry, the
// corrections by those who hadn't seen the edit, and the bulk edits and undos that its author had
// seen. So no other bulk edit or undo has a say in whether it reaches the record.
pub proof fn unseen_edits_have_no_say(log: OperationLog, name: RecordName, at: Size) {
  require log.seeing_is_transitive()

  claim if Catalog(log).record(name) is some(record)
      and rules.entry_of(name, log.in_order()) is some(entry)
      and rules.bulk_edits_of(log.in_order()).get(at) is some(bulk) {
    record.outcomes[at].is_reached() == is_due(
      entry,
      unaware_of(bulk.stamp, rules.corrections_of(name, log.in_order())),
      rules.seen_by(bulk.stamp, rules.bulk_edits_of(log.in_order())),
      rules.seen_by(bulk.stamp, rules.undos_of(log.in_order())),
      bulk,
    )
  } by {
    reach_in_agreed_order(log.in_order(), name, at)
  }
}

spec fn unaware_of(bulk: Stamp, corrections: [Stamped<Correction>]) -> List<Stamped<Correction>> {
  corrections.filter(each => not each.stamp.has_seen(bulk))
}

// The bulk edit is for a record that has had just these corrections, bulk edits and undos.
spec fn is_due(
  entry: Stamped<Entry>,
  corrections: [Stamped<Correction>],
  bulk_edits: [Stamped<BulkEdit>],
  undos: [Stamped<OperationName>],
  bulk: Stamped<BulkEdit>,
) -> Bool {
  not entry.stamp.has_seen(bulk.stamp)
    and (every each in corrections {
      each.body.field != bulk.body.field or bulk.stamp.has_seen(each.stamp)
    })
    and every test in bulk.body.condition {
      rules.passes(test, rules.final_write(entry, corrections, bulk_edits, undos, test.field).text)
    }
}

// A field's text comes from the operation that its trace stars, and that one had the right to it.
pub proof fn source_is_rightful(log: OperationLog, name: RecordName, field: Text) {
  claim if Catalog(log).record(name) is some(record) {
    any source in log.in_order() {
      source.stamp == record.source(field)
        and could_give(source, name, field, record.text(field))
        and respects_others(source, name, field, log.in_order())
    }
  } by {
    follows_rules(log, name, field)
    rules_name_a_rightful_source(log.in_order(), name, field)
  }
}

spec fn could_give(source: Operation, name: RecordName, field: Text, text: [u8]) -> Bool {
  match source.action {
    :enter(entry) => source.enters(name) and text == rules.entered_text(entry, field)
    :correct(correction) =>
      correction.record == name and correction.field == field and correction.text == text
    :bulk(bulk) => bulk.field == field and if bulk.change is :set(given) { given == text }
    :undo(_) => false
  }
}

// A hand correction only gives way to a later one, or to a bulk edit whose author had seen it. A
// bulk edit is never the source for a record that was entered by someone who had seen it, or where
// there's an undo of it.
spec fn respects_others(
  source: Operation,
  name: RecordName,
  field: Text,
  all: [Operation],
) -> Bool {
  (every other in all {
    if other.action is :correct(correction)
        and correction.record == name
        and correction.field == field {
      match source.action {
        :enter(_) | :undo(_) => false
        :correct(_) => other.stamp.turn() <= source.stamp.turn()
        :bulk(_) => source.stamp.has_seen(other.stamp)
      }
    }
  })
    and if source.action is :bulk(_) {
      (any entry in all {
        entry.enters(name) and not entry.stamp.has_seen(source.stamp)
      }) and every other in all { other.action != :undo(source.stamp.name()) }
    }
}
