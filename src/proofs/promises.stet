// Why rules.stet keeps the promises in promises.stet.
part of catalog

pub spec fn is_rising<T>(items: [Stamped<T>]) -> Bool {
  every i, first in items {
    every j, second in items {
      if i < j { first.stamp.turn() < second.stamp.turn() }
    }
  }
}

pub proof fn bulk_edits_rise(operations: [Operation]) {
  require log.is_agreed_order(operations)

  claim is_rising(rules.bulk_edits_of(operations))

  if operations.size > 0 { bulk_edits_rise(operations[..operations.size - 1]) }
}

proof fn corrections_rise(operations: [Operation], name: RecordName) {
  require log.is_agreed_order(operations)

  claim is_rising(rules.corrections_of(name, operations))

  if operations.size > 0 { corrections_rise(operations[..operations.size - 1], name) }
}

proof fn last_correction_is_latest(corrections: [Stamped<Correction>], field: Text) {
  require is_rising(corrections)

  claim if rules.corrections_to(field, corrections).last() is some(last) {
    (any each in corrections {
      each.body.field == field and each.stamp == last.stamp and each.body.text == last.text
    })
      and every each in corrections {
        if each.body.field == field { each.stamp.turn() <= last.stamp.turn() }
      }
  } else {
    every each in corrections { each.body.field != field }
  }

  if corrections.size > 0 {
    last_correction_is_latest(corrections[..corrections.size - 1], field)
  }
}

spec fn bulk_write(
  entry: Stamped<Entry>,
  corrections: [Stamped<Correction>],
  bulk_edits: [Stamped<BulkEdit>],
  undos: [Stamped<OperationName>],
  field: Text,
) -> rules.Written? {
  edits = rules.edits_of(field, rules.reaching(entry, corrections, bulk_edits, undos))
  rules.last_write(rules.by_hand(entry.body, corrections, field), rules.standing(edits, undos))
}

proof fn reaching_edits_were_unseen(
  entry: Stamped<Entry>,
  corrections: [Stamped<Correction>],
  bulk_edits: [Stamped<BulkEdit>],
  undos: [Stamped<OperationName>],
) {
  claim every bulk in rules.reaching(entry, corrections, bulk_edits, undos) {
    bulk_edits.has(bulk) and not entry.stamp.has_seen(bulk.stamp)
  }

  if bulk_edits.size > 0 {
    reaching_edits_were_unseen(entry, corrections, bulk_edits[..bulk_edits.size - 1], undos)
  }
}

proof fn bulk_write_has_a_cause(
  entry: Stamped<Entry>,
  corrections: [Stamped<Correction>],
  bulk_edits: [Stamped<BulkEdit>],
  undos: [Stamped<OperationName>],
  field: Text,
) {
  claim if bulk_write(entry, corrections, bulk_edits, undos, field) is some(write) {
    not entry.stamp.has_seen(write.stamp)
      and not rules.is_undone(write.stamp, undos)
      and (any bulk in bulk_edits {
        bulk.stamp == write.stamp
          and bulk.body.field == field
          and if bulk.body.change is :set(given) { given == write.text }
      })
      and every each in corrections {
        if each.body.field == field { not each.stamp.is_concurrent_with(write.stamp) }
      }
  }

  if bulk_edits.size > 0 {
    bulk_write_has_a_cause(entry, corrections, bulk_edits[..bulk_edits.size - 1], undos, field)
  }
}

proof fn rules_name_a_rightful_source(operations: [Operation], name: RecordName, field: Text) {
  require log.is_agreed_order(operations)

  claim if rules.field_of(operations, name, field) is some(write) {
    any source in operations {
      source.stamp == write.stamp
        and could_give(source, name, field, write.text)
        and respects_others(source, name, field, operations)
    }
  }

  entry = rules.entry_of(name, operations) else return
  corrections = rules.corrections_of(name, operations)
  bulk_edits = rules.bulk_edits_of(operations)
  corrections_rise(operations, name)
  last_correction_is_latest(corrections, field)
  bulk_write_has_a_cause(entry, corrections, bulk_edits, rules.undos_of(operations), field)
}

// No other bulk edit can write to the field of the one at `at`, or to a field that it's judged on.
proof fn undisturbed_write(
  entry: Stamped<Entry>,
  corrections: [Stamped<Correction>],
  bulk_edits: [Stamped<BulkEdit>],
  undos: [Stamped<OperationName>],
  at: Int,
) {
  require 0 <= at < bulk_edits.size, not entry.stamp.has_seen(bulk_edits[at].stamp)
  require matches_as_entered(entry.body, bulk_edits[at].body)
  require not rules.is_undone(bulk_edits[at].stamp, undos)
  require every each in corrections { not involves(bulk_edits[at].body, each.body.field) }
  require every index, rival in bulk_edits {
    index == at
      or entry.stamp.has_seen(rival.stamp)
      or not disturbs(rival.stamp, rival.body.field, bulk_edits[at])
  }

  claim bulk_write(entry, corrections, bulk_edits, undos, bulk_edits[at].body.field)?.text
    == rules.changed(
      bulk_edits[at].body.change,
      rules.entered_text(entry.body, bulk_edits[at].body.field),
    )

  before = bulk_edits[..bulk_edits.size - 1]
  if at < before.size {
    undisturbed_write(entry, corrections, before, undos, at)
  } else {
    reaching_edits_were_unseen(entry, corrections, before, undos)
    prove rules.edits_of(
      bulk_edits[at].body.field,
      rules.reaching(entry, corrections, before, undos),
    ).is_empty()
    prove every field: Text {
      if involves(bulk_edits[at].body, field) {
        rules.seen_by(
          bulk_edits[at].stamp,
          rules.edits_of(field, rules.reaching(entry, corrections, before, undos)),
        ).is_empty() and rules.corrections_to(field, corrections).is_empty()
      }
    }
  }
}

proof fn undisturbed_field(
  operations: [Operation],
  entry: Stamped<Entry>,
  bulk: Stamped<BulkEdit>,
  name: RecordName,
) {
  require log.is_agreed_order(operations)
  require operations.has(Operation { stamp: entry.stamp, action: :enter(entry.body) })
  require operations.has(Operation { stamp: bulk.stamp, action: :bulk(bulk.body) })
  require name == RecordName { author: entry.stamp.author, label: entry.body.label }
  require not entry.stamp.has_seen(bulk.stamp), matches_as_entered(entry.body, bulk.body)
  require every other in operations { not interferes(other, entry.stamp, name, bulk) }

  claim if rules.changed(bulk.body.change, rules.entered_text(entry.body, bulk.body.field))
      is some(text) {
    rules.field_of(operations, name, bulk.body.field) is some(write) and write.text == text
  }

  corrections = rules.corrections_of(name, operations)
  bulk_edits = rules.bulk_edits_of(operations)
  bulk_edits_rise(operations)
  prove rules.corrections_to(bulk.body.field, corrections).is_empty()
  if bulk_edits.find(bulk) is some(at) {
    undisturbed_write(entry, corrections, bulk_edits, rules.undos_of(operations), at)
  }
}
