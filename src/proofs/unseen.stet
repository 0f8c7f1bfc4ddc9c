// Why leaving out what a bulk edit's author hadn't seen doesn't change whether it reaches a record.
// In the lemmas, `viewer` is that edit's stamp.
part of catalog

// The viewer had seen all that this edit's author had, and whoever saw the viewer saw this edit.
spec fn is_behind(bulk: Stamp, viewer: Stamp, corrections: [Stamped<Correction>]) -> Bool {
  viewer.has_seen_as_much_as(bulk) and every each in corrections {
    if each.stamp.has_seen(viewer) { each.stamp.has_seen(bulk) }
  }
}

proof fn finds_the_same_correction(
  corrections: [Stamped<Correction>],
  field: Text,
  viewer: Stamp,
  bulk: Stamp,
) {
  require is_behind(bulk, viewer, corrections)

  claim rules.corrections_to(field, unaware_of(viewer, corrections))
      .last_where(each => not each.stamp.has_seen(bulk))
    == rules.corrections_to(field, corrections).last_where(each => not each.stamp.has_seen(bulk))

  if corrections.size > 0 {
    finds_the_same_correction(corrections[..corrections.size - 1], field, viewer, bulk)
  }
}

proof fn meets_the_same_rivals(
  corrections: [Stamped<Correction>],
  field: Text,
  viewer: Stamp,
  bulk: Stamp,
) {
  require is_behind(bulk, viewer, corrections)

  claim rules.has_no_rival(field, unaware_of(viewer, corrections), bulk)
    == rules.has_no_rival(field, corrections, bulk)

  if corrections.size > 0 {
    meets_the_same_rivals(corrections[..corrections.size - 1], field, viewer, bulk)
  }
}

proof fn writes_the_same(
  entry: Entry,
  corrections: [Stamped<Correction>],
  field: Text,
  viewer: Stamp,
  edits: [Stamped<BulkEdit>],
) {
  require every bulk in edits { is_behind(bulk.stamp, viewer, corrections) }

  claim rules.last_write(rules.by_hand(entry, unaware_of(viewer, corrections), field), edits)
    == rules.last_write(rules.by_hand(entry, corrections, field), edits)

  if edits.last() is some(bulk) {
    writes_the_same(entry, corrections, field, viewer, edits[..edits.size - 1])
    finds_the_same_correction(corrections, field, viewer, bulk.stamp)
  }
}

proof fn sees_the_same_edits(edits: [Stamped<BulkEdit>], field: Text, viewer: Stamp, bulk: Stamp) {
  require viewer.has_seen_as_much_as(bulk)

  claim rules.seen_by(bulk, rules.edits_of(field, rules.seen_by(viewer, edits)))
    == rules.seen_by(bulk, rules.edits_of(field, edits))

  if edits.size > 0 {
    sees_the_same_edits(edits[..edits.size - 1], field, viewer, bulk)
  }
}

proof fn sees_the_same_undos(undos: [Stamped<OperationName>], viewer: Stamp, bulk: Stamp) {
  require viewer.has_seen_as_much_as(bulk)

  claim rules.seen_by(bulk, rules.seen_by(viewer, undos)) == rules.seen_by(bulk, undos)

  if undos.size > 0 { sees_the_same_undos(undos[..undos.size - 1], viewer, bulk) }
}

spec fn has_behind(
  viewer: Stamp,
  corrections: [Stamped<Correction>],
  edits: [Stamped<BulkEdit>],
) -> Bool {
  every bulk in edits {
    if viewer.has_seen(bulk.stamp) { is_behind(bulk.stamp, viewer, corrections) }
  }
}

proof fn is_judged_the_same(
  entry: Entry,
  corrections: [Stamped<Correction>],
  earlier: [Stamped<BulkEdit>],
  undos: [Stamped<OperationName>],
  field: Text,
  viewer: Stamp,
  bulk: Stamp,
) {
  require has_behind(viewer, corrections, earlier), is_behind(bulk, viewer, corrections)

  claim rules.judged_text(
    rules.by_hand(entry, unaware_of(viewer, corrections), field),
    rules.edits_of(field, rules.seen_by(viewer, earlier)),
    rules.seen_by(viewer, undos),
    bulk,
  )
    == rules.judged_text(
      rules.by_hand(entry, corrections, field),
      rules.edits_of(field, earlier),
      undos,
      bulk,
    )

  sees_the_same_edits(earlier, field, viewer, bulk)
  sees_the_same_undos(undos, viewer, bulk)
  writes_the_same(
    entry,
    corrections,
    field,
    viewer,
    rules.standing(rules.seen_by(bulk, rules.edits_of(field, earlier)), rules.seen_by(bulk, undos)),
  )
  finds_the_same_correction(corrections, field, viewer, bulk)
}

proof fn reaches_the_same(
  entry: Stamped<Entry>,
  corrections: [Stamped<Correction>],
  earlier: [Stamped<BulkEdit>],
  undos: [Stamped<OperationName>],
  viewer: Stamp,
  bulk: Stamped<BulkEdit>,
) {
  require has_behind(viewer, corrections, earlier), is_behind(bulk.stamp, viewer, corrections)

  claim rules.reaches(
    entry,
    unaware_of(viewer, corrections),
    rules.seen_by(viewer, earlier),
    rules.seen_by(viewer, undos),
    bulk,
  ) == rules.reaches(entry, corrections, earlier, undos, bulk)

  prove every field: Text {
    rules.judged_text(
      rules.by_hand(entry.body, unaware_of(viewer, corrections), field),
      rules.edits_of(field, rules.seen_by(viewer, earlier)),
      rules.seen_by(viewer, undos),
      bulk.stamp,
    )
      == rules.judged_text(
        rules.by_hand(entry.body, corrections, field),
        rules.edits_of(field, earlier),
        undos,
        bulk.stamp,
      )
  } by {
    is_judged_the_same(entry.body, corrections, earlier, undos, field, viewer, bulk.stamp)
  }

  meets_the_same_rivals(corrections, bulk.body.field, viewer, bulk.stamp)
}

proof fn seen_edits_reach_the_same(
  entry: Stamped<Entry>,
  corrections: [Stamped<Correction>],
  edits: [Stamped<BulkEdit>],
  undos: [Stamped<OperationName>],
  viewer: Stamp,
) {
  require has_behind(viewer, corrections, edits)

  claim rules.reaching(
    entry,
    unaware_of(viewer, corrections),
    rules.seen_by(viewer, edits),
    rules.seen_by(viewer, undos),
  ) == rules.seen_by(viewer, rules.reaching(entry, corrections, edits, undos))

  bulk = edits.last() else return
  before = edits[..edits.size - 1]
  seen_edits_reach_the_same(entry, corrections, before, undos, viewer)
  if viewer.has_seen(bulk.stamp) {
    reaching_edits_were_unseen(entry, corrections, before, undos)
    reaches_the_same(
      entry,
      corrections,
      rules.reaching(entry, corrections, before, undos),
      undos,
      viewer,
      bulk,
    )
  }
}

proof fn reaches_if_due(
  entry: Stamped<Entry>,
  corrections: [Stamped<Correction>],
  before: [Stamped<BulkEdit>],
  undos: [Stamped<OperationName>],
  bulk: Stamped<BulkEdit>,
) {
  require has_behind(bulk.stamp, corrections, before)

  claim rules.reaches(
    entry,
    corrections,
    rules.reaching(entry, corrections, before, undos),
    undos,
    bulk,
  )
    == is_due(
      entry,
      unaware_of(bulk.stamp, corrections),
      rules.seen_by(bulk.stamp, before),
      rules.seen_by(bulk.stamp, undos),
      bulk,
    )

  earlier = rules.reaching(entry, corrections, before, undos)
  unaware = unaware_of(bulk.stamp, corrections)
  seen = rules.seen_by(bulk.stamp, earlier)
  sees_the_same_undos(undos, bulk.stamp, bulk.stamp)
  reaching_edits_were_unseen(entry, corrections, before, undos)
  seen_edits_reach_the_same(entry, corrections, before, undos, bulk.stamp)
  reaches_the_same(entry, corrections, earlier, undos, bulk.stamp, bulk)
  prove every field: Text {
    rules.judged_text(
      rules.by_hand(entry.body, unaware, field),
      rules.edits_of(field, seen),
      rules.seen_by(bulk.stamp, undos),
      bulk.stamp,
    )
      == rules.final_write(
        entry,
        unaware,
        rules.seen_by(bulk.stamp, before),
        rules.seen_by(bulk.stamp, undos),
        field,
      ).text
  } by {
    filter_all(rules.edits_of(field, seen), each => bulk.stamp.has_seen(each.stamp))
  }
}

proof fn sees_only_earlier_edits(operations: [Operation], at: Int) {
  require log.is_agreed_order(operations), 0 <= at < rules.bulk_edits_of(operations).size

  spec edits = rules.bulk_edits_of(operations)
  claim rules.seen_by(edits[at].stamp, edits) == rules.seen_by(edits[at].stamp, edits[..at])

  bulk_edits_rise(operations)
  filter_none(edits[at..], each => edits[at].stamp.has_seen(each.stamp))
}

proof fn reach_in_agreed_order(operations: [Operation], name: RecordName, at: Int) {
  require log.is_agreed_order(operations)
  require every first in operations {
    every second in operations {
      if second.stamp.has_seen(first.stamp) { second.stamp.has_seen_as_much_as(first.stamp) }
    }
  }

  spec edits = rules.bulk_edits_of(operations)
  spec undos = rules.undos_of(operations)
  spec corrections = rules.corrections_of(name, operations)
  claim if rules.entry_of(name, operations) is some(entry) and edits.get(at) is some(bulk) {
    rules.reaches(
      entry,
      corrections,
      rules.reaching(entry, corrections, edits[..at], undos),
      undos,
      bulk,
    )
      == is_due(
        entry,
        unaware_of(bulk.stamp, corrections),
        rules.seen_by(bulk.stamp, edits),
        rules.seen_by(bulk.stamp, undos),
        bulk,
      )
  }

  entry = rules.entry_of(name, operations) else return
  bulk = edits.get(at) else return
  sees_only_earlier_edits(operations, at)
  reaches_if_due(entry, corrections, edits[..at], undos, bulk)
}
