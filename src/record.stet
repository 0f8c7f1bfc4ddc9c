// Works out one record's text from its entry, its hand corrections, the bulk edits and the undos.
part proofs/record

import ./bulk { BulkEdit, Test }
import ./field { Field, Write, written }
import ./history { History }
import ./operation { Correction, Entry, OperationName, RecordName, Stamp, Stamped }
import ./rules { ByHand, Written }
import ./undos { Undos }

// What a bulk edit did to a record, or why it did nothing.
pub type Outcome =
  | applied(Text)
  | seen_before_entry
  | yielded_to(correction: Stamp)
  | failed_test(index: Size, found: Text)
  | nothing_to_replace(found: Text)
  | undone(by: OperationName)  // It reached the record, but has been undone.

pub fn Outcome.is_reached(self) -> Bool {
  self is :applied(_) | :nothing_to_replace(_) | :undone(_)
}

pub type Record {
  pub readonly name: RecordName,
  pub readonly entered_at: Stamp,
  pub readonly fields: Map<Text, Field>,
  pub readonly outcomes: List<Outcome> = [],  // There's one for each bulk edit.
}
  // No bulk edit writes to a record that was entered by someone who had seen it.
  claim every _, field in @fields {
    every write in field.bulk_writes { not @entered_at.has_seen(write.stamp) }
  }

// Both lists must be in the agreed order. The entry's own place in that order doesn't matter: it
// always goes first, which is how a bulk edit reaches a record that its author never saw.
pub fn Record.new(
  entry: Stamped<Entry>,
  corrections: [Stamped<Correction>],
  bulk_edits: [Stamped<BulkEdit>],
  undos: Undos,
) -> Record {
  claim result.entered_at == entry.stamp and result.outcomes.size == bulk_edits.size
  claim result.name == RecordName { author: entry.stamp.author, label: entry.body.label }

  // Each field has the text that the rules give it, from the operation that they name.
  claim if rules.are_all_in_turn(corrections, bulk_edits) {
    every field: Text {
      result.shows(field, rules.final_write(entry, corrections, bulk_edits, undos.all, field))
    }
  }

  // Each field keeps all that was typed into it.
  claim every field: Text {
    result.by_hand(field) == rules.by_hand(entry.body, corrections, field)
  }

  // The outcomes say which bulk edits the rules let reach the record.
  claim result.reports_reach(entry, corrections, bulk_edits, undos)

  // The claims above, like promises.stet, go by text, and can't tell a missing field from a blank
  // one. This adds that edits which are ruled out give the record no field, and so no column.
  claim if are_all_ruled_out(bulk_edits, entry.stamp, undos) {
    identical(result.fields, corrected_fields(entry.body, corrections))
  }

  var record = Record {
    name: RecordName { author: entry.stamp.author, label: entry.body.label },
    entered_at: entry.stamp,
    fields: corrected_fields(entry.body, corrections),
  }

  var histories = Map<Text, History>()
  for done, bulk in bulk_edits {
    invariant is_written_only_by(record.fields, bulk_edits)
    invariant record.follows_rules(histories, entry, corrections, bulk_edits, undos, done)

    spec before = record
    spec earlier = histories
    record.apply(bulk, undos, edit histories)
    proof turn_follows_rules(
      before, earlier, record, histories, entry, corrections, bulk_edits, undos, done,
    )
  }

  proof shows_final_writes(record, histories, entry, corrections, bulk_edits, undos)
  record
}

pub spec fn Record.shows(self, field: Text, write: Written) -> Bool {
  @text(field) == write.text and @source(field) == write.stamp
}

pub spec fn Record.by_hand(self, field: Text) -> ByHand { field_in(@fields, field).by_hand() }

pub spec fn Record.reports_reach(
  self,
  entry: Stamped<Entry>,
  corrections: [Stamped<Correction>],
  bulk_edits: [Stamped<BulkEdit>],
  undos: Undos,
) -> Bool {
  @outcomes.size <= bulk_edits.size and every at, outcome in @outcomes {
    outcome.is_reached() == rules.reaches(
      entry,
      corrections,
      rules.reaching(entry, corrections, bulk_edits[..at], undos.all),
      undos.all,
      bulk_edits[at],
    )
  }
}

// Each bulk edit is undone, or was seen before the entry.
spec fn are_all_ruled_out(bulk_edits: [Stamped<BulkEdit>], entry: Stamp, undos: Undos) -> Bool {
  every bulk in bulk_edits {
    entry.has_seen(bulk.stamp) or rules.is_undone(bulk.stamp, undos.all)
  }
}

fn corrected_fields(entry: Entry, corrections: [Stamped<Correction>]) -> Map<Text, Field> {
  claim every _, field in result { field.bulk_writes.is_empty() }
  claim has_hand_writes(result, entry, corrections)

  var fields = Map<Text, Field>()
  for done, entered in entry.fields {
    invariant every _, field in fields {
      field.bulk_writes.is_empty() and field.corrections.is_empty()
    }

    invariant every name: Text {
      field_in(fields, name).entered
        == (entry.fields[..done].last_where(each => each.field == name)?.text else "")
    }

    fields[entered.field] = Field(entered.text)
  }

  for done, correction in corrections {
    invariant every _, field in fields { field.bulk_writes.is_empty() }
    invariant has_hand_writes(fields, entry, corrections[..done])

    edit field = fields.get_or_insert(correction.body.field, Field(""))
    field.add_correction(Write { stamp: correction.stamp, text: correction.body.text })
  }

  fields
}

pub fn Record.text(self, name: Str) -> Str {
  if @fields.get(name) is some(field) { field.text() } else { "" }
}

// Returns the stamp of the operation that gave the field its text.
pub fn Record.source(self, name: Str) -> Stamp {
  @fields.get(name)?.source()?.stamp else @entered_at
}

// Returns why the bulk edit doesn't reach this record, or none if it does.
fn Record.obstacle_to(
  self,
  bulk: read Stamped<BulkEdit>,
  undos: read Undos,
  edit histories: Map<Text, History>,
) -> Outcome? {
  from bulk, undos

  proved require are_histories_of(histories, @fields, undos)

  claim (result is none) == @is_reached_by(bulk, undos, old histories)
  claim if result is some(outcome) { not outcome.is_reached() }
  claim are_histories_of(histories, @fields, undos) and have_same_edits(histories, old histories)

  if @entered_at.has_seen(bulk.stamp) { return :seen_before_entry }
  if @fields.get(bulk.body.field) is some(field)
      and field.concurrent_correction(bulk.stamp) is some(correction) {
    return :yielded_to(correction.stamp)
  }

  blank = Field("")
  for index, test in bulk.body.condition {
    invariant are_histories_of(histories, @fields, undos)
      and have_same_edits(histories, old histories)
    invariant every passed in bulk.body.condition[..index] {
      @passes(passed, bulk.stamp, undos, old histories)
    }

    field = @fields.get(test.field) else blank
    mismatch = if edit histories.get(test.field) is some(history) {
      history.mismatch(field, undos, bulk.stamp, test)
    } else {
      test.mismatch(field.text_for(bulk.stamp, none))
    }

    if mismatch is some(found) { return :failed_test(index, found) }
  }

  none
}

// The spec's rule for whom a bulk edit reaches. It doesn't ask whether its author saw the record.
spec fn Record.is_reached_by(
  self,
  bulk: Stamped<BulkEdit>,
  undos: Undos,
  histories: Map<Text, History>,
) -> Bool {
  not @entered_at.has_seen(bulk.stamp)
    and (every test in bulk.body.condition { @passes(test, bulk.stamp, undos, histories) })
    and (if @fields.get(bulk.body.field) is some(field) {
      every correction in field.corrections {
        correction.stamp.has_seen(bulk.stamp) or bulk.stamp.has_seen(correction.stamp)
      }
    })
}

spec fn Record.passes(
  self,
  test: Test,
  bulk: Stamp,
  undos: Undos,
  histories: Map<Text, History>,
) -> Bool {
  hand = field_in(@fields, test.field).by_hand()
  rules.passes(
    test,
    rules.judged_text(hand, history_in(histories, test.field).edits, undos.all, bulk),
  )
}

fn Record.apply(
  edit self,
  bulk: read Stamped<BulkEdit>,
  undos: read Undos,
  edit histories: Map<Text, History>,
) {
  from bulk, undos

  proved require are_histories_of(histories, @fields, undos)

  // A bulk edit that isn't undone writes its change to a record that it reaches, and writes nothing
  // else. The field then shows it, unless someone who had seen the bulk edit corrected it.
  claim if (old self).is_reached_by(bulk, undos, old histories)
      and not rules.is_undone(bulk.stamp, undos.all)
      and bulk.body.change.applied_to(
        field_in(old @fields, bulk.body.field).text_at_turn(bulk.stamp)
      ) is some(text) {
    @fields.get(bulk.body.field) is some(field)
      and field.bulk_writes.last() == Write { stamp: bulk.stamp, text }
      and (@text(bulk.body.field) == text
        or any correction in field.corrections { correction.stamp.has_seen(bulk.stamp) })
  } else {
    identical(@fields, old @fields)
  }

  claim every other: Text {
    other == bulk.body.field or @fields.get(other) == (old @fields).get(other)
  }

  claim @is_after(histories, old self, old histories, bulk, undos)

  if @obstacle_to(bulk, undos, edit histories) is some(outcome) { return @outcomes.push(outcome) }
  blank = Field("")
  before = @fields.get(bulk.body.field) else blank
  histories.get_or_insert(bulk.body.field, History()).add(before, bulk, proof_only(undos))
  if undos.first_of(bulk.stamp) is some(undo) { return @outcomes.push(:undone(undo)) }
  found = before.text_at_turn(bulk.stamp)
  text = bulk.body.change.applied_to(found) else return @outcomes.push(:nothing_to_replace(found))
  edit field = @fields.get_or_insert(bulk.body.field, Field(""))
  field.add_bulk_write(Write { stamp: bulk.stamp, text })
  @outcomes.push(:applied(text))
}
