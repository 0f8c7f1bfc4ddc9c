// Works out what one field of one record holds without the bulk edits that someone hadn't seen.
// Replaying the field's edits for each test would take quadratic time, so each cataloger has a view
// that carries on from their last test.
part proofs/history

import ./bulk { BulkEdit, Test }
import ./field { Field, Write, written }
import ./operation { Stamp, Stamped }
import ./rules { ByHand, Written }

// The bulk edits that have reached the field, in the agreed order. That includes a replacement that
// found nothing to change, since it might have without an edit that went before it.
pub type History {
  pub readonly edits: List<read Stamped<BulkEdit>> = [],
  write_counts: List<Size> = [],  // For each edit, how many bulk writes the field had before it.
  views: List<View> = [],
}

// What the first `done` edits write, if those that `viewer` hadn't seen are left out. Until there's
// a gap, that's just what they did write, so `last` isn't used.
type View { viewer: read Stamp, done: Size = 0, last: Write? = none, gaps: List<Gap> = [] }

// Some node's first edit that the viewer hadn't seen, and the view's last write before it. The view
// goes back to here once its cataloger has seen that edit.
data Gap { at: Size, stamp: read Stamp, last: Write? }

pub fn History.new() -> History { History {} }

// The edits lead to the field's last bulk write, and all that's kept beside them is right.
pub spec fn History.is_of(self, field: Field) -> Bool {
  @write_counts.size == @edits.size
    and written(field.bulk_writes.last()) == rules.last_write(field.by_hand(), @edits)
    and (every at, count in @write_counts { has_writes_of(field, count, @edits[..at]) })
    and every view in @views { view.is_of(field.by_hand(), @edits) }
}

// Call this before the edit writes to the field.
pub fn History.add(edit self, field: Field, bulk: read Stamped<BulkEdit>) {
  from bulk

  proved require @is_of(field)

  claim @edits == old @edits + [bulk]
  claim every after: Field {
    if after.is_after(field, bulk) { @is_of(after) }
  }

  prove every view in @views { view.is_of(field.by_hand(), @edits + [bulk]) }

  @edits.push(bulk)
  @write_counts.push(field.bulk_writes.size)
}

// Returns the text that a test of this field was judged on, or none if it passes. `viewer` is the
// stamp of the test's bulk edit.
pub fn History.mismatch(edit self, field: Field, viewer: read Stamp, test: Test) -> Text? {
  from viewer

  proved require @is_of(field)

  claim @is_of(field) and @edits == old @edits
  claim result == rules.mismatch(test, rules.judged_text(field.by_hand(), @edits, viewer))

  index = @views.find_where(view => view.can_pass_to(viewer)) else @views.size
  if index == @views.size { @views.push(View { viewer }) }
  edit view = @views[index]
  view.pass_to(viewer, proof_only(field.by_hand()), proof_only(@edits))
  while view.done < @edits.size {
    invariant view.viewer == viewer and view.is_of(field.by_hand(), @edits)

    view.step(field, @edits[view.done], @write_counts[view.done], proof_only(@edits))
  }

  proof seen_write_is_the_rule(field.by_hand(), @edits, viewer, @edits.size)
  found = if view.gaps.is_empty() {
    proof seeing_all(field.by_hand(), @edits, viewer, @edits.size)
    field.text_at_turn(viewer)
  } else {
    field.text_for(viewer, view.last)
  }

  test.mismatch(found)
}

fn View.can_pass_to(self, viewer: Stamp) -> Bool {
  viewer.author == @viewer.author and viewer.has_seen_as_much_as(@viewer)
}

// Goes back to the first edit that the new viewer had seen, and the old one hadn't.
fn View.pass_to(
  edit self,
  viewer: read Stamp,
  hand: ProofOnly<ByHand>,
  edits: ProofOnly<List<Stamped<BulkEdit>>>,
) {
  from viewer

  proved require @is_of(hand, edits) and viewer.has_seen_as_much_as(@viewer)

  claim @is_of(hand, edits) and @viewer == viewer

  spec before = self
  @viewer = viewer
  if @gaps.find_where(gap => viewer.has_seen(gap.stamp)) is some(filled) {
    @done = @gaps[filled].at
    @last = @gaps[filled].last
    @gaps.truncate(filled)
  }

  proof seeing_the_same(hand, edits, before.viewer, viewer, @done)
}

fn View.step(
  edit self,
  field: Field,
  bulk: read Stamped<BulkEdit>,
  write_count: Size,
  edits: ProofOnly<List<Stamped<BulkEdit>>>,
) {
  from bulk

  proved require @is_of(field.by_hand(), edits) and edits.get(@done) == bulk
  proved require has_writes_of(field, write_count, edits[..@done])

  claim @is_of(field.by_hand(), edits) and @viewer == old @viewer

  if @viewer.has_seen(bulk.stamp) {
    if not @gaps.is_empty()
        and bulk.body.change.applied_to(field.text_for(bulk.stamp, @last)) is some(text) {
      @last = Write { stamp: bulk.stamp, text }
    }
  } else if not @gaps.any(gap => bulk.stamp.is_later_by_same_author(gap.stamp)) {
    if @gaps.is_empty() {
      proof seeing_all(field.by_hand(), edits, @viewer, @done)
      @last = field.bulk_writes[..write_count].last()
    }

    @gaps.push(Gap { at: @done, stamp: bulk.stamp, last: @last })
  }

  @done += 1
}
