// Works out what one field of one record holds without the bulk edits and undos that someone
// hadn't seen. Replaying the field's edits for each test would take quadratic time, so each
// cataloger has a view that carries on from their last test.
part proofs/history

import ./bulk { BulkEdit, Test }
import ./field { Field, Write, written }
import ./operation { OperationName, Stamp, Stamped }
import ./rules { ByHand, Written }
import ./undos { Undos }

// The bulk edits that have reached the field, in the agreed order. That includes a replacement that
// found nothing to change, since it might have without an edit that went before it, and an edit
// that's undone, since not everyone had seen that.
pub type History {
  pub readonly edits: List<read Stamped<BulkEdit>> = [],
  write_counts: List<Size> = [],  // For each edit, how many bulk writes the field had before it.
  views: List<View> = [],
}

// What the first `done` edits write, if all that `viewer` hadn't seen is left out. Until there's a
// gap, that's just what they did write, so `last` isn't used.
type View { viewer: read Stamp, done: Size = 0, last: Write? = none, gaps: List<Gap> = [] }

// An operation that the viewer hadn't seen, which is the edit at `at` or an undo of it, and the
// view's last write before that edit. The view goes back to here once its cataloger has seen it.
data Gap { at: Size, stamp: read Stamp, last: Write? }

pub fn History.new() -> History { History {} }

// The edits lead to the field's last bulk write, and all that's kept beside them is right.
pub spec fn History.is_of(self, field: Field, undos: Undos) -> Bool {
  @write_counts.size == @edits.size
    and written(field.bulk_writes.last())
      == rules.last_write(field.by_hand(), rules.standing(@edits, undos.all))
    and (every at, count in @write_counts { has_writes_of(field, count, @edits[..at], undos) })
    and every view in @views { view.is_of(field.by_hand(), @edits, undos) }
}

// Call this before the edit writes to the field.
pub fn History.add(edit self, field: Field, bulk: read Stamped<BulkEdit>, undos: ProofOnly<Undos>) {
  from bulk

  proved require @is_of(field, undos)

  claim @edits == old @edits + [bulk]
  claim if rules.is_undone(bulk.stamp, undos.all) {
    @is_of(field, undos)
  } else {
    every after: Field {
      if after.is_after(field, bulk) { @is_of(after, undos) }
    }
  }

  prove every view in @views { view.is_of(field.by_hand(), @edits + [bulk], undos) } by {
    adding_an_edit(field.by_hand(), @edits, undos, view.viewer, bulk, view.done)
  }

  @edits.push(bulk)
  @write_counts.push(field.bulk_writes.size)
}

// Returns the text that a test of this field was judged on, or none if it passes. `viewer` is the
// stamp of the test's bulk edit.
pub fn History.mismatch(
  edit self,
  field: Field,
  undos: read Undos,
  viewer: read Stamp,
  test: Test,
) -> Text? {
  from undos, viewer

  proved require @is_of(field, undos)

  claim @is_of(field, undos) and @edits == old @edits
  claim result
    == rules.mismatch(test, rules.judged_text(field.by_hand(), @edits, undos.all, viewer))

  index = @views.find_where(view => view.can_pass_to(viewer)) else @views.size
  if index == @views.size { @views.push(View { viewer }) }
  edit view = @views[index]
  view.pass_to(viewer, proof_only(field.by_hand()), proof_only(@edits), proof_only(undos))
  while view.done < @edits.size {
    invariant view.viewer == viewer and view.is_of(field.by_hand(), @edits, undos)

    view.step(field, undos, @edits[view.done], @write_counts[view.done], proof_only(@edits))
  }

  proof seen_write_is_the_rule(field.by_hand(), @edits, undos, viewer, @edits.size)
  found = if view.gaps.is_empty() {
    proof without_gaps(view, field.by_hand(), @edits, undos)
    field.text_at_turn(viewer)
  } else {
    field.text_for(viewer, view.last)
  }

  test.mismatch(found)
}

fn View.can_pass_to(self, viewer: Stamp) -> Bool {
  viewer.author == @viewer.author and viewer.has_seen_as_much_as(@viewer)
}

// Goes back to the first edit that the new viewer had seen, or seen undone, and the old one hadn't.
fn View.pass_to(
  edit self,
  viewer: read Stamp,
  hand: ProofOnly<ByHand>,
  edits: ProofOnly<List<Stamped<BulkEdit>>>,
  undos: ProofOnly<Undos>,
) {
  from viewer

  proved require @is_of(hand, edits, undos) and viewer.has_seen_as_much_as(@viewer)

  claim @is_of(hand, edits, undos) and @viewer == viewer

  spec before = self
  @viewer = viewer
  if @gaps.find_where(gap => viewer.has_seen(gap.stamp)) is some(filled) {
    @done = @gaps[filled].at
    @last = @gaps[filled].last
    @gaps.truncate(filled)
  }

  proof seeing_the_same(hand, edits, undos, before.viewer, viewer, @done)
}

fn View.step(
  edit self,
  field: Field,
  undos: read Undos,
  bulk: read Stamped<BulkEdit>,
  write_count: Size,
  edits: ProofOnly<List<Stamped<BulkEdit>>>,
) {
  from undos, bulk

  proved require @is_of(field.by_hand(), edits, undos) and edits.get(@done) == bulk
  proved require has_writes_of(field, write_count, edits[..@done], undos)

  claim @is_of(field.by_hand(), edits, undos) and @viewer == old @viewer

  proof without_gaps(self, field.by_hand(), edits, undos)
  its_undos = undos.of(bulk.stamp)
  writes = field.bulk_writes[..write_count]
  @allow_for(bulk.stamp, writes, proof_only(field.by_hand()), edits, proof_only(undos))
  for done, undo in its_undos {
    invariant @is_of(field.by_hand(), edits, undos) and @viewer == old @viewer
    invariant every earlier in its_undos[..done] { @allows_for(@done, earlier) }

    @allow_for(undo, writes, proof_only(field.by_hand()), edits, proof_only(undos))
  }

  if not @gaps.is_empty()
      and @viewer.has_seen(bulk.stamp)
      and not its_undos.any(undo => @viewer.has_seen(undo))
      and bulk.body.change.applied_to(field.text_for(bulk.stamp, @last)) is some(text) {
    @last = Write { stamp: bulk.stamp, text }
  }

  @done += 1
}

// Leaves a gap here if the viewer hadn't seen this operation. Nobody can see it without its
// author's earlier ones, so a gap for one of those will do. `writes` are the field's own so far.
fn View.allow_for(
  edit self,
  stamp: read Stamp,
  writes: [Write],
  hand: ProofOnly<ByHand>,
  edits: ProofOnly<List<Stamped<BulkEdit>>>,
  undos: ProofOnly<Undos>,
) {
  from stamp

  proved require @is_of(hand, edits, undos)
  proved require if @gaps.is_empty() {
    written(writes.last()) == seen_write(hand, edits, undos, @viewer, @done)
  }

  claim @is_of(hand, edits, undos) and @viewer == old @viewer and @done == old @done
  claim (old @gaps).is_prefix_of(@gaps) and @allows_for(@done, stamp)

  if @viewer.has_seen(stamp) or @gaps.any(gap => stamp.is_later_by_same_author(gap.stamp)) {
    return
  }

  if @gaps.is_empty() { @last = writes.last() }
  @gaps.push(Gap { at: @done, stamp, last: @last })
}
