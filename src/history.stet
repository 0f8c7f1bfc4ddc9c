// Works out what one field of one record holds without the bulk edits that someone hadn't seen.
// Replaying the field's edits for each test would take quadratic time, so each cataloger has a view
// that carries on from their last test.
import ./bulk { BulkEdit, Test }
import ./field { Field, Write }
import ./operation { Stamp, Stamped }

// The bulk edits that have reached the field, in the agreed order. That includes a replacement that
// found nothing to change, since it might have without an edit that went before it.
pub type History {
  pub readonly edits: List<read Stamped<BulkEdit>> = [],
  write_counts: List<Size> = [],  // For each edit, how many bulk writes the field had before it.
  views: List<View> = [],
}

// What the first `done` edits write, if those that `viewer` hadn't seen are left out. Until there's
// a gap, that's just what they did write, so `last` isn't used.
type View { viewer: read Stamp, done: Size = 0, last: Write? = none, gaps: List<Gap> = [] }

// Some node's first edit that the viewer hadn't seen, and the view's last write before it. The view
// goes back to here once its cataloger has seen that edit.
data Gap { at: Size, stamp: read Stamp, last: Write? }

pub fn History.new() -> History { History {} }

// Call this before the edit writes to the field.
pub fn History.add(edit self, field: Field, bulk: read Stamped<BulkEdit>) {
  from bulk

  @edits.push(bulk)
  @write_counts.push(field.bulk_writes.size)
}

// Returns the text that a test of this field was judged on, or none if it passes. `viewer` is the
// stamp of the test's bulk edit.
pub fn History.mismatch(edit self, field: Field, viewer: read Stamp, test: Test) -> Text? {
  from viewer

  index = @views.find_where(view => view.can_pass_to(viewer)) else @views.size
  if index == @views.size { @views.push(View { viewer }) }
  edit view = @views[index]
  view.pass_to(viewer)
  while view.done < @edits.size {
    view.step(field, @edits[view.done], @write_counts[view.done])
  }

  found = if view.gaps.is_empty() {
    field.text_for(viewer, field.bulk_writes.last())
  } else {
    field.text_for(viewer, view.last)
  }

  test.mismatch(found)
}

fn View.can_pass_to(self, viewer: Stamp) -> Bool {
  viewer.author == @viewer.author and viewer.has_seen_as_much_as(@viewer)
}

// Goes back to the first edit that the new viewer had seen, and the old one hadn't.
fn View.pass_to(edit self, viewer: read Stamp) {
  from viewer

  @viewer = viewer
  filled = @gaps.find_where(gap => viewer.has_seen(gap.stamp)) else return
  @done = @gaps[filled].at
  @last = @gaps[filled].last
  @gaps.truncate(filled)
}

fn View.step(edit self, field: Field, bulk: read Stamped<BulkEdit>, write_count: Size) {
  from bulk

  if @viewer.has_seen(bulk.stamp) {
    if not @gaps.is_empty()
        and bulk.body.change.applied_to(field.text_for(bulk.stamp, @last)) is some(text) {
      @last = Write { stamp: bulk.stamp, text }
    }
  } else if not @gaps.any(gap => bulk.stamp.is_later_by_same_author(gap.stamp)) {
    if @gaps.is_empty() { @last = field.bulk_writes[..write_count].last() }
    @gaps.push(Gap { at: @done, stamp: bulk.stamp, last: @last })
  }

  @done += 1
}
