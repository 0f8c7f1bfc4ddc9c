// Why a view holds what rules.stet gives, whichever edits it has skipped or gone back over.
part of history

// What the first `count` edits write, without those that the viewer hadn't seen, or had seen
// undone.
spec fn seen_write(
  hand: ByHand,
  edits: [Stamped<BulkEdit>],
  undos: Undos,
  viewer: Stamp,
  count: Int,
) -> Written? {
  if not (0 < count <= edits.size) { return none }
  earlier = seen_write(hand, edits, undos, viewer, count - 1)
  if counts_for(viewer, edits[count - 1].stamp, undos) {
    rules.write_after(hand, earlier, edits[count - 1])
  } else {
    earlier
  }
}

spec fn counts_for(viewer: Stamp, bulk: Stamp, undos: Undos) -> Bool {
  viewer.has_seen(bulk)
    and every undo in rules.undos_for(bulk.name(), undos.all) { not viewer.has_seen(undo) }
}

proof fn counts_for_is_the_rule(viewer: Stamp, bulk: Stamp, undos: Undos) {
  claim counts_for(viewer, bulk, undos)
    == (viewer.has_seen(bulk) and not rules.is_undone(bulk, rules.seen_by(viewer, undos.all)))
  claim rules.is_undone(bulk, undos.all) == (rules.undos_for(bulk.name(), undos.all).size > 0)
}

// The field's first `count` bulk writes end with the last write of these edits.
spec fn has_writes_of(field: Field, count: Int, edits: [Stamped<BulkEdit>], undos: Undos) -> Bool {
  0 <= count <= field.bulk_writes.size
    and written(field.bulk_writes[..count].last())
      == rules.last_write(field.by_hand(), rules.standing(edits, undos.all))
}

spec fn View.is_of(self, hand: ByHand, edits: [Stamped<BulkEdit>], undos: Undos) -> Bool {
  @done <= edits.size
    and (@gaps.is_empty() or written(@last) == seen_write(hand, edits, undos, @viewer, @done))
    and (every gap in @gaps {
      gap.at <= @done
        and not @viewer.has_seen(gap.stamp)
        and written(gap.last) == seen_write(hand, edits, undos, @viewer, gap.at)
    })
    and (every i, first in @gaps {
      every j, second in @gaps {
        if i < j { first.at <= second.at }
      }
    })
    and every at in 0..@done {
      @allows_for(at, edits[at].stamp)
        and every undo in rules.undos_for(edits[at].stamp.name(), undos.all) {
          @allows_for(at, undo)
        }
    }
}

spec fn View.allows_for(self, at: Int, stamp: Stamp) -> Bool {
  @viewer.has_seen(stamp) or any gap in @gaps { gap.hides(at, stamp) }
}

// Nobody can see that operation without seeing the gap's.
spec fn Gap.hides(self, at: Int, stamp: Stamp) -> Bool {
  @at <= at and @stamp.author == stamp.author and @stamp.index <= stamp.index
}

proof fn seen_write_is_the_rule(
  hand: ByHand,
  edits: [Stamped<BulkEdit>],
  undos: Undos,
  viewer: Stamp,
  count: Int,
) {
  require 0 <= count <= edits.size

  claim seen_write(hand, edits, undos, viewer, count) == rules.last_write(
    hand,
    rules.standing(rules.seen_by(viewer, edits[..count]), rules.seen_by(viewer, undos.all)),
  )

  if count > 0 {
    seen_write_is_the_rule(hand, edits, undos, viewer, count - 1)
    counts_for_is_the_rule(viewer, edits[count - 1].stamp, undos)
  }
}

proof fn adding_an_edit(
  hand: ByHand,
  edits: [Stamped<BulkEdit>],
  undos: Undos,
  viewer: Stamp,
  bulk: Stamped<BulkEdit>,
  count: Int,
) {
  require 0 <= count <= edits.size

  claim every at in 0..=count {
    seen_write(hand, edits + [bulk], undos, viewer, at)
      == seen_write(hand, edits, undos, viewer, at)
  }

  if count > 0 { adding_an_edit(hand, edits, undos, viewer, bulk, count - 1) }
}

proof fn without_gaps(view: View, hand: ByHand, edits: [Stamped<BulkEdit>], undos: Undos) {
  require view.is_of(hand, edits, undos)

  claim if view.gaps.is_empty() {
    seen_write(hand, edits, undos, view.viewer, view.done)
      == rules.last_write(hand, rules.standing(edits[..view.done], undos.all))
  } by {
    seeing_all(hand, edits, undos, view.viewer, view.done)
  }
}

proof fn seeing_all(
  hand: ByHand,
  edits: [Stamped<BulkEdit>],
  undos: Undos,
  viewer: Stamp,
  count: Int,
) {
  require 0 <= count <= edits.size
  require every at in 0..count {
    viewer.has_seen(edits[at].stamp)
      and every undo in rules.undos_for(edits[at].stamp.name(), undos.all) { viewer.has_seen(undo) }
  }

  claim seen_write(hand, edits, undos, viewer, count)
    == rules.last_write(hand, rules.standing(edits[..count], undos.all))

  if count > 0 {
    seeing_all(hand, edits, undos, viewer, count - 1)
    counts_for_is_the_rule(viewer, edits[count - 1].stamp, undos)
  }
}

proof fn seeing_the_same(
  hand: ByHand,
  edits: [Stamped<BulkEdit>],
  undos: Undos,
  a: Stamp,
  b: Stamp,
  count: Int,
) {
  require 0 <= count <= edits.size
  require every at in 0..count {
    counts_for(a, edits[at].stamp, undos) == counts_for(b, edits[at].stamp, undos)
  }

  claim every at in 0..=count {
    seen_write(hand, edits, undos, a, at) == seen_write(hand, edits, undos, b, at)
  }

  if count > 0 { seeing_the_same(hand, edits, undos, a, b, count - 1) }
}
