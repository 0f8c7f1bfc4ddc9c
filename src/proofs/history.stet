// Why a view holds what rules.stet gives, whichever edits it has skipped or gone back over.
part of history

// What the first `count` edits write, without those that the viewer hadn't seen.
spec fn seen_write(
  hand: ByHand,
  edits: [Stamped<BulkEdit>],
  viewer: Stamp,
  count: Int,
) -> Written? {
  if not (0 < count <= edits.size) { return none }
  earlier = seen_write(hand, edits, viewer, count - 1)
  if viewer.has_seen(edits[count - 1].stamp) {
    rules.write_after(hand, earlier, edits[count - 1])
  } else {
    earlier
  }
}

// The field's first `count` bulk writes end with the last write of these edits.
spec fn has_writes_of(field: Field, count: Int, edits: [Stamped<BulkEdit>]) -> Bool {
  0 <= count <= field.bulk_writes.size
    and written(field.bulk_writes[..count].last()) == rules.last_write(field.by_hand(), edits)
}

spec fn View.is_of(self, hand: ByHand, edits: [Stamped<BulkEdit>]) -> Bool {
  @done <= edits.size
    and (@gaps.is_empty() or written(@last) == seen_write(hand, edits, @viewer, @done))
    and (every gap in @gaps {
      gap.at < @done
        and not @viewer.has_seen(gap.stamp)
        and gap.stamp == edits[gap.at].stamp
        and written(gap.last) == seen_write(hand, edits, @viewer, gap.at)
    })
    and (every i, first in @gaps {
      every j, second in @gaps {
        if i < j { first.at < second.at }
      }
    })
    and every at in 0..@done {
      @viewer.has_seen(edits[at].stamp) or any gap in @gaps { gap.hides(at, edits[at].stamp) }
    }
}

// Nobody can see that edit without seeing the gap's.
spec fn Gap.hides(self, at: Int, stamp: Stamp) -> Bool {
  @at <= at and @stamp.author == stamp.author and @stamp.index <= stamp.index
}

proof fn seen_write_is_the_rule(
  hand: ByHand,
  edits: [Stamped<BulkEdit>],
  viewer: Stamp,
  count: Int,
) {
  require 0 <= count <= edits.size

  claim seen_write(hand, edits, viewer, count)
    == rules.last_write(hand, rules.seen_by(viewer, edits[..count]))

  if count > 0 { seen_write_is_the_rule(hand, edits, viewer, count - 1) }
}

proof fn seeing_all(hand: ByHand, edits: [Stamped<BulkEdit>], viewer: Stamp, count: Int) {
  require 0 <= count <= edits.size
  require every at in 0..count { viewer.has_seen(edits[at].stamp) }

  claim seen_write(hand, edits, viewer, count) == rules.last_write(hand, edits[..count])

  if count > 0 { seeing_all(hand, edits, viewer, count - 1) }
}

proof fn seeing_the_same(hand: ByHand, edits: [Stamped<BulkEdit>], a: Stamp, b: Stamp, count: Int) {
  require 0 <= count <= edits.size
  require every at in 0..count { a.has_seen(edits[at].stamp) == b.has_seen(edits[at].stamp) }

  claim every at in 0..=count {
    seen_write(hand, edits, a, at) == seen_write(hand, edits, b, at)
  }

  if count > 0 { seeing_the_same(hand, edits, a, b, count - 1) }
}
