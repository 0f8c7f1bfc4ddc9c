// One field of one record, with everything that has been written to it.
import ./bulk { BulkEdit }
import ./operation { Stamp, Stamped }
import ./rules { ByHand, Written }

pub data Write { stamp: Stamp, text: Text }

// Both lists are in the agreed order. A field that the entry left out starts blank.
pub type Field {
  pub readonly entered: Text,
  pub readonly corrections: List<Write> = [],
  pub readonly bulk_writes: List<Write> = [],
}
  // No bulk edit writes to a field that was corrected by hand at the same time.
  claim every write in @bulk_writes {
    every correction in @corrections { not correction.stamp.is_concurrent_with(write.stamp) }
  }

pub fn Field.new(entered: Str) -> Field { Field { entered } }

pub fn Field.add_correction(edit self, take correction: Write) {
  proved require @bulk_writes.is_empty()

  @corrections.push(correction)
}

pub fn Field.add_bulk_write(edit self, take write: Write) {
  proved require @concurrent_correction(write.stamp) is none

  @bulk_writes.push(write)
}

pub fn Field.concurrent_correction(self, bulk: Stamp) -> read Write? {
  @corrections.last_where(correction => correction.stamp.is_concurrent_with(bulk))
}

// Returns the write that gave the field its text, or none if it's still as it was entered.
pub fn Field.source(self) -> read Write? {
  claim if @has_writes_in_turn() { written(result) == @latest(@corrections.last()) }

  correction = @corrections.last() else return @bulk_writes.last()
  if @bulk_writes.last() is some(write) and write.stamp.has_seen(correction.stamp) { return write }
  correction
}

pub fn Field.text(self) -> Str {
  claim result == (@source()?.text else @entered)

  if @source() is some(write) { write.text } else { @entered }
}

// Returns the text that a bulk edit finds if `last` is the last bulk write before it. That counts
// corrections made at the same time, wherever they fall in the agreed order, but not those made by
// someone who had seen the bulk edit.
pub fn Field.text_for(self, bulk: Stamp, last: read Write?) -> Str {
  claim result == rules.text_for(@by_hand(), bulk, written(last))

  correction = @corrections.last_where(each => not each.stamp.has_seen(bulk))
    else return if last is some(write) { write.text } else { @entered }
  if last is some(write) and correction.stamp.turn() < write.stamp.turn() { return write.text }
  correction.text
}

pub fn Field.text_at_turn(self, bulk: Stamp) -> Str { @text_for(bulk, @bulk_writes.last()) }

pub spec fn Field.by_hand(self) -> ByHand {
  ByHand {
    entered: @entered,
    corrections: @corrections.map(each => Written { stamp: each.stamp, text: each.text }),
  }
}

// This is `before`, once a bulk edit that reached it has had its turn.
pub spec fn Field.is_after(self, before: Field, bulk: Stamped<BulkEdit>) -> Bool {
  @entered == before.entered
    and @corrections == before.corrections
    and before.bulk_writes.is_prefix_of(@bulk_writes)
    and written(@bulk_writes.last())
      == rules.write_after(before.by_hand(), written(before.bulk_writes.last()), bulk)
}

pub spec fn written(write: Write?) -> Written? {
  if write is some(each) { Written { stamp: each.stamp, text: each.text } } else { none }
}

pub spec fn Field.latest(self, correction: Write?) -> Written? {
  rules.later(written(correction), written(@bulk_writes.last()))
}

// Of a correction and a bulk write, one that had seen the other comes later in the agreed order.
pub spec fn Field.has_writes_in_turn(self) -> Bool {
  every correction in @corrections {
    every write in @bulk_writes { rules.are_in_turn(correction.stamp, write.stamp) }
  }
}
