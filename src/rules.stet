// The rules in NOTES.md, as definitions for claims. None of this is built. Keep it apart from the
// code that it judges, so that one slip can't change both.
import ./bulk { Change, Test }
import ./operation { Stamp }

// Some text, and the operation that put it in a field.
pub spec data Written { stamp: Stamp, text: List<u8> }

pub spec fn passes(test: Test, text: [u8]) -> Bool {
  text == test.text or (test.comparison is :contains and text.contains(test.text))
}

// A replacement that would change nothing writes nothing.
pub spec fn changed(change: Change, text: [u8]) -> List<u8>? {
  match change {
    :set(new_text) => new_text
    :replace(outdated, current) => {
      new_text = replaced(text, outdated, current)
      if text.contains(outdated) and new_text != text { new_text } else { none }
    }
  }
}

pub spec fn replaced(text: [u8], outdated: [u8], current: [u8]) -> List<u8> {
  if not current.contains(outdated) { return text.replace(outdated, current) }
  text.text_parts(current).map(part => part.replace(outdated, current)).join(current)
}

// Of a hand correction and a bulk edit's write, the later in the agreed order stands.
pub spec fn later(by_hand: Written?, by_bulk: Written?) -> Written? {
  correction = by_hand else return by_bulk
  write = by_bulk else return by_hand
  if correction.stamp.turn() < write.stamp.turn() { by_bulk } else { by_hand }
}

// If either had seen the other, it comes later in the agreed order.
pub spec fn are_in_turn(a: Stamp, b: Stamp) -> Bool {
  (if a.has_seen(b) { b.turn() < a.turn() }) and (if b.has_seen(a) { a.turn() < b.turn() })
}
