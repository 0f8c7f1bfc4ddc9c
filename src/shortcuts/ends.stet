// A replacement doesn't alter what both its texts start or end with, so both shortcuts trim that.

// Returns how many bytes both texts start with, and how many others they both end with.
//
// A byte may count for either end, as the last space of " York " does against " York (1) ". Any
// choice is exact. The ends take turns, so that the space on each side of a word is trimmed, and a
// change to that word doesn't seem to touch its neighbors.
pub fn common_ends(a: [u8], b: [u8]) -> (Size, Size) {
  shorter = min(a.size, b.size)
  var head = 0, tail = 0
  loop {
    trimmed = head + tail
    if head + tail < shorter and a[head] == b[head] { head += 1 }
    if head + tail < shorter and a[a.size - 1 - tail] == b[b.size - 1 - tail] { tail += 1 }
    if head + tail == trimmed { return (head, tail) }
  }
}
