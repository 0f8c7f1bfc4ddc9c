import random

// The bytes of a and ! are the same modulo 64, and a needle may be longer than 32.
test "a needle is found just where a plain search finds it" (seed: u64) {
  var rng = random.new(seed)
  text = List.filled_by(rng.below(90), _ => "aaab!"[rng.below(5)])
  for _ in 0..20 {
    start = rng.below(text.size + 1)
    var sought = copy text[start..][..rng.below(text.size - start + 1)]
    sought.push("ab!"[rng.below(3)])
    needle = Needle(sought)
    expect needle.is_inside(Piece(text)) == text.contains(sought)
    for point in 0..=text.size {
      edge = (text.get(point - 1) else 'a', text.get(point) else 'a')
      is_spanned = any at in 0..point {
        text[at..].starts_with(sought) and point < at + sought.size
      }

      expect needle.spans(edge, offset => text.get(point + offset)) == is_spanned
    }
  }
}
