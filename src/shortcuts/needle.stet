// A text to look for, prepared so that most small stretches can be ruled out in a few steps.

pub type Needle {
  piece: Piece,
  positions: [u32; 64],  // For each byte, modulo 64, a bit for each of its positions, modulo 32.
}

// `pairs` has a bit for a hash of each two adjacent bytes, so any part of it has some of its bits.
pub type Piece { pub readonly bytes: [u8], pairs: u64 }

pub fn Piece.new(bytes: [u8]) -> Piece {
  var pairs: u64 = 0
  for at in 1..bytes.size {
    pairs |= u64(1) << ((11 * Int(bytes[at - 1]) + bytes[at]) % 64)
  }

  Piece { bytes, pairs }
}

pub fn Needle.new(bytes: [u8]) -> Needle {
  var needle = Needle { piece: Piece(bytes), positions: [0; 64] }
  for at, byte in bytes { needle.positions[byte % 64] |= u32(1) << (at % 32) }
  needle
}

pub fn Needle.is_inside(self, other: Piece) -> Bool {
  @piece.pairs & ~other.pairs == 0 and other.bytes.contains(@piece.bytes)
}

// Returns whether the needle lies across a point in some text. `byte_at` gives the byte at an
// offset from that point, and `edge` has those at -1 and 0, if there are any.
//
// The needle can only be cut by the point at a position that has `edge.1`, with `edge.0` just
// before it. Moving the bits of `edge.0` up by one marks the positions that follow it, so `cuts`
// has a bit for each position that might do. That's a rotation because positions are modulo 32, so
// 0 follows
// 31. Other bytes and positions share those bits, so each candidate is then compared in full.
pub fn Needle.spans(self, edge: (u8, u8), byte_at: fn(Int) -> u8?) -> Bool {
  var cuts = @positions[edge.0 % 64].rotate_left(1) & @positions[edge.1 % 64]
  while cuts != 0 {
    for cut in Int(cuts.trailing_zeros())..@piece.bytes.size by 32 {
      if cut > 0 and every at, byte in @piece.bytes { byte_at(at - cut) == byte } { return true }
    }

    cuts &= cuts - 1  // Clears the lowest bit.
  }

  false
}
