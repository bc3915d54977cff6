// Definitions for claims about inputs of zeros and ones. Nothing here is compiled.

pub spec fn zeros(bits: [u8]) -> Int {
  claim 0 <= result <= bits.size

  bits.count(bit => bit == 0)
}

// Whether the positions from..to hold this many zeros, and then no others.
pub spec fn is_split(bits: [u8], from: Int, to: Int, count: Int) -> Bool {
  0 <= from
    and to <= bits.size
    and 0 <= count <= to - from
    and every i in from..to { (bits[i] == 0) == (i < from + count) }
}
