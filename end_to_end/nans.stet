// Checks the order that the claims use against `is_nan`.

part of proved

// The order that all the claims use is `<`, except that NaNs tie, and come after everything else.
pub proof fn nans_go_last(
  wide: [F64; 2],
  narrow: [F32; 2],
  pairs: [(Int, F64); 2],
  ints: [Int; 2],
  bytes: [u8; 2],
  texts: [Text; 2],
) {
  claim is_less_with_nans_last(wide, item => item.is_nan())
  claim is_less_with_nans_last(narrow, item => item.is_nan())
  claim is_less_with_nans_last(pairs, item => item.1.is_nan())
  claim is_less_with_nans_last(ints, _ => false)
  claim is_less_with_nans_last(bytes, _ => false)
  claim is_less_with_nans_last(texts, _ => false)
}

spec fn is_less_with_nans_last<T: Ordered>(items: [T; 2], has_nan: fn(T) -> Bool) -> Bool {
  (a, b) = (items[0], items[1])
  is_less(a, b) == (not has_nan(a) and (has_nan(b) or a < b))
}
