// The club's older checker, which is in legacy/. legacy.c answers the port.

// Where a token is in its file: the bytes `start..end`, on a line that's counted from 1.
pub data Span { start: Size, end: Size, line: Size } where start < end

pub port Legacy {
  // Splits at ASCII white space. Both the old comparison and the new one work on these tokens.
  split(text: [u8]) readonly -> List<Span>

  // Compares as floats, bugs and all, and returns the index of the first token that differs. If
  // one text runs out first, that's how many tokens it has. The tolerances are decimal numbers.
  first_difference(expected: [u8], output: [u8], absolute: Str, relative: Str) readonly -> Size?
}
