// The club's older checker, which is in legacy/. legacy.c answers the port.

part proofs/legacy

// Where a token is in its file: the bytes `start..end`, on a line that's counted from 1.
pub data Span { start: Size, end: Size, line: Size } where start < end

pub port Legacy {
  // Splits at ASCII white space. Both the old comparison and the new one work on these tokens.
  split(text: [u8]) readonly -> List<Span>
    guarded claim is_split(text, result)

  // Compares as floats, bugs and all, and returns the index of the first token that differs. If
  // one text runs out first, that's how many tokens it has. The tolerances are decimal numbers.
  first_difference(expected: [u8], output: [u8], absolute: Str, relative: Str) readonly -> Size?
}

// Nothing can be proved of the C code, so each split is checked: a token that was dropped would
// never be judged.
pub fn is_split(text: [u8], spans: [Span]) -> Bool {
  claim if result {
    every span in spans { span.end <= text.size }
  }

  // No byte is left out of the tokens, other than white space.
  claim if result {
    every at, byte in text {
      is_space(byte) or any span in spans { span.start <= at < span.end }
    }
  }

  claim if result { spans.size == token_count(text) }

  var end = 0, line = 1
  for index, span in spans {
    invariant token_count(text[..end]) == index

    if span.end > text.size or (index > 0 and span.start <= end) { return false }
    gap = text[end..span.start]
    line += gap.count(byte => byte == '\n')
    if span.line != line or not gap.all(is_space) or text[span.start..span.end].any(is_space) {
      return false
    }

    proof spaces_add_no_token(text, end, span.start)
    proof word_adds_a_token(text, span.start, span.end)
    end = span.end
  }

  text[end..].all(is_space)
}

// How many tokens a text has.
pub spec fn token_count(text: [u8]) -> Int {
  if text.is_empty() { return 0 }
  last = text.size - 1
  is_start = not is_space(text[last]) and (last == 0 or is_space(text[last - 1]))
  token_count(text[..last]) + if is_start { 1 } else { 0 }
}

// Counts the tokens that start at `from` or later, without the memory that a split takes.
pub fn count_starts(text: [u8], from: Size) -> Size {
  proved require from <= text.size
  claim token_count(text) == token_count(text[..from]) + result

  var count = 0
  for at in from..text.size {
    if not is_space(text[at]) and (at == 0 or is_space(text[at - 1])) { count += 1 }
  }

  count
}

fn is_space(byte: u8) -> Bool { byte is ' ' | '\t'..='\r' }
