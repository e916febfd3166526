// A runaway is an output that has far more tokens than its answer, as an endless loop prints.

import ./answer { Answer }

// Past this many surplus tokens, an output isn't read any further, whatever the order of its lines.
// Nor are its lines paired, since that would only choose a token to blame.
const max_surplus = 1_000_000

pub fn is_runaway(token_count: Size, answer: Answer) -> Bool {
  token_count - answer.token_count() > max_surplus
}
