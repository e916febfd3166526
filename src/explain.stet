// Points to the token behind a verdict, in words.

import unicode
import ./any_order
import ./document { Document }
import ./judge { Difference }
import ./layout { Layout }
import ./number
import ./token as tokens { Kind }
import ./tolerance { Tolerance }

pub fn difference(
  answer: Document,
  output: Document,
  cause: Difference,
  kinds: [Kind],
  tolerance: Tolerance,
) -> Text {
  match cause {
    :wrong(expected, got, reason) => {
      focus =
        first_difference(answer.token(expected), output.token(got), kinds[expected], tolerance)
      "{pair(answer, expected, output, got, focus)}: {reason.message}"
    }
    :missing(at) => "missing {quoted(answer.token(at))}, from the answer's {answer.place(at)}"
    :extra(at) => "{output.place(at)}: got {quoted(output.token(at))}, expected nothing more"
  }
}

// Explains why the old module rejected the token at `at`, in an output that's now accepted. Such an
// output has as many tokens as the answer, so both have that one.
pub fn old_rejection(
  answer: Document,
  output: Document,
  at: Size,
  layout: Layout,
  tolerance: Tolerance,
) -> Text {
  kind = layout.kinds(answer)[at]
  want = answer.token(at)
  have = output.token(at)
  reason = if tokens.mismatch(want, have, kind, tolerance) is not none {
    "the lines are in another order"
  } else if is_caseless_word(want, kind, tolerance) {
    "the same word in another case"
  } else {
    "within the tolerance, but not as floats"
  }

  "{pair(answer, at, output, at, first_difference(want, have, kind, tolerance))}: {reason}"
}

// Explains the new rejection of an output that the old module accepted. `found` is what `check`
// would say, which in any order is a guess. So it's used only if comparing in place blames a line
// that may be right, and just moved.
pub fn new_rejection(
  answer: Document,
  output: Document,
  found: Difference,
  layout: Layout,
  tolerance: Tolerance,
) -> Text {
  kinds = layout.kinds(answer)
  in_place = difference_in_place(answer, output, found, kinds, tolerance)
  if in_place != found
      and in_place is :wrong(_, at, _)
      and any_order.is_on_expected_line(answer, output, at, layout, tolerance) {
    return difference(answer, output, found, kinds, tolerance)
  }

  difference(answer, output, in_place, kinds, tolerance)
}

// An output that the old module accepted has a token for each of the answer's, in the same order,
// so it can be compared in that order whatever the rules.
fn difference_in_place(
  answer: Document,
  output: Document,
  found: Difference,
  kinds: [Kind],
  tolerance: Tolerance,
) -> Difference {
  proved require kinds.size == answer.token_count()

  // The token that was found is preferred, since an earlier one may be on a line that's only moved.
  if found is :wrong(_, at, _)
      and tokens.mismatch(answer.token(at), output.token(at), kinds[at], tolerance)
        is some(reason) {
    return :wrong(at, at, reason)
  }

  judge.in_order(answer, output, kinds, tolerance) else panic("what passes in order is accepted")
}

fn is_caseless_word(expected: [u8], kind: Kind, tolerance: Tolerance) -> Bool {
  kind.ignores_case(tolerance) and number.parse(expected) is none
}

// Where two tokens first differ. Case that's ignored is passed over, unless nothing else differs,
// since then it's what stopped the old module.
fn first_difference(want: [u8], have: [u8], kind: Kind, tolerance: Tolerance) -> Size {
  if is_caseless_word(want, kind, tolerance) and not want.equals_no_case_ascii(have) {
    shared_prefix_size(want.lower_ascii(), have.lower_ascii())
  } else {
    shared_prefix_size(want, have)
  }
}

fn shared_prefix_size(a: [u8], b: [u8]) -> Size {
  var size = 0
  while size < min(a.size, b.size) and a[size] == b[size] { size += 1 }

  size
}

fn pair(answer: Document, expected: Size, output: Document, got: Size, focus: Size) -> Text {
  want = answer.token(expected)
  have = output.token(got)
  place = output.place(got)
  source = if answer.place(expected) == place {
    ""
  } else {
    " (the answer's {answer.place(expected)})"
  }

  "{place}: got {quoted(have, focus)}, expected {quoted(want, focus)}{source}"
}

const max_shown_bytes = 48

// Quotes a token, or if it's long, the part around the byte at `focus`.
pub fn quoted(token: [u8], focus: Size = 0) -> Text {
  if token.size <= max_shown_bytes { return "\"{escaped(token)}\"" }
  window = (focus - max_shown_bytes / 2).clamp(0, token.size - max_shown_bytes)
  start = char_start(token, window)
  end = char_start(token, window + max_shown_bytes)
  before = if start > 0 { "…" } else { "" }
  after = if end < token.size { "…" } else { "" }
  "\"{before}{escaped(token[start..end])}{after}\" ({token.size.with_commas()} bytes)"
}

// Moves back to the start of the UTF-8 character that `at` is inside, if there is one.
fn char_start(bytes: [u8], at: Size) -> Size {
  for start in max(at - 3, 0)..at {
    if bytes.decode_char(start) is some((_, size)) and start + size > at { return start }
  }

  at
}

// Writes each byte that wouldn't be seen, or isn't UTF-8, as \xNN. Outputs come from contestants,
// so none of their control characters may reach the terminal. A backslash is doubled, so that no
// text can pass for an escape.
pub fn escaped(bytes: [u8]) -> Text {
  var text = "", at = 0
  while at < bytes.size {
    if bytes.decode_char(at) is some((char, size)) and is_visible(char) {
      if char == '\\' { text.push('\\') }
      text.push_char(char)
      at += size
    } else {
      text.add("\\x{Int(bytes[at]).hex(2)}")
      at += 1
    }
  }

  text
}

fn is_visible(char: Char) -> Bool {
  unicode.is_printable(char) and not unicode.is_default_ignorable(char)
}
