// Shows a token or a name safely, whatever bytes it holds.

import unicode

const max_shown_bytes = 48

// Quotes a token, or if it's long, the part around the byte at `focus`.
pub fn quoted(token: [u8], focus: Size = 0) -> Text {
  if token.size <= max_shown_bytes { return "\"{escaped(token)}\"" }
  window = (focus - max_shown_bytes / 2).clamp(0, token.size - max_shown_bytes)
  start = char_start(token, window)
  end = char_start(token, window + max_shown_bytes)
  before = if start > 0 { "…" } else { "" }
  after = if end < token.size { "…" } else { "" }
  "\"{before}{escaped(token[start..end])}{after}\" ({token.size.with_commas()} bytes)"
}

// Moves back to the start of the UTF-8 character that `at` is inside, if there is one.
fn char_start(bytes: [u8], at: Size) -> Size {
  for start in max(at - 3, 0)..at {
    if bytes.decode_char(start) is some((_, size)) and start + size > at { return start }
  }

  at
}

// Writes each byte that wouldn't be seen, or isn't UTF-8, as \xNN. Outputs come from contestants,
// so none of their control characters may reach the terminal. A backslash is doubled, so that no
// text can pass for an escape.
pub fn escaped(bytes: [u8]) -> Text {
  var text = "", at = 0
  while at < bytes.size {
    if bytes.decode_char(at) is some((char, size)) and is_visible(char) {
      if char == '\\' { text.push('\\') }
      text.push_char(char)
      at += size
    } else {
      text.add("\\x{Int(bytes[at]).hex(2)}")
      at += 1
    }
  }

  text
}

fn is_visible(char: Char) -> Bool {
  unicode.is_printable(char) and not unicode.is_default_ignorable(char)
}
