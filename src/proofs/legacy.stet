// Lemmas about counting tokens.

part of legacy

proof fn spaces_add_no_token(text: [u8], from: Int, to: Int) {
  require 0 <= from <= to <= text.size
  claim if text[from..to].all(is_space) { token_count(text[..to]) == token_count(text[..from]) }

  if from < to { spaces_add_no_token(text, from, to - 1) }
}

proof fn word_adds_a_token(text: [u8], from: Int, to: Int) {
  require 0 <= from < to <= text.size, from == 0 or is_space(text[from - 1])
  require not text[from..to].any(is_space)
  claim token_count(text[..to]) == token_count(text[..from]) + 1

  if from + 1 < to { word_adds_a_token(text, from, to - 1) }
}

pub proof fn more_text_loses_no_token(text: [u8], size: Int) {
  require 0 <= size <= text.size
  claim token_count(text[..size]) <= token_count(text)

  if size < text.size { more_text_loses_no_token(text[..text.size - 1], size) }
}
