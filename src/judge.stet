// Compares an output with an answer, token by token.

import ./answer { Answer }
import ./document { Document, Line }
import ./number
import ./token { Mismatch }
import ./word

// Why an output is rejected. The numbers are indexes of tokens.
pub type Difference =
  | wrong(expected: Size, output: Size, reason: Mismatch)
  | missing(expected: Size)
  | extra(output: Size)

// A difference names tokens that are there, and a pair that it calls wrong doesn't match.
pub spec fn is_real(difference: Difference, answer: Answer, output: Document) -> Bool {
  match difference {
    :wrong(i, j, reason) => i < answer.token_count()
      and j < output.token_count()
      and answer.mismatch(i, output.token(j)) == some(reason)
    :missing(i) => i < answer.token_count()
    :extra(j) => j < output.token_count()
  }
}

pub spec fn match_in_order(answer: Answer, output: Document) -> Bool {
  answer.token_count() == output.token_count()
    and every i in 0..answer.token_count() { answer.is_matched(i, output.token(i)) }
}

// Each token of the output is a finite number, or else a word that the answer has too.
pub spec fn has_no_stray_word(answer: Answer, output: Document) -> Bool {
  every j in 0..output.token_count() {
    number.is_number(output.token(j)) or any i in 0..answer.token_count() {
      word.is_same(answer.token(i), output.token(j), answer.rules.ignores_case)
    }
  }
}

// Each token of the heads is matched, by its head's kind, at the same index in the output.
pub spec fn begins_with_heads(answer: Answer, output: Document) -> Bool {
  every row, line in answer.lines() {
    if answer.rules.layout.heads.get(row) is some(head) {
      line.end() <= output.token_count() and every column in 0..line.size {
        token.is_match(
          answer.token(line.first + column),
          output.token(line.first + column),
          answer.rules.criteria(head.kind(column)),
        )
      }
    }
  }
}

// Compares token by token, wherever the lines break. Returns none if the output is accepted.
pub fn in_order(answer: Answer, output: Document) -> Difference? {
  // An output is accepted exactly if it has a match for each token, and nothing more.
  claim (result is none) == match_in_order(answer, output)
  claim if result is none { has_no_stray_word(answer, output) }

  // Each rejection has a real cause.
  claim if result is some(difference) { is_real(difference, answer, output) }
  claim match result {
    none => true
    some(:wrong(i, j, reason)) => i == j and answer.mismatch(i, output.token(j)) == some(reason)
    some(:missing(i)) => i == output.token_count() and i < answer.token_count()
    some(:extra(i)) => i == answer.token_count() and i < output.token_count()
  }

  shared = min(answer.token_count(), output.token_count())
  for i in 0..shared {
    if token_difference(answer, output, i, i) is some(difference) { return difference }
  }

  if shared < answer.token_count() { return :missing(shared) }
  if shared < output.token_count() { return :extra(shared) }
  none
}

// Two lines have as many tokens, and each matches the one in its column.
pub spec fn lines_match(answer: Answer, output: Document, expected: Line, got: Line) -> Bool {
  expected.size == got.size
    and expected.end() <= answer.token_count()
    and got.end() <= output.token_count()
    and every column in 0..expected.size {
      answer.is_matched(expected.first + column, output.token(got.first + column))
    }
}

// Compares one line of the answer with one of the output.
pub fn line_difference(answer: Answer, output: Document, expected: Line, got: Line) -> Difference? {
  proved require expected.end() <= answer.token_count(), got.end() <= output.token_count()
  claim (result is none) == lines_match(answer, output, expected, got)
  claim if result is some(difference) { is_real(difference, answer, output) }

  for column in 0..min(expected.size, got.size) {
    difference = token_difference(answer, output, expected.first + column, got.first + column)
    if difference is not none { return difference }
  }

  if got.size < expected.size { return :missing(expected.first + got.size) }
  if got.size > expected.size { return :extra(got.first + expected.size) }
  none
}

pub fn token_difference(
  answer: Answer,
  output: Document,
  expected: Size,
  got: Size,
) -> Difference? {
  :wrong(expected, got, try answer.mismatch(expected, output.token(got)))
}
