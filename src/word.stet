// When a word's case counts. It always does, unless the problem says `ignore-case`. Then the
// letters A to Z may be in either case, except under `text`. A number has no case.

import ./number { Numeral }
import ./token { Criteria }

fn is_case_free(criteria: Criteria) -> Bool { criteria.ignores_case and criteria.kind is not :text }

// Whether the answer's token is a word that matches in any case.
pub fn is_caseless(expected: [u8], criteria: Criteria) -> Bool {
  is_case_free(criteria) and Numeral.of(expected) is none
}

// Two words match if they have the same key. Only one whose case is free has to be copied.
pub type Word = as_written([u8]) | in_lower_case(List<u8>)

pub fn Word.of(token: [u8], criteria: Criteria) -> Word {
  from token
  claim result.key() == key_of(token, criteria)

  if is_case_free(criteria) { :in_lower_case(token.lower_ascii()) } else { :as_written(token) }
}

pub fn Word.key(self) -> [u8] {
  match self {
    :as_written(bytes) => bytes
    :in_lower_case(bytes) => bytes
  }
}

pub spec fn key_of(token: [u8], criteria: Criteria) -> [u8] {
  if is_case_free(criteria) { token.lower_ascii() } else { token }
}

// Whether the output is the expected word, in a case that's allowed. The claims are stated with
// this, so it shares nothing with the code above.
pub spec fn is_same(expected: [u8], output: [u8], ignores_case: Bool) -> Bool {
  expected == output or (ignores_case and is_same_but_for_case(expected, output))
}

// Wherever the bytes differ, they're the two cases of a letter from A to Z.
pub spec fn is_same_but_for_case(a: [u8], b: [u8]) -> Bool {
  a.size == b.size and every at in 0..a.size {
    a[at] == b[at] or is_capital_of(a[at], b[at]) or is_capital_of(b[at], a[at])
  }
}

spec fn is_capital_of(capital: u8, small: u8) -> Bool {
  'A' <= capital <= 'Z' and Int(capital) - 'A' == Int(small) - 'a'
}

pub proof fn ignoring_case_only_adds_words(
  expected: [u8],
  output: [u8],
  strict: Criteria,
  lenient: Criteria,
) {
  require lenient.ignores_case, lenient.kind == strict.kind, lenient.tolerance == strict.tolerance

  spec matched = token.is_match(expected, output, strict)
  spec matches = token.is_match(expected, output, lenient)
  claim if matched { matches }

  // A match that's gained is never of a number or of text, and only case sets its words apart.
  claim if matches and not matched {
    strict.kind is not :text
      and number.parse(expected) is none
      and number.parse(output) is none
      and is_same_but_for_case(expected, output)
  }
}
