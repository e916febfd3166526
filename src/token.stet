// Whether one token of an output matches one token of the answer.

import ./distance
import ./number { Number }
import ./scale
import ./tolerance { Tolerance }
import ./whole
import ./word { Word }

// What a problem says that a place in its answer holds. Under `auto` the spelling decides: an
// integer is written with digits alone, and a decimal has a point or an exponent.
pub type Kind = real | integer | text | auto

// Whether the token is a number that has to match in value.
pub spec fn Kind.makes_integer(self, token: [u8]) -> Bool {
  number.is_number(token) and (self is :integer or (self is :auto and number.is_integer(token)))
}

// Whether the token is a number that gets the tolerances.
pub spec fn Kind.makes_decimal(self, token: [u8]) -> Bool {
  number.is_number(token) and (self is :real or (self is :auto and not number.is_integer(token)))
}

// Whether an answer may have this token in a place of this kind.
pub spec fn Kind.may_hold(self, token: [u8]) -> Bool {
  opaque
  (self is :text | :auto or not is_nan_or_infinity(token))
    and if self is :integer and number.parse(token) is some(value) { whole.is_whole(value) }
}

pub fn Kind.admits(self, token: [u8]) -> Bool {
  claim result == @may_hold(token)

  if self is :text | :auto { return true }
  if is_nan_or_infinity(token) { return false }
  if self is :real or number.is_written_as_integer(token) { return true }
  value = number.parse(token) else return true
  whole.without_fraction(value) is not none
}

fn is_nan_or_infinity(token: [u8]) -> Bool {
  (_, unsigned) = number.cut_sign(token)
  unsigned.equals_no_case_ascii("nan")
    or unsigned.equals_no_case_ascii("inf")
    or unsigned.equals_no_case_ascii("infinity")
}

// All that decides which tokens match one of the answer's.
pub data Criteria { kind: Kind, tolerance: read Tolerance, ignores_case: Bool }

pub type Value = word(Word) | integer(Number) | decimal(Number)

pub spec fn Value.is_of(self, token: [u8], criteria: Criteria) -> Bool {
  kind = criteria.kind
  match self {
    :word(read) => read.key() == word.key_of(token, criteria)
      and (kind is :text or number.value_of(token) is none)
    :integer(integer) => kind.makes_integer(token) and number.value_of(token) == some(integer)
    :decimal(decimal) => kind.makes_decimal(token) and number.value_of(token) == some(decimal)
  }
}

// An output's token is read by the criteria of the answer's token that it's compared with.
pub fn Value.of(token: [u8], criteria: Criteria) -> Value {
  from token
  claim result.is_of(token, criteria)

  kind = criteria.kind
  if kind is :text { return :word(Word.of(token, criteria)) }
  value = number.parse(token) else return :word(Word.of(token, criteria))
  is_integer = kind is :integer or (kind is :auto and number.is_written_as_integer(token))
  if is_integer { :integer(value) } else { :decimal(value) }
}

pub table Mismatch  | message: Str {
  different_word    | "a different word"
  not_a_number      | "not a finite number"
  different_integer | "a different integer"
  too_far           | "beyond the tolerance"
}

pub spec fn Value.accepts(self, output: Value, tolerance: Tolerance) -> Bool {
  match (self, output) {
    (:word(expected), :word(got)) => expected.key() == got.key()
    (:integer(expected), :integer(got) | :decimal(got)) => distance.order(expected, got) == 0
    (:decimal(expected), :integer(got) | :decimal(got)) => tolerance.covers(expected, got)
    else => false
  }
}

// Whether it accepts the token's value, read in full.
pub spec fn Value.accepts_token(self, output: [u8], criteria: Criteria) -> Bool {
  if criteria.kind is not :text and number.value_of(output) is some(got) {
    return @accepts(:decimal(got), criteria.tolerance)
  }

  self is :word(expected) and expected.key() == word.key_of(output, criteria)
}

pub fn Value.mismatch(self, output: Value, tolerance: Tolerance) -> Mismatch? {
  claim (result is none) == @accepts(output, tolerance)

  match self {
    :word(expected) => {
      :word(got) = output else return :different_word
      if got.key() == expected.key() { none } else { :different_word }
    }
    :integer(expected) => {
      (:integer(got) | :decimal(got)) = output else return :not_a_number
      if distance.compare(expected, got) == 0 { none } else { :different_integer }
    }
    :decimal(expected) => {
      (:integer(got) | :decimal(got)) = output else return :not_a_number
      if tolerance.allows(expected, got) { none } else { :too_far }
    }
  }
}

// The whole rule for one token. The claims about lines and outputs are stated with it.
pub spec fn is_match(expected: [u8], output: [u8], criteria: Criteria) -> Bool {
  opaque

  claim if result {
    number.is_number(output) or word.is_same(expected, output, criteria.ignores_case)
  }

  kind = criteria.kind
  if kind is :text { return expected == output }
  want = number.value_of(expected) else return word.is_same(expected, output, criteria.ignores_case)
  got = number.value_of(output) else return false
  if kind.makes_integer(expected) {
    distance.order(want, got) == 0
  } else {
    criteria.tolerance.covers(want, got)
  }
}

// Returns why the output's token doesn't match, or none if it does.
pub fn mismatch(expected: [u8], output: [u8], criteria: Criteria) -> Mismatch? {
  claim (result is none) == is_match(expected, output, criteria)

  // Text is matched by its bytes, whatever number they may spell.
  claim if criteria.kind is :text {
    result == if expected == output { none } else { some(:different_word) }
  }

  // Nobody passes for a number by printing "nan", "inf" or a malformed one, such as 1.2.3 or 1e+.
  claim if criteria.kind is not :text
      and number.is_number(expected)
      and not number.is_number(output) {
    result == :not_a_number
  }

  // Most tokens are the same as the answer's, and then needn't be read as numbers.
  if expected == output { return none }
  want = Value.of(expected, criteria)
  want.mismatch(scale.read_against(want, output, criteria), criteria.tolerance)
}

// A decimal answer is matched up to and at the tolerance, and never beyond it.
pub proof fn decimals_match_up_to_the_tolerance(expected: [u8], output: [u8], criteria: Criteria) {
  require criteria.kind.makes_decimal(expected)
  claim if number.parse(expected) is some(want)
      and number.parse(output) is some(got)
      and criteria.tolerance.allows(want, got) returns is_allowed {
    is_match(expected, output, criteria) == is_allowed
  }
}

// Integers match in value at any length, whatever the tolerance.
pub proof fn integers_match_in_value(expected: [u8], output: [u8], criteria: Criteria) {
  spec matches = is_match(expected, output, criteria)
  claim if criteria.kind is :integer | :auto
      and number.is_integer(expected)
      and number.is_integer(output) {
    matches == (number.integer_value(expected) == number.integer_value(output))
  }

  // The same goes for an integer whose answer or output has a point or an exponent.
  claim if criteria.kind.makes_integer(expected)
      and number.parse(expected) is some(want)
      and number.parse(output) is some(got)
      and distance.compare(want, got) returns order {
    matches == (order == 0)
  }
}

// What isn't a finite number never matches a numeric answer, and a word matches only itself, in any
// case if that's ignored.
pub proof fn words_match_only_themselves(expected: [u8], output: [u8], criteria: Criteria) {
  require not number.is_number(expected) or not number.is_number(output)
  claim is_match(expected, output, criteria)
    == if criteria.kind is not :text and criteria.ignores_case and not number.is_number(expected) {
      word.is_same_but_for_case(expected, output)
    } else {
      expected == output
    }
}

pub proof fn values_match_as_tokens(expected: [u8], want: Value, output: [u8], criteria: Criteria) {
  require want.is_of(expected, criteria)
  claim want.accepts_token(output, criteria) == is_match(expected, output, criteria)
}
