// Makes outputs that lie on either side of what an answer accepts.

part proofs/borderline

import big { Integer }
import ./answer { Answer }
import ./distance { in_units }
import ./number { Number }
import ./token { Value }
import ./tolerance { Tolerance }
import ./whole

// The answer with some of its numbers replaced, each by its token's index and the text for it.
pub data Sample { kind: Kind, replacements: List<(Size, Text)> }

pub type Kind =
  | at_limit(Side)
  | past_limit(Side)
  | integers_with_point
  | integer_off_by_one(Side)
  | nan
  | inf

pub fn Sample.name(self) -> Text {
  match @kind {
    :at_limit(side) => "at-{side.name}-limit"
    :past_limit(side) => "past-{side.name}-limit"
    :integers_with_point => "integers-with-point"
    :integer_off_by_one(side) => "integer-{side.label}-one"
    :nan => "nan"
    :inf => "inf"
  }
}

pub fn Sample.file_name(self) -> Text { "{@name()}.out" }

// Says what's replaced, in words.
pub fn Sample.change(self, answer: Answer) -> Text {
  match @kind {
    :at_limit(side) => "every decimal at its {side.name} limit"
    :integers_with_point => "every integer with .0 after it"
    :past_limit(_) | :integer_off_by_one(_) | :nan | :inf =>
      answer.document.place(@replacements[0].0)
  }
}

pub fn Sample.output(self, answer: Answer) -> List<u8> { answer.document.replacing(@replacements) }

pub table Refusal | message: LogLine {
  no_numbers      | "the answer has no numbers, so nothing is borderline"
  too_long        | "an answer and its tolerance are over ten million decimal places apart"
  too_large       | "an integer with an exponent over ten million is too long to write out"
}

pub Refusal is Shown {
  fn text(self) -> LogLine { @message }
}

// The sum of 1e999999999999 and 0.1 can be compared with, but no disk could hold it.
const max_gap = 10_000_000

// How many places after a limit's last digit it's overstepped, which is more than a float can see.
const hair_places = 20

pub table Side | sign: Int | label: Str {
  upper        | 1         | "plus"
  lower        | -1        | "minus"
}

// Whether a sample of this kind may have `text` in place of the answer's token `expected`, which is
// in a `column` of some kind.
spec fn Kind.fits(
  self,
  expected: [u8],
  column: token.Kind,
  text: [u8],
  tolerance: Tolerance,
) -> Bool {
  opaque
  want = number.parse(expected) else return false
  if column is :text { return false }
  is_integer = column.makes_integer(expected)
  match self {
    :at_limit(side) => not is_integer and spells_limit(text, want, tolerance, side)
    :past_limit(side) => not is_integer and spells_past_limit(text, want, tolerance, side)
    :integers_with_point =>
      is_integer and whole.is_whole(want) and spells_with_point(text, whole.value(want))
    :integer_off_by_one(side) => is_integer
      and whole.is_whole(want)
      and number.is_integer(text)
      and number.integer_value(text) == whole.value(want) + side.sign
    :nan => text == "nan"
    :inf => text == "inf"
  }
}

spec fn spells_limit(text: [u8], expected: Number, tolerance: Tolerance, side: Side) -> Bool {
  number.is_number(text)
    and if number.parse(text) is some(got) { is_limit(got, expected, tolerance, side) }
}

spec fn spells_past_limit(text: [u8], expected: Number, tolerance: Tolerance, side: Side) -> Bool {
  number.is_number(text)
    and if number.parse(text) is some(got) {
      not tolerance.covers(expected, got) and any limit: Number {
        is_limit(limit, expected, tolerance, side) and is_just_past(got, limit, side)
      }
    }
}

spec fn spells_with_point(text: [u8], integer: Int) -> Bool {
  number.is_number(text)
    and if number.parse(text) is some(got) {
      got.coefficient.value() == 10 * integer and got.exponent.value() == -1
    }
}

spec fn is_decimal_at(at: Int, answer: Answer) -> Bool {
  0 <= at < answer.token_count() and answer.kinds[at].makes_decimal(answer.token(at))
}

spec fn is_integer_at(at: Int, answer: Answer) -> Bool {
  0 <= at < answer.token_count() and answer.kinds[at].makes_integer(answer.token(at))
}

spec fn Sample.is_as_named(self, answer: Answer) -> Bool {
  opaque
  (every (at, text) in @replacements {
    at < answer.token_count()
      and @kind.fits(answer.token(at), answer.kinds[at], text, answer.rules.tolerance)
  })
    and match @kind {
      :at_limit(_) => every at in 0..answer.token_count() {
        if is_decimal_at(at, answer) { @replacements.any(each => each.0 == at) }
      }
      :integers_with_point => every at in 0..answer.token_count() {
        if is_integer_at(at, answer) { @replacements.any(each => each.0 == at) }
      }
      :past_limit(_) | :integer_off_by_one(_) | :nan | :inf => @replacements.size == 1
    }
}

// Each entry is a token's index and its value.
spec fn are_decimals(entries: [(Size, Number)], answer: Answer) -> Bool {
  every (at, value) in entries {
    is_decimal_at(at, answer) and number.parse(answer.token(at)) == some(value)
  }
}

spec fn are_integers(entries: [(Size, Integer)], answer: Answer) -> Bool {
  every (at, integer) in entries {
    is_integer_at(at, answer)
      and number.parse(answer.token(at)) is some(spelled)
      and whole.is_whole(spelled)
      and whole.value(spelled) == integer.value()
  }
}

// A sample that's meant to fail has one wrong token, so a checker can't reject it for another.
pub fn samples(answer: Answer) -> List<Sample> {
  claim if succeeds {
    every sample in result { sample.is_as_named(answer) }
  }

  claim if succeeds and any at in 0..answer.token_count() { is_decimal_at(at, answer) } {
    every side: Side {
      result.any(sample => sample.kind == :at_limit(side))
        and result.any(sample => sample.kind == :past_limit(side))
    }
  }

  var decimals = List<(Size, Number)>()
  var integers = List<(Size, Integer)>()
  var last_number: Size? = none
  for at in 0..answer.token_count() {
    // Each number so far is in the list for its kind.
    invariant are_decimals(decimals, answer) and are_integers(integers, answer)

    // No decimal is passed over.
    invariant every done in 0..at {
      if is_decimal_at(done, answer) { decimals.any(each => each.0 == done) }
    }

    // Nor is any integer.
    invariant every done in 0..at {
      if is_integer_at(done, answer) { integers.any(each => each.0 == done) }
    }

    invariant if last_number is some(last) {
      last < at and answer.kinds[last] is not :text and number.parse(answer.token(last)) is not none
    }

    match Value.of(answer.token(at), answer.criteria(at)) {
      :word(_) => continue
      :integer(value) => integers.push((at, written_out(value)))
      :decimal(value) => decimals.push((at, value))
    }

    last_number = at
  }

  number_at = last_number else fail Refusal.no_numbers
  upper = decimal_samples(answer, decimals, :upper)
  lower = decimal_samples(answer, decimals, :lower)
  exact = integer_samples(proof_only(answer), integers)
  words = [with_one(:nan, number_at, "nan"), with_one(:inf, number_at, "inf")]
  upper + lower + exact + words
}

fn decimal_samples(answer: Answer, decimals: [(Size, Number)], side: Side) -> List<Sample> {
  proved require are_decimals(decimals, answer)
  proved require every at in 0..answer.token_count() {
    if is_decimal_at(at, answer) { decimals.any(each => each.0 == at) }
  }

  claim if succeeds {
    every sample in result { sample.is_as_named(answer) }
  }

  claim if succeeds and decimals.size > 0 {
    result is [first, second] and first.kind == :at_limit(side) and second.kind == :past_limit(side)
  }

  (last_at, last) = decimals.last() else return []
  tolerance = answer.rules.tolerance
  limits = decimals.map(((at, value)) => (at, limit_text(value, tolerance, side)))
  prove every i in 0..decimals.size {
    limits[i].0 == decimals[i].0
      and Kind.at_limit(side)
        .fits(answer.token(limits[i].0), answer.kinds[limits[i].0], limits[i].1, tolerance)
  }

  at_limit = Sample { kind: :at_limit(side), replacements: limits }
  prove at_limit.is_as_named(answer)
  past_limit = with_one(:past_limit(side), last_at, past_limit_text(last, tolerance, side))
  prove past_limit.is_as_named(answer)
  [at_limit, past_limit]
}

fn limit_text(expected: Number, tolerance: Tolerance, side: Side) -> Text {
  claim if succeeds { spells_limit(result, expected, tolerance, side) }

  limit_of(expected, tolerance, side).text()
}

fn past_limit_text(expected: Number, tolerance: Tolerance, side: Side) -> Text {
  claim if succeeds { spells_past_limit(result, expected, tolerance, side) }

  just_past(limit_of(expected, tolerance, side), side).text()
}

fn integer_samples(answer: ProofOnly<Answer>, integers: [(Size, Integer)]) -> List<Sample> {
  proved require are_integers(integers, answer)
  proved require every at in 0..answer.token_count() {
    if is_integer_at(at, answer) { integers.any(each => each.0 == at) }
  }

  claim every sample in result { sample.is_as_named(answer) }

  // The longest integer is the one that floats are likeliest to confuse with its neighbors.
  (longest_at, longest) =
    integers.max_by(((_, value)) => value.magnitude.bit_length()) else return []
  respelled = Sample {
    kind: :integers_with_point,
    replacements: integers.map(((at, value)) => (at, with_point(value))),
  }

  [respelled] + Side.all.map(side => {
    neighbor = longest.add_int(side.sign)
    with_one(:integer_off_by_one(side), longest_at, number.integer_text(neighbor))
  })
}

fn written_out(integer: Number) -> Integer {
  claim if succeeds {
    whole.is_whole(integer) and result.value() == whole.value(integer)
  }

  Number { coefficient, exponent } =
    whole.without_fraction(integer) else panic("an answer fits its columns")
  if exponent.is_zero() { return coefficient }
  zeros = exponent.to_int() else fail Refusal.too_large
  if zeros > max_gap { fail Refusal.too_large }
  coefficient.mul(Integer.from_int(10).pow(zeros))
}

fn with_point(integer: Integer) -> Text {
  claim spells_with_point(result, integer.value())

  Number { coefficient: integer.mul_int(10), exponent: Integer.from_int(-1) }.text()
}

fn with_one(kind: Kind, at: Size, text: Str) -> Sample {
  Sample { kind, replacements: [(at, text)] }
}

// The value is accepted, and none that's farther out on this side is, by however little.
spec fn is_limit(limit: Number, expected: Number, tolerance: Tolerance, side: Side) -> Bool {
  opaque
  tolerance.covers(expected, limit) and every farther: Number {
    if distance.order(farther, limit) == side.sign { not tolerance.covers(expected, farther) }
  }
}

// The value is out on this side by 1, in the 20th place after the limit's last digit.
spec fn is_just_past(past: Number, limit: Number, side: Side) -> Bool {
  unit = past.exponent.value()
  unit == limit.exponent.value() - 20
    and past.coefficient.value() == in_units(limit, unit) + side.sign
}

fn limit_of(expected: Number, tolerance: Tolerance, side: Side) -> Number {
  claim if succeeds { is_limit(result, expected, tolerance, side) }

  absolute = tolerance.absolute.amount
  relative = tolerance.relative_to(expected)
  allowed = if distance.compare(absolute, relative) >= 0 { absolute } else { relative }
  step = Number { coefficient: allowed.coefficient.mul_int(side.sign), exponent: allowed.exponent }
  limit = sum(expected, step)

  spec unit = tolerance.unit(expected, limit)
  proof distance.order_in(absolute, relative, unit)
  proof sum_in(limit, expected, step, unit)
  prove in_units(step, unit) == side.sign * tolerance.slack(expected, unit)
  proof whole_slack_is_limit(limit, expected, tolerance, side)
  limit
}

fn just_past(limit: Number, side: Side) -> Number {
  claim is_just_past(result, limit, side)
  claim distance.order(result, limit) == side.sign

  longer = with_more_places(limit, hair_places)
  Number { coefficient: longer.coefficient.add_int(side.sign), exponent: longer.exponent }
}

spec fn is_sum(total: Number, a: Number, b: Number) -> Bool {
  unit = distance.common_unit(total, a, b)
  in_units(total, unit) == in_units(a, unit) + in_units(b, unit)
}

fn sum(a: Number, b: Number) -> Number {
  claim if succeeds { is_sum(result, a, b) }

  if b.coefficient.is_zero() { return a }
  if a.coefficient.is_zero() { return b }
  if a.exponent.compare(b.exponent) >= 0 { aligned_sum(a, b) } else { aligned_sum(b, a) }
}

fn aligned_sum(coarse: Number, fine: Number) -> Number {
  proved require coarse.exponent.value() >= fine.exponent.value()
  claim if succeeds { is_sum(result, coarse, fine) }

  gap = coarse.exponent.sub(fine.exponent).to_int() else fail Refusal.too_long
  if gap > max_gap { fail Refusal.too_long }
  Number {
    coefficient: with_more_places(coarse, gap).coefficient.add(fine.coefficient),
    exponent: fine.exponent,
  }
}

// The same value, with zeros after its last digit.
fn with_more_places(value: Number, places: Size) -> Number {
  Number {
    coefficient: value.coefficient.mul(Integer.from_int(10).pow(places)),
    exponent: value.exponent.sub_int(places),
  }
}
