// Makes outputs that lie on either side of what an answer accepts.

part proofs/borderline

import big { Integer }
import ./distance { in_units }
import ./document { Document }
import ./number { Number }
import ./token { Value }
import ./tolerance { Tolerance }

// The answer with some of its numbers replaced. `change` says which, in words.
pub data Sample { name: Text, change: Text, output: List<u8> }

pub fn Sample.file_name(self) -> Text { "{@name}.out" }

pub table Refusal | message: LogLine {
  no_numbers      | "the answer has no numbers, so nothing is borderline"
  too_long        | "an answer and its tolerance are over ten million decimal places apart"
}

pub Refusal is Shown {
  fn text(self) -> LogLine { @message }
}

// The sum of 1e999999999999 and 0.1 can be compared with, but no disk could hold it.
const max_gap = 10_000_000

// How many places after a limit's last digit it's overstepped, which is more than a float can see.
const hair_places = 20

table Side | sign: Int | label: Str {
  upper    | 1         | "plus"
  lower    | -1        | "minus"
}

// A sample that's meant to fail has one wrong token, so a checker can't reject it for another.
pub fn samples(answer: Document, tolerance: Tolerance) -> List<Sample> {
  var decimals = List<(Size, Number)>()
  var integers = List<(Size, Number)>()
  var last_number: Size? = none
  for at in 0..answer.token_count() {
    match Value.of(answer.token(at)) {
      :word(_) => continue
      :integer(value) => integers.push((at, value))
      :decimal(value) => decimals.push((at, value))
    }

    last_number = at
  }

  number_at = last_number else fail Refusal.no_numbers
  decimal_samples(answer, decimals, tolerance)
    + integer_samples(answer, integers)
    + ["nan", "inf"].map(word => with_one(answer, word, number_at, word))
}

fn decimal_samples(
  answer: Document,
  decimals: [(Size, Number)],
  tolerance: Tolerance,
) -> List<Sample> {
  var made = List<Sample>()
  for side in Side.all {
    limits = decimals.map(((at, value)) => (at, limit_of(value, tolerance, side)))
    (last_at, last_limit) = limits.last() else break
    made.push(Sample {
      name: "at-{side.name}-limit",
      change: "every decimal at its {side.name} limit",
      output: answer.replacing(limits.map(((at, limit)) => (at, "{limit}"))),
    })

    made.push(with_one(answer, "past-{side.name}-limit", last_at, "{just_past(last_limit, side)}"))
  }

  made
}

fn integer_samples(answer: Document, integers: [(Size, Number)]) -> List<Sample> {
  // The longest integer is the one that floats are likeliest to confuse with its neighbors.
  (longest_at, longest) =
    integers.max_by(((_, value)) => value.coefficient.magnitude.bit_length()) else return []
  respelled = Sample {
    name: "integers-with-point",
    change: "every integer with .0 after it",
    output: answer.replacing(integers.map(((at, value)) => (at, "{value}.0"))),
  }

  [respelled] + Side.all.map(side => {
    with_one(
      answer,
      "integer-{side.label}-one",
      longest_at,
      "{longest.coefficient.add_int(side.sign)}",
    )
  })
}

fn with_one(answer: Document, name: Str, at: Size, replacement: Str) -> Sample {
  Sample { name, change: answer.place(at), output: answer.replacing([(at, replacement)]) }
}

// The value is accepted, and none that's farther out on this side is, by however little.
spec fn is_limit(limit: Number, expected: Number, tolerance: Tolerance, side: Side) -> Bool {
  tolerance.covers(expected, limit) and every farther: Number {
    if distance.order(farther, limit) == side.sign { not tolerance.covers(expected, farther) }
  }
}

// The value is out on this side by 1, in the 20th place after the limit's last digit.
spec fn is_just_past(past: Number, limit: Number, side: Side) -> Bool {
  unit = past.exponent.value()
  unit == limit.exponent.value() - 20
    and past.coefficient.value() == in_units(limit, unit) + side.sign
}

fn limit_of(expected: Number, tolerance: Tolerance, side: Side) -> Number {
  claim if succeeds { is_limit(result, expected, tolerance, side) }

  absolute = tolerance.absolute.amount
  relative = tolerance.relative_to(expected)
  allowed = if distance.compare(absolute, relative) >= 0 { absolute } else { relative }
  step = Number { coefficient: allowed.coefficient.mul_int(side.sign), exponent: allowed.exponent }
  limit = sum(expected, step)

  spec unit = tolerance.unit(expected, limit)
  proof distance.order_in(absolute, relative, unit)
  proof sum_in(limit, expected, step, unit)
  prove in_units(step, unit) == side.sign * tolerance.slack(expected, unit)
  proof whole_slack_is_limit(limit, expected, tolerance, side)
  limit
}

fn just_past(limit: Number, side: Side) -> Number {
  claim is_just_past(result, limit, side)
  claim distance.order(result, limit) == side.sign

  longer = with_more_places(limit, hair_places)
  Number { coefficient: longer.coefficient.add_int(side.sign), exponent: longer.exponent }
}

spec fn is_sum(total: Number, a: Number, b: Number) -> Bool {
  unit = distance.common_unit(total, a, b)
  in_units(total, unit) == in_units(a, unit) + in_units(b, unit)
}

fn sum(a: Number, b: Number) -> Number {
  claim if succeeds { is_sum(result, a, b) }

  if b.coefficient.is_zero() { return a }
  if a.coefficient.is_zero() { return b }
  if a.exponent.compare(b.exponent) >= 0 { aligned_sum(a, b) } else { aligned_sum(b, a) }
}

fn aligned_sum(coarse: Number, fine: Number) -> Number {
  proved require coarse.exponent.value() >= fine.exponent.value()
  claim if succeeds { is_sum(result, coarse, fine) }

  gap = coarse.exponent.sub(fine.exponent).to_int() else fail Refusal.too_long
  if gap > max_gap { fail Refusal.too_long }
  Number {
    coefficient: with_more_places(coarse, gap).coefficient.add(fine.coefficient),
    exponent: fine.exponent,
  }
}

// The same value, with zeros after its last digit.
fn with_more_places(value: Number, places: Size) -> Number {
  Number {
    coefficient: value.coefficient.mul(Integer.from_int(10).pow(places)),
    exponent: value.exponent.sub_int(places),
  }
}
