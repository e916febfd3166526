// How far an output's number may be from a decimal of the answer.

import big
import ./distance { in_units }
import ./number { Number }

// A tolerance as a person writes it: a decimal that isn't negative.
pub type Limit { pub readonly amount: Number } where not amount.coefficient.negative

pub fn Limit.zero() -> Limit { Limit { amount: Number(0) } }

pub fn Limit.is_zero(self) -> Bool { @amount.coefficient.is_zero() }

pub Limit is Shown {
  fn text(self) -> Text { "{@amount}" }
}

pub Limit is FromText {
  misfit = "must be a number that isn't negative, such as 0.001 or 1e-6"

  fn read(text: Str) -> Limit? {
    amount = try number.parse(text)
    if amount.coefficient.negative { none } else { Limit { amount } }
  }
}

pub data Tolerance { absolute: Limit = Limit.zero(), relative: Limit = Limit.zero() }

// The relative tolerance times the size of the expected answer.
pub fn Tolerance.relative_to(self, expected: Number) -> Number {
  spec size = max(expected.coefficient.value(), -expected.coefficient.value())
  claim result.coefficient.value() == @relative.amount.coefficient.value() * size
  claim result.exponent.value() == @relative.amount.exponent.value() + expected.exponent.value()

  Number {
    coefficient: @relative.amount.coefficient.mul(expected.coefficient.abs()),
    exponent: @relative.amount.exponent.add(expected.exponent),
  }
}

// The largest unit in which the answer, the output and both tolerances are whole.
pub spec fn Tolerance.unit(self, expected: Number, output: Number) -> Int {
  min(
    distance.common_unit(expected, output, @absolute.amount),
    @relative.amount.exponent.value() + expected.exponent.value(),
  )
}

// How far an output may be from the answer, as a count of 10^unit.
pub spec fn Tolerance.slack(self, expected: Number, unit: Int) -> Int {
  claim result >= 0

  size = max(expected.coefficient.value(), -expected.coefficient.value())
  scale = @relative.amount.exponent.value() + expected.exponent.value() - unit
  max(
    in_units(@absolute.amount, unit),
    @relative.amount.coefficient.value() * size * big.power(10, scale),
  )
}

pub spec fn Tolerance.covers_in(self, expected: Number, output: Number, unit: Int) -> Bool {
  -@slack(expected, unit)
    <= in_units(output, unit) - in_units(expected, unit)
    <= @slack(expected, unit)
}

// Whether |output - expected| <= max(absolute, relative × |expected|), in exact arithmetic.
pub spec fn Tolerance.covers(self, expected: Number, output: Number) -> Bool {
  opaque
  @covers_in(expected, output, @unit(expected, output))
}

// Meeting either tolerance is enough.
pub fn Tolerance.allows(self, expected: Number, output: Number) -> Bool {
  claim result
    == (distance.is_at_most(expected, output, @absolute.amount)
      or distance.is_at_most(expected, output, @relative_to(expected)))
  claim result == @covers(expected, output)

  spec unit = @unit(expected, output)
  proof distance.is_at_most_in(expected, output, @absolute.amount, unit)
  if distance.is_within(expected, output, @absolute.amount) { return true }

  relative = @relative_to(expected)
  proof distance.is_at_most_in(expected, output, relative, unit)
  distance.is_within(expected, output, relative)
}

// Any finer unit gives the same answer.
pub proof fn Tolerance.any_unit_will_do(self, expected: Number, output: Number, finer: Int) {
  require finer <= @unit(expected, output)
  claim @covers(expected, output) == @covers_in(expected, output, finer)

  spec unit = @unit(expected, output)
  distance.in_finer_units(expected, unit, finer)
  distance.in_finer_units(output, unit, finer)
  @slack_in_finer_units(expected, unit, finer)
}

pub proof fn Tolerance.slack_in_finer_units(self, expected: Number, unit: Int, finer: Int) {
  require finer <= unit <= @unit(expected, expected)
  claim @slack(expected, finer) == @slack(expected, unit) * big.power(10, unit - finer)

  distance.in_finer_units(@absolute.amount, unit, finer)
  big.exponents_add(
    10,
    @relative.amount.exponent.value() + expected.exponent.value() - unit,
    unit - finer,
  )
}

// What's accepted has no holes: it's every value between two that are.
pub proof fn Tolerance.covers_between(
  self,
  expected: Number,
  low: Number,
  middle: Number,
  high: Number,
) {
  require distance.order(low, middle) <= 0, distance.order(middle, high) <= 0
  require @covers(expected, low), @covers(expected, high)
  claim @covers(expected, middle)

  spec unit = min(@unit(expected, middle), distance.common_unit(low, middle, high))
  distance.order_in(low, middle, unit)
  distance.order_in(middle, high, unit)
  @any_unit_will_do(expected, low, unit)
  @any_unit_will_do(expected, middle, unit)
  @any_unit_will_do(expected, high, unit)
}
