// How far an output may be from a decimal answer.

import ./distance
import ./number { Number }

// A tolerance as a person writes it: a decimal that isn't negative.
pub type Limit { pub readonly amount: Number } where not amount.coefficient.negative

pub fn Limit.zero() -> Limit { Limit { amount: Number(0) } }

pub fn Limit.is_zero(self) -> Bool { @amount.coefficient.is_zero() }

pub Limit is Shown {
  fn text(self) -> Text { "{@amount}" }
}

pub Limit is FromText {
  misfit = "must be a number that isn't negative, such as 0.001 or 1e-6"

  fn read(text: Str) -> Limit? {
    amount = try number.parse(text)
    if amount.coefficient.negative { none } else { Limit { amount } }
  }
}

pub data Tolerance { absolute: Limit = Limit.zero(), relative: Limit = Limit.zero() }

// The relative tolerance times the size of the expected answer.
pub fn Tolerance.relative_to(self, expected: Number) -> Number {
  spec size = max(expected.coefficient.value(), -expected.coefficient.value())
  claim result.coefficient.value() == @relative.amount.coefficient.value() * size
  claim result.exponent.value() == @relative.amount.exponent.value() + expected.exponent.value()

  Number {
    coefficient: @relative.amount.coefficient.mul(expected.coefficient.abs()),
    exponent: @relative.amount.exponent.add(expected.exponent),
  }
}

// Meeting either tolerance is enough.
pub fn Tolerance.allows(self, expected: Number, output: Number) -> Bool {
  claim result
    == (distance.is_at_most(expected, output, @absolute.amount)
      or distance.is_at_most(expected, output, @relative_to(expected)))

  distance.is_within(expected, output, @absolute.amount)
    or distance.is_within(expected, output, @relative_to(expected))
}
