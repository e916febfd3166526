// Exact comparisons of numbers. An output may hold 1e999999999999, so these never write a number
// out in full: their work depends on how many digits were typed, and not on the exponents.

import big { Integer, Nat }
import ./number { Number }

// The number as a count of 10^unit, which is exact if the unit isn't above its exponent.
pub spec fn in_units(number: Number, unit: Int) -> Int {
  number.coefficient.value() * big.power(10, number.exponent.value() - unit)
}

// The largest unit in which all three numbers are whole.
pub spec fn common_unit(a: Number, b: Number, c: Number) -> Int {
  min(a.exponent.value(), min(b.exponent.value(), c.exponent.value()))
}

pub spec fn sign_of(n: Int) -> Int {
  if n < 0 { -1 } else if n == 0 { 0 } else { 1 }
}

// -1, 0 or 1, as `a` is less than, equal to or greater than `b` in value.
pub spec fn order(a: Number, b: Number) -> Int {
  unit = common_unit(a, b, b)
  sign_of(in_units(a, unit) - in_units(b, unit))
}

pub fn compare(a: Number, b: Number) -> Int {
  claim result == order(a, b)

  if a.exponent.compare(b.exponent) == 0 { return a.coefficient.compare(b.coefficient) }
  sign_of_sum(a, b.negated(), Number { coefficient: Integer.from_int(0), exponent: b.exponent })
}

// Whether |a - b| <= limit, in exact arithmetic.
pub spec fn is_at_most(a: Number, b: Number, limit: Number) -> Bool {
  unit = common_unit(a, b, limit)
  -in_units(limit, unit) <= in_units(a, unit) - in_units(b, unit) <= in_units(limit, unit)
}

pub fn is_within(a: Number, b: Number, limit: Number) -> Bool {
  claim result == is_at_most(a, b, limit)

  sign_of_sum(a, b.negated(), limit) >= 0 and sign_of_sum(b, a.negated(), limit) >= 0
}

fn sign_of_sum(a: Number, b: Number, c: Number) -> Int {
  spec unit = common_unit(a, b, c)
  claim result == sign_of(in_units(a, unit) + in_units(b, unit) + in_units(c, unit))

  if is_coarser(a, b) { return sign_with_third(a, b, c) }
  sign_with_third(b, a, c)
}

fn sign_with_third(high: Number, low: Number, third: Number) -> Int {
  proved require high.exponent.value() >= low.exponent.value()

  if is_coarser(third, high) { return sign_of_ordered_sum(third, high, low) }
  if is_coarser(third, low) { return sign_of_ordered_sum(high, third, low) }
  sign_of_ordered_sum(high, low, third)
}

fn is_coarser(a: Number, b: Number) -> Bool { a.exponent.compare(b.exponent) >= 0 }

// Adds up three terms, from the highest exponent down. Once a term is `reach` places above the
// rest, they can't cancel it, so a wider gap is narrowed to that without changing the sum's sign.
fn sign_of_ordered_sum(high: Number, middle: Number, low: Number) -> Int {
  proved require high.exponent.value() >= middle.exponent.value() >= low.exponent.value()
  spec unit = low.exponent.value()
  claim result == sign_of(in_units(high, unit) + in_units(middle, unit) + in_units(low, unit))

  reach = middle.coefficient.magnitude.add(low.coefficient.magnitude).bit_length()
  upper_gap = high.exponent.sub(middle.exponent)
  lower_gap = middle.exponent.sub(low.exponent)
  proof narrowing_keeps_sign(
    high.coefficient.value(),
    middle.coefficient.value(),
    low.coefficient.value(),
    upper_gap.value(),
    lower_gap.value(),
    reach,
  )
  upper = shifted(high.coefficient, upper_gap, reach).add(middle.coefficient)
  shifted(upper, lower_gap, reach).add(low.coefficient).sign()
}

// Returns `n` × 10^`gap`, or `n` × 10^`reach` if that's less.
pub fn shifted(n: Integer, gap: Integer, reach: Size) -> Integer {
  proved require gap.value() >= 0
  claim result.value() == n.value() * big.power(10, min(gap.value(), reach))

  places = if gap.to_int() is some(small) and small < reach { small } else { reach }
  n.mul(Integer.from_int(10).pow(places))
}

spec fn times_ten_to(n: Int, places: Int) -> Int { n * big.power(10, places) }

proof fn narrowing_keeps_sign(
  high: Int,
  middle: Int,
  low: Int,
  upper_gap: Int,
  lower_gap: Int,
  reach: Int,
) {
  require upper_gap >= 0, lower_gap >= 0, reach >= 0
  require max(middle, -middle) + max(low, -low) < big.power(2, reach)

  spec narrowed = times_ten_to(high, min(upper_gap, reach)) + middle
  claim sign_of(times_ten_to(narrowed, min(lower_gap, reach)) + low)
    == sign_of(times_ten_to(high, upper_gap + lower_gap) + times_ten_to(middle, lower_gap) + low)

  spec exact = times_ten_to(high, upper_gap) + middle
  big.exponents_add(10, upper_gap, lower_gap)
  prove times_ten_to(exact, lower_gap)
    == times_ten_to(high, upper_gap + lower_gap) + times_ten_to(middle, lower_gap)
  ten_outgrows_two(reach)
  narrowed_is_same_or_large(high, upper_gap, reach)
}

proof fn narrowed_is_same_or_large(n: Int, gap: Int, reach: Int) {
  require gap >= 0, reach >= 0

  spec exact = times_ten_to(n, gap)
  spec narrowed = times_ten_to(n, min(gap, reach))
  spec large = big.power(10, reach)
  claim exact == narrowed or min(exact, narrowed) >= large or max(exact, narrowed) <= -large
}

pub proof fn ten_outgrows_two(n: Int) { claim big.power(2, n) <= big.power(10, n) }

// A finer unit multiplies each count by the same power of ten.
pub proof fn in_finer_units(number: Number, unit: Int, finer: Int) {
  require finer <= unit <= number.exponent.value()
  claim in_units(number, finer) == in_units(number, unit) * big.power(10, unit - finer)

  big.exponents_add(10, number.exponent.value() - unit, unit - finer)
}

// So numbers compare in the same way in any unit in which they're whole.
pub proof fn order_in(a: Number, b: Number, unit: Int) {
  require unit <= common_unit(a, b, b)
  claim order(a, b) == sign_of(in_units(a, unit) - in_units(b, unit))

  in_finer_units(a, common_unit(a, b, b), unit)
  in_finer_units(b, common_unit(a, b, b), unit)
}

pub proof fn is_at_most_in(a: Number, b: Number, limit: Number, unit: Int) {
  require unit <= common_unit(a, b, limit)
  claim is_at_most(a, b, limit)
    == (-in_units(limit, unit) <= in_units(a, unit) - in_units(b, unit) <= in_units(limit, unit))

  in_finer_units(a, common_unit(a, b, limit), unit)
  in_finer_units(b, common_unit(a, b, limit), unit)
  in_finer_units(limit, common_unit(a, b, limit), unit)
}
