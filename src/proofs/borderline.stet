// Lemmas about limits.

part of borderline

proof fn sum_in(total: Number, a: Number, b: Number, unit: Int) {
  require is_sum(total, a, b), unit <= distance.common_unit(total, a, b)
  claim in_units(total, unit) == in_units(a, unit) + in_units(b, unit)

  spec common = distance.common_unit(total, a, b)
  distance.in_finer_units(total, common, unit)
  distance.in_finer_units(a, common, unit)
  distance.in_finer_units(b, common, unit)
}

proof fn whole_slack_is_limit(limit: Number, expected: Number, tolerance: Tolerance, side: Side) {
  spec unit = tolerance.unit(expected, limit)

  require in_units(limit, unit) - in_units(expected, unit)
    == side.sign * tolerance.slack(expected, unit)

  claim is_limit(limit, expected, tolerance, side)

  prove every farther: Number {
    if distance.order(farther, limit) == side.sign { not tolerance.covers(expected, farther) }
  } by {
    spec finer = min(unit, farther.exponent.value())
    distance.order_in(farther, limit, finer)
    distance.in_finer_units(limit, unit, finer)
    distance.in_finer_units(expected, unit, finer)
    tolerance.slack_in_finer_units(expected, unit, finer)

    tolerance.any_unit_will_do(expected, farther, finer)
  }
}
