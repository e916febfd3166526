// Why the tokens that match an answer are next to each other once they're sorted.

part of ranking

proof fn precedes_is_an_order(a: Value, b: Value, c: Value) {
  claim not (precedes(a, b) and precedes(b, a))
  claim not precedes(a, c) or precedes(a, b) or precedes(b, c)

  if a is :integer(x) | :decimal(x)
      and b is :integer(y) | :decimal(y)
      and c is :integer(z) | :decimal(z) {
    spec unit = distance.common_unit(x, y, z)
    distance.order_in(x, y, unit)
    distance.order_in(y, z, unit)
    distance.order_in(x, z, unit)
  }
}

proof fn accepts_itself(value: Value, tolerance: Tolerance) {
  claim value.accepts(value, tolerance)
}

proof fn accepts_between(
  expected: Value,
  low: Value,
  middle: Value,
  high: Value,
  tolerance: Tolerance,
) {
  require not precedes(middle, low), not precedes(high, middle)
  require expected.accepts(low, tolerance), expected.accepts(high, tolerance)
  claim expected.accepts(middle, tolerance)

  if low is :integer(x) | :decimal(x)
      and middle is :integer(y) | :decimal(y)
      and high is :integer(z) | :decimal(z) {
    if expected is :decimal(want) { tolerance.covers_between(want, x, y, z) }
    if expected is :integer(want) {
      spec unit = min(want.exponent.value(), distance.common_unit(x, y, z))
      distance.order_in(y, x, unit)
      distance.order_in(z, y, unit)
      distance.order_in(want, x, unit)
      distance.order_in(want, y, unit)
      distance.order_in(want, z, unit)
    }
  }
}

// A run that matches at both its ends, and not just outside them, is all that matches.
proof fn run_is_whole(values: [Value], order: [Int], at: Int, run: Range, tolerance: Tolerance) {
  require is_in_order(order, values), 0 <= run.low <= at <= run.high < order.size

  spec expected = values[order[at]]

  require run.low == at or expected.accepts(values[order[run.low]], tolerance)
  require run.high == at or expected.accepts(values[order[run.high]], tolerance)
  require run.low == 0 or not expected.accepts(values[order[run.low - 1]], tolerance)
  require run.high == order.size - 1 or not expected.accepts(values[order[run.high + 1]], tolerance)

  claim every position, id in order {
    run.has(position) == expected.accepts(values[id], tolerance)
  } by {
    // The run may end at the expected value itself.
    accepts_itself(expected, tolerance)

    // A position in the run lies between two matches. And a match outside it would make one of the
    // position that's just past the run's end.
    if run.low < position < run.high {
      accepts_between(
        expected,
        values[order[run.low]],
        values[id],
        values[order[run.high]],
        tolerance,
      )
    } else if position < run.low - 1 and expected.accepts(values[id], tolerance) {
      // Below the run.
      accepts_between(expected, values[id], values[order[run.low - 1]], expected, tolerance)
    } else if position > run.high + 1 and expected.accepts(values[id], tolerance) {
      // Above it.
      accepts_between(expected, expected, values[order[run.high + 1]], values[id], tolerance)
    }
  }
}
