import random
import ./helpers { draw, tolerance_of }
import ./number { Number }
import ./scale { long_token_bytes }
import ./token { Kind }

const samples: List<Text> = [
  "-2", "-1.0", "-0.5", "-1e-30", "0", "-0.0", "1e-30", "0.5", "0.50", "0.51", "1", "1.0", "+1",
  "1.5", "2", "2.0", "3.0", "1e30", "nan", "inf", "a", "b", "예", "A", "B", "_", "aB", "Ab", "NaN",
  "1E30",
]

// Each is at one of the samples' limits, or a hair from it, or far past them all.
fn long_samples() -> List<Text> {
  zeros = "0".repeat(long_token_bytes)
  nines = "9".repeat(long_token_bytes)
  positive = [
    "0.{zeros}",
    "0.{zeros}1",
    "1.{zeros}",
    "1.{zeros}1",
    "0.{nines}",
    "0.5151{zeros}1",
    nines,
  ]
  positive + positive.map(text => "-{text}") + ["0e{nines}", "1e{nines}", "1e-{nines}"]
}

const limits: List<Text> = ["0", "0.01", "0.5", "1", "3"]

test "a rank is in a range exactly if the tokens match" (
  seed: Int,
  kind: Kind,
  ignores_case: Bool,
) {
  var rng = random.new(seed)
  allowed = tolerance_of(draw(edit rng, limits), draw(edit rng, limits))
  criteria = Criteria { kind, tolerance: allowed, ignores_case }
  expected = List.filled_by(1 + rng.below(8), _ => draw(edit rng, samples))
  var outputs = List.filled_by(1 + rng.below(20), _ => draw(edit rng, samples))
  for _ in 0..rng.below(4) { outputs.push(draw(edit rng, long_samples())) }

  ranking = rank(expected.map(text => text.bytes), outputs.map(text => text.bytes), criteria)
  for i, range in ranking.ranges {
    for j, output in outputs {
      expect (range.low <= ranking.ranks[j] <= range.high)
        == (token.mismatch(expected[i], output, criteria) is none)
    }
  }
}

test "a run's end is found wherever it is" {
  limit = each(0..20)
  length = each(0..=limit)
  values = List.filled_by(2 * limit + 1, n => Value.decimal(Number(n)))
  order = List.filled_by(values.size, n => n)
  allowed = tolerance_of("{length}")
  expect Sorted { values, order, tolerance: allowed }.run_around(limit)
    == Range { low: limit - length, high: limit + length }
}
