// Turns a column of tokens into small numbers, so that lines can be paired without comparing every
// one with every other. Once tokens are sorted, those that match an answer are next to each other.

import ./distance
import ./pairing { Range }
import ./token { Value }
import ./tolerance { Tolerance }

// An output's token matches an expected one exactly if its rank is in that one's range.
pub data Ranking { ranges: List<Range>, ranks: List<Int> }

pub fn rank(expected: [[u8]], outputs: [[u8]], tolerance: Tolerance) -> Ranking {
  var ids = Map<List<u8>, Size>()
  expected_ids = expected.map(bytes => id_of(edit ids, bytes))
  expected_count = ids.size
  output_ids = outputs.map(bytes => id_of(edit ids, bytes))

  spellings = ids.keys()
  values = spellings.map(bytes => Value.of(bytes))
  var order = List.filled_by(values.size, id => id)
  order.sort_with((a, b) => is_before(values[a], values[b]))
  var position_of = List.filled(values.size, 0)
  for position, id in order { position_of[id] = position }

  // An expected token matches itself, so what it matches is a run on each side of it.
  runs = List.filled_by(expected_count, id => {
    at = position_of[id]
    below = run_length(at, n => matches(values[id], values[order[at - n]], tolerance))
    above =
      run_length(order.size - 1 - at, n => matches(values[id], values[order[at + n]], tolerance))
    Range { low: at - below, high: at + above }
  })

  ranks = ranks_between_edges(runs, order.size)
  Ranking {
    ranges: expected_ids.map(id => Range { low: ranks[runs[id].low], high: ranks[runs[id].high] }),
    ranks: output_ids.map(id => ranks[position_of[id]]),
  }
}

fn id_of(edit ids: Map<List<u8>, Size>, bytes: [u8]) -> Size { ids.get_or_insert(bytes, ids.size) }

fn matches(expected: Value, output: Value, tolerance: Tolerance) -> Bool {
  expected.mismatch(output, tolerance) is none
}

// Numbers come first, by value, and then words.
fn is_before(a: Value, b: Value) -> Bool {
  match (a, b) {
    (:word(x), :word(y)) => x < y
    (:word(_), _) => false
    (_, :word(_)) => true
    (:integer(x) | :decimal(x), :integer(y) | :decimal(y)) => distance.compare(x, y) < 0
  }
}

// Returns the largest n up to `limit` that passes, given that 0 does and that those which pass come
// first. Most runs are short, so the steps start small.
fn run_length(limit: Int, passes: fn(Int) -> Bool) -> Int {
  var length = 0, step = 1
  while length + step <= limit and passes(length + step) {
    length += step
    step *= 2
  }

  while step > 1 {
    step /= 2
    if length + step <= limit and passes(length + step) { length += step }
  }

  length
}

// Gives positions the same rank if no run starts or ends between them. That way rounding noise,
// such as a column of values near zero, doesn't slow the search for a pairing.
fn ranks_between_edges(runs: [Range], count: Size) -> List<Int> {
  var is_edge = List.filled(count + 1, false)
  for run in runs {
    is_edge[run.low] = true
    is_edge[run.high + 1] = true
  }

  var ranks = List<Int>(), edges = 0
  for position in 0..count {
    if is_edge[position] { edges += 1 }
    ranks.push(edges)
  }

  ranks
}
