// Turns a column of tokens into small numbers, so that lines can be paired without comparing every
// one with every other. Once tokens are sorted, those that match an answer are next to each other.

part proofs/ranking

import ./distance
import ./pool { Range }
import ./scale { Scale }
import ./token { Criteria, Value }
import ./tolerance { Tolerance }

pub data Ranking { ranges: List<Range>, ranks: List<Int> }

pub fn rank(expected: [[u8]], outputs: [[u8]], criteria: Criteria) -> Ranking {
  // An output's token matches an expected one exactly if its rank is in that one's range.
  claim result.ranges.size == expected.size and result.ranks.size == outputs.size
  claim every i, range in result.ranges {
    every j, rank in result.ranks {
      range.has(rank) == token.is_match(expected[i], outputs[j], criteria)
    }
  }

  var ids = Map<List<u8>, Size>()
  expected_ids = ids_of(edit ids, expected)
  expected_count = ids.size
  output_ids = ids_of(edit ids, outputs)

  spellings = ids.keys()
  var values = spellings[..expected_count].map(bytes => Value.of(bytes, criteria))
  scale = Scale(values, criteria.tolerance)
  values += spellings[expected_count..].map(bytes => scale.read(bytes, criteria))
  prove every i, want in values[..expected_count] {
    every j, got in values {
      want.accepts(got, criteria.tolerance) == token.is_match(spellings[i], spellings[j], criteria)
    }
  } by {
    scale.reading_keeps_matches(want, got, spellings[j], criteria)
    token.values_match_as_tokens(spellings[i], want, spellings[j], criteria)
  }

  ranked = rank_values(values, expected_count, criteria.tolerance)

  Ranking {
    ranges: expected_ids.map(id => ranked.ranges[id]),
    ranks: output_ids.map(id => ranked.ranks[id]),
  }
}

spec fn is_numbered(ids: Map<List<u8>, Size>) -> Bool {
  every at, entry in ids.entry_list() { entry.value == at }
}

// Numbers the different spellings in the order that they're first seen.
fn ids_of(edit ids: Map<List<u8>, Size>, tokens: [[u8]]) -> List<Size> {
  proved require is_numbered(ids)
  claim is_numbered(ids) and (old ids).keys().is_prefix_of(ids.keys())
  claim result.size == tokens.size
    and every at, id in result { id < ids.size and ids.keys()[id] == tokens[at] }

  var found = List<Size>()
  for done, bytes in tokens {
    invariant is_numbered(ids) and (old ids).keys().is_prefix_of(ids.keys())
    invariant found.size == done
      and every at, id in found { id < ids.size and ids.keys()[id] == tokens[at] }

    found.push(ids.get_or_insert(bytes, ids.size))
  }

  found
}

// Gives every value a rank, and each of the first `expected_count` a range.
fn rank_values(values: [Value], expected_count: Size, tolerance: Tolerance) -> Ranking {
  proved require expected_count <= values.size
  claim result.ranges.size == expected_count and result.ranks.size == values.size
  claim every i, range in result.ranges {
    every j, rank in result.ranks { range.has(rank) == values[i].accepts(values[j], tolerance) }
  }

  order = sorted_ids(values)
  position_of = positions(order)
  sorted = Sorted { values, order, tolerance }
  runs = List.filled_by(expected_count, id => sorted.run_around(position_of[id]))
  ranks = ranks_between_edges(runs, order.size)

  // A run is just what its value matches, and ranks keep positions inside or outside it.
  prove every i, run in runs {
    every j in 0..values.size {
      (ranks[run.low] <= ranks[position_of[j]] <= ranks[run.high])
        == values[i].accepts(values[j], tolerance)
    }
  }

  Ranking {
    ranges: runs.map(run => Range { low: ranks[run.low], high: ranks[run.high] }),
    ranks: position_of.map(position => ranks[position]),
  }
}

spec fn is_in_order(order: [Int], values: [Value]) -> Bool {
  (every id in order { 0 <= id < values.size }) and every j in 0..order.size {
    every i in 0..j { not precedes(values[order[j]], values[order[i]]) }
  }
}

fn sorted_ids(values: [Value]) -> List<Int> {
  claim result.size == values.size and every id in 0..values.size { result.has(id) }
  claim is_in_order(result, values)

  var order = List.filled_by(values.size, id => id)
  order.sort_with((a, b) => is_before(values[a], values[b]))

  // The sort's own claim needs a comparison that can't run out of memory, so its work is checked.
  for at in 1..order.size {
    invariant is_in_order(order[..min(at, order.size)], values)

    if is_before(values[order[at]], values[order[at - 1]]) { panic("the tokens weren't sorted") }
    prove every id in order[..at] { not precedes(values[order[at]], values[id]) } by {
      precedes_is_an_order(values[order[at]], values[order[at - 1]], values[id])
    }
  }

  order
}

fn positions(order: [Int]) -> List<Int> {
  claim result.size == order.size
  claim every id in order {
    0 <= id < order.size and 0 <= result[id] < order.size and order[result[id]] == id
  }

  var position_of = List.filled(order.size, 0)
  for position, id in order { position_of[id] = position }

  position_of
}

// The ids of the values in sorted order, in which a value's place is its position.
type Sorted { values: [Value], order: [Int], tolerance: read Tolerance }
  claim is_in_order(@order, @values)

// The positions that the value at `at` matches. It matches itself, so they're a run on each side.
fn Sorted.run_around(self, at: Int) -> Range {
  proved require 0 <= at < @order.size
  claim 0 <= result.low <= result.high < @order.size
  claim every position, id in @order {
    result.has(position) == @values[@order[at]].accepts(@values[id], @tolerance)
  }

  low = @run_end(at, :down)
  high = @run_end(at, :up)
  run = Range { low, high }
  proof run_is_whole(@values, @order, at, run, @tolerance)
  run
}

type Direction = down | up

fn Direction.from(self, at: Int, steps: Int) -> Int {
  if self is :up { at + steps } else { at - steps }
}

// Whether the value at `at` matches one at `position`, which may be past either end.
spec fn Sorted.reaches(self, at: Int, position: Int) -> Bool {
  require 0 <= at < @order.size

  0 <= position < @order.size and @values[@order[at]].accepts(@values[@order[position]], @tolerance)
}

fn Sorted.matches(self, at: Int, position: Int) -> Bool {
  proved require 0 <= at < @order.size
  claim result == @reaches(at, position)

  0 <= position < @order.size
    and @values[@order[at]].mismatch(@values[@order[position]], @tolerance) is none
}

// The last position in this direction that the value at `at` matches. Most runs are short, so the
// steps start small.
fn Sorted.run_end(self, at: Int, direction: Direction) -> Int {
  proved require 0 <= at < @order.size
  claim if direction is :up { result >= at } else { result <= at }
  claim @reaches(at, result)
  claim not @reaches(at, direction.from(result, 1))

  var end = at, step = 1
  spec var doublings = 0
  proof accepts_itself(@values[@order[at]], @tolerance)
  while @matches(at, direction.from(end, step)) {
    invariant if direction is :up { end >= at } else { end <= at }
    invariant @reaches(at, end)
    invariant doublings >= 0 and step == 1 << doublings

    spec doublings += 1
    end = direction.from(end, step)
    step *= 2
  }

  while step > 1 {
    invariant if direction is :up { end >= at } else { end <= at }
    invariant @reaches(at, end)
    invariant doublings >= 0 and step == 1 << doublings
    invariant not @reaches(at, direction.from(end, step))

    spec doublings -= 1
    step /= 2
    next = direction.from(end, step)
    if @matches(at, next) { end = next }
  }

  end
}

spec fn precedes(a: Value, b: Value) -> Bool {
  opaque
  match (a, b) {
    (:word(x), :word(y)) => x.key() < y.key()
    (:word(_), _) => false
    (_, :word(_)) => true
    (:integer(x) | :decimal(x), :integer(y) | :decimal(y)) => distance.order(x, y) < 0
  }
}

// Numbers come first, by value, and then words.
fn is_before(a: Value, b: Value) -> Bool {
  claim result == precedes(a, b)

  match (a, b) {
    (:word(x), :word(y)) => x.key() < y.key()
    (:word(_), _) => false
    (_, :word(_)) => true
    (:integer(x) | :decimal(x), :integer(y) | :decimal(y)) => distance.compare(x, y) < 0
  }
}

// Gives positions the same rank if no run starts or ends between them. That way rounding noise,
// such as a column of values near zero, doesn't slow the search for a pairing.
fn ranks_between_edges(runs: [Range], count: Size) -> List<Int> {
  proved require every run in runs { 0 <= run.low <= run.high < count }
  claim result.size == count
  claim every run in runs {
    every position, rank in result {
      (result[run.low] <= rank <= result[run.high]) == run.has(position)
    }
  }

  var is_edge = List.filled(count + 1, false)
  for at, run in runs {
    invariant is_edge.size == count + 1
      and every done in runs[..at] { is_edge[done.low] and is_edge[done.high + 1] }

    is_edge[run.low] = true
    is_edge[run.high + 1] = true
  }

  var ranks = List<Int>(), edges = 0
  for position in 0..count {
    invariant ranks.size == position and every rank in ranks { rank <= edges }
    invariant every j in 0..position {
      every i in 0..j { ranks[i] + Int(is_edge[j]) <= ranks[j] }
    }

    if is_edge[position] { edges += 1 }
    ranks.push(edges)
  }

  ranks
}
