import graph
import random

fn range(low: Int, high: Int) -> Range { Range { low, high } }

test "a box gives up its point to one that has no other" {
  expect pair_up([[range(0, 1)], [range(0, 0)]], [[0], [1]]) == [some(1), some(0)]
}

test "a point is used once" {
  expect pair_up([[range(0, 0)], [range(0, 0)]], [[0], [1]]) == [some(0), none]
  expect pair_up([[range(0, 0)]], []) == [none]
  expect pair_up([], [[0]]).is_empty()
}

test "a search that gave up too soon wouldn't be believed" {
  points: List<List<Int>> = [[0], [1]]
  both = Pool(points, [0, 1])
  crowded: List<List<Range>> = [[range(0, 0)], [range(0, 0)]]
  expect shortage_around(1, crowded, [some(0), none], both)
    == Shortage { boxes: [1, 0], points: [0] }

  // Here box 0 could have moved to point 1.
  roomy: List<List<Range>> = [[range(0, 1)], [range(0, 0)]]
  expect shortage_around(1, roomy, [some(0), each(none, some(0))], both) is none
}

test "a chain may be as long as the input" {
  size = 30_000
  var boxes = List<List<Range>>(), points = List<List<Int>>()
  for i in 0..size {
    boxes.push(if i < size - 1 { [range(i, i + 1)] } else { [range(0, 0)] })
    points.push([i])
  }

  expect pair_up(boxes, points).all(point => point is not none)
}

fn fits(point: [Int], box: [Range]) -> Bool {
  every column, value in point { box[column].low <= value <= box[column].high }
}

test "pairs as many as a general matching algorithm does" (seed: Int) {
  var rng = random.new(seed)
  columns = 1 + rng.below(3)
  span = 1 + rng.below(10)
  var boxes = List<List<Range>>(), points = List<List<Int>>()
  for _ in 0..rng.below(40) { points.push(List.filled_by(columns, _ => rng.below(span))) }
  for _ in 0..rng.below(40) {
    boxes.push(List.filled_by(columns, _ => {
      center = rng.below(span)
      range(center - rng.below(3), center + rng.below(3))
    }))
  }

  var edges = List<(Int, Int)>()
  for i, box in boxes {
    for j, point in points {
      if fits(point, box) { edges.push((i, boxes.size + j)) }
    }
  }

  network = try graph.Network.undirected(boxes.size + points.size, edges)
  most = network.maximum_matching().count(partner => partner is not none) / 2

  var used = Set<Int>()
  for i, partner in pair_up(boxes, points) {
    point = partner else continue
    expect fits(points[point], boxes[i]) and not used.has(point)
    used.add(point)
  }

  expect used.size == most
}
