// Pairs as many boxes as possible with a point inside each, using no point twice.
//
// This is what lines in any order come down to. Sorting both sides isn't enough, and nor is taking
// the first line that fits, since two lines can both be close to a third and not to each other.

import ./pool { Pool, Range }

// Some boxes, and fewer points, which are all that lie inside them. They can't each have one.
pub data Shortage { boxes: List<Size>, points: List<Size> }

pub spec fn Shortage.is_real(self, boxes: [List<Range>], points: [List<Int>]) -> Bool {
  @points.size < @boxes.size and @boxes.all_distinct(box => box) and every box in @boxes {
    box < boxes.size and every point in 0..points.size {
      if pool.lies_inside(points, point, boxes[box]) { @points.any(listed => listed == point) }
    }
  }
}

// A box has a range for each column, and a point has a number for each. Returns each box's point.
pub fn pair_up(boxes: [List<Range>], points: [List<Int>]) -> List<Size?> {
  claim result.size == boxes.size

  // A box goes without a point only if no pairing could give one to every box.
  claim if result.has(none) {
    any shortage: Shortage { shortage.is_real(boxes, points) }
  }

  all_points: List<Size> = List.filled_by(points.size, point => point)
  everything = Pool(points, all_points)
  prove every point in 0..points.size {
    all_points[point] == point and everything.held().any(held => held == point)
  }

  var search = Search {
    point_of: List.filled(boxes.size, none),
    box_of: List.filled(points.size, none),
    free: everything,
  }

  // A pool gives out low points first. With one column, this order makes every first choice right.
  var unpaired: List<Size> = List.filled_by(boxes.size, box => box)
  unpaired.sort_by(box => boxes[box].map(range => range.high))

  // These are Hopcroft and Karp's rounds, with pools in place of lists of edges, which could number
  // billions. If a round pairs nothing, no larger pairing exists.
  loop {
    var layers =
      search.layers_from(unpaired, boxes, copy everything).map(layer => Pool(points, layer))
    count_before = unpaired.size
    unpaired.retain(box => not search.make_room(box, boxes, edit layers))
    if unpaired.size == count_before { break }
  }

  // The rounds aren't proved, so they're only believed if they lead to a shortage.
  if search.point_of.find_where(point => point is none) is some(box)
      and shortage_around(box, boxes, search.box_of, everything) is none {
    panic("the search gave up, though a larger pairing exists")
  }

  search.point_of
}

// Starts from a box with no point, and follows each point inside it to the box that has that point.
// Returns none if it comes to a point that's free, or to a box for the second time.
fn shortage_around(
  first: Size,
  boxes: [List<Range>],
  box_of: [Size?],
  take unseen: Pool,
) -> Shortage? {
  proved require every point in 0..unseen.points().size { unseen.held().any(held => held == point) }
  claim if result is some(shortage) { shortage.is_real(boxes, (old unseen).points()) }

  spec points = unseen.points()
  var reached: List<Size> = [first], seen = List<Size>(), searched = 0
  var is_reached = List.filled(boxes.size, false)
  is_reached[first] = true
  while searched < reached.size {
    invariant reached.all_distinct(box => box)
      and every box in reached { box < boxes.size and is_reached[box] }
    invariant every point in 0..points.size {
      unseen.held().any(held => held == point) or seen.any(listed => listed == point)
    }

    if unseen.remove_inside(boxes[reached[searched]]) is some(point) {
      owner = try box_of[point]
      if is_reached[owner] { return none }
      is_reached[owner] = true
      reached.push(owner)
      seen.push(point)
    } else {
      searched += 1
    }
  }

  Shortage { boxes: reached, points: seen }
}

type Search { point_of: List<Size?>, box_of: List<Size?>, free: Pool }

// Groups the points that are taken by how few boxes lie between them and an unpaired one.
fn Search.layers_from(
  self,
  unpaired: [Size],
  boxes: [List<Range>],
  take unseen: Pool,
) -> List<List<Size>> {
  var layers = List<List<Size>>(), frontier = copy unpaired
  while not frontier.is_empty() {
    var layer = List<Size>(), owners = List<Size>()
    for box in frontier {
      while unseen.remove_inside(boxes[box]) is some(point) {
        owner = @box_of[point] else continue
        layer.push(point)
        owners.push(owner)
      }
    }

    layers.push(layer)
    frontier = owners
  }

  layers
}

// Looks for a chain of boxes from `first`, one from each layer, in which each can take the point of
// the next, and the last can take a free point.
fn Search.make_room(edit self, first: Size, boxes: [List<Range>], edit layers: [Pool]) -> Bool {
  var chain: List<Size> = [first], is_new = true
  while chain.last() is some(box) {
    if is_new and @free.remove_inside(boxes[box]) is some(point) {
      @pass_along(chain, point)
      return true
    }

    if layers[chain.size - 1].remove_inside(boxes[box]) is some(point) {
      chain.push(@box_of[point] else panic("a point in a layer has a box"))
      is_new = true
    } else {
      _ = chain.pop()
      is_new = false
    }
  }

  false
}

fn Search.pass_along(edit self, chain: [Size], free_point: Size) {
  var spare: Size? = free_point
  for at in reverse 0..chain.size {
    point = spare else panic("only the first box of a chain has no point")
    @box_of[point] = chain[at]
    spare = replace(edit @point_of[chain[at]], point)
  }
}
