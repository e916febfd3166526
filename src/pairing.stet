// Pairs as many boxes as possible with a point inside each, using no point twice.
//
// This is what lines in any order come down to. Sorting both sides isn't enough, and nor is taking
// the first line that fits, since two lines can both be close to a third and not to each other.

import ./pool { Pool, Range }

// A box has a range for each column, and a point has a number for each. Returns each box's point.
pub fn pair_up(boxes: [List<Range>], points: [List<Int>]) -> List<Size?> {
  everything = Pool(points, List.filled_by(points.size, point => point))
  var search = Search {
    point_of: List.filled(boxes.size, none),
    box_of: List.filled(points.size, none),
    free: everything,
  }

  // A pool gives out low points first. With one column, this order makes every first choice right.
  var unpaired: List<Size> = List.filled_by(boxes.size, box => box)
  unpaired.sort_by(box => boxes[box].map(range => range.high))

  // These are Hopcroft and Karp's rounds, with pools in place of lists of edges, which could number
  // billions. If a round pairs nothing, no larger pairing exists.
  loop {
    var layers =
      search.layers_from(unpaired, boxes, copy everything).map(layer => Pool(points, layer))
    count_before = unpaired.size
    unpaired.retain(box => not search.make_room(box, boxes, edit layers))
    if unpaired.size == count_before { return search.point_of }
  }
}

type Search { point_of: List<Size?>, box_of: List<Size?>, free: Pool }

// Groups the points that are taken by how few boxes lie between them and an unpaired one.
fn Search.layers_from(
  self,
  unpaired: [Size],
  boxes: [List<Range>],
  take unseen: Pool,
) -> List<List<Size>> {
  var layers = List<List<Size>>(), frontier = copy unpaired
  while not frontier.is_empty() {
    var layer = List<Size>(), owners = List<Size>()
    for box in frontier {
      while unseen.remove_inside(boxes[box]) is some(point) {
        owner = @box_of[point] else continue
        layer.push(point)
        owners.push(owner)
      }
    }

    layers.push(layer)
    frontier = owners
  }

  layers
}

// Looks for a chain of boxes from `first`, one from each layer, in which each can take the point of
// the next, and the last can take a free point.
fn Search.make_room(edit self, first: Size, boxes: [List<Range>], edit layers: [Pool]) -> Bool {
  var chain: List<Size> = [first], is_new = true
  while chain.last() is some(box) {
    if is_new and @free.remove_inside(boxes[box]) is some(point) {
      @pass_along(chain, point)
      return true
    }

    if layers[chain.size - 1].remove_inside(boxes[box]) is some(point) {
      chain.push(@box_of[point] else panic("a point in a layer has a box"))
      is_new = true
    } else {
      _ = chain.pop()
      is_new = false
    }
  }

  false
}

fn Search.pass_along(edit self, chain: [Size], free_point: Size) {
  var spare: Size? = free_point
  for at in reverse 0..chain.size {
    point = spare else panic("only the first box of a chain has no point")
    @box_of[point] = chain[at]
    spare = replace(edit @point_of[chain[at]], point)
  }
}
