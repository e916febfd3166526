type Coordinate = Int where 0 <= it <= 3
type Pair = (Coordinate, Coordinate)

test "a pool gives out each point once, for the first box that it's inside" (
  pairs: List<Pair>,
  boxes: List<(Pair, Pair)>,
) {
  points: List<List<Int>> = pairs.map(((x, y)) => [x, y])
  var left: List<Size> = List.filled_by(points.size, index => index)
  var pool = Pool(points, left)
  for (low, high) in boxes {
    box = [Range { low: low.0, high: high.0 }, Range { low: low.1, high: high.1 }]
    var given = List<Size>()
    while pool.remove_inside(box) is some(index) { given.push(index) }

    inside =
      left.filter(index => low.0 <= pairs[index].0 <= high.0 and low.1 <= pairs[index].1 <= high.1)
    expect given.sorted() == inside
    left.retain(index => not inside.has(index))
  }
}
