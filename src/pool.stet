// Finds a point inside a box, without trying every point.

part proofs/pool

// The whole numbers from `low` to `high`, including both.
pub data Range { low: Int, high: Int }

pub spec fn Range.has(self, n: Int) -> Bool { @low <= n <= @high }

pub spec fn coordinate(points: [List<Int>], index: Int, column: Int) -> Int {
  point = points.get(index) else return 0
  point.get(column) else 0
}

pub spec fn lies_inside(points: [List<Int>], index: Int, box: [Range]) -> Bool {
  every column, range in box { range.has(coordinate(points, index, column)) }
}

// Some of a list's points, each of which is given out once.
pub type Pool { tree: Tree }
  claim @tree.nodes.is_empty() or @tree.is_sound(@tree.nodes.size - 1)

pub spec fn Pool.points(self) -> [List<Int>] { @tree.points }

// The indexes of the points that haven't been given out.
pub spec fn Pool.held(self) -> [Size] { @tree.held(@tree.nodes.size - 1) }

pub fn Pool.new(points: [List<Int>], members: [Size]) -> Pool {
  claim result.points() == points and is_permutation(result.held(), members)

  var tree = Tree { order: members, points: proof_only(points) }
  if members.size > 0 { _ = tree.add_node(points, 0, members.size, 0) }
  Pool { tree }
}

pub fn Pool.remove_inside(edit self, box: [Range]) -> Size? {
  claim @points() == old @points()

  // It finds a point if there's one inside the box, and loses no other.
  claim if result is none {
    every index in old @held() { not lies_inside(@points(), index, box) }
  }

  claim every index in old @held() { result == some(index) or @held().has(index) }

  if @tree.nodes.is_empty() { none } else { @tree.remove_below(@tree.nodes.size - 1, box) }
}

// A k-d tree. Each node comes after its children, so the root is the last.
type Tree { nodes: List<Node> = [], order: List<Size>, points: ProofOnly<List<List<Int>>> }
type Node { remaining: Size, shape: Shape, extent: ProofOnly<Extent> }

// A node's descendants start at `nodes[first]`, and its points are in `order[start..end]`.
data Extent { first: Size, start: Size, end: Size }

type Shape =
  | same(point: List<Int>, end: Size)  // equal points, given out earliest first from `order[..end]`
  | split(column: Size, threshold: Int, below: Size, others: Size)

// Builds the tree for `order[start..end]`, and returns its root. The columns take turns.
fn Tree.add_node(edit self, points: [List<Int>], start: Size, end: Size, turn: Size) -> Size {
  proved require start < end <= @order.size, @points == points
  claim result == @nodes.size - 1 and @is_sound(result) and @held(result) == @order[start..end]
  claim @nodes[result].extent == Extent { first: old @nodes.size, start, end }
  claim @extends(old self, start, end)

  sample = points[@order[start]]
  for step in 0..sample.size {
    invariant every done in 0..step { @agree_in((turn + done) % sample.size, sample, start, end) }

    column = (turn + step) % sample.size
    if @order[start..end].all(index => points[index][column] == sample[column]) { continue }
    middle = @cut(points, start, end, column)
    threshold = points[@order[middle]][column]
    spec sorted = self
    below = @add_node(points, start, middle, column + 1)
    spec halfway = self
    others = @add_node(points, middle, end, column + 1)
    spec built = self
    proof halfway.frame(built, below)
    proof sorted.halves_stay_apart(halfway, built, start, middle, end, column, threshold)
    node = @push(
      end - start,
      :split(column, threshold, below, others),
      proof_only(Extent { first: sorted.nodes.size, start, end }),
    )
    proof built.frame(self, below)
    proof built.frame(self, others)
    prove @held(node) == @order[start..middle] + @order[middle..end]
    return node
  }

  prove every column in 0..sample.size { @agree_in(column, sample, start, end) } by {
    prove @agree_in((turn + step_of(column, turn, sample.size)) % sample.size, sample, start, end)
  }

  @push(end - start, :same(sample, end), proof_only(Extent { first: @nodes.size, start, end }))
}

// Sorts `order[start..end]` by a column in which the points differ, and returns where to cut it.
fn Tree.cut(edit self, points: [List<Int>], start: Size, end: Size, column: Size) -> Size {
  proved require start < end <= @order.size, @points == points
  proved require any at in start..end {
    coordinate(points, @order[at], column) != coordinate(points, @order[start], column)
  }

  claim start < result < end and identical(@nodes, old @nodes) and @extends(old self, start, end)
  claim @is_cut(start, result, end, column, coordinate(points, @order[result], column))

  @order[start..end].sort_by_int(index => points[index][column])
  values = @order[start..end].map(index => points[index][column])

  start + boundary_near_middle(values)
}

fn Tree.push(edit self, remaining: Size, take shape: Shape, extent: ProofOnly<Extent>) -> Size {
  @nodes.push(Node { remaining, shape, extent })
  @nodes.size - 1
}

// Where to cut sorted values that aren't all equal, so that equal ones stay together.
fn boundary_near_middle(values: [Int]) -> Size {
  proved require values.size > 0, values[0] < values[values.size - 1]
  proved require every j in 0..values.size {
    every i in 0..j { values[i] <= values[j] }
  }

  claim 0 < result < values.size and values[result - 1] < values[result]

  median = values[values.size / 2]
  before = values.partition_point(value => value < median)
  through = values.partition_point(value => value <= median)
  if before >= values.size - through { before } else { through }
}

fn Tree.remove_below(edit self, node: Size, box: [Range]) -> Size? {
  proved require @is_sound(node)
  claim @is_sound(node) and @differs_only_below(old self, node)
  claim if result is none {
    identical(self, old self)
      and every index in @held(node) { not lies_inside(@points, index, box) }
  }

  claim if result is some(found) {
    @held(node).size == (old self).held(node).size - 1
      and (every index in (old self).held(node) { index == found or @held(node).has(index) })
      and every index in @held(node) { (old self).held(node).has(index) }
  }

  if @nodes[node].remaining == 0 { return none }
  var found: Size? = none
  match @nodes[node].shape {
    :same(point, end) => if is_inside(point, box) { found = @order[end - @nodes[node].remaining] }
    :split(column, threshold, below, others) => {
      spec untouched = self
      if box[column].low < threshold { found = @remove_below(below, box) }
      proof untouched.frame(self, others)
      spec halfway = self
      if found is none and box[column].high >= threshold { found = @remove_below(others, box) }
      proof halfway.frame(self, below)
    }
  }

  spec searched = self
  if found is not none { @nodes[node].remaining -= 1 }
  proof searched.frame_children(self, node)
  found
}

fn is_inside(point: [Int], box: [Range]) -> Bool {
  claim result or any column, range in box { column < point.size and not range.has(point[column]) }

  for column, range in box {
    if not (range.low <= point[column] <= range.high) { return false }
  }

  true
}
