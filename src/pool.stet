// Finds a point inside a box, without trying every point.

// The whole numbers from `low` to `high`, including both.
pub data Range { low: Int, high: Int }

pub spec fn Range.has(self, n: Int) -> Bool { @low <= n <= @high }

// A k-d tree of points, which gives each one out once. The root is the last node.
pub type Pool { nodes: List<Node> = [], order: List<Size> }
type Node { remaining: Size, shape: Shape }

type Shape =
  | same(point: List<Int>, end: Size)  // equal points, given out earliest first from `order[..end]`
  | split(column: Size, threshold: Int, below: Size, others: Size)

pub fn Pool.new(points: [List<Int>], members: [Size]) -> Pool {
  var pool = Pool { order: members }
  if members.size > 0 { _ = pool.add_node(points, 0, members.size, 0) }
  pool
}

// Builds the tree for `order[start..end]`, and returns its root. The columns take turns.
fn Pool.add_node(edit self, points: [List<Int>], start: Size, end: Size, turn: Size) -> Size {
  sample = points[@order[start]]
  for step in 0..sample.size {
    column = (turn + step) % sample.size
    if @order[start..end].all(index => points[index][column] == sample[column]) { continue }
    @order[start..end].sort_by_int(index => points[index][column])
    middle = start + boundary_near_middle(@order[start..end].map(index => points[index][column]))
    threshold = points[@order[middle]][column]
    below = @add_node(points, start, middle, column + 1)
    others = @add_node(points, middle, end, column + 1)
    return @push(end - start, :split(column, threshold, below, others))
  }

  @push(end - start, :same(sample, end))
}

fn Pool.push(edit self, remaining: Size, take shape: Shape) -> Size {
  @nodes.push(Node { remaining, shape })
  @nodes.size - 1
}

// Where to cut sorted values that aren't all equal, so that equal ones stay together.
fn boundary_near_middle(values: [Int]) -> Size {
  median = values[values.size / 2]
  before = values.partition_point(value => value < median)
  through = values.partition_point(value => value <= median)
  if before >= values.size - through { before } else { through }
}

pub fn Pool.remove_inside(edit self, box: [Range]) -> Size? {
  if @nodes.is_empty() { none } else { @remove_below(@nodes.size - 1, box) }
}

fn Pool.remove_below(edit self, node: Size, box: [Range]) -> Size? {
  if @nodes[node].remaining == 0 { return none }
  var found: Size? = none
  match @nodes[node].shape {
    :same(point, end) => if is_inside(point, box) { found = @order[end - @nodes[node].remaining] }
    :split(column, threshold, below, others) => {
      if box[column].low < threshold { found = @remove_below(below, box) }
      if found is none and box[column].high >= threshold { found = @remove_below(others, box) }
    }
  }

  if found is not none { @nodes[node].remaining -= 1 }
  found
}

fn is_inside(point: [Int], box: [Range]) -> Bool {
  for column, range in box {
    if not (range.low <= point[column] <= range.high) { return false }
  }

  true
}
