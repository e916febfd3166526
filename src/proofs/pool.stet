// What makes a k-d tree sound, and why work on one branch leaves the others so.

part of pool

// The points at or below a node that haven't been given out.
spec fn Tree.held(self, node: Int) -> [Size] {
  decreases node

  if not (0 <= node < @nodes.size) { return [] }
  remaining = @nodes[node].remaining
  match @nodes[node].shape {
    :same(_, end) => if remaining <= end <= @order.size { @order[end - remaining..end] } else { [] }
    :split(_, _, below, others) => if below < node and others < node {
      @held(below) + @held(others)
    } else {
      []
    }
  }
}

// The node counts its points rightly, and each is on the side that a search would look for it.
spec fn Tree.is_sound(self, node: Int) -> Bool {
  decreases node

  if not (0 <= node < @nodes.size) { return false }
  extent = @nodes[node].extent
  extent.first <= node
    and extent.start <= extent.end <= @order.size
    and @nodes[node].remaining == @held(node).size
    and match @nodes[node].shape {
      :same(point, end) => end == extent.end
        and extent.start + @nodes[node].remaining <= end
        and every column in 0..point.size { @agree_in(column, point, extent.start, end) }
      :split(column, threshold, below, others) => below < others < node
        and @is_sound(below)
        and @is_sound(others)
        and extent.is_made_of(@nodes[below].extent, below, @nodes[others].extent)
        and (every index in @held(below) { coordinate(@points, index, column) < threshold })
        and every index in @held(others) { coordinate(@points, index, column) >= threshold }
    }
}

spec fn Extent.is_made_of(self, lower: Extent, lower_root: Int, upper: Extent) -> Bool {
  lower.first == @first
    and upper.first == lower_root + 1
    and lower.start == @start
    and lower.end == upper.start
    and upper.end == @end
}

// The points `order[start..end]` all have the sample's value in this column.
spec fn Tree.agree_in(self, column: Int, sample: [Int], start: Int, end: Int) -> Bool {
  0 <= start
    and end <= @order.size
    and 0 <= column < sample.size
    and every at in start..end { coordinate(@points, @order[at], column) == sample[column] }
}

spec fn Tree.is_cut(self, start: Int, middle: Int, end: Int, column: Int, threshold: Int) -> Bool {
  0 <= start <= middle <= end <= @order.size
    and (every index in @order[start..middle] { coordinate(@points, index, column) < threshold })
    and every index in @order[middle..end] { coordinate(@points, index, column) >= threshold }
}

// All that's changed since `earlier` is that nodes were added, and `order[start..end]` was
// shuffled.
spec fn Tree.extends(self, earlier: Tree, start: Int, end: Int) -> Bool {
  @points == earlier.points
    and @nodes.size >= earlier.nodes.size
    and (every at, node in earlier.nodes { identical(@nodes[at], node) })
    and 0 <= start <= end <= @order.size
    and @order.size == earlier.order.size
    and (every at, index in @order { start <= at < end or index == earlier.order[at] })
    and is_permutation(@order[start..end], earlier.order[start..end])
}

// All that's changed since `earlier` is the counts at and below `root`.
spec fn Tree.differs_only_below(self, earlier: Tree, root: Int) -> Bool {
  @points == earlier.points
    and @order == earlier.order
    and @nodes.size == earlier.nodes.size
    and 0 <= root < @nodes.size
    and every at, node in earlier.nodes {
      @nodes[at].extent == node.extent
        and @nodes[at].shape == node.shape
        and (earlier.nodes[root].extent.first <= at <= root
          or @nodes[at].remaining == node.remaining)
    }
}

// Whether the other tree has the same branch at `root`.
spec fn Tree.shares(self, other: Tree, root: Int) -> Bool {
  0 <= root < min(@nodes.size, other.nodes.size)
    and @points == other.points
    and @order.size == other.order.size
    and (every at in @nodes[root].extent.first..=root {
      @nodes[at].extent == other.nodes[at].extent
        and @nodes[at].shape == other.nodes[at].shape
        and @nodes[at].remaining == other.nodes[at].remaining
    })
    and every at, index in @order {
      not (@nodes[root].extent.start <= at < @nodes[root].extent.end) or other.order[at] == index
    }
}

proof fn Tree.frame(self, later: Tree, node: Int) {
  require @is_sound(node), @shares(later, node)
  claim later.is_sound(node) and later.held(node) == @held(node)
  decreases node

  if @nodes[node].shape is :split(_, _, below, others) {
    @frame(later, below)
    @frame(later, others)
  }
}

proof fn Tree.frame_children(self, later: Tree, node: Int) {
  require 0 <= node < @nodes.size
  require if @nodes[node].shape is :split(_, _, below, others) {
    @is_sound(below) and @is_sound(others) and @shares(later, below) and @shares(later, others)
  }

  claim if @nodes[node].shape is :split(_, _, below, others) {
    later.is_sound(below)
      and later.is_sound(others)
      and later.held(below) == @held(below)
      and later.held(others) == @held(others)
  }

  // Each child is a branch that the two trees share.
  if @nodes[node].shape is :split(_, _, below, others) {
    @frame(later, below)
    @frame(later, others)
  }
}

// Shuffling each half of a cut keeps it a cut.
proof fn Tree.halves_stay_apart(
  self,
  halfway: Tree,
  built: Tree,
  start: Int,
  middle: Int,
  end: Int,
  column: Int,
  threshold: Int,
) {
  require @is_cut(start, middle, end, column, threshold)
  require halfway.extends(self, start, middle), built.extends(halfway, middle, end)
  claim built.is_cut(start, middle, end, column, threshold)
  claim built.extends(self, start, end)
  claim built.order[start..middle] == halfway.order[start..middle]

  prove built.order[start..middle] == halfway.order[start..middle]
  prove halfway.order[middle..end] == @order[middle..end]
}

// The step at which a column's turn comes.
spec fn step_of(column: Int, turn: Int, count: Int) -> Int {
  require turn >= 0, 0 <= column < count
  claim 0 <= result < count and (turn + result) % count == column

  if column >= turn % count { column - turn % count } else { column - turn % count + count }
}
