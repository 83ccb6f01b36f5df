// Adds up the sizes of the items that each node of the dominator tree is above.

import parallel
import ./dominators { Tree, absent, leaf }
import ./untangle { Item }

// A number of items, and their total size.
pub data Tally { count: Int = 0, size: Int = 0 }

pub fn Tally.plus(self, other: Tally) -> Tally {
  Tally { count: @count + other.count, size: @size + other.size }
}

pub data Retention {
  retained: List<u32>,  // For each node.
  leaves: Tally,
  unreachable: Tally,  // This leaves out the items that own no bytes.
}

// The root comes after the items, and has no size.
pub spec fn size_of(items: [Item], node: Int) -> Int {
  if 0 <= node < items.size { items[node].size } else { 0 }
}

// Returns the total size of a node and all the items that it's above.
pub spec fn bytes_below(tree: Tree, items: [Item], node: Int) -> Int {
  range_list(0, items.size)
    .sum(item => if tree.is_above(node, item) { size_of(items, item) } else { 0 })
}

// Returns an item's size if its position is `mark`, which is `leaf` or `absent`.
pub spec fn size_if(tree: Tree, items: [Item], mark: u32, item: Int) -> Int {
  if tree.positions.get(item) == mark { size_of(items, item) } else { 0 }
}

pub spec fn bytes_marked(tree: Tree, items: [Item], mark: u32, end: Int) -> Int {
  range_list(0, end).sum(item => size_if(tree, items, mark, item))
}

pub spec fn count_unreachable(tree: Tree, items: [Item], end: Int) -> Int {
  range_list(0, end).count(item => size_if(tree, items, absent, item) > 0)
}

pub spec fn Retention.describes(self, tree: Tree, items: [Item]) -> Bool {
  @retained.size == items.size + 1
    and (every node, bytes in @retained { bytes == bytes_below(tree, items, node) })
    and are_tallies(tree, items, 0, items.size, @leaves, @unreachable)
}

spec fn are_tallies(
  tree: Tree,
  items: [Item],
  first: Int,
  end: Int,
  leaves: Tally,
  unreachable: Tally,
) -> Bool {
  leaves.size == bytes_marked(tree, items, leaf, end) - bytes_marked(tree, items, leaf, first)
    and unreachable.size
      == bytes_marked(tree, items, absent, end) - bytes_marked(tree, items, absent, first)
    and unreachable.count
      == count_unreachable(tree, items, end) - count_unreachable(tree, items, first)
}

pub fn Retention.new(tree: Tree, items: [Item]) -> Retention {
  require tree.positions.size == items.size + 1, tree.nodes[0] == items.size

  // Each node retains the total of its subtree, with the hub's leaves included.
  claim result.describes(tree, items)

  var retained = List.filled(items.size + 1, u32(0))
  (leaves, unreachable) = tally(tree, items, edit retained)
  sizes = parallel.map(tree.nodes, node => if node < items.size { items[node].size } else { 0 })
  totals = tree.retained_sizes(sizes)
  for position, total in totals {
    invariant every node, bytes in retained {
      if tree.positions[node] < position {
        bytes == bytes_below(tree, items, node)
      } else {
        bytes == size_if(tree, items, leaf, node)
      }
    }

    proof subtree_adds_up(tree, items, sizes, position)
    retained[tree.nodes[position]] =
      u32(total + if tree.dominates_hub(position) { leaves.size } else { 0 })
  }

  prove every node, position in tree.positions {
    position < leaf or bytes_below(tree, items, node) == size_if(tree, items, leaf, node)
  }

  Retention { retained, leaves, unreachable }
}

// The items are divided among the cores in this many parts.
const part_count = 16

// Returns the tallies of the leaves and of what's unreachable. A leaf retains just itself.
fn tally(tree: Tree, items: [Item], edit retained: [u32]) -> (Tally, Tally) {
  proved require tree.positions.size == retained.size == items.size + 1
  claim are_tallies(tree, items, 0, items.size, result.0, result.1)
  claim every node in 0..items.size { retained[node] == size_if(tree, items, leaf, node) }
  claim retained[items.size] == (old retained)[items.size]

  bounds = List.filled_by(part_count + 1, part => items.size * part / part_count)
  tallies = parallel.map_parts(edit retained, bounds, (part, edit own) => {
    invariant every node in 0..bounds[part] { retained[node] == size_if(tree, items, leaf, node) }

    tally_part(tree, items, bounds[part], edit own)
  })

  prove every part, found in tallies {
    are_tallies(tree, items, bounds[part], bounds[part + 1], found.0, found.1)
  }

  var leaves = Tally {}, unreachable = Tally {}
  for part, found in tallies {
    invariant are_tallies(tree, items, 0, bounds[part], leaves, unreachable)

    (leaves, unreachable) = (leaves.plus(found.0), unreachable.plus(found.1))
  }

  (leaves, unreachable)
}

fn tally_part(tree: Tree, items: [Item], first: Size, edit retained: [u32]) -> (Tally, Tally) {
  claim are_tallies(tree, items, first, first + retained.size, result.0, result.1)
  claim every i, bytes in retained { bytes == size_if(tree, items, leaf, first + i) }

  var leaves = Tally {}, unreachable = Tally {}
  for i in 0..retained.size {
    invariant are_tallies(tree, items, first, first + i, leaves, unreachable)
    invariant every done in 0..i { retained[done] == size_if(tree, items, leaf, first + done) }

    node = first + i
    size = if tree.is_leaf(node) { items[node].size } else { 0 }
    lost = if tree.is_reached(node) { 0 } else { items[node].size }
    retained[i] = size
    leaves = leaves.plus(Tally { count: Int(tree.is_leaf(node)), size })
    unreachable = unreachable.plus(Tally { count: Int(lost > 0), size: lost })
  }

  (leaves, unreachable)
}

spec fn size_between(tree: Tree, items: [Item], start: Int, end: Int, item: Int) -> Int {
  if tree.positions.get(item) is some(position) and start <= position < end {
    size_of(items, item)
  } else {
    0
  }
}

// Each listed node has one position, so a sum over some positions is a sum over their nodes.
proof fn positions_add_up(tree: Tree, items: [Item], sizes: [u32], start: Int, end: Int) {
  require 0 <= start <= end <= sizes.size == tree.nodes.size
  require every position, size in sizes { size == size_of(items, tree.nodes[position]) }
  claim sizes[start..end].sum()
    == range_list(0, items.size).sum(item => size_between(tree, items, start, end, item))
  decreases end - start

  if start < end {
    positions_add_up(tree, items, sizes, start, end - 1)
    one_more_position(tree, items, start, end - 1, items.size)
  }
}

proof fn one_more_position(tree: Tree, items: [Item], start: Int, position: Int, count: Int) {
  require 0 <= start <= position < tree.nodes.size, 0 <= count
  claim range_list(0, count).sum(item => size_between(tree, items, start, position + 1, item))
    == range_list(0, count).sum(item => size_between(tree, items, start, position, item))
      + if tree.nodes[position] < count { size_of(items, tree.nodes[position]) } else { 0 }
  decreases count

  if count > 0 { one_more_position(tree, items, start, position, count - 1) }
}

proof fn subtree_adds_up(tree: Tree, items: [Item], sizes: [u32], top: Int) {
  require 0 <= top < sizes.size == tree.nodes.size
  require every position, size in sizes { size == size_of(items, tree.nodes[position]) }
  claim bytes_below(tree, items, tree.nodes[top])
    == sizes[top..tree.ends[top]].sum()
      + if top <= tree.hub < tree.ends[top] {
        bytes_marked(tree, items, leaf, items.size)
      } else {
        0
      }

  positions_add_up(tree, items, sizes, top, tree.ends[top])
}

// Each item is either below the root or unreachable.
pub proof fn root_adds_up(tree: Tree, items: [Item], count: Int) {
  require tree.positions.size == items.size + 1,
    tree.nodes[0] == items.size,
    0 <= count <= items.size
  claim range_list(0, count)
        .sum(item => if tree.is_above(items.size, item) { size_of(items, item) } else { 0 })
      + bytes_marked(tree, items, absent, count)
    == items[..count].sum(item => Int(item.size))
  decreases count

  if count > 0 { root_adds_up(tree, items, count - 1) }
}
