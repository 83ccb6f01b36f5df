// The dominator tree of a graph: node a is above node b if every path from the root to b passes
// through a. The graph library finds it.

import graph { Graph }

pub type Edge = (Int, Int)

// The reachable nodes, in an order that puts each one's descendants right after it. So the node at
// position p dominates just those in `nodes[p..ends[p]]`. The root is at position 0.
pub type Tree {
  pub readonly nodes: List<u32>,
  pub readonly ends: List<u32>,
  positions: List<u32?>,  // For each node. It's none for one that can't be reached.
}

pub fn Tree.is_reached(self, node: Int) -> Bool { @position_of(node) is not none }

// Returns the positions of the nodes that are directly below the one at `position`.
pub fn Tree.children(self, position: Int) -> List<u32> {
  var children = List<u32>(), child = u32(position + 1)
  while child < @ends[position] {
    children.push(child)
    child = @ends[child]
  }

  children
}

// Returns, for each position, the total size of the nodes that the one there dominates.
pub fn Tree.retained_sizes(self, sizes: [Int]) -> List<Int> {
  var before: List<Int> = [0]
  for done, node in @nodes { before.push(before[done] + sizes[node]) }

  var retained = List<Int>()
  for position, end in @ends { retained.push(before[end] - before[position]) }
  retained
}

pub fn Tree.position_of(self, node: Int) -> u32? { try @positions.get(node) }

pub fn build(node_count: Size, edges: [Edge], root: Size) -> Tree {
  references = Graph.from_edges(node_count, edges) else panic("every edge joins two nodes")
  dominators = references.dominators(root)

  var nodes = List<u32>()
  var positions = List<u32?>.filled(node_count, none)
  var waiting: List<u32> = [u32(root)]
  while waiting.pop() is some(node) {
    positions[node] = u32(nodes.size)
    nodes.push(node)
    waiting.extend(dominators.tree.successors(node))
  }

  // A node's first child is the last to be taken from the stack, so their subtrees end together.
  var ends = List.filled(nodes.size, u32(0))
  for position, node in reverse nodes {
    ends[position] = if dominators.tree.successors(node).first() is some(child) {
      ends[positions[child] else panic("a child is in the tree")]
    } else {
      u32(position + 1)
    }
  }

  Tree { nodes, ends, positions }
}
