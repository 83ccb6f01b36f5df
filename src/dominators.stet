// The dominator tree of a graph: node a is above node b if every path from the root to b passes
// through a. Either of two searches proposes the tree. A check in linear time, which is proved,
// then makes sure that it credits no node with one that can be reached another way.

import parallel
import ./digraph { Graph }
import ./hub_search
import ./semi_nca

part dominators_check

pub const absent = u32.max_value()  // In a list of nodes or positions, this stands for none.

// A tree of the reachable nodes, in any order that has the root first and a parent before its
// children. `parents` has the position of each one's parent, and 0 for the root.
pub data Parents { nodes: List<u32>, parents: List<u32> }

// What a search has found. Most nodes of a typical graph dominate nothing and have the same parent,
// the hub. Those *leaves* may be left out of `listed`, which saves the work of ordering them.
pub data Found {
  listed: Parents,
  hub: u32,              // Its position in `listed`.
  positions: List<u32>,  // Each node's position in `listed`, or else `leaf` or `absent`.
}

pub const leaf = absent - 1

// The listed nodes, in an order that puts each one's descendants right after it. So the node at
// position p dominates those in `nodes[p..ends[p]]`, and also the leaves if one of those is the
// hub. The root is at position 0.
pub type Tree {
  pub readonly nodes: List<u32>,
  pub readonly ends: List<u32>,
  pub readonly hub: u32,
  pub readonly positions: List<u32>,  // For each node. It may be `leaf` or `absent`.
  parents: List<u32>,                 // For each position. The root is its own.
}
  claim @ends.size == @nodes.size < leaf and @hub < @nodes.size and @ends[0] == @nodes.size
  // No node is in it twice, or is both listed and a leaf.
  claim is_numbering(@nodes, @positions)
  claim is_nested(@ends) and @parents.size == @ends.size and are_parents(@ends, @parents)

// Whether `nodes` and `positions` undo each other.
pub spec fn is_numbering(nodes: [u32], positions: [u32]) -> Bool {
  (every position, node in nodes { node < positions.size and positions[node] == position })
    and every node, position in positions {
      position >= leaf or (position < nodes.size and nodes[position] == node)
    }
}

// Whether each subtree has its own top, and all of any subtree that starts inside it.
pub spec fn is_nested(ends: [u32]) -> Bool {
  every inner, end in ends {
    inner < end <= ends.size and every top in 0..inner { ends[top] <= inner or end <= ends[top] }
  }
}

// Whether one node is above another in the tree, or is that node.
pub spec fn Tree.is_above(self, above: Int, below: Int) -> Bool {
  (top, inner) = (@positions.get(above) else absent, @positions.get(below) else absent)
  if top == leaf { return above == below }
  top < @ends.size and top <= (if inner == leaf { @hub } else { inner }) < @ends[top]
}

pub fn build(graph: Graph, root: u32) -> Tree {
  claim result.nodes[0] == root and result.positions.size == graph.shape.node_count

  // Whatever a path reaches is in the tree.
  claim every path: List<u32> {
    if graph.is_path(root, path) { result.is_above(root, path[path.size - 1]) }
  }

  // A node is above another only if every path to that one passes through it.
  claim every path: List<u32> {
    every above: u32 {
      if graph.is_path(root, path) and result.is_above(above, path[path.size - 1]) {
        path.has(above)
      }
    }
  }

  found = hub_search.find(graph, root, hub_search.Limits {}) else semi_nca.find(graph, root)
  tree = Tree.new(found)
  if not tree.fits(graph, root) { panic("the dominator tree fits the graph") }
  proof all_paths_pass_through(tree, graph, root)
  tree
}

fn Tree.new(take found: Found) -> Tree {
  parents = found.listed.parents[..]
  var sizes = List.filled(parents.size, u32(1))
  for i in reverse 1..parents.size { sizes[parents[i]] += sizes[i] }

  var nodes = List.filled(parents.size, u32(0)), ends = List.filled(parents.size, u32(0))
  var positions = take found.positions
  var next_child = List.filled(parents.size, u32(0))
  for i, node in found.listed.nodes {
    position = next_child[parents[i]]
    next_child[parents[i]] += sizes[i]
    next_child[i] = position + 1
    nodes[position] = node
    ends[position] = position + sizes[i]
    positions[node] = position
  }

  hub = positions[found.listed.nodes[found.hub]]
  Tree.checked(nodes, ends, hub, positions) else panic("the dominator tree is a tree")
}

pub inline fn Tree.is_reached(self, node: Int) -> Bool { @positions[node] != absent }
pub inline fn Tree.is_leaf(self, node: Int) -> Bool { @positions[node] == leaf }

// Returns none for a node that isn't listed.
pub fn Tree.position_of(self, node: Int) -> u32? {
  if @positions[node] < leaf { @positions[node] } else { none }
}

pub fn Tree.dominates_hub(self, position: Int) -> Bool { position <= @hub < @ends[position] }

// Returns the listed nodes that are directly below the one at `position`.
pub fn Tree.children(self, position: Int) -> List<u32> {
  claim every child in result {
    child != @nodes[position] and @is_above(@nodes[position], child)
  }

  var children = List<u32>(), child = u32(position + 1)
  while child < @ends[position] {
    invariant position < child and every found in children {
      found != @nodes[position] and @is_above(@nodes[position], found)
    }

    children.push(@nodes[child])
    child = @ends[child]
  }

  children
}

// Given a size for each position, returns the total of each position's subtree.
pub fn Tree.retained_sizes(self, sizes: [u32]) -> List<Int> {
  require @ends.size == sizes.size, every position, end in @ends { position < end <= sizes.size }
  claim result.size == @ends.size
  claim every position, retained in result { retained == sizes[position..@ends[position]].sum() }

  var before: List<Int> = [0]
  for done, size in sizes {
    invariant every i in 0..=done { before[i] == sizes[..i].sum() }

    before.push(before[done] + size)
  }

  List.filled_by(@ends.size, position => before[@ends[position]] - before[position])
}
