// The dominator tree of a graph: node a is above node b if every path from the root to b passes
// through a.

import ./digraph { Graph }
import ./hub_search
import ./semi_nca

pub const absent = u32.max_value()  // In a list of nodes or positions, this stands for none.

// A tree of the reachable nodes, in any order that has the root first and a parent before its
// children. `parents` has the position of each one's parent, and 0 for the root.
pub data Parents { nodes: List<u32>, parents: List<u32> }

// What a search has found. Most nodes of a typical graph dominate nothing and have the same parent,
// the hub. Those *leaves* may be left out of `listed`, which saves the work of ordering them.
pub data Found {
  listed: Parents,
  hub: u32,              // Its position in `listed`.
  positions: List<u32>,  // Each node's position in `listed`, or else `leaf` or `absent`.
}

pub const leaf = absent - 1

// The listed nodes, in an order that puts each one's descendants right after it. So the node at
// position p dominates those in `nodes[p..ends[p]]`, and also the leaves if one of those is the
// hub. The root is at position 0.
pub type Tree {
  pub readonly nodes: List<u32>,
  pub readonly ends: List<u32>,
  pub readonly hub: u32,
  positions: List<u32>,
}

pub fn build(graph: Graph, root: u32) -> Tree {
  Tree.new(hub_search.find(graph, root, hub_search.Limits {}) else semi_nca.find(graph, root))
}

fn Tree.new(take found: Found) -> Tree {
  parents = found.listed.parents[..]
  var sizes = List.filled(parents.size, u32(1))
  for i in reverse 1..parents.size { sizes[parents[i]] += sizes[i] }

  var nodes = List.filled(parents.size, u32(0)), ends = List.filled(parents.size, u32(0))
  var positions = take found.positions
  var next_child = List.filled(parents.size, u32(0))
  for i, node in found.listed.nodes {
    position = next_child[parents[i]]
    next_child[parents[i]] += sizes[i]
    next_child[i] = position + 1
    nodes[position] = node
    ends[position] = position + sizes[i]
    positions[node] = position
  }

  Tree { nodes, ends, hub: positions[found.listed.nodes[found.hub]], positions }
}

pub inline fn Tree.is_reached(self, node: Int) -> Bool { @positions[node] != absent }
pub inline fn Tree.is_leaf(self, node: Int) -> Bool { @positions[node] == leaf }

// Returns none for a node that isn't listed.
pub fn Tree.position_of(self, node: Int) -> u32? {
  if @positions[node] < leaf { @positions[node] } else { none }
}

pub fn Tree.dominates_hub(self, position: Int) -> Bool { position <= @hub < @ends[position] }

// Returns the listed nodes that are directly below the one at `position`.
pub fn Tree.children(self, position: Int) -> List<u32> {
  var children = List<u32>(), child = u32(position + 1)
  while child < @ends[position] {
    children.push(@nodes[child])
    child = @ends[child]
  }

  children
}

// Given a size for each position, returns the total of each position's subtree.
pub fn Tree.retained_sizes(self, sizes: [u32]) -> List<Int> {
  require @ends.size == sizes.size, every position, end in @ends { position < end <= sizes.size }
  claim result.size == @ends.size
  claim every position, retained in result { retained == sizes[position..@ends[position]].sum() }

  var before: List<Int> = [0]
  for done, size in sizes {
    invariant every i in 0..=done { before[i] == sizes[..i].sum() }

    before.push(before[done] + size)
  }

  List.filled_by(@ends.size, position => before[@ends[position]] - before[position])
}
