// The dominator tree of a graph: node a is above node b if every path from the root to b passes
// through a.

import ./digraph { Graph }
import ./hub_search
import ./semi_nca

pub const absent = u32.max_value()  // In a list of nodes or positions, this stands for none.

// A tree of the reachable nodes, in any order that has the root first and a parent before its
// children. `parents` has the position of each one's parent, and 0 for the root.
pub data Parents { nodes: List<u32>, parents: List<u32> }

// The reachable nodes, in an order that puts each one's descendants right after it. So the node at
// position p dominates just those in `nodes[p..ends[p]]`. The root is at position 0.
pub type Tree {
  pub readonly nodes: List<u32>,
  pub readonly ends: List<u32>,
  positions: List<u32>,  // For each node.
}

pub fn build(graph: Graph, root: u32) -> Tree {
  found = hub_search.find(graph, root, hub_search.Limits {}) else semi_nca.find(graph, root)
  Tree.new(found, graph.shape.node_count)
}

fn Tree.new(found: Parents, node_count: Size) -> Tree {
  Parents { nodes: found_nodes, parents } = found
  var sizes = List.filled(parents.size, u32(1))
  for i in reverse 1..parents.size { sizes[parents[i]] += sizes[i] }

  var nodes = List.filled(parents.size, u32(0)), ends = List.filled(parents.size, u32(0))
  var positions = List.filled(node_count, absent)
  var next_child = List.filled(parents.size, u32(0))
  for i, node in found_nodes {
    position = next_child[parents[i]]
    next_child[parents[i]] += sizes[i]
    next_child[i] = position + 1
    nodes[position] = node
    ends[position] = position + sizes[i]
    positions[node] = position
  }

  Tree { nodes, ends, positions }
}

pub fn Tree.is_reached(self, node: Int) -> Bool { @position_of(node) is not none }

// Returns the positions of the nodes that are directly below the one at `position`.
pub fn Tree.children(self, position: Int) -> List<u32> {
  var children = List<u32>(), child = u32(position + 1)
  while child < @ends[position] {
    children.push(child)
    child = @ends[child]
  }

  children
}

// Returns, for each position, the total size of the nodes that the one there dominates.
pub fn Tree.retained_sizes(self, sizes: [Int]) -> List<Int> {
  require @ends.size == @nodes.size, every position, end in @ends { position < end <= @nodes.size }
  require every node in @nodes { node < sizes.size }
  claim result.size == @ends.size
  claim every position, retained in result {
    retained == @nodes[position..@ends[position]].sum(node => sizes[node])
  }

  var before: List<Int> = [0]
  for done, node in @nodes {
    invariant every i in 0..=done { before[i] == @nodes[..i].sum(earlier => sizes[earlier]) }

    before.push(before[done] + sizes[node])
  }

  var retained = List<Int>()
  for position, end in @ends { retained.push(before[end] - before[position]) }
  retained
}

pub fn Tree.position_of(self, node: Int) -> u32? {
  if @positions[node] == absent { none } else { @positions[node] }
}
