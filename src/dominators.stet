// The dominator tree of a graph: node a is above node b if every path from the root to b passes
// through a. The graph library proposes the tree, and a check in linear time, which is proved,
// makes sure that it credits no node with one that can be reached another way.

import graph { Graph }

part proofs/dominators

pub type Edge = (Int, Int)

// The reachable nodes, in an order that puts each one's descendants right after it. So the node at
// position p dominates just those in `nodes[p..ends[p]]`. The root is at position 0.
pub type Tree {
  pub readonly nodes: List<u32>,
  pub readonly ends: List<u32>,
  positions: List<u32?>,  // For each node. It's none for one that can't be reached.
}

// Whether `path` starts at the root and follows edges.
pub spec fn is_path(edges: [Edge], root: Int, path: [Int]) -> Bool {
  path.size > 0
    and path[0] == root
    and every i in 1..path.size { edges.has((path[i - 1], path[i])) }
}

pub fn build(node_count: Size, edges: [Edge], root: Size) -> Tree {
  // Whatever a path reaches is in the tree.
  claim every path: List<Int> {
    if is_path(edges, root, path) { result.is_reached(path[path.size - 1]) }
  }

  // No node is in it twice.
  claim every j in 0..result.nodes.size {
    every i in 0..j { result.nodes[i] != result.nodes[j] }
  }

  // A node is above another only if every path to that one passes through it.
  claim every path: List<Int> {
    every above in 0..result.nodes.size {
      every below in above..result.ends[above] {
        if is_path(edges, root, path) and path[path.size - 1] == result.nodes[below] {
          path.has(result.nodes[above])
        }
      }
    }
  }

  tree = propose(node_count, edges, root)
  if not tree.passes_check(edges, root) { panic("the dominator tree is wrong") }
  proof all_paths_pass_through(tree, edges, root)
  tree
}

pub fn Tree.is_reached(self, node: Int) -> Bool { @position_of(node) is not none }

// Returns the positions of the nodes that are directly below the one at `position`.
pub fn Tree.children(self, position: Int) -> List<u32> {
  var children = List<u32>(), child = u32(position + 1)
  while child < @ends[position] {
    children.push(child)
    child = @ends[child]
  }

  children
}

// Returns, for each position, the total size of the nodes that the one there dominates.
pub fn Tree.retained_sizes(self, sizes: [Int]) -> List<Int> {
  require @ends.size == @nodes.size, every position, end in @ends { position < end <= @nodes.size }
  require every node in @nodes { node < sizes.size }
  claim result.size == @ends.size
  claim every position, retained in result {
    retained == @nodes[position..@ends[position]].sum(node => sizes[node])
  }

  var before: List<Int> = [0]
  for done, node in @nodes {
    invariant every i in 0..=done { before[i] == @nodes[..i].sum(earlier => sizes[earlier]) }

    before.push(before[done] + sizes[node])
  }

  var retained = List<Int>()
  for position, end in @ends { retained.push(before[end] - before[position]) }
  retained
}

pub fn Tree.position_of(self, node: Int) -> u32? { try @positions.get(node) }

fn propose(node_count: Size, edges: [Edge], root: Size) -> Tree {
  references = Graph.from_edges(node_count, edges) else panic("every edge joins two nodes")
  dominators = references.dominators(root)

  var nodes = List<u32>()
  var positions = List<u32?>.filled(node_count, none)
  var waiting: List<u32> = [u32(root)]
  while waiting.pop() is some(node) {
    positions[node] = u32(nodes.size)
    nodes.push(node)
    waiting.extend(dominators.tree.successors(node))
  }

  // A node's first child is the last to be taken from the stack, so their subtrees end together.
  var ends = List.filled(nodes.size, u32(0))
  for position, node in reverse nodes {
    ends[position] = if dominators.tree.successors(node).first() is some(child) {
      ends[positions[child] else panic("a child is in the tree")]
    } else {
      u32(position + 1)
    }
  }

  Tree { nodes, ends, positions }
}

// The least and the greatest position of the nodes that have an edge to some node.
data Sources { low: u32, high: u32 }

// Checks that an edge can enter a subtree only at its top.
fn Tree.passes_check(self, edges: [Edge], root: Int) -> Bool {
  claim if result { is_sound(self, edges, root) }

  if not @is_numbered() or @position_of(root) != 0 { return false }
  sources = @find_sources(edges) else return false
  subtrees_are_closed(@ends, sources)
}

// Whether `nodes` and `positions` undo each other.
fn Tree.is_numbered(self) -> Bool {
  claim if result { is_numbering(self) }

  if @ends.size != @nodes.size { return false }
  for position, node in @nodes {
    if @position_of(node) is not some(found) or found != position { return false }
  }

  for node, found in @positions {
    if found is some(position) and (position >= @nodes.size or @nodes[position] != node) {
      return false
    }
  }

  true
}

// Returns the sources for each position, or none if an edge leads out of the tree.
fn Tree.find_sources(self, edges: [Edge]) -> List<Sources>? {
  claim if result is some(sources) {
    sources.size == @nodes.size and every edge in edges { is_recorded(self, sources, edge) }
  }

  var sources = List.filled_by(@nodes.size, i => Sources { low: u32(i), high: u32(i) })
  for edge in edges {
    from = @position_of(edge.0) else continue
    to = try @position_of(edge.1)
    sources[to] = Sources { low: min(sources[to].low, from), high: max(sources[to].high, from) }
  }

  sources
}

// It's enough to look at each node's children, since their own subtrees have been checked by then.
fn subtrees_are_closed(ends: [u32], sources: [Sources]) -> Bool {
  require sources.size == ends.size
  claim if result {
    every top in 0..ends.size { is_closed(ends, sources, top) }
  }

  for top in reverse 0..ends.size {
    // Going backward means that a node's children are done before it is.
    invariant every later in top..ends.size { is_closed(ends, sources, later) }

    end = ends[top]
    if not top < end <= ends.size { return false }
    var child = top + 1
    while child < end {
      invariant every inner in top + 1..child {
        top <= sources[inner].low and sources[inner].high < end
      }

      if ends[child] > end or sources[child].low < top or sources[child].high >= end {
        return false
      }

      child = ends[child]
    }
  }

  true
}
