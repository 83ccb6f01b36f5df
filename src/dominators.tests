import random
import ./model
import ./plain/dominators as plain

test "what two nodes share is credited to neither" {
  tree = build(Graph.of(6, [(0, 1), (0, 2), (1, 3), (2, 3), (3, 4), (5, 4)]), 0)
  retained = tree.retained_sizes([1, 10, 100, 1000, 10_000, 100_000])
  by_node = List.filled_by(6, node => tree.position_of(node).map(position => retained[position]))
  expect by_node == [11_111, 10, 100, 11_000, 10_000, none]
}

type Node = Int where 0 <= it < 8

test "a node dominates just what would be lost without it" (pairs: List<(Node, Node)>) {
  edges = pairs.map(((from, to)) => (Int(from), Int(to)))
  tree = build(Graph.of(8, pairs.map(((from, to)) => (u32(from), u32(to)))), 0)
  expect tree.nodes.map(node => Int(node)).sorted() == model.reached(edges, 0).keys().sorted()
  for position, node in tree.nodes {
    below = tree.nodes[position..tree.ends[position]].map(inner => Int(inner))
    expect Set.of(below) == model.lost_with(edges, 0, node)
  }
}

// Returns edges that are mostly short, and mostly lead forward. The shorter they are, the deeper is
// the tree.
fn any_edges(seed: Int, node_count: Size) -> List<(u32, u32)> {
  var rng = random.new(seed), edges = List<(u32, u32)>()
  reach = [2, 8, 60, node_count][rng.below(4)]
  for node in 1..node_count {
    if rng.chance(0.98) {
      edges.push((u32(node - 1 - rng.below(min(node, reach))), u32(node)))
    }
  }

  for _ in 0..node_count * [1, 5, 30][rng.below(3)] / 10 {
    from = rng.below(node_count)
    edges.push((u32(from), u32((from + rng.between(-reach, reach)).clamp(0, node_count - 1))))
  }

  edges
}

// Returns the immediate dominator of each node, or none for the root and what can't be reached.
fn parents_in(nodes: [u32], ends: [u32], node_count: Size) -> List<u32?> {
  var parents = List<u32?>.filled(node_count, none), above = List<Int>()
  for position, node in nodes {
    while above.last() is some(last) and ends[last] <= position { above.pop() }
    parents[node] = above.last().map(last => nodes[last])
    above.push(position)
  }

  parents
}

test "larger graphs get the tree that the graph library finds" (seed: Int, size: u8) {
  node_count = 2 * Int(size) + 1
  edges = any_edges(seed, node_count)
  expected = plain.build(node_count, edges.map(((from, to)) => (Int(from), Int(to))), 0)
  tree = build(Graph.of(node_count, edges), 0)
  expect parents_in(tree.nodes, tree.ends, node_count)
    == parents_in(expected.nodes, expected.ends, node_count)
}
