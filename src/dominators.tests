import random
import ./digraph { Batch, Builder, Shape }
import ./model
import ./plain/dominators as plain

fn graph_of(node_count: Size, edges: [(u32, u32)]) -> Graph {
  shape = Shape.new(node_count, node_count)
  var builder = Builder.new(shape, edges.size)
  builder.add(Batch.new(shape, edges.map(edge => edge.0), edges.map(edge => edge.1)))
  builder.finish(List.filled_by(node_count, node => u32(node)))
}

// Returns the nodes that one dominates, including itself.
fn dominated(tree: Tree, node: Int) -> List<Int> {
  position = tree.position_of(node) else return if tree.is_leaf(node) { [node] } else { [] }
  leaves = List
    .filled_by(tree.positions.size, other => other)
    .filter(other => tree.is_leaf(other) and tree.dominates_hub(position))
  (tree.nodes[position..tree.ends[position]].map(inner => Int(inner)) + leaves).sorted()
}

test "what two nodes share is credited to neither" {
  tree = build(graph_of(6, [(0, 1), (0, 2), (1, 3), (2, 3), (3, 4), (5, 4)]), 0)
  expect List.filled_by(6, node => dominated(tree, node))
    == [[0, 1, 2, 3, 4], [1], [2], [3, 4], [4], []]
}

type Node = Int where 0 <= it < 8

test "a node dominates just what would be lost without it" (pairs: List<(Node, Node)>) {
  edges = pairs.map(((from, to)) => (Int(from), Int(to)))
  tree = build(graph_of(8, pairs.map(((from, to)) => (u32(from), u32(to)))), 0)
  for node in 0..8 {
    expect dominated(tree, node) == model.lost_with(edges, 0, node).keys().sorted()
  }
}

// Returns edges that are mostly short, and mostly lead forward. The shorter they are, the deeper is
// the tree.
fn any_edges(seed: Int, node_count: Size) -> List<(u32, u32)> {
  var rng = random.new(seed), edges = List<(u32, u32)>()
  reach = [2, 8, 60, node_count][rng.below(4)]
  for node in 1..node_count {
    if rng.chance(0.98) {
      edges.push((u32(node - 1 - rng.below(min(node, reach))), u32(node)))
    }
  }

  for _ in 0..node_count * [1, 5, 30][rng.below(3)] / 10 {
    from = rng.below(node_count)
    edges.push((u32(from), u32((from + rng.between(-reach, reach)).clamp(0, node_count - 1))))
  }

  edges
}

// Returns the immediate dominator of each node, or none for the root and what can't be reached.
fn parents_in(nodes: [u32], ends: [u32], node_count: Size) -> List<u32?> {
  var parents = List<u32?>.filled(node_count, none), above = List<Int>()
  for position, node in nodes {
    while above.last() is some(last) and ends[last] <= position { above.pop() }
    parents[node] = above.last().map(last => nodes[last])
    above.push(position)
  }

  parents
}

fn expect_agreement(node_count: Size, edges: [(u32, u32)], limits: hub_search.Limits) {
  library = plain.build(node_count, edges.map(((from, to)) => (Int(from), Int(to))), 0)
  expected = parents_in(library.nodes, library.ends, node_count)
  graph = graph_of(node_count, edges)
  by_hub = hub_search.find(graph, 0, limits) else panic("it has steps enough")
  for tree in [build(graph, 0), Tree.new(by_hub), Tree.new(semi_nca.find(graph, 0))] {
    var found = parents_in(tree.nodes, tree.ends, node_count)
    for node, edit parent in found {
      if tree.is_leaf(node) { parent = tree.nodes[tree.hub] }
    }

    expect found == expected
  }
}

fn small_limits(scouted: Size, batch_size: Size) -> hub_search.Limits {
  hub_search.Limits { scouted, batch_size, steps_per_node: 1_000_000 }
}

test "each method finds the tree that the graph library does" (seed: Int, size: u8, limit: u8) {
  node_count = 2 * Int(size) + 1
  expect_agreement(
    node_count,
    any_edges(seed, node_count),
    small_limits(limit % 32 + 1, limit / 32 + 1),
  )
}

test "so they do for any edges among eight nodes" (pairs: List<(Node, Node)>, scouted: Node) {
  expect_agreement(8, pairs.map(((from, to)) => (u32(from), u32(to))), small_limits(scouted + 1, 2))
}

test "a node that has moved up still follows the one that found it" {
  // 5 is found by 3 and moves up to 2, and only then does 7 show that 3 doesn't need 2.
  edges: [(u32, u32)] = [(0, 1), (1, 2), (2, 3), (2, 4), (3, 5), (4, 5), (1, 6), (6, 7), (7, 3)]
  expect_agreement(8, edges, small_limits(1, 2))
}

test "the hub search gives up on a deep tree, and Semi-NCA takes over" {
  var edges = List.filled_by(999, i => (u32(i), u32(i + 1)))
  edges.append(List.filled_by(300, i => (u32(999), u32(600 + i))))
  graph = graph_of(1000, edges)
  expect hub_search.find(graph, 0, hub_search.Limits {}) is none
  expect build(graph, 0).ends == List.filled(1000, u32(1000))
}

test "the check refuses a tree once there's a way round one of its nodes" {
  chain: [(u32, u32)] = [(0, 1), (1, 2), (2, 3)]
  tree = build(graph_of(5, chain), 0)
  expect tree.fits(graph_of(5, chain + [(3, 1), (4, 3)]), 0)
  expect not tree.fits(graph_of(5, chain + [each((0, 2), (1, 3), (3, 4))]), 0)
}

test "the check refuses a leaf that can be reached without the hub" {
  tree = Tree.checked([0, 1], [2, 2], 1, [0, 1, leaf]) else panic("it's a tree")
  expect tree.fits(graph_of(3, [(0, 1), (1, 2), (2, 1)]), 0)
  expect not tree.fits(graph_of(3, [(0, 1), (1, 2), (0, 2)]), 0)
}

test "the check refuses what isn't a tree" {
  expect Tree.checked([0, 1, 1], [3, 2, 3], 0, [0, 1]) is none
  expect Tree.checked([0, 1], [2, 2], 0, [0, 1, 1]) is none
  expect Tree.checked([0, 1, 2, 3], [4, 3, 4, 4], 0, [0, 1, 2, 3]) is none
}
