import ./model

const diamond: [Edge] = [(0, 1), (0, 2), (1, 3), (2, 3), (3, 4), (5, 4)]

test "what two nodes share is credited to neither" {
  tree = build(6, diamond, 0)
  retained = tree.retained_sizes([1, 10, 100, 1000, 10_000, 100_000])
  by_node = List.filled_by(6, node => tree.position_of(node).map(position => retained[position]))
  expect by_node == [11_111, 10, 100, 11_000, 10_000, none]
}

type Node = Int where 0 <= it < 8

test "a node dominates just what would be lost without it" (pairs: List<(Node, Node)>) {
  edges = pairs.map(((from, to)) => (Int(from), Int(to)))
  tree = build(8, edges, 0)
  expect Set.of(tree.nodes.map(node => Int(node))) == model.reached(edges, 0)
  for position, node in tree.nodes {
    below = tree.nodes[position..tree.ends[position]].map(inner => Int(inner))
    expect Set.of(below) == model.lost_with(edges, 0, node)
  }
}

fn passes(nodes: [u32], ends: [u32]) -> Bool {
  positions = List.filled_by(6, node => nodes.find(u32(node)).map(position => u32(position)))
  Tree { nodes: copy nodes, ends: copy ends, positions }.passes_check(diamond, 0)
}

test passes {
  [0, 1, 2, 3, 4], [5, 2, 3, 5, 5]       => true
  [0, 1, 2, 3, 4], [5, 2, 5, 5, 5]       => false  // 2 is credited with 3.
  [0, 1, 2, 3], [4, 2, 3, 4]             => false  // 4 is left out.
  [1, 0, 2, 3, 4], [5, 2, 3, 5, 5]       => false  // The root isn't first.
  [0, 1, 2, 3, 4, 4], [6, 2, 3, 6, 5, 6] => false  // 4 is there twice.
  [0, 1, 2, 3, 4], [5, 1, 3, 5, 5]       => false  // A subtree lacks its own top.
}
