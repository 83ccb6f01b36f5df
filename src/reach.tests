import ./model

type Node = Int where 0 <= it < 12

test "it reaches what the model does" (pairs: List<(Node, Node)>, root: Node) {
  edges = Edges { sources: pairs.map(pair => u32(pair.0)), targets: pairs.map(pair => u32(pair.1)) }
  expected = model.reached(pairs.map(((from, to)) => (Int(from), Int(to))), root)
  expect from_root(edges, 12, u32(root)) == List.filled_by(12, node => expected.has(node))
}
