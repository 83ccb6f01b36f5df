test "each edge is kept with the node that it comes from" (pairs: List<(u16, u16)>, is_wide: Bool) {
  // With this many targets, a block has only four rows.
  (node_count, target_count) = if is_wide { (50, (1 << 30) - 1) } else { (20_000, 20_000) }
  edges = pairs.map(((from, to)) => (u32(Int(from) % node_count), u32(Int(to) % node_count)))
  shape = Shape.new(node_count, target_count)
  var builder = Builder.new(shape, 0)
  for batch in edges.chunks(5) {
    builder.add(Batch.new(shape, batch.map(edge => edge.0), batch.map(edge => edge.1)))
  }

  graph = builder.finish(List.filled_by(node_count, target => u32(target / 2)))
  for (from, _) in edges {
    expect graph.edges_from(from).map(edge => shape.target_of(edge)).sorted()
      == edges.filter(edge => edge.0 == from).map(edge => edge.1 / 2).sorted()
  }

  expect graph.blocks.sum(block => block.edges.size - overrun) == edges.size
}
