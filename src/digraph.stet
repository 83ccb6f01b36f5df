// A directed graph that takes four bytes for each edge, and that several cores can build.
//
// The nodes are divided into blocks, which are small enough to sort in a core's cache. An edge is
// kept in the block of the node that it comes from, so a few bits say which node that is, and the
// rest are left for its target.

import ./grouping

const max_row_bits = 13

// Any row may be read this far, so that a short one can be copied without looking at its length.
pub const overrun = 16

// How an edge is packed. A node's *row* is its place in its block.
pub type Shape { pub readonly node_count: Size, target_bits: Bits, row_bits: Bits }
type Bits = Int where 0 <= it < 32

// While a graph is built, its edges' targets are numbers below `target_count`, which needn't be
// those of their nodes.
pub fn Shape.new(node_count: Size, target_count: Size) -> Shape {
  target_bits = u64(max(node_count, target_count)).bit_width()
  Shape { node_count, target_bits, row_bits: min(32 - target_bits, max_row_bits) }
}

pub fn Shape.block_count(self) -> Size { @node_count.ceil_div(1 << @row_bits) }

inline fn Shape.block_of(self, node: u32) -> u32 { node >> @row_bits }
inline fn Shape.row_of(self, node: u32) -> u32 { node & u32((1 << @row_bits) - 1) }
pub inline fn Shape.target_of(self, edge: u32) -> u32 { edge & u32((1 << @target_bits) - 1) }

pub inline fn Shape.source_of(self, block: u32, edge: u32) -> u32 {
  (block <<% @row_bits) | (edge >> @target_bits)
}

// Some edges, grouped by their blocks.
pub type Batch { edges: List<u32>, bounds: List<u32> }

// Returns a batch with an edge from each of `sources` to `target(i)`, where i is its index.
pub simd fn Batch.new(shape: Shape, sources: [u32], target: pure fn(Int) -> u32) -> Batch {
  var edges = List.filled(sources.size, u32(0))
  packed = List.filled_by(
    sources.size,
    i => u32((u64(shape.row_of(sources[i])) << shape.target_bits) | target(i)),
  )
  blocks = sources.map(source => shape.block_of(source))
  bounds = grouping.sort(packed, blocks, shape.block_count(), edit edges)
  Batch { edges, bounds }
}

// A row's edges are `edges[bounds[row]..bounds[row + 1]]`.
type Block { edges: List<u32> = [], bounds: List<u32> = [] }

pub type Builder { shape: Shape, blocks: List<Block> }

pub fn Builder.new(shape: Shape, expected_edges: Size) -> Builder {
  var blocks = List.filled(shape.block_count(), Block {})
  share = (expected_edges << shape.row_bits) / max(shape.node_count, 1 << shape.row_bits)
  for edit block in blocks { block.edges.reserve_exact(share + share / 16 + overrun) }
  Builder { shape, blocks }
}

pub fn Builder.add(edit self, batch: Batch) {
  for i, edit block in @blocks {
    block.edges.extend(batch.edges[batch.bounds[i]..batch.bounds[i + 1]])
  }
}

// `node_of` gives the node that each target stands for.
pub fn Builder.finish(take self, node_of: [u32]) -> Graph {
  shape = @shape
  var blocks = take @blocks
  blocks.parallel_each((_, edit block) => block.sort(shape, node_of))
  Graph { shape, blocks }
}

simd fn Block.sort(edit self, shape: Shape, node_of: [u32]) {
  edit edges = @edges[..]
  var unsorted = List.filled(edges.size, u32(0))
  var bounds = List.filled((1 << shape.row_bits) + 1, u32(0))
  for i, edge in edges {
    target = shape.target_of(edge)
    unsorted[i] = (edge ^ target) | node_of[target]
    bounds[edge >> shape.target_bits] += 1
  }

  grouping.add_up(edit bounds)
  for i, edge in unsorted {
    // Stores that miss the cache would otherwise wait for each other.
    if unsorted.get(i + 16) is some(later) { edges.prefetch(bounds[later >> shape.target_bits]) }
    edges[grouping.take_place(edit bounds[edge >> shape.target_bits])] = edge
  }

  @edges.grow_by(overrun, 0)
  @bounds = bounds
}

pub type Graph { pub readonly shape: Shape, blocks: List<Block> }

pub spec fn Graph.has_edge(self, from: Int, to: Int) -> Bool {
  any number in 0..@blocks.size {
    any i in 0..@blocks[number].edges.size - overrun {
      @shape.source_of(u32.wrap(number), @blocks[number].edges[i]) == from
        and @shape.target_of(@blocks[number].edges[i]) == to
    }
  }
}

// Whether `path` starts at the root and follows edges.
pub spec fn Graph.is_path(self, root: Int, path: [u32]) -> Bool {
  path.size > 0 and path[0] == root and every i in 1..path.size { @has_edge(path[i - 1], path[i]) }
}

pub fn Graph.of(node_count: Size, edges: [(u32, u32)]) -> Graph {
  shape = Shape.new(node_count, node_count)
  var builder = Builder.new(shape, edges.size)
  builder.add(Batch.new(shape, edges.map(edge => edge.0), i => edges[i].1))
  builder.finish(List.filled_by(node_count, node => u32(node)))
}

// Returns the edges that leave a node. `Shape.target_of` says where each one leads.
pub inline fn Graph.edges_from(self, node: u32) -> [u32] {
  block = @blocks[@shape.block_of(node)]
  row = Int(@shape.row_of(node))
  block.edges[block.bounds[row]..block.bounds[row + 1]]
}

pub fn Graph.block_count(self) -> Size { @blocks.size }

// Returns the edges of a block. `Shape.source_of` says where each one comes from.
pub inline fn Graph.edges_in(self, block: u32) -> [u32] {
  @blocks[block].edges[..@blocks[block].edges.size - overrun]
}

// Returns how many edges leave a node, and those edges followed by at least `overrun` others.
pub inline fn Graph.padded_edges_from(self, node: u32) -> (Size, [u32]) {
  block = @blocks[@shape.block_of(node)]
  row = Int(@shape.row_of(node))
  (block.bounds[row + 1] - block.bounds[row], block.edges[block.bounds[row]..])
}
