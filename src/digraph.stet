// A directed graph that takes four bytes for each edge, and that several cores can build.
//
// The nodes are divided into blocks, which are small enough to sort in a core's cache. An edge is
// kept in the block of the node that it comes from, so a few bits say which node that is, and the
// rest are left for its target.

import ./counting_sort

const max_row_bits = 13

// Any row may be read this far, so that a short one can be copied without looking at its length.
pub const overrun = 16

// How an edge is packed. A node's *row* is its place in its block.
pub type Shape {
  pub readonly node_count: Size,
  pub readonly target_count: Size,
  target_bits: Bits,
  row_bits: Bits,
}
  claim @target_bits + @row_bits <= 32
  claim @node_count <= @target_limit() and @target_count <= @target_limit()

type Bits = Int where 0 <= it < 32

// While a graph is built, its edges' targets are numbers below `target_count`, which needn't be
// those of their nodes.
pub fn Shape.new(node_count: Size, target_count: Size) -> Shape {
  claim result.node_count == node_count and result.target_count == target_count

  target_bits = u64(max(node_count, target_count)).bit_width()
  Shape { node_count, target_count, target_bits, row_bits: min(32 - target_bits, max_row_bits) }
}

spec fn Shape.target_limit(self) -> Int { 1 << @target_bits }

pub fn Shape.block_count(self) -> Size { @node_count.ceil_div(1 << @row_bits) }

inline fn Shape.block_of(self, node: u32) -> u32 { node >> @row_bits }
inline fn Shape.row_of(self, node: u32) -> u32 { node & u32((1 << @row_bits) - 1) }
pub inline fn Shape.target_of(self, edge: u32) -> u32 { edge & u32((1 << @target_bits) - 1) }

pub inline fn Shape.source_of(self, block: u32, edge: u32) -> u32 {
  (block <<% @row_bits) | (edge >> @target_bits)
}

inline fn Shape.pack(self, source: u32, target: u32) -> u32 {
  claim if target < @target_limit() { @joins(@block_of(source), result, source, target) } by bits

  (@row_of(source) <<% @target_bits) | target
}

inline fn Shape.retarget(self, edge: u32, target: u32) -> u32 {
  claim if target < @target_limit() {
    @target_of(result) == target and (result >> @target_bits) == (edge >> @target_bits)
  } by bits

  (edge ^ @target_of(edge)) | target
}

// Whether an edge of some block leads from one node to another.
spec fn Shape.joins(self, block: Int, edge: u32, from: Int, to: Int) -> Bool {
  @source_of(u32.wrap(block), edge) == from and @target_of(edge) == to
}

// Some edges, grouped by their blocks.
pub type Batch { pub readonly shape: Shape, edges: List<u32>, bounds: List<u32> }
  claim counting_sort.are_bounds(@bounds, @bounds.size - 1, @edges.size)

pub spec fn Batch.has_edge(self, from: Int, to: Int) -> Bool {
  any block in 0..@bounds.size - 1 {
    any i in @bounds[block]..@bounds[block + 1] { @shape.joins(block, @edges[i], from, to) }
  }
}

// Returns a batch with an edge from each of `sources` to the target at the same index.
pub simd fn Batch.new(shape: Shape, sources: [u32], targets: [u32]) -> Batch {
  require sources.size == targets.size
  claim result.shape == shape
  claim every i, target in targets {
    if target < shape.target_count { result.has_edge(sources[i], target) }
  }

  var edges = List.filled(sources.size, u32(0))
  packed = List.filled_by(sources.size, i => shape.pack(sources[i], targets[i]))
  blocks = sources.map(source => shape.block_of(source))
  bounds = counting_sort.sort(packed, blocks, shape.block_count(), edit edges)
  Batch { shape, edges, bounds }
}

// A row's edges are `edges[bounds[row]..bounds[row + 1]]`.
type Block { edges: List<u32> = [], bounds: List<u32> = [] }

pub type Builder {
  pub readonly shape: Shape,
  blocks: List<Block>,
  pub readonly batches: ProofOnly<List<Batch>> = proof_only([]),  // All that have been added.
}
  claim every batch in @batches {
    every from: u32 {
      every to: u32 {
        if batch.has_edge(from, to) { @has_edge(from, to) }
      }
    }
  }

pub spec fn Builder.has_edge(self, from: Int, to: Int) -> Bool {
  any number in 0..@blocks.size {
    any edge in @blocks[number].edges { @shape.joins(number, edge, from, to) }
  }
}

pub fn Builder.new(shape: Shape, expected_edges: Size) -> Builder {
  claim result.shape == shape and result.batches.is_empty()

  var blocks = List.filled(shape.block_count(), Block {})
  per_block = (expected_edges << shape.row_bits) / max(shape.node_count, 1 << shape.row_bits)
  for edit block in blocks {
    block.edges.reserve_exact(per_block + per_block / 16 + overrun)
  }

  Builder { shape, blocks }
}

pub fn Builder.add(edit self, batch: Batch) {
  require batch.shape == @shape, batch.bounds.size == @blocks.size + 1
  claim @shape == old @shape and @batches == old @batches + [batch]

  for i, edit block in @blocks {
    block.edges.extend(batch.edges[batch.bounds[i]..batch.bounds[i + 1]])
  }

  @batches = proof_only(@batches + [batch])
}

// Whether a graph has each edge that was added, with its target's node.
pub spec fn Builder.is_kept_in(self, graph: Graph, node_of: [u32]) -> Bool {
  every from: u32 {
    every target, node in node_of {
      if @has_edge(from, target) and node < graph.shape.node_count { graph.has_edge(from, node) }
    }
  }
}

// `node_of` gives the node that each target stands for.
pub fn Builder.finish(take self, node_of: [u32]) -> Graph {
  claim result.shape == (old self).shape and (old self).is_kept_in(result, node_of)

  shape = @shape
  var blocks = take @blocks
  spec unsorted = blocks
  blocks.parallel_each((number, edit block) => {
    invariant blocks.size == unsorted.size
    invariant every done in 0..number {
      keeps_edges(shape, node_of, unsorted[done].edges, blocks[done].edges)
    }

    invariant every later in number..blocks.size { blocks[later] == unsorted[later] }

    block.sort(shape, node_of)
  })

  Graph { shape, blocks }
}

// Whether `sorted` has each of some edges, with the node in place of the target.
spec fn keeps_edges(shape: Shape, node_of: [u32], edges: [u32], sorted: [u32]) -> Bool {
  every edge in edges {
    shape.target_of(edge) < node_of.size and any i in 0..sorted.size - overrun {
      sorted[i] == shape.retarget(edge, node_of[shape.target_of(edge)])
    }
  }
}

simd fn Block.sort(edit self, shape: Shape, node_of: [u32]) {
  claim keeps_edges(shape, node_of, old @edges, @edges)

  unsorted = @edges.map(edge => shape.retarget(edge, node_of[shape.target_of(edge)]))
  rows = @edges.map(edge => edge >> shape.target_bits)
  @bounds = counting_sort.sort(unsorted, rows, 1 << shape.row_bits, edit @edges)
  @edges.grow_by(overrun, 0)
}

pub type Graph { pub readonly shape: Shape, blocks: List<Block> }

pub spec fn Graph.has_edge(self, from: Int, to: Int) -> Bool {
  any number in 0..@blocks.size {
    any i in 0..@blocks[number].edges.size - overrun {
      @shape.joins(number, @blocks[number].edges[i], from, to)
    }
  }
}

// Whether `path` starts at the root and follows edges.
pub spec fn Graph.is_path(self, root: Int, path: [u32]) -> Bool {
  path.size > 0 and path[0] == root and every i in 1..path.size { @has_edge(path[i - 1], path[i]) }
}

// Returns the edges that leave a node. `Shape.target_of` says where each one leads.
pub inline fn Graph.edges_from(self, node: u32) -> [u32] {
  block = @blocks[@shape.block_of(node)]
  row = Int(@shape.row_of(node))
  block.edges[block.bounds[row]..block.bounds[row + 1]]
}

pub fn Graph.block_count(self) -> Size { @blocks.size }

// Returns the edges of a block. `Shape.source_of` says where each one comes from.
pub inline fn Graph.edges_in(self, block: u32) -> [u32] {
  @blocks[block].edges[..@blocks[block].edges.size - overrun]
}

// Returns how many edges leave a node, and those edges followed by at least `overrun` others.
pub inline fn Graph.padded_edges_from(self, node: u32) -> (Size, [u32]) {
  block = @blocks[@shape.block_of(node)]
  row = Int(@shape.row_of(node))
  (block.bounds[row + 1] - block.bounds[row], block.edges[block.bounds[row]..])
}
