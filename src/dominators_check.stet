// The check of a proposed tree, and why one that passes has the claims that `build` makes.
part of dominators

fn Tree.checked(
  take nodes: List<u32>,
  take ends: List<u32>,
  hub: u32,
  take positions: List<u32>,
) -> Tree? {
  if not (ends.size == nodes.size < leaf and hub < nodes.size and ends[0] == nodes.size) {
    return none
  }

  (is_numbered, found) =
    parallel.both_complete(() => undo_each_other(nodes, positions), () => parents_of(ends))
  if not is_numbered { return none }
  Tree { nodes, ends, hub, positions, parents: try found }
}

fn undo_each_other(nodes: [u32], positions: [u32]) -> Bool {
  require nodes.size > 0
  claim if result { is_numbering(nodes, positions) }

  for position, node in nodes {
    if node >= positions.size or positions[node] != position { return false }
  }

  // Which nodes are listed can't be predicted, so this has no branch.
  var agree = true
  for node, position in positions {
    agree &= (position >= leaf)
      | ((position < nodes.size) & (nodes[min(position, nodes.size - 1)] == node))
  }

  agree
}

// Whether each position's parent is the last one before it whose subtree has it.
spec fn are_parents(ends: [u32], parents: [u32]) -> Bool {
  parents.size <= ends.size and every inner in 1..parents.size {
    parents[inner] < inner < ends[parents[inner]]
      and every top in parents[inner] + 1..inner { ends[top] <= inner }
  }
}

// Returns none if the subtrees aren't nested.
fn parents_of(ends: [u32]) -> List<u32>? {
  require 0 < ends.size == ends[0]
  claim if result is some(parents) {
    parents.size == ends.size and are_parents(ends, parents) and is_nested(ends)
  }

  var parents: List<u32> = [0]
  parents.reserve(ends.size)
  for inner in 1..ends.size {
    invariant parents.size == inner and are_parents(ends, parents)

    var above = u32(inner - 1)
    while ends[above] <= inner {
      invariant above < inner and every top in above + 1..inner { ends[top] <= inner }

      above = parents[above]
    }

    if not inner < ends[inner] <= ends[above] { return none }
    parents.push(above)
  }

  parents
}

// Where a node is, as far as the listed nodes can tell. Those above a leaf are those above the hub.
inline fn Tree.place(self, position: u32) -> u32 {
  if position == leaf { @hub } else { position }
}

// Whether an edge stays in the tree, and enters no subtree below its top.
spec fn Tree.allows(self, from: Int, to: Int) -> Bool {
  if not (0 <= from < @positions.size and 0 <= to < @positions.size) { return false }
  (source, target) = (@place(@positions[from]), @place(@positions[to]))
  source == absent
    or (target != absent and every top, end in @ends {
      if top <= target < end and top != @positions[to] { top <= source < end }
    })
}

fn Tree.fits(self, graph: Graph, root: u32) -> Bool {
  claim if result {
    @nodes[0] == root and @positions.size == graph.shape.node_count
  }

  claim if result {
    every from: u32 {
      every to: u32 {
        if graph.has_edge(from, to) { @allows(from, to) }
      }
    }
  }

  if @nodes[0] != root or @positions.size != graph.shape.node_count { return false }
  entrances = @entrances()
  fitting = parallel.filled_by(graph.block_count(), number => {
    @fits_block(entrances, graph.shape, u32(number), graph.edges_in(u32(number)))
  })

  fitting.all(fits => fits)
}

// The positions that an edge to some node may come from, which are those of its parent's subtree.
data Entrance { start: u32, end: u32 }

// `leaf` and `absent` wrap round to the first two slots, so a lookup needs no branch.
inline fn slot_of(position: u32) -> u32 { position +% 2 }

spec fn Tree.has_entrances(self, entrances: [Entrance]) -> Bool {
  entrances.size == @ends.size + 2 and every slot, entrance in entrances {
    position = u32.wrap(slot - 2)
    every top, end in @ends {
      if top <= @place(position) < end and top != position {
        top <= entrance.start and entrance.end <= end
      }
    } and (position != absent or entrance.end == 0)
  }
}

fn Tree.entrances(self) -> List<Entrance> {
  claim @has_entrances(result)

  List.filled_by(@ends.size + 2, slot => match u32.wrap(slot - 2) {
    dominators.absent => Entrance { start: 0, end: 0 }
    dominators.leaf => Entrance { start: @hub, end: @ends[@hub] }
    position => Entrance { start: @parents[position], end: @ends[@parents[position]] }
  })
}

const prefetch_distance = 32

simd fn Tree.fits_block(
  self,
  entrances: [Entrance],
  shape: digraph.Shape,
  block: u32,
  edges: [u32],
) -> Bool {
  proved require @has_entrances(entrances)
  claim if result {
    every edge in edges { @allows(shape.source_of(block, edge), shape.target_of(edge)) }
  }

  positions = @positions[..]
  var fits = true
  for i, edge in edges {
    invariant if fits {
      every done in edges[..i] { @allows(shape.source_of(block, done), shape.target_of(done)) }
    }

    if edges.get(i + prefetch_distance) is some(later) {
      positions.prefetch(shape.target_of(later))
    }

    source = @place(positions[shape.source_of(block, edge)])
    Entrance { start, end } = entrances[slot_of(positions[shape.target_of(edge)])]
    fits &= (source == absent) | ((start <= source) & (source < end))
  }

  fits
}

// A path starts at the root, so to get into a subtree it has to take an edge to that one's top.
proof fn all_paths_pass_through(tree: Tree, graph: Graph, root: u32) {
  require tree.nodes[0] == root
  require every from: u32 {
    every to: u32 {
      if graph.has_edge(from, to) { tree.allows(from, to) }
    }
  }

  claim every path: List<u32> {
    if graph.is_path(root, path) {
      tree.is_above(root, path[path.size - 1]) and every above: u32 {
        if tree.is_above(above, path[path.size - 1]) { path.has(above) }
      }
    }
  }
}
