// Finds the dominators of any graph in close to linear time, by Georgiadis's Semi-NCA algorithm. It
// works on one core, and knows each node by its position in a depth-first search.

import ./counting_sort
import ./digraph { Graph }
import ./dominators { Found, Parents, absent }

pub fn find(graph: Graph, root: u32) -> Found {
  (search, positions) = search_depth_first(graph, root)
  Parents { nodes, parents: search_parents } = take search
  semis = find_semidominators(sources_of(graph, nodes, positions), search_parents)
  Found {
    listed: Parents { nodes, parents: find_parents(search_parents, semis) },
    hub: 0,
    positions,
  }
}

// A way to skip some levels of the dominator tree. The lengths follow the skew binary numbers, so a
// climb takes a logarithmic number of steps. One level at a time could take quadratic time.
data Jump { to: u32, levels: u32 }

// A node's dominator is the nearest common ancestor of its search parent and its semidominator.
fn find_parents(take parents: List<u32>, semis: [u32]) -> List<u32> {
  var jumps = List.filled(parents.size, Jump { to: 0, levels: 0 })
  for position in 1..parents.size {
    semi = semis[position]
    var above = parents[position]
    while above > semi {
      above = if jumps[above].to >= semi { jumps[above].to } else { parents[above] }
    }

    parents[position] = above
    first = jumps[above]
    second = jumps[first.to]
    jumps[position] = if first.levels == second.levels {
      Jump { to: second.to, levels: 2 * first.levels + 1 }
    } else {
      Jump { to: above, levels: 1 }
    }
  }

  parents
}

// Returns the search's own tree, and the position of each node.
fn search_depth_first(graph: Graph, root: u32) -> (Parents, List<u32>) {
  var nodes = List<u32>(), parents = List<u32>()
  var positions = List.filled(graph.shape.node_count, absent)
  var waiting: List<(u32, u32)> = [(root, 0)]
  while waiting.pop() is some((node, parent)) {
    if positions[node] != absent { continue }
    position = u32(nodes.size)
    positions[node] = position
    nodes.push(node)
    parents.push(parent)
    for edge in graph.edges_from(node) {
      target = graph.shape.target_of(edge)
      if positions[target] == absent { waiting.push((target, position)) }
    }
  }

  (Parents { nodes, parents }, positions)
}

// The positions that have an edge to position p are `positions[bounds[p]..bounds[p + 1]]`.
data Sources { positions: List<u32>, bounds: List<u32> }

fn sources_of(graph: Graph, nodes: [u32], positions: [u32]) -> Sources {
  var bounds = List.filled(nodes.size + 1, u32(0))
  each_edge(graph, positions, (_, to) => { bounds[to] += 1 })
  counting_sort.add_up(edit bounds)

  var sources = List.filled(bounds[nodes.size], u32(0))
  each_edge(graph, positions, (from, to) => {
    bounds[to] -= 1
    sources[bounds[to]] = from
  })

  Sources { positions: sources, bounds }
}

// Visits the positions at the two ends of each edge that the search reached.
inline fn each_edge(graph: Graph, positions: [u32], visit: fn(u32, u32)) {
  shape = graph.shape
  for block in 0..u32(graph.block_count()) {
    for edge in graph.edges_in(block) {
      from = positions[shape.source_of(block, edge)]
      if from != absent { visit(from, positions[shape.target_of(edge)]) }
    }
  }
}

// A shortcut up the search's tree, with the least semidominator of the nodes that it passes over.
data Shortcut { to: u32, least: u32 }

fn find_semidominators(sources: Sources, parents: [u32]) -> List<u32> {
  var semis = List.filled(parents.size, u32(0)), path = List<u32>()
  var shortcuts = parents.map(parent => Shortcut { to: parent, least: absent })
  for position in reverse 1..parents.size {
    var semi = parents[position]
    for source in sources.positions[sources.bounds[position]..sources.bounds[position + 1]] {
      if source <= position {
        semi = min(semi, source)
        continue
      }

      // Go up through the nodes that are done, and shorten the way for next time.
      var top = source
      while shortcuts[top].to > position {
        path.push(top)
        top = shortcuts[top].to
      }

      var whole = shortcuts[top]
      while path.pop() is some(below) {
        whole.least = min(whole.least, shortcuts[below].least)
        shortcuts[below] = whole
      }

      semi = min(semi, whole.least)
    }

    semis[position] = semi
    shortcuts[position].least = semi
  }

  semis
}
