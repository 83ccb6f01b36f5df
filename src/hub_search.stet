// Finds the dominators of a typical program's graph, on several cores.
//
// In such a graph, most nodes can be reached by two ways that part at the same node, such as `main`
// or the root itself. That node is called the *hub*, and it's their immediate dominator. The search
// in regions.stet settles most of those.
//
// That leaves few edges that could still move a node. For each of those, its target climbs the tree
// until its parent is above the edge's source, and this is repeated until nothing moves. No step
// passes a true dominator, so what's left is exact. Any node will do as the hub, and only the time
// depends on it.

import parallel
import ./digraph { Graph }
import ./dominators { Found, Parents, absent, leaf }
import ./regions { Edge, Findings }

// The tests make the first two small, so that a small graph takes every path.
pub data Limits {
  scouted: Size = 4096,       // The hub has to cut off all but this many edges.
  batch_size: Size = 1024,    // How many nodes a part of the search goes on from in a round.
  steps_per_node: Size = 16,  // The search gives up if the climbing takes more than this.
}

// Returns none if the tree is too deep for this to be quick.
pub fn find(graph: Graph, root: u32, limits: Limits) -> Found? {
  hub = choose_hub(graph, root, limits.scouted)
  (around, _) = explore(graph, root, hub, Int.max_value())
  hub_position = u32(around.nodes.find(hub) else panic("the hub can be reached"))
  parts = try regions.search(graph, hub, around.nodes, limits.batch_size)
  var found = list_unsettled(around, hub_position, parts)

  // An edge from a leaf has the same effect as one from the hub.
  positions = found.positions[..]
  var doubts = parallel
    .map(parts, part => part.doubts.map(edge => {
      from = if positions[edge.from] == leaf { hub_position } else { positions[edge.from] }
      Doubt { from, to: positions[edge.to] }
    }))
    .flatten()

  // So has an edge from anywhere below the hub, if it leads to an outer node.
  part_size = parts[0].marks.size
  for position, node in around.nodes {
    if parts[Int(node) / part_size].marks[Int(node) % part_size] == regions.settled {
      doubts.push(Doubt { from: hub_position, to: u32(position) })
    }

    if node == hub { continue }
    for edge in graph.edges_from(node) {
      doubts.push(Doubt { from: u32(position), to: positions[graph.shape.target_of(edge)] })
    }
  }

  max_steps = limits.steps_per_node * graph.shape.node_count + 4 * doubts.size
  if climb(edit found.listed.parents, doubts, hub_position, max_steps) { found } else { none }
}

// Returns the search's own tree. After the outer nodes come the unsettled ones, and their parents.
fn list_unsettled(around: Parents, hub: u32, parts: [Findings]) -> Found {
  var positions = List.filled(parts.sum(part => part.marks.size), u32(0))
  part_size = parts[0].marks.size
  positions.parallel_chunks(part_size, (start, edit own) => {
    for i, mark in parts[start / part_size].marks {
      own[i] = if mark == regions.unseen { absent } else { leaf }
    }
  })

  var nodes = copy around.nodes, parents = copy around.parents
  for position, node in nodes { positions[node] = u32(position) }
  var waiting = parts.map(part => part.finders[..]), round = u32(0)
  while waiting.any(finders => not finders.is_empty()) {
    for edit finders in waiting {
      count = finders.partition_point(finder => finder.0 <= round)
      for (_, Edge { from, to }) in finders[..count] {
        if positions[from] == leaf {
          positions[from] = u32(nodes.size)
          nodes.push(from)
          parents.push(hub)
        }

        positions[to] = u32(nodes.size)
        nodes.push(to)
        parents.push(positions[from])
      }

      finders = finders[count..]
    }

    round += 1
  }

  Found { listed: Parents { nodes, parents }, hub, positions }
}

// Returns the last of the first few nodes on the way to a distant one that cuts off nearly all.
fn choose_hub(graph: Graph, root: u32, scouted: Size) -> u32 {
  (Parents { nodes, parents }, _) = explore(graph, root, absent, scouted)
  var way = List<u32>(), position = u32(nodes.size - 1)
  while position > 0 {
    position = parents[position]
    way.push(nodes[position])
  }

  way.last_items(16).first_where(node => explore(graph, root, node, scouted).1) else root
}

// Searches breadth first without going on from `avoided`, and says whether it got to the end.
fn explore(graph: Graph, root: u32, avoided: u32, max_edges: Int) -> (Parents, Bool) {
  var nodes: List<u32> = [root], parents: List<u32> = [0], seen = Set.of([root])
  var next = 0, edge_count = 0
  while next < nodes.size {
    if nodes[next] != avoided {
      for edge in graph.edges_from(nodes[next]) {
        edge_count += 1
        if edge_count > max_edges { return (Parents { nodes, parents }, false) }
        target = graph.shape.target_of(edge)
        if seen.has(target) { continue }
        seen.add(target)
        nodes.push(target)
        parents.push(u32(next))
      }
    }

    next += 1
  }

  (Parents { nodes, parents }, true)
}

// An edge between two positions, which may show that its target has to move up the tree.
data Doubt { from: u32, to: u32 }

// Returns false if it runs out of steps.
fn climb(edit parents: [u32], take doubts: List<Doubt>, hub_position: u32, max_steps: Int) -> Bool {
  var steps = 0, visits = 0, left_behind = List<Doubt>()
  loop {
    var has_moved = false, kept = 0
    for i in 0..doubts.size {
      Doubt { from, to } = doubts[i]

      // An ancestor always has the lower position.
      var above = parents[to], other = from
      while above != other {
        (above, other) = (min(above, other), parents[max(above, other)])
        steps += 1
      }

      // Long climbs from the start are a sign that it's not worth going on.
      (steps, visits) = (steps + 1, visits + 1)
      if steps > max_steps or steps > max_steps / 64 + 32 * visits { return false }

      // Nothing can move past the hub, so a node that gets there is in no more doubt.
      doubts[kept] = Doubt { from, to }
      kept += Int(above != hub_position)
      if above == parents[to] { continue }

      // The old parent may have an edge to it that isn't among the doubts, and may yet move higher.
      if above != hub_position { left_behind.push(Doubt { from: parents[to], to }) }
      parents[to] = above
      has_moved = true
    }

    if not has_moved { return true }
    doubts.truncate(kept)
    doubts.append(left_behind.take())
  }
}
