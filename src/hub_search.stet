// Finds the dominators of a typical program's graph, on several cores.
//
// In such a graph, most nodes can be reached by two ways that part at the same node, such as `main`
// or the root itself. That node is called the *hub*, and it's their immediate dominator. A search
// outward from the hub *settles* most of them as it goes: it divides its own tree into *regions*,
// each headed by a settled node, and a node that's reached from two regions is settled too.
//
// That leaves few edges that could still move a node. For each of those, its target climbs the tree
// until its parent is above the edge's source, and this is repeated until nothing moves. No step
// passes a true dominator, so what's left is exact. Any node will do as the hub, and only the time
// depends on it.

import parallel
import ./digraph { Graph }
import ./dominators { Found, Parents, absent, leaf }

// How much is done at once. The tests make these small, so that a small graph takes every path.
pub data Limits {
  scouted: Size = 512,        // The hub has to cut off all but this many nodes.
  round: Size = 1 << 14,      // How many nodes have their edges read before those are followed.
  share: Size = 1 << 9,       // How many of those a core takes at a time.
  steps_per_node: Size = 16,  // The search gives up if the climbing takes more than this.
}

// What's known of each node. Any other mark stands for a region. Two regions may have the same one,
// which only leaves more for the climbing to do.
const unseen: u8 = 0
const outer: u8 = 1  // It's the hub, or it can be reached without the hub.
const settled: u8 = 2

inline fn region_of(head: u32) -> u8 { u8(3 + ((u64(head *% 0x9e37_79b1) * 253) >> 32)) }

// Returns none if the tree is too deep for this to be quick.
pub fn find(graph: Graph, root: u32, limits: Limits) -> Found? {
  hub = choose_hub(graph, root, limits.scouted)
  around = explore(graph, root, hub, graph.shape.node_count)
  hub_position = u32(around.nodes.find(hub) else panic("the hub can be reached"))
  (marks, unsettled) = search(graph, around, hub_position, limits)

  // The outer nodes keep their positions. After them come the unsettled ones, and their parents.
  var positions = parallel.map(marks, mark => if mark == unseen { absent } else { leaf })
  var nodes = copy around.nodes, parents = copy around.parents
  for position, node in nodes { positions[node] = u32(position) }
  for part in unsettled {
    for Edge { from, to } in part {
      if positions[from] == leaf {
        positions[from] = u32(nodes.size)
        nodes.push(from)
        parents.push(hub_position)
      }

      positions[to] = u32(nodes.size)
      nodes.push(to)
      parents.push(positions[from])
    }
  }

  var doubts = inner_doubts(graph, marks, positions, parents, hub_position)
  for position, node in around.nodes {
    // An edge from anywhere below the hub has the same effect on an outer node as one from the hub.
    if marks[node] == settled { doubts.push(Doubt { from: hub_position, to: u32(position) }) }
    if node == hub { continue }
    for edge in graph.edges_from(node) {
      doubts.push(Doubt { from: u32(position), to: positions[graph.shape.target_of(edge)] })
    }
  }

  max_steps = limits.steps_per_node * graph.shape.node_count
  if not climb(edit parents, doubts, hub_position, max_steps) { return none }
  Found { listed: Parents { nodes, parents }, hub: hub_position, positions }
}

data Edge { from: u32, to: u32 }

// Returns the last of the first few nodes on the way to a distant one that cuts off nearly all.
fn choose_hub(graph: Graph, root: u32, scouted: Size) -> u32 {
  Parents { nodes, parents } = explore(graph, root, absent, scouted)
  var way = List<u32>(), position = u32(nodes.size - 1)
  while position > 0 {
    position = parents[position]
    way.push(nodes[position])
  }

  way.last_items(16).first_where(node => explore(graph, root, node, scouted).nodes.size < scouted)
    else root
}

// Searches breadth first without going on from `avoided`, and stops once it has `enough` nodes.
fn explore(graph: Graph, root: u32, avoided: u32, enough: Size) -> Parents {
  var nodes: List<u32> = [root], parents: List<u32> = [0], seen = Set.of([root]), next = 0
  while next < nodes.size {
    if nodes[next] != avoided {
      for edge in graph.edges_from(nodes[next]) {
        if nodes.size >= enough { return Parents { nodes, parents } }
        target = graph.shape.target_of(edge)
        if seen.has(target) { continue }
        seen.add(target)
        nodes.push(target)
        parents.push(u32(next))
      }
    }

    next += 1
  }

  Parents { nodes, parents }
}

// Returns each node's mark, and in the order that they were found, the edge that led to each node
// that's still in a region.
fn search(
  graph: Graph,
  around: Parents,
  hub_position: u32,
  limits: Limits,
) -> (List<u8>, List<List<Edge>>) {
  var state = Search.new(graph, around, hub_position)
  state.run(graph, limits)
  Search { marks, nodes, parents, count, .. } = take state
  part_size = 1 << 14
  unsettled = parallel.filled_by(count.ceil_div(part_size), part => {
    var edges = List.filled(part_size, Edge { from: 0, to: 0 }), kept = 0
    for position in part * part_size..min((part + 1) * part_size, count) {
      edges[kept] = Edge { from: nodes[parents[position]], to: nodes[position] }
      kept += Int(marks[nodes[position]] > settled)
    }

    copy edges[..kept]
  })

  (marks, unsettled)
}

// A breadth-first search of what the hub dominates. It has found the first `count` of `nodes`, and
// has followed the edges of the first `done`.
type Search { marks: List<u8>, nodes: List<u32>, parents: List<u32>, done: Size, count: Size }

// An edge that tells something new about its target. `from` counts from the start of its share.
data Step { to: u32, from: u16, region: u8 }

fn Search.new(graph: Graph, around: Parents, hub_position: u32) -> Search {
  node_count = graph.shape.node_count
  count = around.nodes.size
  var search = Search {
    marks: List.filled(node_count, unseen),
    nodes: List.filled(node_count + 1, u32(0)),
    parents: List.filled(node_count + 1, u32(0)),
    done: count,
    count,
  }

  search.nodes[..count].copy_from(around.nodes)
  search.parents[..count].copy_from(around.parents)
  for node in around.nodes { search.marks[node] = outer }
  steps = graph.edges_from(around.nodes[hub_position])
    .map(edge => Step { to: graph.shape.target_of(edge), from: 0, region: settled })
  search.follow(steps, hub_position)
  search
}

fn Search.run(edit self, graph: Graph, limits: Limits) {
  while @done < @count {
    round = @nodes[@done..min(@done + limits.round, @count)]
    shares = parallel.filled_by(round.size.ceil_div(limits.share), i => {
      read_steps(graph, @marks, round.chunk_up_to(i, limits.share))
    })

    first = @done
    @done += round.size
    for i, steps in shares { @follow(steps, u32(first + i * limits.share)) }
  }
}

// A node that's settled by now heads a new region. One that's settled later stays in its old one.
fn read_steps(graph: Graph, marks: [u8], nodes: [u32]) -> List<Step> {
  shape = graph.shape
  rows = nodes.map(node => graph.edges_from(node))
  for row in rows.first_items(16) { row.prefetch(0) }
  var steps = List.filled(rows.sum(row => row.size), Step { to: 0, from: 0, region: 0 }), count = 0
  for i, row in rows {
    if rows.get(i + 16) is some(later) { later.prefetch(0) }
    region = if marks[nodes[i]] == settled { region_of(nodes[i]) } else { marks[nodes[i]] }
    for edge in row {
      to = shape.target_of(edge)
      steps[count] = Step { to, from: u16(i), region }
      count += Int((marks[to] != settled) & (marks[to] != region))
    }
  }

  steps.truncate(count)
  steps
}

// This is the part that only one core can do, so it has no branch to mispredict.
fn Search.follow(edit self, steps: [Step], first: u32) {
  edit marks = @marks[..]
  edit nodes = @nodes[..]
  edit parents = @parents[..]
  var count = @count
  for Step { to, from, region } in steps {
    mark = marks[to]
    nodes[count] = to
    parents[count] = first + from
    count += Int(mark == unseen)
    marks[to] = if (mark == unseen) | (mark == region) { region } else { settled }
  }

  @count = count
}

// An edge between two positions, which may show that its target has to move up the tree.
data Doubt { from: u32, to: u32 }

// Returns the edges to the nodes that are still in a region, apart from those that found them.
fn inner_doubts(
  graph: Graph,
  marks: [u8],
  positions: [u32],
  parents: [u32],
  hub_position: u32,
) -> List<Doubt> {
  parallel
    .filled_by(graph.shape.block_count(), block => {
      var doubts = List<Doubt>(), ends = [Doubt { from: 0, to: 0 }; 256], count = 0
      graph.each_edge_in(block, (from, to) => {
        ends[count] = Doubt { from, to }
        count += Int((marks[to] > settled) & (marks[from] != unseen))
        if count == ends.size {
          doubts.extend(ends)
          count = 0
        }
      })

      doubts.extend(ends[..count])
      for edit doubt in doubts {
        // An edge from a leaf has the same effect as one from the hub.
        from = if positions[doubt.from] == leaf { hub_position } else { positions[doubt.from] }
        doubt = Doubt { from, to: positions[doubt.to] }
      }

      doubts.retain(doubt => parents[doubt.to] != doubt.from)
      doubts
    })
    .flatten()
}

// Returns false if it runs out of steps.
fn climb(edit parents: [u32], take doubts: List<Doubt>, hub_position: u32, max_steps: Int) -> Bool {
  var steps = 0, left_behind = List<Doubt>()
  loop {
    var has_moved = false, kept = 0
    for i in 0..doubts.size {
      Doubt { from, to } = doubts[i]

      // An ancestor always has the lower position.
      var above = parents[to], other = from
      while above != other {
        (above, other) = (min(above, other), parents[max(above, other)])
        steps += 1
      }

      steps += 1
      if steps > max_steps { return false }

      // Nothing can move past the hub, so a node that gets there is in no more doubt.
      doubts[kept] = Doubt { from, to }
      kept += Int(above != hub_position)
      if above == parents[to] { continue }

      // The old parent may have an edge to it that isn't among the doubts, and may yet move higher.
      if above != hub_position { left_behind.push(Doubt { from: parents[to], to }) }
      parents[to] = above
      has_moved = true
    }

    if not has_moved { return true }
    doubts.truncate(kept)
    doubts.append(left_behind.take())
  }
}
