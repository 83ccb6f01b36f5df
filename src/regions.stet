// A breadth-first search outward from a node, the *hub*, which finds on the way that most nodes
// have the hub as their immediate dominator. Such a node is *settled*.
//
// The search divides its own tree into *regions*, each headed by a settled node. The hub's
// successors are settled, and so is a node that's reached from two regions, since those two ways to
// it have nothing in common below the hub.
//
// The nodes are divided into *parts*, which cores work on side by side. In each round, a part takes
// in the edges that were sent to it, and then sends on the edges of the nodes that it has found.

import parallel
import ./digraph { Graph, overrun }
import ./grouping

// What's known of each node. Any other mark stands for a region. Two regions may have the same one,
// which only leaves more nodes unsettled.
pub const unseen: u8 = 0
pub const outer: u8 = 1  // It's the hub, or it can be reached without the hub.
pub const settled: u8 = 2

inline fn region_of(head: u32) -> u8 { u8(3 + ((u64(head *% 0x9e37_79b1) * 253) >> 32)) }

pub data Edge { from: u32, to: u32 }

// What the search found in one part.
pub data Findings {
  // An outer node is marked as settled if an edge from the hub or below leads to it.
  marks: List<u8>,
  finders: List<(u32, Edge)>,  // The round and the edge that found each unsettled node, in order.
  doubts: List<Edge>,          // The other edges that lead to those nodes.
}

// An edge on its way to a part. `arrival` has the target's place in the part, and then a byte for
// the region that the edge comes from.
data Step { from: u32, arrival: u32 }

inline fn Step.row(self) -> u32 { @arrival >> 8 }

// The steps for part p are `steps[bounds[p]..bounds[p + 1]]`.
type Outbox { steps: List<Step>, bounds: List<u32> }

type PartBits = Int where 0 <= it <= 24
data Division { bits: PartBits, count: Size }

type Part {
  first: u32,
  marks: List<u8>,
  found: List<Step> = [],
  round_ends: List<u32> = [],  // How many had been found after each round.
  sent: Size = 0,              // The edges of this many of them have been sent on.
  doubts: List<Step> = [],
}

const max_part_count = 32

// Each round has a cost of its own, so this returns none for a graph that's long and narrow.
// `outer_nodes` has the hub, and all that can be reached without it.
pub fn search(graph: Graph, hub: u32, outer_nodes: [u32], batch_size: Size) -> List<Findings>? {
  node_count = graph.shape.node_count
  bits: PartBits = u64(max(node_count / max_part_count, 2 * batch_size)).bit_width()
  division = Division { bits, count: node_count.ceil_div(1 << bits) }
  var parts = List.filled_by(division.count, part => {
    first = part << bits
    Part { first: u32(first), marks: List.filled(min(1 << bits, node_count - first), unseen) }
  })

  for node in outer_nodes { parts[node >> bits].marks[Int(node) % (1 << bits)] = outer }
  var outboxes: List<Outbox> = [send(graph, division, [hub], [settled])]
  each_part = List.filled_by(parts.size + 1, part => part)
  for _ in 0..512 + 4 * node_count / batch_size {
    sent = parallel.map_parts(edit parts, each_part, (number, edit one) => {
      one[0].receive(outboxes, number)
      one[0].send_some(graph, division, batch_size)
    })

    outboxes = sent.into_filtered(outbox => not outbox.bounds.is_empty())
    if outboxes.is_empty() { return parallel.map(parts, part => part.findings()) }
  }

  none
}

// Which way a step goes can't be predicted, so it's stored in both lists, and kept in at most one.
simd fn Part.receive(edit self, outboxes: [Outbox], number: Int) {
  inboxes = outboxes.map(outbox => outbox.steps[outbox.bounds[number]..outbox.bounds[number + 1]])
  for steps in inboxes { steps.prefetch(0) }
  var found = List.filled(inboxes.sum(steps => steps.size), Step { from: 0, arrival: 0 })
  var doubts = List.filled(found.size, Step { from: 0, arrival: 0 })
  var found_count: Size = 0, doubt_count: Size = 0
  edit marks = @marks[..]
  for steps in inboxes {
    for step in steps {
      (mark, region) = (marks[step.row()], u8.wrap(step.arrival))
      marks[step.row()] = if (mark == unseen) | (mark == region) { region } else { settled }
      (found[found_count], doubts[doubt_count]) = (step, step)
      found_count += Int(mark == unseen)
      doubt_count += Int(mark == region)
    }
  }

  @found.extend(found[..found_count])
  @round_ends.push(u32(@found.size))
  @doubts.extend(doubts[..keep_unsettled(edit doubts[..doubt_count], @marks)])
}

// Moves the steps whose targets are unsettled to the front, and returns how many there are.
inline fn keep_unsettled(edit steps: [Step], marks: [u8]) -> Size {
  var kept: Size = 0
  for i in 0..steps.size {
    step = copy steps[i]
    steps[kept] = step
    kept += Int(marks[step.row()] != settled)
  }

  kept
}

// Returns an outbox with no bounds if the part has no nodes waiting.
fn Part.send_some(edit self, graph: Graph, division: Division, batch_size: Size) -> Outbox {
  waiting = @found[@sent..].first_items(batch_size)
  if waiting.is_empty() { return Outbox { steps: [], bounds: [] } }
  nodes = waiting.map(step => @first + step.row())

  // A node that's settled by now heads a new region. One that's settled later stays in its old one.
  regions = nodes.map(node => {
    (mark, own) = (@marks[node - @first], region_of(node))
    if mark == settled { own } else { mark }
  })

  @sent += nodes.size
  send(graph, division, nodes, regions)
}

const prefetch_distance = 12

simd fn send(graph: Graph, division: Division, nodes: [u32], regions: [u8]) -> Outbox {
  shape = graph.shape
  rows = nodes.map(node => graph.padded_edges_from(node))
  count = rows.sum(row => row.0)

  // Rows are short, so a loop over each would be mispredicted. They're joined into one instead.
  var targets = List.filled(count + overrun, u32(0)), sources = List.filled(count + overrun, u32(0))
  var at: Size = 0
  for i, (size, edges) in rows {
    if rows.get(i + prefetch_distance) is some(later) {
      later.1.prefetch(0)
      later.1.prefetch(overrun - 1)
    }

    var done: Size = 0
    loop {
      var piece = [u32(0); overrun]
      from = edges[done..done + overrun]
      edit some_targets = targets[at + done..at + done + overrun]
      edit some_sources = sources[at + done..at + done + overrun]
      for k in 0..overrun { piece[k] = shape.target_of(from[k]) }
      for k in 0..overrun { some_targets[k] = piece[k] }
      for k in 0..overrun { some_sources[k] = u32(i) }
      done += overrun
      if done >= size { break }
    }

    at += size
  }

  var steps = List.filled(count, Step { from: 0, arrival: 0 })
  row_mask = u32((1 << division.bits) - 1)
  bounds = grouping.sort(
    targets[..count],
    division.count,
    target => target >> division.bits,
    (i, place) => {
      steps[place] = Step {
        from: nodes[sources[i]],
        arrival: ((targets[i] & row_mask) << 8) | regions[sources[i]],
      }
    },
  )

  Outbox { steps, bounds }
}

fn Part.findings(self) -> Findings {
  var finders = List<(u32, Edge)>(), start = u32(0)
  for round, end in @round_ends {
    for edge in @unsettled(@found[start..end]) { finders.push((u32(round), edge)) }
    start = end
  }

  Findings { marks: @marks, finders, doubts: @unsettled(@doubts) }
}

fn Part.unsettled(self, steps: [Step]) -> List<Edge> {
  var kept = copy steps
  kept[..keep_unsettled(edit kept, @marks)].map(step => Edge {
    from: step.from,
    to: @first + step.row(),
  })
}
