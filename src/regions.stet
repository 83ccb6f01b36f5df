// A breadth-first search outward from a node, the *hub*, which finds on the way that most nodes
// have the hub as their immediate dominator. Such a node is *settled*.
//
// The search divides its own tree into *regions*, each headed by a settled node. The hub's
// successors are settled, and so is a node that's reached from two regions, since those two ways to
// it have nothing in common below the hub.
//
// The nodes are divided into *parts*, which cores work on side by side. In each round, a part takes
// in the edges that were sent to it, and then sends on the edges of the nodes that it has found.

import parallel
import ./counting_sort
import ./digraph { Graph, overrun }

// What's known of each node. Any other mark stands for a region. Two regions may have the same one,
// which only leaves more nodes unsettled.
pub const unseen: u8 = 0
pub const outer: u8 = 1  // It's the hub, or it can be reached without the hub.
pub const settled: u8 = 2

inline fn region_of(head: u32) -> u8 { u8(3 + ((u64(head *% 0x9e37_79b1) * 253) >> 32)) }

pub data Edge { from: u32, to: u32 }

// What the search found in one part.
pub data Findings {
  // An outer node is marked as settled if an edge from the hub or below leads to it.
  marks: List<u8>,
  // The edge that found each unsettled node, after a round that's later than its source's.
  finders: List<(u32, Edge)>,
  doubts: List<Edge>,  // The other edges that lead to those nodes.
}

// An edge on its way to a part. It has 28 bits for each end, which is enough for all the symbols
// that an image can hold, and then a byte for the region that it comes from.
type Step = u64

inline fn step_from(from: u32, region: u8) -> Step { (u64(from) << 36) | region }
inline fn source_of(step: Step) -> u32 { u32(step >> 36) }
inline fn target_of(step: Step) -> u32 { u32((step >> 8) & 0xfff_ffff) }

// The steps for part p are `steps[bounds[p]..bounds[p + 1]]`.
type Outbox { steps: List<Step>, bounds: List<u32> }

type PartBits = Int where 0 <= it <= 24
data Division { bits: PartBits, count: Size }

type Part {
  first: u32,
  marks: List<u8>,
  waiting: List<Step> = [],    // The steps that found the nodes whose edges haven't been followed.
  sent: Size = 0,              // How many nodes have had their edges followed.
  finders: List<Step> = [],    // The steps that found those, unless they were settled by then.
  round_ends: List<u32> = [],  // How many finders there were after each round.
  doubts: List<Step> = [],
}

const max_part_count = 32

// Each round has a cost of its own, so this returns none for a graph that's long and narrow.
// `outer_nodes` has the hub, and all that can be reached without it.
pub fn search(graph: Graph, hub: u32, outer_nodes: [u32], batch_size: Size) -> List<Findings>? {
  node_count = graph.shape.node_count
  bits: PartBits = u64(max(node_count / max_part_count, 2 * batch_size)).bit_width()
  division = Division { bits, count: node_count.ceil_div(1 << bits) }
  var parts = List.filled_by(division.count, part => {
    first = part << bits
    Part { first: u32(first), marks: List.filled(min(1 << bits, node_count - first), unseen) }
  })

  for node in outer_nodes { parts[node >> bits].marks[Int(node) % (1 << bits)] = outer }
  from_hub = steps_from(graph, [hub], [settled])
  var outboxes: List<Outbox> = [Outbox.new(from_hub, division)]
  each_part = List.filled_by(parts.size + 1, part => part)
  var round = 0
  while round < 256 + 2 * parts.sum(part => part.sent) / batch_size {
    sent = parallel.map_parts(edit parts, each_part, (number, edit one) => {
      one[0].receive(outboxes, number)
      one[0].send(graph, division, batch_size)
    })

    outboxes = sent.into_filtered(outbox => not outbox.bounds.is_empty())
    if outboxes.is_empty() { return parallel.map(parts, part => part.findings()) }
    round += 1
  }

  none
}

fn Part.receive(edit self, outboxes: [Outbox], number: Int) {
  inboxes = outboxes.map(outbox => outbox.steps[outbox.bounds[number]..outbox.bounds[number + 1]])
  for steps in inboxes {
    for i in 0..steps.size by 8 { steps.prefetch(i) }
  }

  @follow(inboxes.flat_map(steps => steps.list()))
}

// Which way a step goes can't be predicted, so it's stored in both lists, and kept in at most one.
simd fn Part.follow(edit self, take steps: List<Step>) {
  var found = List.filled(steps.size, u64(0)), found_count: Size = 0, doubt_count: Size = 0
  first = @first
  edit marks = @marks[..]
  for i in 0..steps.size {
    step = steps[i]
    edit mark = marks[target_of(step) - first]
    (was, region) = (copy mark, u8.wrap(step))
    mark = if (was == unseen) | (was == region) { region } else { settled }
    (found[found_count], steps[doubt_count]) = (step, step)
    found_count += Int(was == unseen)
    doubt_count += Int(was == region)
  }

  @waiting.extend(found[..found_count])
  steps.truncate(doubt_count)
  @doubts.extend(@unsettled(steps))
}

// Returns the steps whose targets are unsettled.
fn Part.unsettled(self, take steps: List<Step>) -> List<Step> {
  var kept: Size = 0
  for i in 0..steps.size {
    step = steps[i]
    steps[kept] = step
    kept += Int(@marks[target_of(step) - @first] != settled)
  }

  steps.truncate(kept)
  steps
}

// Follows the edges of some of the nodes that are waiting, and returns those that leave the part.
// The outbox has no bounds if none were waiting.
simd fn Part.send(edit self, graph: Graph, division: Division, batch_size: Size) -> Outbox {
  nodes = @waiting.first_items(batch_size).map(step => target_of(step))
  @finders.extend(@unsettled(copy @waiting[..nodes.size]))
  @round_ends.push(u32(@finders.size))
  if nodes.is_empty() { return Outbox { steps: [], bounds: [] } }
  @waiting.remove_range(0, nodes.size)
  @sent += nodes.size

  // A node that's settled by now heads a new region. One that's settled later stays in its old one.
  regions = nodes.map(node => {
    (mark, own) = (@marks[node - @first], region_of(node))
    if mark == settled { own } else { mark }
  })

  var steps = steps_from(graph, nodes, regions), leaving = List.filled(steps.size, u64(0))
  var kept: Size = 0
  number = @first >> division.bits
  for i in 0..steps.size {
    step = steps[i]
    (steps[kept], leaving[i - kept]) = (step, step)
    kept += Int((target_of(step) >> division.bits) == number)
  }

  outbox = Outbox.new(leaving[..steps.size - kept], division)
  steps.truncate(kept)
  @follow(steps)
  outbox
}

simd fn Outbox.new(steps: [Step], division: Division) -> Outbox {
  var grouped = List.filled(steps.size, u64(0))
  parts = steps.map(step => target_of(step) >> division.bits)
  bounds = counting_sort.sort(steps, parts, division.count, edit grouped)
  Outbox { steps: grouped, bounds }
}

const prefetch_distance = 12

// Rows are short, so a loop over each would be mispredicted. A fixed number are copied instead.
simd fn steps_from(graph: Graph, nodes: [u32], regions: [u8]) -> List<Step> {
  shape = graph.shape
  rows = nodes.map(node => graph.padded_edges_from(node))
  var steps = List.filled(rows.sum(row => row.0) + overrun, u64(0)), count: Size = 0
  for i, (size, edges) in rows {
    if rows.get(i + prefetch_distance) is some(later) {
      later.1.prefetch(0)
      later.1.prefetch(overrun - 1)
    }

    start = step_from(nodes[i], regions[i])
    var done: Size = 0
    loop {
      var piece = [u64(0); overrun]
      from = edges[done..done + overrun]
      edit to = steps[count + done..count + done + overrun]
      for k in 0..overrun { piece[k] = start | (u64(shape.target_of(from[k])) << 8) }
      for k in 0..overrun { to[k] = piece[k] }
      done += overrun
      if done >= size { break }
    }

    count += size
  }

  steps.truncate(count)
  steps
}

fn Part.findings(self) -> Findings {
  var finders = List<(u32, Edge)>(), start = u32(0)
  for round, end in @round_ends {
    for step in @unsettled(copy @finders[start..end]) { finders.push((u32(round), edge_of(step))) }
    start = end
  }

  Findings { marks: @marks, finders, doubts: @unsettled(@doubts).map(step => edge_of(step)) }
}

inline fn edge_of(step: Step) -> Edge { Edge { from: source_of(step), to: target_of(step) } }
