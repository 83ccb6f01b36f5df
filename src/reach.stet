// Finds the nodes of a graph that a root leads to.

import ./grouping

// An edge goes from each of `sources` to the target at the same index.
pub data Edges { sources: List<u32>, targets: List<u32> } where sources.size == targets.size

// Returns whether the root leads to each node.
pub fn from_root(edges: Edges, node_count: Size, root: u32) -> List<Bool> {
  var targets = List.filled(edges.targets.size, u32(0))
  bounds = grouping.sort(edges.targets, edges.sources, node_count, edit targets)

  var is_reached = List.filled(node_count, false), waiting: List<u32> = [root]
  is_reached[root] = true
  while waiting.pop() is some(node) {
    for target in targets[bounds[node]..bounds[node + 1]] {
      if is_reached[target] { continue }
      is_reached[target] = true
      waiting.push(target)
    }
  }

  is_reached
}
