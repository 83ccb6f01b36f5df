// Finds the nodes of a graph that a root leads to.

import ./counting_sort

// An edge goes from each of `sources` to the target at the same index.
pub data Edges { sources: List<u32>, targets: List<u32> } where sources.size == targets.size

// Whether a set of nodes, which has a Bool for each, has one of them.
pub spec fn has_node(set: [Bool], node: Int) -> Bool { 0 <= node < set.size and set[node] }

// Whether no edge leaves a set of nodes.
pub spec fn Edges.stay_in(self, set: [Bool]) -> Bool {
  every i, source in @sources {
    if has_node(set, source) { has_node(set, @targets[i]) }
  }
}

pub fn Edges.joined(self, others: Edges) -> Edges {
  claim result.targets == @targets + others.targets
  claim every set: List<Bool> {
    result.stay_in(set) == (@stay_in(set) and others.stay_in(set))
  }

  Edges { sources: @sources + others.sources, targets: @targets + others.targets }
}

// Returns whether the root leads to each node.
pub fn from_root(edges: Edges, node_count: Size, root: u32) -> List<Bool> {
  // It's the smallest set that has the root, and that no edge leaves.
  claim result.size == node_count and has_node(result, root) and edges.stay_in(result)
  claim every set: List<Bool> {
    if has_node(set, root) and edges.stay_in(set) {
      every node, is_in in result { not is_in or has_node(set, node) }
    }
  }

  claim every node, is_in in result {
    not is_in or node == root or edges.targets.has(u32.wrap(node))
  }

  var targets = List.filled(edges.targets.size, u32(0))
  bounds = counting_sort.sort(edges.targets, edges.sources, node_count, edit targets)
  prove every node in 0..node_count {
    every k in bounds[node]..bounds[node + 1] {
      any i, source in edges.sources { source == node and edges.targets[i] == targets[k] }
    }
  }

  var is_reached = List.filled(node_count, false), waiting: List<u32> = [root]
  is_reached[root] = true
  while waiting.pop() is some(node) {
    invariant is_reached.size == node_count and has_node(is_reached, root)
    invariant every one in waiting { has_node(is_reached, one) }
    invariant are_forced(edges, root, is_reached)
    invariant every from in 0..node_count {
      not is_reached[from]
        or waiting.has(u32.wrap(from))
        or every k in bounds[from]..bounds[from + 1] { has_node(is_reached, targets[k]) }
    }

    for at in bounds[node]..bounds[node + 1] {
      invariant is_reached.size == node_count
        and has_node(is_reached, root)
        and has_node(is_reached, node)
      invariant every one in waiting { has_node(is_reached, one) }
      invariant are_forced(edges, root, is_reached)
      invariant every k in bounds[node]..at { has_node(is_reached, targets[k]) }
      invariant every from in 0..node_count {
        from == node
          or not is_reached[from]
          or waiting.has(u32.wrap(from))
          or every k in bounds[from]..bounds[from + 1] { has_node(is_reached, targets[k]) }
      }

      target = targets[at]
      if is_reached[target] { continue }
      is_reached[target] = true
      waiting.push(target)
    }
  }

  is_reached
}

// Whether some nodes are in every set that has the root, and that no edge leaves.
spec fn are_forced(edges: Edges, root: u32, nodes: [Bool]) -> Bool {
  every node, is_in in nodes {
    not is_in
      or ((node == root or edges.targets.has(u32.wrap(node))) and every set: List<Bool> {
        if has_node(set, root) and edges.stay_in(set) { has_node(set, node) }
      })
  }
}
