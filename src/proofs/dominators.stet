// Why a tree that passes the check has the claims that `build` makes.
part of dominators

spec fn is_numbering(tree: Tree) -> Bool {
  tree.ends.size == tree.nodes.size
    and (every position, node in tree.nodes {
      node < tree.positions.size and tree.positions[node] is some(found) and found == position
    })
    and every node, found in tree.positions {
      if found is some(position) { position < tree.nodes.size and tree.nodes[position] == node }
    }
}

// Returns a node's position, or -1 if it isn't in the tree.
spec fn place(tree: Tree, node: Int) -> Int {
  if 0 <= node < tree.positions.size and tree.positions[node] is some(position) {
    position
  } else {
    -1
  }
}

spec fn is_recorded(tree: Tree, sources: [Sources], edge: Edge) -> Bool {
  (from, to) = (place(tree, edge.0), place(tree, edge.1))
  from < 0 or (0 <= to < sources.size and sources[to].low <= from <= sources[to].high)
}

// Whether everything below `top` has all of its sources in top's subtree.
spec fn is_closed(ends: [u32], sources: [Sources], top: Int) -> Bool {
  0 <= top < ends.size
    and top < ends[top] <= ends.size
    and sources.size == ends.size
    and every inner in top + 1..ends[top] {
      top <= sources[inner].low and sources[inner].high < ends[top]
    }
}

// Whether an edge stays in the tree, and enters no subtree below its top.
spec fn enters_at_tops(tree: Tree, edge: Edge) -> Bool {
  (from, to) = (place(tree, edge.0), place(tree, edge.1))
  from < 0
    or (to >= 0 and every top, end in tree.ends {
      if top < to < end { top <= from < end }
    })
}

spec fn is_sound(tree: Tree, edges: [Edge], root: Int) -> Bool {
  is_numbering(tree)
    and place(tree, root) == 0
    and (every top, end in tree.ends { top < end <= tree.ends.size })
    and every edge in edges { enters_at_tops(tree, edge) }
}

// A path starts at the root, so to get into a subtree it has to take an edge to that one's top.
proof fn all_paths_pass_through(tree: Tree, edges: [Edge], root: Int) {
  require is_sound(tree, edges, root)
  claim every path: List<Int> {
    if is_path(edges, root, path) {
      place(tree, path[path.size - 1]) >= 0 and every top, end in tree.ends {
        if top <= place(tree, path[path.size - 1]) < end { path.has(tree.nodes[top]) }
      }
    }
  }
}
