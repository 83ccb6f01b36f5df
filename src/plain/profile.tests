// Follows an image's references, to find how much would vanish with each item and each module.

import ../model
import ./attribution { Attribution }
import ./dominators { Edge, Tree }

// The tree's nodes are the items, by their numbers, under a root that stands for the entry points.
pub type Profile {
  pub readonly attribution: Attribution,
  pub readonly tree: Tree,
  pub readonly retained: List<Int>,  // For each position in the tree.
}

// What a row of a ranking has. The item or the module is known by its number.
pub data Totals {
  number: Int,
  size: Int = 0,
  retained: Int = 0,
  unreachable: Int = 0,
  is_dead: Bool = false,  // Whether it's an item that no entry point leads to. It may own no bytes.
}

pub fn Profile.new(take attribution: Attribution) -> Profile {
  root = attribution.untangled.items.size
  tree = dominators.build(root + 1, edges_of(attribution, root), root)
  retained = tree.retained_sizes(attribution.ledger.item_sizes + [0])
  Profile { attribution, tree, retained }
}

fn edges_of(attribution: Attribution, root: Int) -> List<Edge> {
  Attribution { image, untangled, .. } = attribution
  var edges = List<Edge>()
  edges.reserve(image.entry_points.size + image.references.size + untangled.containments.size)

  // A symbol with no item is a label in bytes that no item owns, so there's nothing to keep.
  for entry in image.entry_points {
    if untangled.item_of_symbol[entry] is some(item) { edges.push((root, item)) }
  }

  for reference in image.references {
    to = untangled.item_of_symbol[reference.target] else continue

    // Bytes with no symbol may be in use for all we know, so they count as an entry point.
    from = if untangled.owner_at(reference.site) is some(item) { Int(item) } else { root }
    edges.push((from, to))
  }

  for link in untangled.containments { edges.push((link.from, link.to)) }
  edges
}

// Returns the totals of each item, in order of address.
pub fn Profile.items(self) -> List<Totals> {
  sizes = @attribution.ledger.item_sizes
  List.filled_by(sizes.size, number => {
    if @tree.position_of(number) is some(position) {
      Totals { number, size: sizes[number], retained: @retained[position] }
    } else {
      Totals { number, size: sizes[number], unreachable: sizes[number], is_dead: true }
    }
  })
}

// Returns what follows an item's module if a reachable item overlaps it from outside.
pub fn Profile.overlap_mark(self, item: Int) -> Str {
  inner = @attribution.symbol_of(item)
  is_overlapped =
    @tree.nodes[1..].any(other => model.is_outer(@attribution.symbol_of(other), inner))
  if is_overlapped { "  (overlapped)" } else { "" }
}

// Returns the totals of each module. It retains whatever any one of its items that isn't shared
// does, counted once.
pub fn Profile.modules(self) -> List<Totals> {
  var modules = List.filled_by(@attribution.image.modules.size, number => Totals { number })
  for item, size in @attribution.ledger.item_sizes {
    edit module = modules[@attribution.symbol_of(item).module]
    module.size += size
    if not @tree.is_reached(item) { module.unreachable += size }
  }

  // An item that's below another of the same module has been counted with that one.
  var counted_up_to = List.filled(modules.size, u32(0))
  for position in 1..@tree.nodes.size {
    symbol = @attribution.untangled.items[@tree.nodes[position]].symbol
    module = @attribution.image.symbols[symbol].module
    if position < counted_up_to[module] { continue }
    if model.is_shared(@attribution.image.symbols, symbol) { continue }
    modules[module].retained += @retained[position]
    counted_up_to[module] = @tree.ends[position]
  }

  modules
}
