// Finds which bytes are in use once some symbols are cut, with nothing moved. With none cut, those
// are the bytes that are reachable today.

import ./captions { Named }
import ./coverage { bytes_covered_by, bytes_under, is_under }
import ./image { Symbol }
import ./layout { Layout }
import ./owners { Owners }
import ./ownership { are_neighbors, covers, is_item, is_sorted, items_before, shares_bytes }
import ./program { Program, first_alias, freed_is_the_difference, has_item }
import ./reach { Edges, has_node }
import ./relations
import ./untangle { Untangled }

part usage_proofs

// What's in use when only some symbols are left.
pub type Usage {
  pub readonly bytes: List<u32>,        // For each item, how many of those that it owns today.
  pub readonly is_live: List<Bool>,     // For each node.
  pub readonly makers: List<u32>,       // For each reference.
  pub readonly is_dropped: List<Bool>,  // For each symbol, whether a reference to it is.
  untangled: Untangled,                 // The items that are left, which it numbers afresh.
  originals: List<u32>,                 // Today's number for each of those.
}

pub fn Usage.new(program: Program, left: Layout) -> Usage {
  proved require program.allows(left.symbols)
  claim result.describes(program, left.symbols)

  untangled = untangle.untangle(left)
  originals = original_items(program, proof_only(left), untangled)
  makers = makers_of(program, left, originals)
  is_dropped = dropped_symbols(program, left, originals)
  references = reference_edges(program, proof_only(left), makers, is_dropped)
  entries = entry_edges(program, proof_only(left), is_dropped)
  overlaps = overlap_edges(program, proof_only(left), untangled, originals)
  edges = references.joined(entries.joined(overlaps))
  is_live = reach.from_root(edges, Int(program.nobody()) + 1, program.root())
  prove program.is_closed(left.symbols, is_live)
  bytes = bytes_covered_by(program, is_live)
  prove every item: Int? {
    program.bytes_needed(left.symbols, item, program.layout.flash_size)
      == bytes_under(program, is_live, item, program.layout.flash_size)
  } by {
    needed_is_under_live(program, left.symbols, is_live, item, program.layout.flash_size)
  }

  Usage { bytes, is_live, makers, is_dropped, untangled, originals }
}

// Returns how many of each item's bytes are in use today, and aren't after some cuts.
pub fn Usage.bytes_lost(
  self,
  after: Usage,
  program: ProofOnly<Program>,
  left: ProofOnly<Layout>,
) -> List<u32> {
  proved require program.allows(left.symbols)
  proved require @describes(program, program.layout.symbols)
    and after.describes(program, left.symbols)
  claim every item, count in result {
    count == program.bytes_freed(left.symbols, item, program.layout.flash_size)
  }

  claim result.sum(count => Int(count))
    == program.bytes_freed(left.symbols, none, program.layout.flash_size)
    == @bytes.sum(count => Int(count)) - after.bytes.sum(count => Int(count))

  prove every item: Int? {
    program.bytes_freed(left.symbols, item, program.layout.flash_size)
      == program.bytes_needed(program.layout.symbols, item, program.layout.flash_size)
        - program.bytes_needed(left.symbols, item, program.layout.flash_size)
  } by {
    freed_is_the_difference(program, left.symbols, item, program.layout.flash_size)
  }

  List.filled_by(@bytes.size, item => @bytes[item] - after.bytes[item])
}

// Names an item that isn't gone by its remaining symbols.
pub fn Usage.named(self, item: u32) -> Named {
  Named.item(@untangled, u32(@originals.partition_point(original => original < item)))
}

fn original_items(program: Program, left: ProofOnly<Layout>, untangled: Untangled) -> List<u32> {
  proved require program.allows(left.symbols) and untangled.describes(left)
  claim are_originals(program, left.symbols, result)

  prove every position in 0..left.symbols.size {
    if is_item(left.symbols, position) {
      0 <= program.item(left.symbols[position]) < program.untangled.items.size
        and items_before(left.symbols, position) < untangled.items.size
        and untangled.items[items_before(left.symbols, position)].symbol
          == left.symbols[position].number
    }
  } by {
    has_item(program.layout.symbols, left.symbols[position])
    ownership.numbers_rise(left.symbols, position, left.symbols.size)
    ownership.is_known_by_number(left.symbols, position)
  }

  untangled.items.map(item => program.item_of_symbol[item.symbol])
}

// Returns the node that makes each reference.
fn makers_of(program: Program, left: Layout, originals: [u32]) -> List<u32> {
  proved require are_originals(program, left.symbols, originals)
  claim are_makers(program, left.symbols, result)

  owners = Owners.new(left).of_sites(program.references, u32(originals.size))
  List.filled_by(program.targets.size, i => {
    if program.owners[i] == program.root() {
      program.root()
    } else {
      originals.get(owners[i]) else program.nobody()
    }
  })
}

// Returns whether a reference to each symbol is dropped.
fn dropped_symbols(program: Program, left: Layout, originals: [u32]) -> List<Bool> {
  proved require program.allows(left.symbols) and are_originals(program, left.symbols, originals)
  claim are_dropped(program, left.symbols, result)

  var is_gone = List.filled_by(Int(program.root()) + 1, node => node != program.root())
  for done, item in originals {
    invariant every node, is_one in is_gone {
      is_one
        == (node < program.untangled.items.size and not any i in 0..done { originals[i] == node })
    }

    is_gone[item] = false
  }

  prove every node, is_one in is_gone { is_one == program.is_gone(left.symbols, node) } by {
    originals_are_left(program, left.symbols, originals, node)
  }

  var is_dropped = List.filled(program.item_of_symbol.size, true)
  for done, symbol in left.symbols {
    invariant is_dropped.size == program.item_of_symbol.size
      and every number, is_one in is_dropped {
        is_one == not any i in 0..done {
          left.symbols[i].number == number
            and not program.is_gone(left.symbols, program.item(left.symbols[i]))
        }
      }

    is_dropped[symbol.number] = is_gone[program.item_of_symbol[symbol.number]]
  }

  is_dropped
}

fn reference_edges(
  program: Program,
  left: ProofOnly<Layout>,
  makers: [u32],
  is_dropped: [Bool],
) -> Edges {
  proved require program.allows(left.symbols)
  proved require are_makers(program, left.symbols, makers)
    and are_dropped(program, left.symbols, is_dropped)
  claim every node in result.targets { node <= program.untangled.items.size }
  claim every set: List<Bool> {
    if has_node(set, program.untangled.items.size) {
      result.stay_in(set) == program.follows_references(left.symbols, set)
    }
  }

  Edges { sources: makers, targets: nodes_kept(program, program.targets, is_dropped) }
}

fn entry_edges(program: Program, left: ProofOnly<Layout>, is_dropped: [Bool]) -> Edges {
  proved require program.allows(left.symbols) and are_dropped(program, left.symbols, is_dropped)
  claim every node in result.targets { node <= program.untangled.items.size }
  claim every set: List<Bool> {
    if has_node(set, program.untangled.items.size) {
      result.stay_in(set) == program.follows_entry_points(left.symbols, set)
    }
  }

  Edges {
    sources: List.filled(program.entry_points.size, program.root()),
    targets: nodes_kept(program, program.entry_points, is_dropped),
  }
}

// Returns the node that a reference to each of some symbols keeps. An edge to the root keeps
// nothing.
fn nodes_kept(program: Program, symbols: [u32], is_dropped: [Bool]) -> List<u32> {
  symbols.map(symbol => if is_dropped[symbol] {
    program.root()
  } else {
    program.item_of_symbol[symbol]
  })
}

fn overlap_edges(
  program: Program,
  left: ProofOnly<Layout>,
  untangled: Untangled,
  originals: [u32],
) -> Edges {
  proved require program.allows(left.symbols) and untangled.describes(left)
  proved require are_originals(program, left.symbols, originals)
  claim every node in result.targets { node <= program.untangled.items.size }
  claim every set: List<Bool> {
    result.stay_in(set) == program.follows_overlaps(left.symbols, set)
  }

  links = untangled.relations.containments
  edges = Edges {
    sources: links.map(link => originals[link.item]),
    targets: links.map(link => program.item_of_symbol[link.symbol]),
  }

  prove every i, link in links {
    any outer in left.symbols {
      any inner in left.symbols {
        inner.size > 0
          and shares_bytes(outer, inner)
          and edges.sources[i] == program.item(outer)
          and edges.targets[i] == program.item(inner)
      }
    }
  } by {
    prove relations.is_overlap(left.symbols, link)
  }

  prove every set: List<Bool> {
    if edges.stay_in(set) { program.follows_overlaps(left.symbols, set) }
  } by {
    prove follows_neighbors(program, left.symbols, set)
    neighbors_are_enough(program, left.symbols, set)
  }

  edges
}
