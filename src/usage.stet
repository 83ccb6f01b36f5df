// Finds which bytes are in use once some symbols are cut, with nothing moved. With none cut, those
// are the bytes that are reachable today.
//
// Items keep today's numbers throughout. The graph has two more nodes: a root that stands for the
// entry points, and `nobody`, which no edge leads to.

import ./image { Symbol }
import ./labels { Named }
import ./layout { Layout }
import ./owners { Owners }
import ./reach { Edges }
import ./reader { Reader }
import ./untangle { Untangled }
import ./sweep

// An image as it is today.
pub type Program {
  pub readonly layout: Layout,
  pub readonly untangled: Untangled,
  item_of_symbol: List<u32>,  // It's the root for a label that no symbol covers.
  references: List<u8>,
  owners: List<u32>,  // For each reference's site. It's the root if no symbol covers that.
  // The symbol that each reference names, and then the one that each entry point does.
  targets: List<u32>,
}

pub fn Program.read(reader: Reader) -> Program {
  layout = Layout.read(reader)
  references = reader.references(0, reader.header.count(:references))
  targets = image.reference_targets(references) + reader.entry_points()
  untangled = untangle.untangle(layout)
  root = u32(untangled.items.size)
  Program {
    item_of_symbol: untangled.item_of_each_symbol(
      proof_only(layout),
      reader.header.count(:symbols),
      root,
    ),
    owners: Owners.new(layout).of_sites(references, root),
    layout,
    untangled,
    references,
    targets,
  }
}

pub fn Program.root(self) -> u32 { u32(@untangled.items.size) }
fn Program.nobody(self) -> u32 { @root() + 1 }

// Returns the layout without the picked symbols. `is_picked` is in the order of today's.
pub fn Program.without(self, is_picked: [Bool]) -> Layout {
  var left = List<Symbol>()
  for position, symbol in @layout.symbols {
    if not is_picked[position] { left.push(symbol) }
  }

  Layout.of(left, @layout.flash_size, @layout.window_bits)
}

// Returns whether each item has a picked symbol. A label isn't one of its item's symbols.
pub fn Program.items_with(self, is_picked: [Bool]) -> List<Bool> {
  var found = List.filled(@untangled.items.size, false)
  for position, symbol in @layout.symbols {
    if is_picked[position] and symbol.size > 0 { found[@item_of_symbol[symbol.number]] = true }
  }

  found
}

// What's in use when only some symbols are left.
pub type Usage {
  pub readonly bytes: List<u32>,  // For each item, how many of those that it owns today.
  is_live: List<Bool>,            // For each node.
  makers: List<u32>,              // For each of the program's targets.
  is_dropped: List<Bool>,         // For each symbol, whether a reference to it is.
  untangled: Untangled,           // The items that are left, which it numbers afresh.
  originals: List<u32>,           // Today's number for each of those.
}

pub fn Usage.new(program: Program, left: Layout) -> Usage {
  untangled = untangle.untangle(left)
  originals = untangled.items.map(item => program.item_of_symbol[item.symbol])
  makers = makers_of(program, left, originals)
  is_dropped = dropped_symbols(program, left, originals)

  // An edge to the root keeps nothing.
  kept = program.targets.map(symbol => {
    if is_dropped[symbol] { program.root() } else { program.item_of_symbol[symbol] }
  })

  overlaps = untangled.relations.containments
  edges = Edges {
    sources: makers + overlaps.map(link => originals[link.item]),
    targets: kept + overlaps.map(link => program.item_of_symbol[link.symbol]),
  }

  is_live = reach.from_root(edges, Int(program.nobody()) + 1, program.root())
  Usage { bytes: bytes_in_use(program, is_live), is_live, makers, is_dropped, untangled, originals }
}

// Some dropped references to one symbol. `maker` is an item, or none for the entry points.
pub data Removal { maker: u32?, symbol: u32, count: u32 }

// Returns the dropped references that are still made, in order of maker and then of symbol.
pub fn Usage.removals(self, program: Program) -> List<Removal> {
  // A key's high half is 0 for the root, or else one more than the item's number.
  var keys = List<Int>()
  for i, symbol in program.targets {
    maker = @makers[i]
    if @is_dropped[symbol] and @is_live[maker] {
      high = if maker == program.root() { 0 } else { Int(maker) + 1 }
      keys.push((high << 32) + symbol)
    }
  }

  keys.sort_by_int(key => key)
  keys.chunks_by(key => key).map(same => Removal {
    maker: u32.of((same[0] >> 32) - 1),
    symbol: u32.wrap(same[0]),
    count: u32(same.size),
  })
}

// Names an item that isn't gone by its remaining symbols.
pub fn Usage.named(self, item: u32) -> Named {
  Named.item(@untangled, u32(@originals.partition_point(original => original < item)))
}

// Returns the node that makes each reference, and then the root for each entry point.
fn makers_of(program: Program, left: Layout, originals: [u32]) -> List<u32> {
  owners = Owners.new(left).of_sites(program.references, u32(originals.size))
  List.filled_by(program.targets.size, i => {
    if i >= owners.size or program.owners[i] == program.root() {
      program.root()
    } else {
      originals.get(owners[i]) else program.nobody()
    }
  })
}

// Returns whether a reference to each symbol is dropped.
fn dropped_symbols(program: Program, left: Layout, originals: [u32]) -> List<Bool> {
  var is_gone = List.filled_by(Int(program.root()) + 1, node => node != program.root())
  for item in originals { is_gone[item] = false }

  var is_dropped = List.filled(program.item_of_symbol.size, true)
  for symbol in left.symbols {
    is_dropped[symbol.number] = is_gone[program.item_of_symbol[symbol.number]]
  }

  is_dropped
}

// Returns how many of the bytes that each item owns today are covered by any live item.
fn bytes_in_use(program: Program, is_live: [Bool]) -> List<u32> {
  // The items that cover a byte come no later than its owner, so they cover just the start of a
  // run.
  ends = live_ends(program, is_live)
  var bytes = List.filled(program.untangled.items.size, u32(0))
  for window in 0..program.layout.window_count() {
    for run in sweep.addresses(program.layout, window) {
      end = min(run.end, ends[run.position])
      if run.start < end { bytes[run.item] += end - run.start }
    }
  }

  bytes
}

// Returns, for each position in today's layout, how far the live items up to that one go.
fn live_ends(program: Program, is_live: [Bool]) -> List<u32> {
  var ends = List<u32>(), end = u32(0)
  for symbol in program.layout.symbols {
    if symbol.size > 0 and is_live[program.item_of_symbol[symbol.number]] {
      end = max(end, u32(symbol.end()))
    }

    ends.push(end)
  }

  ends
}
