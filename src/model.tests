// Slow and obvious versions of the rules in README.md, which look at one byte at a time. They call
// none of the code that they check. An item is known here by the number of its first symbol.

import ./plain/image { Image, Reference, Symbol }

// Returns the items that cover an address, from the outermost to the one that owns it.
pub fn pile_at(symbols: [Symbol], address: Int) -> List<Int> {
  var pile = List<Int>()
  for number, symbol in symbols {
    covers = symbol.address <= address < symbol.address + symbol.size
    if covers and first_alike(symbols, symbol) == number { pile.push(number) }
  }

  pile.sorted_by(number => (symbols[number].address, -Int(symbols[number].size)))
}

pub fn owner_at(symbols: [Symbol], address: Int) -> Int? { pile_at(symbols, address).last() }

// Returns the item that a reference to a symbol reaches.
pub fn item_of(symbols: [Symbol], number: Int) -> Int? {
  symbol = symbols[number]
  if symbol.size > 0 { return first_alike(symbols, symbol) }
  pile = pile_at(symbols, symbol.address)
  pile.first_where(item => symbols[item].address == symbol.address) else pile.last()
}

// Whether a symbol of another module has just the same bytes as an item, or overlaps it from
// outside.
pub fn is_shared(symbols: [Symbol], number: Int) -> Bool {
  item = symbols[number]
  symbols.any(other => {
    is_alike = other.address == item.address and other.size == item.size
    other.module != item.module and (is_alike or is_outer(other, item))
  })
}

// Whether a symbol overlaps an item from outside.
pub fn is_outer(other: Symbol, item: Symbol) -> Bool {
  starts_earlier = other.address < item.address < other.address + other.size
  is_longer = other.address == item.address and other.size > item.size
  starts_earlier or is_longer
}

// Returns each pair of items that are neighbors in some byte's pile.
pub fn containments(symbols: [Symbol], flash_size: Size) -> Set<(Int, Int)> {
  var pairs = Set<(Int, Int)>()
  for address in 0..flash_size {
    pile = pile_at(symbols, address)
    for i in 1..pile.size { pairs.add((pile[i - 1], pile[i])) }
  }

  pairs
}

// Whether an address that no symbol covers is in a gap that the linker left to align a symbol.
pub fn is_padding(decoded: Image, address: Int) -> Bool {
  var start = address, end = address
  while start > 0 and owner_at(decoded.symbols, start - 1) is none { start -= 1 }
  while end < decoded.flash.size and owner_at(decoded.symbols, end) is none { end += 1 }
  decoded.flash[start..end].all(byte => byte == 0xff) and decoded.symbols.any(symbol => {
    symbol.size > 0 and symbol.address == end and start.round_up(symbol.alignment) == end
  })
}

pub const outside = -1  // Stands for the hardware, and for bytes that have no symbol.

// Returns every way in which one item needs another.
pub fn needs(decoded: Image) -> List<(Int, Int)> {
  var pairs = containments(decoded.symbols, decoded.flash.size).keys()
  for entry in decoded.entry_points {
    if item_of(decoded.symbols, entry) is some(item) { pairs.push((outside, item)) }
  }

  for reference in decoded.references {
    if item_of(decoded.symbols, reference.target) is some(item) {
      pairs.push((owner_at(decoded.symbols, reference.site) else outside, item))
    }
  }

  pairs
}

// Returns the nodes that can be reached from the root without going through `removed`.
pub fn reached(edges: [(Int, Int)], root: Int, removed: Int? = none) -> Set<Int> {
  var found = Set<Int>()
  if removed != root { found.add(root) }
  loop {
    count = found.size
    for (from, to) in edges {
      if found.has(from) and removed != to { found.add(to) }
    }

    if found.size == count { return found }
  }
}

// Returns the nodes that can no longer be reached once a node is removed, including that one.
pub fn lost_with(edges: [(Int, Int)], root: Int, removed: Int) -> Set<Int> {
  reached(edges, root).difference(reached(edges, root, removed))
}

// Returns the addresses that each module retains.
pub fn retained_by_modules(decoded: Image) -> List<List<Int>> {
  edges = needs(decoded)
  var lost = List.filled(decoded.modules.size, Set<Int>())
  for item, symbol in decoded.symbols {
    if not is_shared(decoded.symbols, item) {
      lost[symbol.module].add_all(lost_with(edges, outside, item))
    }
  }

  addresses = List.filled_by(decoded.flash.size, address => address)
  owners = addresses.map(address => owner_at(decoded.symbols, address))
  lost.map(
    items => addresses.filter(address => owners[address] is some(owner) and items.has(owner))
  )
}

// Returns a name up to its slash numbered `depth`, counting from 1, if it has that many.
pub fn folder_of(name: [u8], depth: Int) -> [u8]? {
  for end in 1..=name.size {
    if name[..end].count(byte => byte == '/') == depth { return name[..end] }
  }

  none
}

// Returns the modules of each row of the ranking, in order of their first.
pub fn groups(names: [[u8]], depth: Int) -> List<List<Int>> {
  var found = List<List<Int>>()
  for module, name in names {
    if folder_of(name, depth) is some(folder)
        and found.find_where(members => folder_of(names[members[0]], depth) == folder)
          is some(row) {
      found[row].push(module)
    } else {
      found.push([module])
    }
  }

  found
}

// Whether a NAME on cut's command line picks a symbol.
pub fn is_named(decoded: Image, symbol: Symbol, name: [u8]) -> Bool {
  name == symbol.name or name == concat([decoded.modules[symbol.module], ":", symbol.name])
}

// Whether a MODULE on cut's command line picks the module with some name.
pub fn picks_module(given: [u8], name: [u8]) -> Bool {
  if given.ends_with("/") { name.starts_with(given) } else { name == given }
}

// Returns the numbers of the symbols that some names and modules pick.
pub fn picked(decoded: Image, names: [List<u8>], modules: [List<u8>]) -> Set<Int> {
  var found = Set<Int>()
  for number, symbol in decoded.symbols {
    if names.any(name => is_named(decoded, symbol, name)) { found.add(number) }
    if modules.any(given => picks_module(given, decoded.modules[symbol.module])) {
      found.add(number)
    }
  }

  found
}

// Returns the addresses that are in use once a module's symbols are gone, or with none gone. A
// reference goes when its own bytes do, or when no symbol is left of the item that it kept.
pub fn bytes_in_use(decoded: Image, removed: Int?) -> Set<Int> {
  left = decoded.symbols.filter(symbol => Int(symbol.module) != removed)
  var edges = containments(left, decoded.flash.size).keys()
  for entry in decoded.entry_points {
    if item_left(decoded.symbols, entry, left) is some(item) { edges.push((outside, item)) }
  }

  for reference in decoded.references {
    to = item_left(decoded.symbols, reference.target, left) else continue
    if owner_at(decoded.symbols, reference.site) is none { edges.push((outside, to)) }
    if owner_at(left, reference.site) is some(from) { edges.push((from, to)) }
  }

  live = reached(edges, outside)
  addresses = List.filled_by(decoded.flash.size, address => address)
  Set.of(addresses.filter(address => pile_at(left, address).any(item => live.has(item))))
}

// An image without some of its symbols, as `cut` pictures it. A picked symbol is made a label, so
// that the others keep their numbers.
pub data Remains { today: Image, picked: Set<Int>, symbols: List<Symbol> }

pub fn Remains.new(take today: Image, take picked: Set<Int>) -> Remains {
  symbols = List.filled_by(today.symbols.size, number => {
    if picked.has(number) {
      Symbol { ..today.symbols[number], size: 0 }
    } else {
      today.symbols[number]
    }
  })

  Remains { today, picked, symbols }
}

// Returns the maker of each entry point and of each reference that stays, and the symbol it names.
pub fn Remains.references(self) -> List<(Int, Int)> {
  var found = @today.entry_points.map(entry => (outside, Int(entry)))
  for Reference { site, target } in @today.references {
    if owner_at(@today.symbols, site) is none { found.push((outside, target)) }
    if owner_at(@symbols, site) is some(maker) { found.push((maker, target)) }
  }

  found
}

pub fn Remains.is_dropped(self, symbol: Int) -> Bool {
  @picked.has(symbol)
    or (item_of(@today.symbols, symbol) is not none
      and item_left(@today.symbols, symbol, @symbols) is none)
}

pub fn Remains.live_items(self) -> Set<Int> {
  var edges = containments(@symbols, @today.flash.size).keys()
  for (maker, symbol) in @references() {
    if @is_dropped(symbol) { continue }
    if item_left(@today.symbols, symbol, @symbols) is some(item) { edges.push((maker, item)) }
  }

  reached(edges, outside)
}

// Whether an item that remains is unreachable even without the cuts.
pub fn Remains.is_dead_today(self, item: Int) -> Bool {
  not reached(needs(@today), outside).has(first_alike(@today.symbols, @today.symbols[item]))
}

// Returns the addresses that a reachable item covers.
pub fn Remains.needed(self) -> Set<Int> {
  live = @live_items()
  addresses = List.filled_by(@today.flash.size, address => address)
  Set.of(addresses.filter(address => pile_at(@symbols, address).any(item => live.has(item))))
}

// Returns the first symbol that's left of the item that a reference to some symbol reaches.
fn item_left(symbols: [Symbol], number: Int, left: [Symbol]) -> Int? {
  item = symbols[try item_of(symbols, number)]
  left.find_where(symbol => symbol.address == item.address and symbol.size == item.size)
}

fn first_alike(symbols: [Symbol], symbol: Symbol) -> Int {
  symbols.find_where(other => other.address == symbol.address and other.size == symbol.size)
    else panic("a symbol is like itself")
}
