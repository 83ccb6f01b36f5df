// The rules for who owns a byte, as the claims state them. None of this runs. `symbols` is always
// in a layout's order, and an item is known by the position of its first symbol there.

import ./image { Symbol }

pub spec fn covers(symbol: Symbol, address: Int) -> Bool {
  symbol.address <= address < symbol.address + symbol.size
}

pub spec fn are_aliases(a: Symbol, b: Symbol) -> Bool {
  a.address == b.address and a.size == b.size
}

// By address, then longest first, then by number.
pub spec fn precedes(a: Symbol, b: Symbol) -> Bool {
  a.address < b.address
    or (a.address == b.address and (a.size > b.size or (a.size == b.size and a.number <= b.number)))
}

pub spec fn is_sorted(symbols: [Symbol]) -> Bool {
  every j in 0..symbols.size {
    every i in 0..j { precedes(symbols[i], symbols[j]) }
  }
}

// An item is a symbol that has some bytes, and isn't an alias of the one before it.
pub spec fn is_item(symbols: [Symbol], position: Int) -> Bool {
  0 <= position < symbols.size
    and symbols[position].size > 0
    and (position == 0 or not are_aliases(symbols[position - 1], symbols[position]))
}

// Returns how many items come before a position, which is the number of any item that's there.
pub spec fn items_before(symbols: [Symbol], position: Int) -> Int {
  claim result >= 0

  if position <= 0 { return 0 }
  items_before(symbols, position - 1) + Int(is_item(symbols, position - 1))
}

// Whether each item among some positions ends at or before an address.
pub spec fn all_end_by(symbols: [Symbol], from: Int, to: Int, address: Int) -> Bool {
  every position in from..to {
    if is_item(symbols, position) {
      symbols[position].address + symbols[position].size <= address
    }
  }
}

// Whether each item among some positions starts at or after an address.
pub spec fn all_start_from(symbols: [Symbol], from: Int, to: Int, address: Int) -> Bool {
  every position in from..to {
    if is_item(symbols, position) { symbols[position].address >= address }
  }
}

// Whether a gap that starts at an address can't be said to start any earlier.
pub spec fn follows_an_item(symbols: [Symbol], address: Int) -> Bool {
  address == 0 or any position in 0..symbols.size {
    is_item(symbols, position) and covers(symbols[position], address - 1)
  }
}

// Returns the position of the item that owns a byte, which is the last one to cover it, or else -1.
pub spec fn owner_at(symbols: [Symbol], address: Int) -> Int {
  opaque

  claim result == -1 or (is_item(symbols, result) and covers(symbols[result], address))
  claim every later in result + 1..symbols.size {
    not (is_item(symbols, later) and covers(symbols[later], address))
  }

  range_list(0, symbols.size).find_last_where(
    position => is_item(symbols, position) and covers(symbols[position], address)
  ) else -1
}

// Returns the number of that item, or else -1.
pub spec fn item_at(symbols: [Symbol], address: Int) -> Int {
  if owner_at(symbols, address) < 0 {
    -1
  } else {
    items_before(symbols, owner_at(symbols, address))
  }
}

// `owner_at` says what README.md does, without relying on the layout's order. A byte has an owner
// if any symbol covers it. That's the one that starts last, or of those the shortest, or of those
// the first in the table.
pub proof fn owner_is_innermost(symbols: [Symbol], address: Int, other: Int) {
  require is_sorted(symbols), 0 <= other < symbols.size, covers(symbols[other], address)
  claim owner_at(symbols, address) >= 0 and covers(symbols[owner_at(symbols, address)], address)
  claim is_inner(symbols[owner_at(symbols, address)], symbols[other])

  if not is_item(symbols, other) { owner_is_innermost(symbols, address, other - 1) }
}

spec fn is_inner(a: Symbol, b: Symbol) -> Bool {
  a.address > b.address
    or (a.address == b.address and (a.size < b.size or (a.size == b.size and a.number <= b.number)))
}

// Returns the number of the item that a reference to a symbol keeps, or -1 if there's none. A label
// stands for the longest item that starts at it, or else for the owner of its byte.
pub spec fn item_of(symbols: [Symbol], symbol: Symbol) -> Int {
  opaque
  first = range_list(0, symbols.size).find_where(position => {
    is_item(symbols, position)
      and symbols[position].address == symbol.address
      and (symbol.size == 0 or symbols[position].size == symbol.size)
  })

  if first is some(position) {
    items_before(symbols, position)
  } else {
    item_at(symbols, symbol.address)
  }
}

// Whether two items cover an address, and `inner` is the next one in from `outer`.
pub spec fn are_neighbors(symbols: [Symbol], outer: Int, inner: Int, address: Int) -> Bool {
  outer < inner
    and is_item(symbols, outer)
    and covers(symbols[outer], address)
    and is_item(symbols, inner)
    and covers(symbols[inner], address)
    and every between in outer + 1..inner {
      not (is_item(symbols, between) and covers(symbols[between], address))
    }
}

// Whether a symbol has just the same bytes as an item, or overlaps it from outside.
pub spec fn shares_bytes(other: Symbol, item: Symbol) -> Bool {
  covers(other, item.address) and (other.address < item.address or other.size >= item.size)
}

// Whether a symbol of another module shares the bytes of the item at a position.
pub spec fn is_shared(symbols: [Symbol], position: Int) -> Bool {
  is_item(symbols, position) and any other in symbols {
    other.module != symbols[position].module and shares_bytes(other, symbols[position])
  }
}

// The same for the item with some number.
pub spec fn is_shared_item(symbols: [Symbol], item: Int) -> Bool {
  opaque
  any position in 0..symbols.size {
    items_before(symbols, position) == item and is_shared(symbols, position)
  }
}

// Returns how many of the bytes before an address an item owns.
pub spec fn bytes_owned(symbols: [Symbol], item: Int, end: Int) -> Int {
  range_list(0, end).count(address => item_at(symbols, address) == item)
}

// Returns how many of them have any owner.
pub spec fn bytes_covered(symbols: [Symbol], end: Int) -> Int {
  range_list(0, end).count(address => owner_at(symbols, address) >= 0)
}

pub proof fn numbers_rise(symbols: [Symbol], earlier: Int, later: Int) {
  require 0 <= earlier < later
  claim items_before(symbols, earlier) + Int(is_item(symbols, earlier))
    <= items_before(symbols, later)
}

// No two items have the same number, so an item's number says whether it's shared.
pub proof fn is_known_by_number(symbols: [Symbol], position: Int) {
  require is_item(symbols, position)
  claim every other in 0..symbols.size {
    if is_item(symbols, other) and other != position {
      items_before(symbols, other) != items_before(symbols, position)
    }
  }

  claim is_shared_item(symbols, items_before(symbols, position)) == is_shared(symbols, position)
}

pub proof fn stretch_is_counted(
  symbols: [Symbol],
  item: Int,
  start: Int,
  end: Int,
  is_owner: Bool,
) {
  require 0 <= start <= end,
    every address in start..end { (item_at(symbols, address) == item) == is_owner }
  claim bytes_owned(symbols, item, end)
    == bytes_owned(symbols, item, start) + if is_owner { end - start } else { 0 }
  decreases end - start

  if start < end { stretch_is_counted(symbols, item, start, end - 1, is_owner) }
}

// Each byte that's covered is counted for just one item.
pub proof fn sizes_add_up(symbols: [Symbol], end: Int) {
  require end >= 0
  claim range_list(0, items_before(symbols, symbols.size))
      .sum(item => bytes_owned(symbols, item, end))
    == bytes_covered(symbols, end)
  decreases end

  if end > 0 {
    sizes_add_up(symbols, end - 1)
    if owner_at(symbols, end - 1) >= 0 {
      numbers_rise(symbols, owner_at(symbols, end - 1), symbols.size)
    }

    one_more_byte(symbols, end - 1, items_before(symbols, symbols.size))
  }
}

proof fn one_more_byte(symbols: [Symbol], address: Int, count: Int) {
  require address >= 0, count >= 0
  claim range_list(0, count).sum(item => bytes_owned(symbols, item, address + 1))
    == range_list(0, count).sum(item => bytes_owned(symbols, item, address))
      + Int(0 <= item_at(symbols, address) < count)
  decreases count

  if count > 0 { one_more_byte(symbols, address, count - 1) }
}

pub proof fn stretch_is_covered(symbols: [Symbol], start: Int, end: Int, owner: Int) {
  require 0 <= start <= end, every address in start..end { owner_at(symbols, address) == owner }
  claim bytes_covered(symbols, end)
    == bytes_covered(symbols, start) + if owner >= 0 { end - start } else { 0 }
  decreases end - start

  if start < end { stretch_is_covered(symbols, start, end - 1, owner) }
}

// Whether each symbol's number is its own, and is below `count`.
pub spec fn are_numbered(symbols: [Symbol], count: Int) -> Bool {
  every a in symbols {
    a.number < count and every b in symbols { a.number != b.number or a == b }
  }
}

pub proof fn stands_for_an_item(symbols: [Symbol], symbol: Symbol) {
  claim item_of(symbols, symbol) < items_before(symbols, symbols.size)
}
