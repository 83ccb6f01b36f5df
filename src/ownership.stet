// The rules for who owns a byte, as the claims state them. None of this runs. `symbols` is always
// in a layout's order, and an item is known by the position of its first symbol there.

import ./image { Symbol }

pub spec fn covers(symbol: Symbol, address: Int) -> Bool {
  symbol.address <= address < symbol.address + symbol.size
}

pub spec fn are_aliases(a: Symbol, b: Symbol) -> Bool {
  a.address == b.address and a.size == b.size
}

// By address, then longest first, then by number.
pub spec fn precedes(a: Symbol, b: Symbol) -> Bool {
  a.address < b.address
    or (a.address == b.address and (a.size > b.size or (a.size == b.size and a.number <= b.number)))
}

pub spec fn is_sorted(symbols: [Symbol]) -> Bool {
  every j in 0..symbols.size {
    every i in 0..j { precedes(symbols[i], symbols[j]) }
  }
}

// An item is a symbol that has some bytes, and isn't an alias of the one before it.
pub spec fn is_item(symbols: [Symbol], position: Int) -> Bool {
  0 <= position < symbols.size
    and symbols[position].size > 0
    and (position == 0 or not are_aliases(symbols[position - 1], symbols[position]))
}

// Returns how many items come before a position, which is the number of any item that's there.
pub spec fn items_before(symbols: [Symbol], position: Int) -> Int {
  claim result >= 0

  if position <= 0 { return 0 }
  items_before(symbols, position - 1) + Int(is_item(symbols, position - 1))
}

// Whether each item among some positions ends at or before an address.
pub spec fn all_end_by(symbols: [Symbol], from: Int, to: Int, address: Int) -> Bool {
  every position in from..to {
    if is_item(symbols, position) {
      symbols[position].address + symbols[position].size <= address
    }
  }
}

// Whether each item among some positions starts at or after an address.
pub spec fn all_start_from(symbols: [Symbol], from: Int, to: Int, address: Int) -> Bool {
  every position in from..to {
    if is_item(symbols, position) { symbols[position].address >= address }
  }
}

// Whether a gap that starts at an address can't be said to start any earlier.
pub spec fn follows_an_item(symbols: [Symbol], address: Int) -> Bool {
  address == 0 or any position in 0..symbols.size {
    is_item(symbols, position) and covers(symbols[position], address - 1)
  }
}
