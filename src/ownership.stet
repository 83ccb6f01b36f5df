// The rules for who owns a byte, as the claims state them. None of this runs. `symbols` is always
// in a layout's order, and an item is known by the position of its first symbol there.

import ./image { Symbol }

pub spec fn covers(symbol: Symbol, address: Int) -> Bool {
  symbol.address <= address < symbol.address + symbol.size
}

pub spec fn are_aliases(a: Symbol, b: Symbol) -> Bool {
  a.address == b.address and a.size == b.size
}

// By address, then longest first, then by number.
pub spec fn precedes(a: Symbol, b: Symbol) -> Bool {
  a.address < b.address
    or (a.address == b.address and (a.size > b.size or (a.size == b.size and a.number <= b.number)))
}

pub spec fn is_sorted(symbols: [Symbol]) -> Bool {
  every j in 0..symbols.size {
    every i in 0..j { precedes(symbols[i], symbols[j]) }
  }
}
