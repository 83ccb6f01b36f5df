// The rules for what's needed after some cuts, as the claims state them. None of this runs. `left`
// has the symbols that aren't picked, in a layout's order, and today that's all of them.
part of program

// Whether it has the symbols, the references and the entry points of a file.
pub spec fn Program.is_of(self, header: Header, file: [u8]) -> Bool {
  (references, entry_points) =
    (header.bytes_of(:references, file), header.bytes_of(:entry_points, file))
  count = header.count(:references)
  @layout.is_of(header, file)
    and @references == references[..min(8 * count, references.size)]
    and @targets.size == count
    and (every i, target in @targets { target == word(references, 8 * i + 4) })
    and @entry_points.size == header.count(:entry_points)
    and every i, target in @entry_points { target == word(entry_points, 4 * i) }
}

// Whether `left` has some of its symbols, in order, and no others.
pub spec fn Program.allows(self, left: [Symbol]) -> Bool {
  is_sorted(left) and every symbol in left { @layout.symbols.has(symbol) }
}

// Returns today's number for the item that a symbol stands for, or -1 if there's none.
pub spec fn Program.item(self, symbol: Symbol) -> Int { item_of(@layout.symbols, symbol) }

// An item is gone once all its symbols are.
pub spec fn Program.is_gone(self, left: [Symbol], item: Int) -> Bool {
  0 <= item < @untangled.items.size
    and not any symbol in left { symbol.size > 0 and @item(symbol) == item }
}

// Returns the node that makes the reference with some number.
pub spec fn Program.maker(self, left: [Symbol], i: Int) -> Int {
  opaque
  (site, root) = (word(@references, 8 * i), @untangled.items.size)
  if owner_at(@layout.symbols, site) < 0 { return root }
  if owner_at(left, site) < 0 { root + 1 } else { @item(left[owner_at(left, site)]) }
}

// Whether a set of nodes has the entry points and all that its members need. An entry point or
// a reference is dropped unless its symbol and that one's item are left.
pub spec fn Program.is_closed(self, left: [Symbol], set: [Bool]) -> Bool {
  has_node(set, @untangled.items.size)
    and not has_node(set, @untangled.items.size + 1)
    and @follows_entry_points(left, set)
    and @follows_references(left, set)
    and @follows_overlaps(left, set)
}

pub spec fn Program.follows_entry_points(self, left: [Symbol], set: [Bool]) -> Bool {
  opaque
  every target in @entry_points {
    every symbol in left {
      if symbol.number == target and @item(symbol) >= 0 and not @is_gone(left, @item(symbol)) {
        has_node(set, @item(symbol))
      }
    }
  }
}

pub spec fn Program.follows_references(self, left: [Symbol], set: [Bool]) -> Bool {
  opaque
  every i, target in @targets {
    every symbol in left {
      if symbol.number == target
          and has_node(set, @maker(left, i))
          and @item(symbol) >= 0
          and not @is_gone(left, @item(symbol)) {
        has_node(set, @item(symbol))
      }
    }
  }
}

// An item needs each one that it overlaps from outside.
pub spec fn Program.follows_overlaps(self, left: [Symbol], set: [Bool]) -> Bool {
  opaque
  every outer in left {
    every inner in left {
      if inner.size > 0 and shares_bytes(outer, inner) and has_node(set, @item(outer)) {
        has_node(set, @item(inner))
      }
    }
  }
}

// An item is reachable if no such set can do without it.
pub spec fn Program.is_reachable(self, left: [Symbol], node: Int) -> Bool {
  opaque
  every set: List<Bool> {
    if @is_closed(left, set) { has_node(set, node) }
  }
}

// Whether `is_live` says of each node whether it's reachable.
pub spec fn Program.are_live(self, left: [Symbol], is_live: [Bool]) -> Bool {
  is_live.size == @untangled.items.size + 2
    and @is_closed(left, is_live)
    and every node, is_one in is_live { is_one == @is_reachable(left, node) }
}

// Whether a reachable item covers a byte.
pub spec fn Program.is_needed(self, left: [Symbol], address: Int) -> Bool {
  opaque
  any symbol in @layout.symbols {
    covers(symbol, address) and @is_reachable(left, @item(symbol))
  }
}

// Whether an item owns a byte today. With no item, any byte counts.
pub spec fn Program.counts(self, item: Int?, address: Int) -> Bool {
  item is none or item == item_at(@layout.symbols, address)
}

// Returns how many of an item's bytes before `end` are needed, or how many of all the flash's.
pub spec fn Program.bytes_needed(self, left: [Symbol], item: Int?, end: Int) -> Int {
  range_list(0, end).count(address => @counts(item, address) and @is_needed(left, address))
}

// Returns how many are reachable today, and aren't needed after the cuts.
pub spec fn Program.bytes_freed(self, left: [Symbol], item: Int?, end: Int) -> Int {
  range_list(0, end).count(address => {
    @counts(item, address)
      and @is_needed(@layout.symbols, address)
      and not @is_needed(left, address)
  })
}

// Whether some symbol covers a byte today, and none that's left does.
pub spec fn Program.is_bare(self, left: [Symbol], address: Int) -> Bool {
  opaque
  (any symbol in @layout.symbols { covers(symbol, address) })
    and not any symbol in left { covers(symbol, address) }
}

// Returns how many are unreachable today, and are covered only by picked symbols.
pub spec fn Program.bytes_dead(self, left: [Symbol], item: Int?, end: Int) -> Int {
  range_list(0, end).count(address => {
    @counts(item, address) and @is_bare(left, address) and not @is_needed(@layout.symbols, address)
  })
}

// Whether a byte is cut, but still needed. `is_cut` says whether each item has a picked symbol.
pub spec fn Program.is_kept(self, left: [Symbol], is_cut: [Bool], address: Int) -> Bool {
  has_node(is_cut, item_at(@layout.symbols, address)) and @is_needed(left, address)
}

// Returns how many of those a symbol covers, if it's left and its item is reachable.
pub spec fn Program.bytes_kept_by(self, left: [Symbol], is_cut: [Bool], symbol: Symbol) -> Int {
  opaque
  if not (left.has(symbol) and @is_reachable(left, @item(symbol))) { return 0 }
  range_list(symbol.address, symbol.end()).count(address => @is_kept(left, is_cut, address))
}

// Whether `counts` has that for each symbol, by its number.
pub spec fn Program.are_keepers(self, left: [Symbol], is_cut: [Bool], counts: [u32]) -> Bool {
  every symbol in @layout.symbols {
    symbol.number < counts.size and counts[symbol.number] == @bytes_kept_by(left, is_cut, symbol)
  }
}

// Whether `left` has just the symbols that aren't picked.
pub spec fn Program.is_without(self, is_picked: [Bool], left: [Symbol]) -> Bool {
  @layout.symbols.size <= is_picked.size and every symbol: Symbol {
    left.has(symbol)
      == any i in 0..@layout.symbols.size { @layout.symbols[i] == symbol and not is_picked[i] }
  }
}
