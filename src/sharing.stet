// Finds the items whose bytes another module's symbol has too. Removing their own module wouldn't
// free those.

import ./image { Symbol }
import ./layout { Layout, starts_item }
import ./ownership { are_aliases, is_item, is_shared, is_shared_item, items_before, shares_bytes }

// Whether `shared` says of each item whether it's shared.
pub spec fn are_shared(symbols: [Symbol], shared: [Bool]) -> Bool {
  shared.size == items_before(symbols, symbols.size)
    and every item, is_marked in shared { is_marked == is_shared_item(symbols, item) }
}

// Returns whether each item is shared. In the layout's order, the symbols that overlap an item from
// outside come before it, and its aliases come next.
pub fn shared_items(layout: Layout) -> List<Bool> {
  claim are_shared(layout.symbols, result)

  symbols = layout.symbols[..]
  var shared = List<Bool>(), reach = Reach {}
  spec var firsts = range_list(0, 0)  // The position of each item so far.
  shared.reserve(layout.item_count())
  for position, symbol in symbols {
    invariant reach.is_of(symbols, position) and are_firsts(symbols, position, firsts)
    invariant shared.size == firsts.size
      and every item, first in firsts { shared[item] == is_shared_before(symbols, first, position) }

    invariant position == 0
      or symbols[position - 1].size == 0
      or (firsts.size > 0 and are_aliases(symbols[firsts[firsts.size - 1]], symbols[position - 1]))

    if starts_item(symbols, position) {
      shared.push(reach.end_without(symbol.module) > symbol.address)
      spec firsts = firsts + [position]
    } else if symbol.size > 0 and symbol.module != symbols[position - 1].module {
      shared[shared.size - 1] = true
    }

    reach.add(symbol)
  }

  proof all_are_found(symbols, firsts, shared)
  shared
}

// How far some symbols go. `module` has the one that ends last, and the other modules' symbols end
// by `others_end`. That's enough to leave out any one module, however many there are.
type Reach { module: u32 = 0, end: Size = 0, others_end: Size = 0 }

inline fn Reach.end_without(self, module: u32) -> Size {
  if module == @module { @others_end } else { @end }
}

inline fn Reach.add(edit self, symbol: Symbol) {
  if symbol.end() > @end {
    others_end = @end_without(symbol.module)
    self = Reach { module: symbol.module, end: symbol.end(), others_end }
  } else if symbol.module != @module {
    @others_end = max(@others_end, symbol.end())
  }
}

// Whether it's that of the first `count` symbols.
spec fn Reach.is_of(self, symbols: [Symbol], count: Int) -> Bool {
  count <= symbols.size
    and @others_end <= @end
    and (every i in 0..count {
      symbols[i].end() <= if symbols[i].module == @module { @end } else { @others_end }
    })
    and (@end == 0
      or any i in 0..count { symbols[i].module == @module and symbols[i].end() == @end })
    and (@others_end == 0 or any i in 0..count {
      symbols[i].module != @module and symbols[i].end() == @others_end
    })
}

// Whether `firsts` has the position of each item before `end`.
spec fn are_firsts(symbols: [Symbol], end: Int, firsts: [Int]) -> Bool {
  firsts.size == items_before(symbols, end)
    and every item, first in firsts {
      first < end and is_item(symbols, first) and items_before(symbols, first) == item
    }
    and every j in 0..firsts.size {
      every i in 0..j { firsts[i] < firsts[j] }
    }
}

// Whether the item at a position is shared, going by the symbols before `end`.
spec fn is_shared_before(symbols: [Symbol], position: Int, end: Int) -> Bool {
  is_item(symbols, position) and any i in 0..min(end, symbols.size) {
    symbols[i].module != symbols[position].module and shares_bytes(symbols[i], symbols[position])
  }
}

proof fn all_are_found(symbols: [Symbol], firsts: [Int], shared: [Bool]) {
  require are_firsts(symbols, symbols.size, firsts), shared.size == firsts.size
  require every item, first in firsts {
    shared[item] == is_shared_before(symbols, first, symbols.size)
  }

  claim are_shared(symbols, shared)
}
