// Why the graph's edges and the counts of bytes follow the rules.
part of usage

// Whether `originals` has today's number for each item that's left.
spec fn are_originals(program: Program, left: [Symbol], originals: [u32]) -> Bool {
  originals.size == items_before(left, left.size)
    and (every position, symbol in left {
      if is_item(left, position) {
        items_before(left, position) < originals.size
          and originals[items_before(left, position)] == program.item(symbol)
      }
    })
    and every number in 0..originals.size {
      any position in 0..left.size {
        is_item(left, position) and items_before(left, position) == number
      }
    }
}

spec fn are_makers(program: Program, left: [Symbol], makers: [u32]) -> Bool {
  makers.size == program.targets.size
    and every i, maker in makers { maker == program.maker(left, i) }
}

spec fn are_dropped(program: Program, left: [Symbol], is_dropped: [Bool]) -> Bool {
  is_dropped.size == program.item_of_symbol.size and every number, is_one in is_dropped {
    is_one == not any symbol in left {
      symbol.number == number and not program.is_gone(left, program.item(symbol))
    }
  }
}

spec fn follows_neighbors(program: Program, left: [Symbol], set: [Bool]) -> Bool {
  every inner in 0..left.size {
    every outer in 0..inner {
      every address: Int {
        if are_neighbors(left, outer, inner, address) and has_node(set, program.item(left[outer])) {
          has_node(set, program.item(left[inner]))
        }
      }
    }
  }
}

// Whether any item in a set covers a byte.
spec fn is_under(program: Program, set: [Bool], address: Int) -> Bool {
  opaque
  any symbol in program.layout.symbols {
    covers(symbol, address) and has_node(set, program.item(symbol))
  }
}

spec fn bytes_under(program: Program, set: [Bool], item: Int?, end: Int) -> Int {
  range_list(0, end)
    .count(address => program.counts(item, address) and is_under(program, set, address))
}

spec fn are_counts_under(program: Program, set: [Bool], bytes: [u32], end: Int) -> Bool {
  bytes.size == program.untangled.items.size
    and bytes.sum(count => Int(count)) == bytes_under(program, set, none, end)
    and every item, count in bytes { count == bytes_under(program, set, item, end) }
}

// Whether `end` is as far as a set's items go, of today's first `count` symbols.
spec fn is_end_of(program: Program, set: [Bool], count: Int, end: Int) -> Bool {
  symbols = program.layout.symbols
  count <= symbols.size
    and (every i in 0..count {
      if symbols[i].size > 0 and has_node(set, program.item(symbols[i])) { symbols[i].end() <= end }
    })
    and (end == 0 or any i in 0..count {
      symbols[i].size > 0 and has_node(set, program.item(symbols[i])) and symbols[i].end() == end
    })
}

proof fn originals_are_left(program: Program, left: [Symbol], originals: [u32], node: Int) {
  require are_originals(program, left, originals), 0 <= node < program.untangled.items.size + 1
  claim program.is_gone(left, node)
    == (node < program.untangled.items.size
      and not any i in 0..originals.size { originals[i] == node })
}

// An item needs the next one in, which needs the next, and so on.
proof fn chain_is_followed(
  program: Program,
  left: [Symbol],
  set: [Bool],
  outer: Int,
  inner: Int,
  address: Int,
) {
  require follows_neighbors(program, left, set),
    outer <= inner,
    is_item(left, outer),
    is_item(left, inner)
  require covers(left[outer], address),
    covers(left[inner], address),
    has_node(set, program.item(left[outer]))
  claim has_node(set, program.item(left[inner]))
  decreases inner - outer

  if outer < inner
      and range_list(0, left.size)
          .find_where(next => next > outer and is_item(left, next) and covers(left[next], address))
        is some(next) {
    prove are_neighbors(left, outer, next, address)
    chain_is_followed(program, left, set, next, inner, address)
  }
}

proof fn neighbors_are_enough(program: Program, left: [Symbol], set: [Bool]) {
  require is_sorted(left), follows_neighbors(program, left, set)
  claim program.follows_overlaps(left, set)

  prove every a, outer in left {
    every b, inner in left {
      if inner.size > 0 and shares_bytes(outer, inner) and has_node(set, program.item(outer)) {
        has_node(set, program.item(inner))
      }
    }
  } by {
    (from, to) = (first_alias(left, a), first_alias(left, b))
    aliases_agree(program.layout.symbols, left[to], inner)
    if from <= to {
      chain_is_followed(program, left, set, from, to, inner.address)
    }
  }
}

proof fn stretch_is_counted(
  program: Program,
  set: [Bool],
  item: Int?,
  start: Int,
  end: Int,
  is_counted: Bool,
) {
  require 0 <= start <= end,
    every address in start..end {
      (program.counts(item, address) and is_under(program, set, address)) == is_counted
    }

  claim bytes_under(program, set, item, end)
    == bytes_under(program, set, item, start) + if is_counted { end - start } else { 0 }
  decreases end - start

  if start < end {
    stretch_is_counted(program, set, item, start, end - 1, is_counted)
  }
}

proof fn gap_adds_nothing(program: Program, set: [Bool], bytes: [u32], start: Int, end: Int) {
  require 0 <= start <= end, is_owned(program.layout.symbols, start, end, -1)
  claim are_counts_under(program, set, bytes, start) == are_counts_under(program, set, bytes, end)

  prove every address in start..end {
    every position, symbol in program.layout.symbols {
      if covers(symbol, address) { false }
    }
  } by {
    ownership.owner_is_innermost(program.layout.symbols, address, position)
  }

  prove every address in start..end { not is_under(program, set, address) }
  prove every item: Int? {
    bytes_under(program, set, item, end) == bytes_under(program, set, item, start)
  }
}

proof fn is_under_before_end(program: Program, set: [Bool], address: Int, set_end: Int) {
  require address >= 0, owner_at(program.layout.symbols, address) >= 0
  require is_end_of(program, set, owner_at(program.layout.symbols, address) + 1, set_end)
  claim is_under(program, set, address) == (address < set_end)

  symbols = program.layout.symbols
  prove every position, symbol in symbols {
    if covers(symbol, address) and has_node(set, program.item(symbol)) { address < set_end }
  } by {
    first = first_alias(symbols, position)
    aliases_agree(symbols, symbols[first], symbol)
  }

  prove every i in 0..=owner_at(symbols, address) { symbols[i].address <= address }
}

proof fn run_is_counted(program: Program, set: [Bool], run: Run, set_end: Int) {
  require is_end_of(program, set, run.position + 1, set_end)
  require run.start < run.end, is_owned(program.layout.symbols, run.start, run.end, run.position)
  require run.item == items_before(program.layout.symbols, run.position)
  claim every item: Int? {
    bytes_under(program, set, item, run.end)
      == bytes_under(program, set, item, run.start)
        + if item is none or item == Int(run.item) {
          max(min(run.end, set_end) - run.start, 0)
        } else {
          0
        }
  } by {
    split = max(min(run.end, set_end), run.start)
    prove every address in run.start..run.end {
      is_under(program, set, address) == (address < set_end)
    } by {
      is_under_before_end(program, set, address, set_end)
    }

    stretch_is_counted(program, set, item, run.start, split, item is none or item == Int(run.item))
    stretch_is_counted(program, set, item, split, run.end, false)
  }
}

proof fn needed_is_under_live(
  program: Program,
  left: [Symbol],
  is_live: [Bool],
  item: Int?,
  end: Int,
) {
  require program.are_live(left, is_live), end >= 0
  claim program.bytes_needed(left, item, end) == bytes_under(program, is_live, item, end)
  decreases end

  if end > 0 {
    needed_is_under_live(program, left, is_live, item, end - 1)
    prove program.is_needed(left, end - 1) == is_under(program, is_live, end - 1)
  }
}

pub spec fn Cover.describes(self, program: Program, left: [Symbol]) -> Bool {
  are_bare(program, left, @bare) and are_held(program, left, left.size, @is_cut, @held)
}

// Whether `counts` has the cut items' bytes in each of the first `count` symbols that are left, and
// 0 for the others.
spec fn are_held(
  program: Program,
  left: [Symbol],
  count: Int,
  is_cut: [Bool],
  counts: [u32],
) -> Bool {
  symbols = program.layout.symbols
  count <= left.size and counts.size == program.item_of_symbol.size and every symbol in symbols {
    symbol.number < counts.size
      and counts[symbol.number]
        == if any i in 0..count { left[i] == symbol } {
          bytes_held(symbols, is_cut, symbol.end()) - bytes_held(symbols, is_cut, symbol.address)
        } else {
          0
        }
  }
}

spec fn are_bare(program: Program, left: [Symbol], bytes: [u32]) -> Bool {
  bytes.size == program.untangled.items.size and every item, count in bytes {
    count == bytes_bare(program, left, item, program.layout.flash_size)
  }
}

spec fn bytes_bare(program: Program, left: [Symbol], item: Int, end: Int) -> Int {
  range_list(0, end)
    .count(address => program.counts(item, address) and program.is_bare(left, address))
}

// Whether a set has just the items of the first `count` symbols that are left.
spec fn are_items_of(program: Program, left: [Symbol], count: Int, set: [Bool]) -> Bool {
  count <= left.size and set.size == program.untangled.items.size and every item, is_in in set {
    is_in == any i in 0..count { left[i].size > 0 and program.item(left[i]) == item }
  }
}

proof fn bare_is_the_rest(program: Program, left: [Symbol], set: [Bool], item: Int, end: Int) {
  require program.allows(left), are_items_of(program, left, left.size, set), item >= 0, end >= 0
  claim bytes_bare(program, left, item, end)
    == ownership.bytes_owned(program.layout.symbols, item, end)
      - bytes_under(program, set, item, end)
  decreases end

  if end > 0 {
    bare_is_the_rest(program, left, set, item, end - 1)
    bare_unless_under(program, left, set, end - 1)
  }
}

proof fn bare_unless_under(program: Program, left: [Symbol], set: [Bool], address: Int) {
  require program.allows(left), are_items_of(program, left, left.size, set)
  claim owner_at(program.layout.symbols, address) < 0
    or program.is_bare(left, address) == not is_under(program, set, address)

  symbols = program.layout.symbols
  prove every symbol in left {
    if covers(symbol, address) { is_under(program, set, address) }
  } by {
    has_item(symbols, symbol)
  }

  prove every symbol in symbols {
    every alias in left {
      if covers(symbol, address)
          and alias.size > 0
          and program.item(alias) == program.item(symbol) {
        covers(alias, address)
      }
    }
  } by {
    item_has_one_range(symbols, symbol, alias)
  }
}

// Today, a byte is needed just when the item that owns it is reachable.
proof fn needed_with_its_owner(program: Program, is_live: [Bool], address: Int) {
  require program.are_live(program.layout.symbols, is_live)
  claim program.is_needed(program.layout.symbols, address)
    == has_node(is_live, item_at(program.layout.symbols, address))

  symbols = program.layout.symbols
  if program.is_needed(symbols, address) { maker_is_followed(program, symbols, is_live, address) }
  if owner_at(symbols, address) >= 0 {
    relations.stands_for_last_item(symbols, owner_at(symbols, address))
  }
}

proof fn dead_if_its_owner_is(
  program: Program,
  left: [Symbol],
  is_live: [Bool],
  item: Int,
  end: Int,
) {
  require program.are_live(program.layout.symbols, is_live), end >= 0
  claim program.bytes_dead(left, item, end)
    == if has_node(is_live, item) { 0 } else { bytes_bare(program, left, item, end) }
  decreases end

  if end > 0 {
    dead_if_its_owner_is(program, left, is_live, item, end - 1)
    needed_with_its_owner(program, is_live, end - 1)
  }
}

// Each dead byte is counted for just one item.
proof fn dead_bytes_add_up(program: Program, left: [Symbol], end: Int) {
  require end >= 0
  claim range_list(0, program.untangled.items.size).sum(item => program.bytes_dead(left, item, end))
    == program.bytes_dead(left, none, end)
  decreases end

  if end > 0 {
    symbols = program.layout.symbols
    dead_bytes_add_up(program, left, end - 1)
    one_more_dead_byte(program, left, end - 1, program.untangled.items.size)
    prove every position, symbol in symbols {
      if covers(symbol, end - 1) {
        0 <= item_at(symbols, end - 1) < program.untangled.items.size
      }
    } by {
      ownership.owner_is_innermost(symbols, end - 1, position)
      ownership.numbers_rise(symbols, owner_at(symbols, end - 1), symbols.size)
    }
  }
}

proof fn one_more_dead_byte(program: Program, left: [Symbol], address: Int, count: Int) {
  require address >= 0, count >= 0
  claim range_list(0, count).sum(item => program.bytes_dead(left, item, address + 1))
    == range_list(0, count).sum(item => program.bytes_dead(left, item, address)) + Int(
      0 <= item_at(program.layout.symbols, address) < count
        and program.is_bare(left, address)
        and not program.is_needed(program.layout.symbols, address)
    )
  decreases count

  if count > 0 { one_more_dead_byte(program, left, address, count - 1) }
}

// Each byte of a reachable symbol is needed, so it's enough to ask who owns it.
proof fn held_is_kept(program: Program, left: [Symbol], is_cut: [Bool], symbol: Symbol, end: Int) {
  require program.layout.symbols.has(symbol), symbol.address <= end <= symbol.end()
  require symbol.size == 0 or program.is_reachable(left, program.item(symbol))
  claim range_list(symbol.address, end).count(address => program.is_kept(left, is_cut, address))
    == bytes_held(program.layout.symbols, is_cut, end)
      - bytes_held(program.layout.symbols, is_cut, symbol.address)
  decreases end - symbol.address

  if symbol.address < end {
    held_is_kept(program, left, is_cut, symbol, end - 1)
    prove covers(symbol, end - 1) and program.is_needed(left, end - 1)
  }
}

// Whether `bytes` has how many of each item's bytes before `end` are needed.
spec fn are_counts(program: Program, left: [Symbol], bytes: [u32], end: Int) -> Bool {
  bytes.size == program.untangled.items.size
    and bytes.sum(count => Int(count)) == program.bytes_needed(left, none, end)
    and every item, count in bytes { count == program.bytes_needed(left, item, end) }
}

pub spec fn Usage.describes(self, program: Program, left: [Symbol]) -> Bool {
  program.are_live(left, @is_live) and are_counts(program, left, @bytes, program.layout.flash_size)
}

// Rule 13. Say that a second cut leaves only `fewer`, which has none of the symbols that "Kept by"
// counted for the first. Then each byte that was cut, but still needed, is freed.
pub proof fn cutting_its_keepers_frees_a_byte(
  program: Program,
  left: [Symbol],
  after: Usage,
  is_cut: [Bool],
  fewer: [Symbol],
  address: Int,
) {
  require program.allows(left),
    after.describes(program, left),
    program.is_kept(left, is_cut, address)
  require is_sorted(fewer),
    every symbol in fewer {
      left.has(symbol) and program.bytes_kept_by(left, is_cut, symbol) == 0
    }

  claim program.is_needed(program.layout.symbols, address) and not program.is_needed(fewer, address)

  symbols = program.layout.symbols
  cuts_revive_nothing(program, left, address)
  stays_closed(program, left, fewer, after.is_live)
  prove every symbol in symbols {
    if covers(symbol, address) and program.is_reachable(fewer, program.item(symbol)) { false }
  } by {
    has_item(symbols, symbol)
    reachable_is_left(program, fewer, after.is_live, program.item(symbol))
    if fewer.first_where(other => other.size > 0 and program.item(other) == program.item(symbol))
        is some(alias) {
      item_has_one_range(symbols, symbol, alias)
      prove range_list(alias.address, alias.end())[address - alias.address] == address
      prove program.bytes_kept_by(left, is_cut, alias) > 0
    }
  }
}
