// What follows from the rules for a cut alone, whatever code works them out.
part of program

// No cut brings a byte into use that's unreachable today.
pub proof fn cuts_revive_nothing(program: Program, left: [Symbol], address: Int) {
  require program.allows(left), program.is_needed(left, address)
  claim program.is_needed(program.layout.symbols, address)

  prove every set: List<Bool> {
    if program.is_closed(program.layout.symbols, set) { program.is_closed(left, set) }
  } by {
    stays_closed(program, program.layout.symbols, left, set)
  }

  prove every symbol in program.layout.symbols {
    if program.is_reachable(left, program.item(symbol)) {
      program.is_reachable(program.layout.symbols, program.item(symbol))
    }
  }
}

// So what's freed is the difference of two counts.
pub proof fn freed_is_the_difference(program: Program, left: [Symbol], item: Int?, end: Int) {
  require program.allows(left), end >= 0
  claim program.bytes_freed(left, item, end)
    == program.bytes_needed(program.layout.symbols, item, end)
      - program.bytes_needed(left, item, end)
  decreases end

  if end > 0 {
    freed_is_the_difference(program, left, item, end - 1)
    if program.is_needed(left, end - 1) { cuts_revive_nothing(program, left, end - 1) }
  }
}

// Rule 9, from the user's side. Say that a symbol isn't cut, and that it's an entry point, or
// that reference `i` is to it, from a byte that's still needed or has no symbol. Then none of its
// bytes is freed.
pub proof fn what_is_used_is_not_freed(
  program: Program,
  left: [Symbol],
  i: Int,
  symbol: Symbol,
  address: Int,
) {
  require program.allows(left), left.has(symbol), covers(symbol, address)
  require program.entry_points.has(symbol.number)
    or (program.targets.get(i) == symbol.number
      and (program.is_needed(left, word(program.references, 8 * i))
        or every other in program.layout.symbols {
          not covers(other, word(program.references, 8 * i))
        }))

  claim program.is_needed(left, address)

  has_item(program.layout.symbols, symbol)
  prove every set: List<Bool> {
    if program.is_closed(left, set) { has_node(set, program.item(symbol)) }
  } by {
    site = word(program.references, 8 * i)
    if not program.entry_points.has(symbol.number) {
      if program.is_needed(left, site) { maker_is_followed(program, left, set, site) }
      prove has_node(set, program.maker(left, i))
    }
  }
}

// Returns the position of the item that the symbol at some position is, or is an alias of.
pub spec fn first_alias(symbols: [Symbol], position: Int) -> Int {
  claim if 0 <= position < symbols.size and symbols[position].size > 0 {
    result <= position
      and is_item(symbols, result)
      and are_aliases(symbols[result], symbols[position])
  }

  if position <= 0 or is_item(symbols, position) {
    position
  } else {
    first_alias(symbols, position - 1)
  }
}

pub proof fn has_item(symbols: [Symbol], symbol: Symbol) {
  require symbols.has(symbol)
  claim symbol.size == 0 or 0 <= item_of(symbols, symbol) < items_before(symbols, symbols.size)

  ownership.stands_for_an_item(symbols, symbol)
  if symbols.find(symbol) is some(position) {
    prove symbol.size == 0 or is_item(symbols, first_alias(symbols, position))
  }
}

pub proof fn aliases_agree(symbols: [Symbol], a: Symbol, b: Symbol) {
  require are_aliases(a, b)
  claim item_of(symbols, a) == item_of(symbols, b)
}

// Each symbol that covers a byte has the same bytes as its owner, or overlaps that from outside.
proof fn owner_is_followed(
  program: Program,
  left: [Symbol],
  set: [Bool],
  symbol: Symbol,
  address: Int,
) {
  require is_sorted(left),
    program.follows_overlaps(left, set),
    left.has(symbol),
    covers(symbol, address)
  require has_node(set, program.item(symbol))
  claim owner_at(left, address) >= 0 and has_node(set, program.item(left[owner_at(left, address)]))

  if left.find(symbol) is some(position) { ownership.owner_is_innermost(left, address, position) }
}

// A set that's closed stays closed after any more cuts.
pub proof fn stays_closed(program: Program, more: [Symbol], left: [Symbol], set: [Bool]) {
  require program.allows(more), program.is_closed(more, set)
  require is_sorted(left), every symbol in left { more.has(symbol) }
  claim program.is_closed(left, set)

  prove every i in 0..program.targets.size {
    if has_node(set, program.maker(left, i)) { has_node(set, program.maker(more, i)) }
  } by {
    site = word(program.references, 8 * i)
    if owner_at(program.layout.symbols, site) >= 0 and owner_at(left, site) >= 0 {
      owner_is_followed(program, more, set, left[owner_at(left, site)], site)
    }
  }

  prove program.follows_entry_points(left, set)
  prove program.follows_overlaps(left, set)
}

// A needed byte has an owner among what's left, and that's in every closed set.
pub proof fn maker_is_followed(program: Program, left: [Symbol], set: [Bool], address: Int) {
  require program.allows(left), program.is_closed(left, set), program.is_needed(left, address)
  require set.size <= 1 << 48
  claim owner_at(left, address) >= 0 and has_node(set, program.item(left[owner_at(left, address)]))

  symbols = program.layout.symbols
  if symbols.first_where(
    symbol => covers(symbol, address) and program.is_reachable(left, program.item(symbol))
  ) is some(symbol) {
    reachable_is_left(program, left, set, program.item(symbol))
    if left.first_where(other => other.size > 0 and program.item(other) == program.item(symbol))
        is some(alias) {
      item_has_one_range(symbols, symbol, alias)
      owner_is_followed(program, left, set, alias, address)
    }
  }
}

// A closed set is still closed without the items that are gone.
pub proof fn reachable_is_left(program: Program, left: [Symbol], set: [Bool], item: Int) {
  require program.is_closed(left, set), program.is_reachable(left, item), set.size <= 1 << 48
  claim has_node(set, item) and not program.is_gone(left, item)

  if program.is_gone(left, item) and has_node(set, item) {
    smaller = set.with_item_at(item, false)
    prove program.is_closed(left, smaller)  // So the item isn't reachable after all.
  }
}

pub proof fn item_has_one_range(symbols: [Symbol], a: Symbol, b: Symbol) {
  require is_sorted(symbols), symbols.has(a), symbols.has(b), a.size > 0, b.size > 0
  require item_of(symbols, a) == item_of(symbols, b)
  claim are_aliases(a, b)

  if symbols.find(a) is some(i) and symbols.find(b) is some(j) {
    (first, second) = (first_alias(symbols, i), first_alias(symbols, j))
    relations.stands_for_last_item(symbols, first)
    relations.stands_for_last_item(symbols, second)
    ownership.is_known_by_number(symbols, first)
  }
}
