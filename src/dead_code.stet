// Counts the bytes that are cut, and unreachable already. Those are the *bare* ones, which only
// picked symbols cover, of the items that are unreachable today.

import ./coverage { bytes_covered_by, bytes_under, is_under }
import ./image { Symbol }
import ./layout { Layout }
import ./ownership { covers, item_at, owner_at }
import ./program { Program, has_item, item_has_one_range, maker_is_followed }
import ./reach { has_node }
import ./relations
import ./usage { Usage }

// Returns how many of each item's bytes are bare. That takes no search, so it can run beside one.
pub fn bare_bytes(program: Program, left: Layout) -> List<u32> {
  proved require program.allows(left.symbols)
  claim are_bare(program, left.symbols, result)

  var is_left = List.filled(program.untangled.items.size, false)
  for done, symbol in left.symbols {
    invariant are_items_of(program, left.symbols, done, is_left)

    if symbol.size > 0 { is_left[program.item_of_symbol[symbol.number]] = true }
  }

  covered = bytes_covered_by(program, is_left)
  prove every item, count in covered {
    bytes_bare(program, left.symbols, item, program.layout.flash_size)
      == program.untangled.items[item].size - count
  } by {
    bare_is_the_rest(program, left.symbols, is_left, item, program.layout.flash_size)
  }

  List.filled_by(covered.size, item => program.untangled.items[item].size - covered[item])
}

// Returns how many of each item's bytes aren't in use today, and have no symbol that's left.
pub fn dead_bytes(
  bare: [u32],
  today: Usage,
  program: ProofOnly<Program>,
  left: ProofOnly<Layout>,
) -> List<u32> {
  proved require are_bare(program, left.symbols, bare)
    and today.describes(program, program.layout.symbols)
  claim every item, count in result {
    count == program.bytes_dead(left.symbols, item, program.layout.flash_size)
  }

  claim result.sum(count => Int(count))
    == program.bytes_dead(left.symbols, none, program.layout.flash_size)

  dead = List.filled_by(bare.size, item => if today.is_live[item] { 0 } else { bare[item] })
  prove every item, count in dead {
    count == program.bytes_dead(left.symbols, item, program.layout.flash_size)
  } by {
    dead_if_its_owner_is(program, left.symbols, today.is_live, item, program.layout.flash_size)
  }

  proof dead_bytes_add_up(program, left.symbols, program.layout.flash_size)
  dead
}

pub spec fn are_bare(program: Program, left: [Symbol], bytes: [u32]) -> Bool {
  bytes.size == program.untangled.items.size and every item, count in bytes {
    count == bytes_bare(program, left, item, program.layout.flash_size)
  }
}

spec fn bytes_bare(program: Program, left: [Symbol], item: Int, end: Int) -> Int {
  range_list(0, end)
    .count(address => program.counts(item, address) and program.is_bare(left, address))
}

// Whether a set has just the items of the first `count` symbols that are left.
spec fn are_items_of(program: Program, left: [Symbol], count: Int, set: [Bool]) -> Bool {
  count <= left.size and set.size == program.untangled.items.size and every item, is_in in set {
    is_in == any i in 0..count { left[i].size > 0 and program.item(left[i]) == item }
  }
}

proof fn bare_is_the_rest(program: Program, left: [Symbol], set: [Bool], item: Int, end: Int) {
  require program.allows(left), are_items_of(program, left, left.size, set), item >= 0, end >= 0
  claim bytes_bare(program, left, item, end)
    == ownership.bytes_owned(program.layout.symbols, item, end)
      - bytes_under(program, set, item, end)
  decreases end

  if end > 0 {
    bare_is_the_rest(program, left, set, item, end - 1)
    bare_unless_under(program, left, set, end - 1)
  }
}

proof fn bare_unless_under(program: Program, left: [Symbol], set: [Bool], address: Int) {
  require program.allows(left), are_items_of(program, left, left.size, set)
  claim owner_at(program.layout.symbols, address) < 0
    or program.is_bare(left, address) == not is_under(program, set, address)

  symbols = program.layout.symbols
  prove every symbol in left {
    if covers(symbol, address) { is_under(program, set, address) }
  } by {
    has_item(symbols, symbol)
  }

  prove every symbol in symbols {
    every alias in left {
      if covers(symbol, address)
          and alias.size > 0
          and program.item(alias) == program.item(symbol) {
        covers(alias, address)
      }
    }
  } by {
    item_has_one_range(symbols, symbol, alias)
  }
}

// Today, a byte is needed just when the item that owns it is reachable.
proof fn needed_with_its_owner(program: Program, is_live: [Bool], address: Int) {
  require program.are_live(program.layout.symbols, is_live)
  claim program.is_needed(program.layout.symbols, address)
    == has_node(is_live, item_at(program.layout.symbols, address))

  symbols = program.layout.symbols
  if program.is_needed(symbols, address) { maker_is_followed(program, symbols, is_live, address) }
  if owner_at(symbols, address) >= 0 {
    relations.stands_for_last_item(symbols, owner_at(symbols, address))
  }
}

proof fn dead_if_its_owner_is(
  program: Program,
  left: [Symbol],
  is_live: [Bool],
  item: Int,
  end: Int,
) {
  require program.are_live(program.layout.symbols, is_live), end >= 0
  claim program.bytes_dead(left, item, end)
    == if has_node(is_live, item) { 0 } else { bytes_bare(program, left, item, end) }
  decreases end

  if end > 0 {
    dead_if_its_owner_is(program, left, is_live, item, end - 1)
    needed_with_its_owner(program, is_live, end - 1)
  }
}

// Each dead byte is counted for just one item.
proof fn dead_bytes_add_up(program: Program, left: [Symbol], end: Int) {
  require end >= 0
  claim range_list(0, program.untangled.items.size).sum(item => program.bytes_dead(left, item, end))
    == program.bytes_dead(left, none, end)
  decreases end

  if end > 0 {
    symbols = program.layout.symbols
    dead_bytes_add_up(program, left, end - 1)
    one_more_dead_byte(program, left, end - 1, program.untangled.items.size)
    prove every position, symbol in symbols {
      if covers(symbol, end - 1) {
        0 <= item_at(symbols, end - 1) < program.untangled.items.size
      }
    } by {
      ownership.owner_is_innermost(symbols, end - 1, position)
      ownership.numbers_rise(symbols, owner_at(symbols, end - 1), symbols.size)
    }
  }
}

proof fn one_more_dead_byte(program: Program, left: [Symbol], address: Int, count: Int) {
  require address >= 0, count >= 0
  claim range_list(0, count).sum(item => program.bytes_dead(left, item, address + 1))
    == range_list(0, count).sum(item => program.bytes_dead(left, item, address)) + Int(
      0 <= item_at(program.layout.symbols, address) < count
        and program.is_bare(left, address)
        and not program.is_needed(program.layout.symbols, address)
    )
  decreases count

  if count > 0 { one_more_dead_byte(program, left, address, count - 1) }
}
