// Works out "Kept by": the symbols that keep the bytes that are cut, but still needed. `is_cut`
// says whether each item has a picked symbol.

import ./holdings { Holdings, bytes_held }
import ./image { Symbol }
import ./layout { Layout }
import ./ownership { covers, is_sorted }
import ./program {
  Program, cuts_revive_nothing, has_item, item_has_one_range, reachable_is_left, stays_closed,
}
import ./usage { Usage }

// Returns, for each symbol by its number, how many of the cut items' bytes it covers if it's left.
// That takes no search, so it can run beside one.
pub fn held_bytes(program: Program, left: Layout, is_cut: [Bool]) -> List<u32> {
  proved require program.allows(left.symbols)
  claim are_held(program, left.symbols, left.symbols.size, is_cut, result)

  cut_bytes = Holdings.new(program.layout, is_cut)
  var counts = List.filled(program.item_of_symbol.size, u32(0))
  for done, symbol in left.symbols {
    invariant are_held(program, left.symbols, done, is_cut, counts)

    counts[symbol.number] = cut_bytes.count_in(symbol.address, u32(symbol.end()))
  }

  counts
}

// Returns, for each symbol by its number, how many of the cut items' bytes it keeps in use.
pub fn keeper_bytes(
  held: [u32],
  after: Usage,
  program: Program,
  left: ProofOnly<Layout>,
  is_cut: ProofOnly<List<Bool>>,
) -> List<u32> {
  proved require are_held(program, left.symbols, left.symbols.size, is_cut, held)
    and after.describes(program, left.symbols)
  claim program.are_keepers(left.symbols, is_cut, result)

  counts = List.filled_by(held.size, symbol => {
    if after.is_live[program.item_of_symbol[symbol]] { held[symbol] } else { 0 }
  })

  prove every symbol in program.layout.symbols {
    counts[symbol.number] == program.bytes_kept_by(left.symbols, is_cut, symbol)
  } by {
    has_item(program.layout.symbols, symbol)
    if symbol.size == 0 or program.is_reachable(left.symbols, program.item(symbol)) {
      held_is_kept(program, left.symbols, is_cut, symbol, symbol.end())
    }
  }

  counts
}

// Whether `counts` has the cut items' bytes in each of the first `count` symbols that are left, and
// 0 for the others.
pub spec fn are_held(
  program: Program,
  left: [Symbol],
  count: Int,
  is_cut: [Bool],
  counts: [u32],
) -> Bool {
  symbols = program.layout.symbols
  count <= left.size and counts.size == program.item_of_symbol.size and every symbol in symbols {
    symbol.number < counts.size
      and counts[symbol.number]
        == if any i in 0..count { left[i] == symbol } {
          bytes_held(symbols, is_cut, symbol.end()) - bytes_held(symbols, is_cut, symbol.address)
        } else {
          0
        }
  }
}

// Each byte of a reachable symbol is needed, so it's enough to ask who owns it.
proof fn held_is_kept(program: Program, left: [Symbol], is_cut: [Bool], symbol: Symbol, end: Int) {
  require program.layout.symbols.has(symbol), symbol.address <= end <= symbol.end()
  require symbol.size == 0 or program.is_reachable(left, program.item(symbol))
  claim range_list(symbol.address, end).count(address => program.is_kept(left, is_cut, address))
    == bytes_held(program.layout.symbols, is_cut, end)
      - bytes_held(program.layout.symbols, is_cut, symbol.address)
  decreases end - symbol.address

  if symbol.address < end {
    held_is_kept(program, left, is_cut, symbol, end - 1)
    prove covers(symbol, end - 1) and program.is_needed(left, end - 1)
  }
}

// Rule 13. Say that a second cut leaves only `fewer`, which has none of the symbols that "Kept by"
// counted for the first. Then each byte that was cut, but still needed, is freed.
pub proof fn cutting_its_keepers_frees_a_byte(
  program: Program,
  left: [Symbol],
  after: Usage,
  is_cut: [Bool],
  fewer: [Symbol],
  address: Int,
) {
  require program.allows(left),
    after.describes(program, left),
    program.is_kept(left, is_cut, address)
  require is_sorted(fewer),
    every symbol in fewer {
      left.has(symbol) and program.bytes_kept_by(left, is_cut, symbol) == 0
    }

  claim program.is_needed(program.layout.symbols, address) and not program.is_needed(fewer, address)

  symbols = program.layout.symbols
  cuts_revive_nothing(program, left, address)
  stays_closed(program, left, fewer, after.is_live)
  prove every symbol in symbols {
    if covers(symbol, address) and program.is_reachable(fewer, program.item(symbol)) { false }
  } by {
    has_item(symbols, symbol)
    reachable_is_left(program, fewer, after.is_live, program.item(symbol))
    if fewer.first_where(other => other.size > 0 and program.item(other) == program.item(symbol))
        is some(alias) {
      item_has_one_range(symbols, symbol, alias)
      prove range_list(alias.address, alias.end())[address - alias.address] == address
      prove program.bytes_kept_by(left, is_cut, alias) > 0
    }
  }
}
