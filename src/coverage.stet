// Counts the bytes that a set of items covers, and charges each to the item that owns it today. The
// set has a Bool for each item.

import ./ownership { covers, items_before, owner_at }
import ./program { Program, aliases_agree, first_alias, has_item }
import ./reach { has_node }
import ./sweep { Run, end_of, is_owned }

// Returns how many of the bytes that each item owns today are covered by any item in a set.
pub fn bytes_covered_by(program: Program, set: [Bool]) -> List<u32> {
  claim are_counts_under(program, set, result, program.layout.flash_size)

  ends = ends_of(program, set)
  var bytes = List.filled(program.untangled.items.size, u32(0))
  for window in 0..program.layout.window_count() {
    invariant are_counts_under(program, set, bytes, window << program.layout.window_bits)

    spec (from, to) =
      (window << program.layout.window_bits, (window + 1) << program.layout.window_bits)
    runs = sweep.addresses(program.layout, window)
    for done, run in runs {
      invariant are_counts_under(program, set, bytes, end_of(runs, done, from))

      // The items that cover a byte come no later than its owner, so they cover the start of a run.
      end = min(run.end, ends[run.position])
      proof gap_adds_nothing(program, set, bytes, end_of(runs, done, from), run.start)
      proof run_is_counted(program, set, run, ends[run.position])
      if run.start < end { bytes[run.item] += end - run.start }
    }
  }

  proof gap_adds_nothing(
    program,
    set,
    bytes,
    program.layout.flash_size,
    program.layout.window_count() << program.layout.window_bits,
  )
  bytes
}

// Returns, for each position in today's layout, how far the set's items up to that one go.
fn ends_of(program: Program, set: [Bool]) -> List<u32> {
  claim result.size == program.layout.symbols.size
  claim every position, end in result { is_end_of(program, set, position + 1, end) }

  var ends = List<u32>(), end = u32(0)
  for done, symbol in program.layout.symbols {
    invariant ends.size == done and is_end_of(program, set, done, end)

    proof has_item(program.layout.symbols, symbol)
    if symbol.size > 0 and set[program.item_of_symbol[symbol.number]] {
      end = max(end, u32(symbol.end()))
    }

    ends.push(end)
  }

  ends
}

// Whether any item in a set covers a byte.
pub spec fn is_under(program: Program, set: [Bool], address: Int) -> Bool {
  opaque
  any symbol in program.layout.symbols {
    covers(symbol, address) and has_node(set, program.item(symbol))
  }
}

pub spec fn bytes_under(program: Program, set: [Bool], item: Int?, end: Int) -> Int {
  range_list(0, end)
    .count(address => program.counts(item, address) and is_under(program, set, address))
}

pub spec fn are_counts_under(program: Program, set: [Bool], bytes: [u32], end: Int) -> Bool {
  bytes.size == program.untangled.items.size
    and bytes.sum(count => Int(count)) == bytes_under(program, set, none, end)
    and every item, count in bytes { count == bytes_under(program, set, item, end) }
}

// Whether `end` is as far as a set's items go, of today's first `count` symbols.
spec fn is_end_of(program: Program, set: [Bool], count: Int, end: Int) -> Bool {
  symbols = program.layout.symbols
  count <= symbols.size
    and (every i in 0..count {
      if symbols[i].size > 0 and has_node(set, program.item(symbols[i])) { symbols[i].end() <= end }
    })
    and (end == 0 or any i in 0..count {
      symbols[i].size > 0 and has_node(set, program.item(symbols[i])) and symbols[i].end() == end
    })
}

proof fn stretch_is_counted(
  program: Program,
  set: [Bool],
  item: Int?,
  start: Int,
  end: Int,
  is_counted: Bool,
) {
  require 0 <= start <= end,
    every address in start..end {
      (program.counts(item, address) and is_under(program, set, address)) == is_counted
    }

  claim bytes_under(program, set, item, end)
    == bytes_under(program, set, item, start) + if is_counted { end - start } else { 0 }
  decreases end - start

  if start < end {
    stretch_is_counted(program, set, item, start, end - 1, is_counted)
  }
}

proof fn gap_adds_nothing(program: Program, set: [Bool], bytes: [u32], start: Int, end: Int) {
  require 0 <= start <= end, is_owned(program.layout.symbols, start, end, -1)
  claim are_counts_under(program, set, bytes, start) == are_counts_under(program, set, bytes, end)

  prove every address in start..end {
    every position, symbol in program.layout.symbols {
      if covers(symbol, address) { false }
    }
  } by {
    ownership.owner_is_innermost(program.layout.symbols, address, position)
  }

  prove every address in start..end { not is_under(program, set, address) }
  prove every item: Int? {
    bytes_under(program, set, item, end) == bytes_under(program, set, item, start)
  }
}

proof fn is_under_before_end(program: Program, set: [Bool], address: Int, set_end: Int) {
  require address >= 0, owner_at(program.layout.symbols, address) >= 0
  require is_end_of(program, set, owner_at(program.layout.symbols, address) + 1, set_end)
  claim is_under(program, set, address) == (address < set_end)

  symbols = program.layout.symbols
  prove every position, symbol in symbols {
    if covers(symbol, address) and has_node(set, program.item(symbol)) { address < set_end }
  } by {
    first = first_alias(symbols, position)
    aliases_agree(symbols, symbols[first], symbol)
  }

  prove every i in 0..=owner_at(symbols, address) { symbols[i].address <= address }
}

proof fn run_is_counted(program: Program, set: [Bool], run: Run, set_end: Int) {
  require is_end_of(program, set, run.position + 1, set_end)
  require run.start < run.end, is_owned(program.layout.symbols, run.start, run.end, run.position)
  require run.item == items_before(program.layout.symbols, run.position)
  claim every item: Int? {
    bytes_under(program, set, item, run.end)
      == bytes_under(program, set, item, run.start)
        + if item is none or item == Int(run.item) {
          max(min(run.end, set_end) - run.start, 0)
        } else {
          0
        }
  } by {
    split = max(min(run.end, set_end), run.start)
    prove every address in run.start..run.end {
      is_under(program, set, address) == (address < set_end)
    } by {
      is_under_before_end(program, set, address, set_end)
    }

    stretch_is_counted(program, set, item, run.start, split, item is none or item == Int(run.item))
    stretch_is_counted(program, set, item, split, run.end, false)
  }
}
