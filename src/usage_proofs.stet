// Why the graph's edges, and so the bytes that are in use, follow the rules in cut_rules.
part of usage

// Whether `originals` has today's number for each item that's left.
spec fn are_originals(program: Program, left: [Symbol], originals: [u32]) -> Bool {
  originals.size == items_before(left, left.size)
    and (every position, symbol in left {
      if is_item(left, position) {
        items_before(left, position) < originals.size
          and originals[items_before(left, position)] == program.item(symbol)
      }
    })
    and every number in 0..originals.size {
      any position in 0..left.size {
        is_item(left, position) and items_before(left, position) == number
      }
    }
}

spec fn are_makers(program: Program, left: [Symbol], makers: [u32]) -> Bool {
  makers.size == program.targets.size
    and every i, maker in makers { maker == program.maker(left, i) }
}

spec fn are_dropped(program: Program, left: [Symbol], is_dropped: [Bool]) -> Bool {
  is_dropped.size == program.item_of_symbol.size and every number, is_one in is_dropped {
    is_one == not any symbol in left {
      symbol.number == number and not program.is_gone(left, program.item(symbol))
    }
  }
}

spec fn follows_neighbors(program: Program, left: [Symbol], set: [Bool]) -> Bool {
  every inner in 0..left.size {
    every outer in 0..inner {
      every address: Int {
        if are_neighbors(left, outer, inner, address) and has_node(set, program.item(left[outer])) {
          has_node(set, program.item(left[inner]))
        }
      }
    }
  }
}

proof fn originals_are_left(program: Program, left: [Symbol], originals: [u32], node: Int) {
  require are_originals(program, left, originals), 0 <= node < program.untangled.items.size + 1
  claim program.is_gone(left, node)
    == (node < program.untangled.items.size
      and not any i in 0..originals.size { originals[i] == node })
}

// An item needs the next one in, which needs the next, and so on.
proof fn chain_is_followed(
  program: Program,
  left: [Symbol],
  set: [Bool],
  outer: Int,
  inner: Int,
  address: Int,
) {
  require follows_neighbors(program, left, set),
    outer <= inner,
    is_item(left, outer),
    is_item(left, inner)
  require covers(left[outer], address),
    covers(left[inner], address),
    has_node(set, program.item(left[outer]))
  claim has_node(set, program.item(left[inner]))
  decreases inner - outer

  if outer < inner
      and range_list(0, left.size)
          .find_where(next => next > outer and is_item(left, next) and covers(left[next], address))
        is some(next) {
    prove are_neighbors(left, outer, next, address)
    chain_is_followed(program, left, set, next, inner, address)
  }
}

proof fn neighbors_are_enough(program: Program, left: [Symbol], set: [Bool]) {
  require is_sorted(left), follows_neighbors(program, left, set)
  claim program.follows_overlaps(left, set)

  prove every a, outer in left {
    every b, inner in left {
      if inner.size > 0 and shares_bytes(outer, inner) and has_node(set, program.item(outer)) {
        has_node(set, program.item(inner))
      }
    }
  } by {
    (from, to) = (first_alias(left, a), first_alias(left, b))
    if from <= to {
      chain_is_followed(program, left, set, from, to, inner.address)
    }
  }
}

proof fn needed_is_under_live(
  program: Program,
  left: [Symbol],
  is_live: [Bool],
  item: Int?,
  end: Int,
) {
  require program.are_live(left, is_live), end >= 0
  claim program.bytes_needed(left, item, end) == bytes_under(program, is_live, item, end)
  decreases end

  if end > 0 {
    needed_is_under_live(program, left, is_live, item, end - 1)
    prove program.is_needed(left, end - 1) == is_under(program, is_live, end - 1)
  }
}

// Whether `bytes` has how many of each item's bytes before `end` are needed.
spec fn are_counts(program: Program, left: [Symbol], bytes: [u32], end: Int) -> Bool {
  bytes.size == program.untangled.items.size
    and bytes.sum(count => Int(count)) == program.bytes_needed(left, none, end)
    and every item, count in bytes { count == program.bytes_needed(left, item, end) }
}

pub spec fn Usage.describes(self, program: Program, left: [Symbol]) -> Bool {
  program.are_live(left, @is_live) and are_counts(program, left, @bytes, program.layout.flash_size)
}
