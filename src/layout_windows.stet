// Works out what each window needs to know of those before it.
part of layout

// Whether an item is as `open` says, and is the next one up a pile from the position `lower`. It
// outlasts every item in between, and ends before that one.
pub spec fn rests_on(symbols: [Symbol], open: Open, lower: Int) -> Bool {
  is_item(symbols, open.position)
    and open.end == symbols[open.position].address + symbols[open.position].size
    and open.item == items_before(symbols, open.position)
    and lower < open.position
    and all_end_by(symbols, lower + 1, open.position, open.end)
    and (lower < 0 or open.end < symbols[lower].address + symbols[lower].size)
}

// Returns the position of the item at the top of a pile, or -1 if it's empty.
pub spec fn position_of(carried: [Carried], top: u32?) -> Int {
  if top is some(i) and i < carried.size { carried[i].open.position } else { -1 }
}

pub spec fn is_pile(carried: [Carried], top: u32?) -> Bool {
  top is not some(i) or i < carried.size
}

pub spec fn are_piles(symbols: [Symbol], carried: [Carried]) -> Bool {
  every one in carried {
    is_pile(carried, one.below) and rests_on(symbols, one.open, position_of(carried, one.below))
  }
}

// Whether a window has the right position, item and pile for the address where it starts.
pub spec fn starts_at(symbols: [Symbol], carried: [Carried], window: Window, origin: Int) -> Bool {
  divides(symbols, window.first_position, origin)
    and window.first_item == items_before(symbols, window.first_position)
    and is_pile(carried, window.carried)
    and position_of(carried, window.carried) < window.first_position
    and all_end_by(symbols, position_of(carried, window.carried) + 1, window.first_position, origin)
}

// Whether `boundary` is a fit place to divide the runs, for a window that starts at `origin`.
pub spec fn is_boundary(
  symbols: [Symbol],
  first_position: Int,
  origin: Int,
  boundary: Int,
) -> Bool {
  (every position in 0..first_position {
    if is_item(symbols, position) { symbols[position].address < boundary }
  })
    and all_start_from(symbols, first_position, symbols.size, boundary)
    and (boundary >= origin or all_end_by(symbols, 0, first_position, boundary))
    and follows_an_item(symbols, boundary)
}

// What's in one window. Its items are numbered from its own start.
data Survey { item_count: u32, first_start: Size?, last_end: Size, leaving: List<Open> }

spec fn after(leaving: [Open], count: Int, first: Int) -> Int {
  if 0 < count <= leaving.size { leaving[count - 1].position + 1 } else { first }
}

// Whether `leaving` has just the items among some positions that go on past `limit`.
spec fn are_leaving(symbols: [Symbol], first: Int, last: Int, limit: Int, leaving: [Open]) -> Bool {
  (every i, open in leaving {
    first <= after(leaving, i, first) <= open.position < last
      and is_item(symbols, open.position)
      and limit < open.end == symbols[open.position].address + symbols[open.position].size
      and open.item == items_before(symbols, open.position) - items_before(symbols, first)
      and all_end_by(symbols, after(leaving, i, first), open.position, limit)
  }) and all_end_by(symbols, after(leaving, leaving.size, first), last, limit)
}

// Whether an address is 0, or the end of an item before some position.
spec fn is_an_end(symbols: [Symbol], last: Int, address: Int) -> Bool {
  address == 0 or any position in 0..last {
    is_item(symbols, position) and symbols[position].address + symbols[position].size == address
  }
}

spec fn has_extremes(symbols: [Symbol], first: Int, last: Int, found: Survey) -> Bool {
  all_end_by(symbols, first, last, found.last_end)
    and is_an_end(symbols, last, found.last_end)
    and if found.first_start is some(start) {
      all_start_from(symbols, first, symbols.size, start) and any position in first..last {
        is_item(symbols, position) and symbols[position].address == start
      }
    } else {
      every position in first..last { not is_item(symbols, position) }
    }
}

spec fn is_survey(symbols: [Symbol], first: Int, last: Int, limit: Int, found: Survey) -> Bool {
  found.item_count == items_before(symbols, last) - items_before(symbols, first)
    and are_leaving(symbols, first, last, limit, found.leaving)
    and has_extremes(symbols, first, last, found)
}

fn survey(symbols: [Symbol], first: Size, last: Size, window_end: Size) -> Survey {
  require first <= last <= symbols.size
  proved require is_sorted(symbols)
  claim is_survey(symbols, first, last, window_end, result)

  var item_count = u32(0), last_end: Size = 0, leaving = List<Open>()
  for position in first..last {
    invariant item_count == items_before(symbols, position) - items_before(symbols, first)
    invariant are_leaving(symbols, first, position, window_end, leaving)
    invariant all_end_by(symbols, first, position, last_end)
      and is_an_end(symbols, position, last_end)

    symbol = symbols[position]
    is_new = starts_item(symbols, position)
    last_end = max(last_end, symbol.end() * Int(is_new))
    if symbol.end() > window_end and is_new {
      leaving.push(Open { end: symbol.end(), item: item_count, position: u32(position) })
    }

    item_count += u32(Int(is_new))
  }

  for position in first..last {
    invariant every earlier in first..position { not is_item(symbols, earlier) }

    if starts_item(symbols, position) {
      return Survey { item_count, first_start: symbols[position].address, last_end, leaving }
    }
  }

  Survey { item_count, first_start: none, last_end, leaving }
}

spec fn are_surveys(symbols: [Symbol], bounds: [Int], bits: WindowBits, surveys: [Survey]) -> Bool {
  bounds.size == surveys.size + 1
    and bounds[0] == 0
    and bounds[surveys.size] == symbols.size
    and (every window, bound in bounds { divides(symbols, bound, window << bits) })
    and every window, found in surveys {
      bounds[window] <= bounds[window + 1]
        and is_survey(symbols, bounds[window], bounds[window + 1], (window + 1) << bits, found)
    }
}

// Returns where each window's share of the runs starts, and then where the last item ends.
fn find_boundaries(
  symbols: ProofOnly<List<Symbol>>,
  bounds: [Int],
  bits: WindowBits,
  surveys: [Survey],
) -> List<Size> {
  proved require are_surveys(symbols, bounds, bits, surveys)
  claim result.size == bounds.size and result[0] == 0
  claim every window, boundary in result {
    is_boundary(symbols, bounds[window], window << bits, boundary)
  }

  claim every later, boundary in result {
    every earlier in 0..later { result[earlier] <= boundary }
  }

  claim all_end_by(symbols, 0, symbols.size, result[surveys.size])

  var boundaries: List<Size> = [0]
  for window, found in surveys {
    invariant boundaries.size == window + 1 and boundaries[0] == 0
    invariant every done, boundary in boundaries {
      all_end_by(symbols, 0, bounds[done], boundary) and is_an_end(symbols, bounds[done], boundary)
    }

    invariant every later, boundary in boundaries {
      every earlier in 0..later { boundaries[earlier] <= boundary }
    }

    boundaries.push(max(boundaries[window], found.last_end))
  }

  spec covered = boundaries
  var next_start = boundaries[surveys.size]
  for window, found in reverse surveys {
    invariant every earlier in 0..window { boundaries[earlier] == covered[earlier] }
    invariant every later in window..boundaries.size {
      is_boundary(symbols, bounds[later], later << bits, boundaries[later])
    }

    invariant every b in window..boundaries.size {
      every a in window..b { boundaries[a] <= boundaries[b] }
    }

    invariant boundaries[window] == min(covered[window], next_start)
    invariant all_start_from(symbols, bounds[window], symbols.size, next_start)
    invariant next_start >= window << bits or next_start == covered[surveys.size]

    next_start = found.first_start else next_start
    boundaries[window] = min(boundaries[window], next_start)
  }

  boundaries
}

// The piles share what they have in common, so this is linear even if every item covers them all.
fn join(
  symbols: ProofOnly<List<Symbol>>,
  bounds: [Int],
  bits: WindowBits,
  surveys: [Survey],
  boundaries: [Size],
) -> (List<Window>, List<Carried>) {
  proved require are_surveys(symbols, bounds, bits, surveys)
  claim result.0.size == bounds.size <= boundaries.size and are_piles(symbols, result.1)
  claim every number, window in result.0 {
    window.first_position == bounds[number]
      and window.first_run == boundaries[number]
      and starts_at(symbols, result.1, window, number << bits)
  }

  var windows: List<Window> = [
    Window { first_position: 0, first_item: 0, carried: none, first_run: boundaries[0] },
  ]
  var carried = List<Carried>()
  for number, found in surveys {
    invariant windows.size == number + 1 <= boundaries.size and are_piles(symbols, carried)
    invariant every done, window in windows {
      window.first_position == bounds[done]
        and window.first_run == boundaries[done]
        and starts_at(symbols, carried, window, done << bits)
    }

    (last, end) = (windows[number], (number + 1) << bits)
    top = carry(symbols, edit carried, last, found.leaving, proof_only(bounds[number + 1]), end)
    windows.push(Window {
      first_position: u32(bounds[number + 1]),
      first_item: last.first_item + found.item_count,
      carried: top,
      first_run: boundaries[number + 1],
    })
  }

  (windows, carried)
}

// Puts the items that leave a window on its pile, and returns the pile at its end.
fn carry(
  symbols: ProofOnly<List<Symbol>>,
  edit carried: List<Carried>,
  window: Window,
  leaving: [Open],
  last: ProofOnly<Int>,
  window_end: Size,
) -> u32? {
  proved require are_piles(symbols, carried) and is_pile(carried, window.carried)
  proved require window.first_item == items_before(symbols, window.first_position)
  proved require position_of(carried, window.carried) < window.first_position <= last
  proved require all_end_by(
    symbols,
    position_of(carried, window.carried) + 1,
    window.first_position,
    window_end,
  )
  proved require are_leaving(symbols, window.first_position, last, window_end, leaving)
  claim (old carried).is_prefix_of(carried)
    and are_piles(symbols, carried)
    and is_pile(carried, result)
  claim position_of(carried, result) < last
  claim all_end_by(symbols, position_of(carried, result) + 1, last, window_end)

  var top =
    drop_ending_by(symbols, carried, window.carried, window_end, proof_only(window.first_position))
  for i, Open { end, item, position } in leaving {
    invariant position_of(carried, top) < after(leaving, i, window.first_position) <= last

    below = drop_ending_by(symbols, carried, top, end, proof_only(position))
    carried.push(Carried { open: Open { end, item: window.first_item + item, position }, below })
    top = u32(carried.size - 1)
  }

  top
}

// Returns what's left of a pile without the items on top that end at or before an address.
fn drop_ending_by(
  symbols: ProofOnly<List<Symbol>>,
  carried: [Carried],
  pile: u32?,
  address: Size,
  next: ProofOnly<Int>,
) -> u32? {
  proved require are_piles(symbols, carried) and is_pile(carried, pile)
  proved require all_end_by(symbols, position_of(carried, pile) + 1, next, address)
  claim is_pile(carried, result) and position_of(carried, result) <= position_of(carried, pile)
  claim all_end_by(symbols, position_of(carried, result) + 1, next, address)
  claim result is not some(i) or carried[i].open.end > address

  var top = pile
  while top is some(i) and carried[i].open.end <= address { top = carried[i].below }

  top
}
