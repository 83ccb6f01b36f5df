// Turns symbols, which may overlap in any way, into runs of flash that don't.

import ./image { Symbol }
import ./layout { Layout, Open, position_of, starts_item }
import ./ownership {
  all_end_by, all_start_from, bytes_owned, stretch_is_counted, is_item, is_sorted, items_before,
  owner_at,
}
import ./pile { Pile }

// Some bytes that an item owns. It's known by its number, and by the position of its first symbol.
pub data Run { start: u32, end: u32, item: u32, position: u32 }

// Whether `runs` are in order, and give each address in a range its owner. Those between them have
// none.
pub spec fn are_runs(symbols: [Symbol], runs: [Run], from: Int, to: Int) -> Bool {
  (every i, run in runs {
    from <= end_of(runs, i, from) <= run.start < run.end <= to
      and is_owned(symbols, end_of(runs, i, from), run.start, -1)
      and is_owned(symbols, run.start, run.end, run.position)
      and run.item == items_before(symbols, run.position)
  })
    and from <= to
    and is_owned(symbols, end_of(runs, runs.size, from), to, -1)
}

// Returns where the first `count` runs end.
pub spec fn end_of(runs: [Run], count: Int, from: Int) -> Int {
  if 0 < count <= runs.size { runs[count - 1].end } else { from }
}

pub spec fn is_owned(symbols: [Symbol], start: Int, end: Int, owner: Int) -> Bool {
  every address in start..end { owner_at(symbols, address) == owner }
}

// Sweeps just the addresses of a window, so a run that crosses its edge is cut in two.
pub fn addresses(layout: Layout, window: Size) -> List<Run> {
  require window + 1 < layout.windows.size
  claim are_runs(
    layout.symbols,
    result,
    window << layout.window_bits,
    (window + 1) << layout.window_bits,
  )

  sweep(layout, window, window << layout.window_bits, (window + 1) << layout.window_bits)
}

// Sweeps a window's share of the runs, which are whole, as are the gaps before them.
pub fn whole_runs(layout: Layout, window: Size) -> List<Run> {
  require window + 1 < layout.windows.size
  claim are_runs(
    layout.symbols,
    result,
    layout.windows[window].first_run,
    layout.windows[window + 1].first_run,
  )
  claim end_of(result, result.size, layout.windows[window].first_run)
    == layout.windows[window + 1].first_run

  // A window with no share would still have to pop all that ends before the next one's.
  (from, to) = (layout.windows[window].first_run, layout.windows[window + 1].first_run)
  if from == to { return [] }
  prove owner_at(layout.symbols, to - 1) >= 0
  sweep(layout, window, from, to)
}

// Whether an address is at or after the start of each item before a position, and of no other.
spec fn is_between(symbols: [Symbol], position: Int, address: Int) -> Bool {
  (every earlier in 0..position {
    if is_item(symbols, earlier) { symbols[earlier].address <= address }
  }) and all_start_from(symbols, position, symbols.size, address)
}

// Whether a pile has the owners from an address on, as far as the items before a position go.
spec fn is_current(layout: Layout, pile: Pile, position: Int, address: Int) -> Bool {
  pile.is_valid(layout)
    and pile.height() < position
    and all_end_by(layout.symbols, pile.height() + 1, position, address)
    and is_between(layout.symbols, position, address)
}

fn sweep(layout: Layout, window: Size, from: Size, to: Size) -> List<Run> {
  require window + 1 < layout.windows.size
  proved require from <= to
    and is_between(layout.symbols, layout.windows[window + 1].first_position, to)
  proved require is_between(layout.symbols, layout.windows[window].first_position, from)
  proved require all_end_by(
    layout.symbols,
    position_of(layout.carried, layout.windows[window].carried) + 1,
    layout.windows[window].first_position,
    from,
  )
  proved require to >= (window + 1) << layout.window_bits
    or all_end_by(layout.symbols, 0, layout.windows[window + 1].first_position, to)
  claim are_runs(layout.symbols, result, from, to)

  (here, last) = (layout.windows[window], Int(layout.windows[window + 1].first_position))
  symbols = layout.symbols[..]
  var pile = Pile.at(layout, window), address = from, item = here.first_item, runs = List<Run>()
  runs.reserve((last - here.first_position) * 9 / 8)
  var position: Size = here.first_position
  while position < last {
    invariant is_current(layout, pile, position, address) and address <= to and position <= last

    // Every byte before `address` has been given its owner.
    invariant are_runs(symbols, runs, from, address) and item == items_before(symbols, position)

    if not starts_item(symbols, position) {
      position += 1
      continue
    }

    symbol = symbols[position]
    advance(
      layout,
      edit pile,
      edit runs,
      address,
      symbol.address,
      proof_only(from),
      proof_only(position),
    )
    address = symbol.address

    // Most items overlap nothing, and need no pile.
    if pile.is_empty() and is_alone(symbols, position, last) {
      count = add_lone_items(symbols, position, last, item, edit runs, proof_only(from))
      (position, item) = (position + count, item + u32(count))
      address = symbols[position - 1].end()
      continue
    }

    pile.drop_ending_by(layout, symbol.end(), proof_only(position))
    pile.push(proof_only(layout), Open { end: symbol.end(), item, position: u32(position) })
    (position, item) = (position + 1, item + 1)
  }

  advance(layout, edit pile, edit runs, address, to, proof_only(from), proof_only(last))
  runs
}

// Whether a symbol has some bytes, and ends before the next one of its window starts.
pub inline fn is_alone(symbols: [Symbol], position: Int, last: Int) -> Bool {
  position + 1 < last
    and symbols[position].size > 0
    and symbols[position].end() <= symbols[position + 1].address
}

// Adds a run for each item from `first` on that overlaps nothing, and returns how many there are.
fn add_lone_items(
  symbols: [Symbol],
  first: Size,
  last: Size,
  first_item: u32,
  edit runs: List<Run>,
  from: ProofOnly<Int>,
) -> Size {
  require first < last <= symbols.size <= u32.max_value()
  proved require is_sorted(symbols) and is_item(symbols, first) and is_alone(symbols, first, last)
  proved require all_end_by(symbols, 0, first, symbols[first].address)
  proved require are_runs(symbols, runs, from, symbols[first].address)
    and first_item == items_before(symbols, first)
  claim 0 < result < last - first and items_before(symbols, first + result) == first_item + result
  claim is_item(symbols, first + result - 1)
    and is_alone(symbols, first + result - 1, last)
    and all_end_by(symbols, 0, first + result, symbols[first + result - 1].end())
  claim are_runs(symbols, runs, from, symbols[first + result - 1].end())

  var position = first, item = first_item
  loop {
    invariant first <= position < last
      and is_item(symbols, position)
      and is_alone(symbols, position, last)
    invariant all_end_by(symbols, 0, position, symbols[position].address)
    invariant are_runs(symbols, runs, from, symbols[position].address)
    invariant item == items_before(symbols, position) == first_item + position - first

    symbol = symbols[position]
    prove is_owned(symbols, symbol.address, symbol.end(), position)
    runs.push(Run { start: symbol.address, end: u32(symbol.end()), item, position: u32(position) })
    (position, item) = (position + 1, item + 1)
    if not is_alone(symbols, position, last) { return position - first }
  }
}

// Adds the runs between two addresses, where no item starts.
inline fn advance(
  layout: Layout,
  edit pile: Pile,
  edit runs: List<Run>,
  start: Size,
  end: Size,
  from: ProofOnly<Int>,
  position: ProofOnly<Int>,
) {
  proved require is_current(layout, pile, position, start)
    and are_runs(layout.symbols, runs, from, start)
  proved require start <= end and is_between(layout.symbols, position, end)
  claim is_current(layout, pile, position, end) and are_runs(layout.symbols, runs, from, end)

  var address = start
  while not pile.is_empty() {
    invariant is_current(layout, pile, position, address) and start <= address <= end
    invariant are_runs(layout.symbols, runs, from, address)

    top = pile.top
    stop = min(top.end, end)
    if address < stop {
      prove is_owned(layout.symbols, address, stop, top.position)
      runs.push(Run { start: u32(address), end: u32(stop), item: top.item, position: top.position })
      address = stop
    }

    if top.end > end { return }
    pile.pop(layout)
  }
}

// Returns the total size of an item's runs.
pub spec fn bytes_in(runs: [Run], item: Int) -> Int {
  runs.sum(run => if run.item == item { Int(run.end) - run.start } else { 0 })
}

pub proof fn runs_are_counted(symbols: [Symbol], runs: [Run], from: Int, to: Int, item: Int) {
  require are_runs(symbols, runs, from, to), from >= 0, item >= 0
  claim bytes_in(runs, item) == bytes_owned(symbols, item, to) - bytes_owned(symbols, item, from)
  decreases runs.size

  stretch_is_counted(symbols, item, end_of(runs, runs.size, from), to, false)
  if runs.last() is some(run) {
    runs_are_counted(symbols, runs[..runs.size - 1], from, run.start, item)
    stretch_is_counted(symbols, item, run.start, run.end, run.item == item)
  }
}
