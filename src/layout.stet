// The symbols in order of address, in *windows* of flash that cores can work on separately.

import parallel
import ./grouping
import ./image { Symbol }
import ./reader { Reader }

// An item that has started. It's known by its number, and by the position of its first symbol.
pub data Open { end: Size, item: u32, position: u32 }

// An item that goes on into a later window. `below` is the next one down the pile of those.
pub data Carried { open: Open, below: u32? }

// What a window needs to know of those before it.
pub data Window {
  first_position: u32,
  first_item: u32,
  carried: u32?,  // The top of the pile where the window starts.
  // Where its share of the runs starts: at the first item from here on, or the gap before that.
  first_run: Size,
}

pub type Layout {
  // By address, then longest first, then by number. So an item's aliases come right after it.
  pub readonly symbols: List<Symbol>,
  pub readonly windows: List<Window>,  // There's an extra one at the end, which is empty.
  pub readonly carried: List<Carried>,
  pub readonly window_bits: WindowBits,
}

const max_window_bits = 19
pub type WindowBits = Int where 0 <= it <= max_window_bits

pub fn Layout.read(reader: Reader) -> Layout {
  flash_size = reader.header.count(:flash)
  typical_size = flash_size * reader.batch_size / 4 / max(reader.header.count(:symbols), 1)
  window_bits: WindowBits = min(u64(typical_size).bit_width(), max_window_bits)
  count = (flash_size >> window_bits) + 1  // A label may be at the very end.
  Layout.new(
    reader.map_symbols(symbols => Batch.new(symbols, window_bits, count)),
    window_bits,
    count,
  )
}

// Lays out symbols that are already in memory.
pub fn Layout.of(symbols: [Symbol], flash_size: Size, window_bits: WindowBits) -> Layout {
  count = (flash_size >> window_bits) + 1
  Layout.new([Batch.new(symbols, window_bits, count)], window_bits, count)
}

fn Layout.new(batches: [Batch], window_bits: WindowBits, count: Size) -> Layout {
  bounds = List.filled_by(count + 1, window => batches.sum(batch => Int(batch.bounds[window])))
  var symbols = List.filled(bounds[count], blank)
  surveys = parallel.map_parts(edit symbols, bounds, (window, edit part) => {
    sort_into(edit part, batches.map(batch => batch.part(window)), window_bits)
    survey(part, (window + 1) << window_bits)
  })

  (windows, carried) = join(surveys, bounds, window_bits)
  Layout { symbols, windows, carried, window_bits }
}

pub fn Layout.window_count(self) -> Size { @windows.size - 1 }
pub fn Layout.item_count(self) -> u32 { @windows[@window_count()].first_item }

// Returns how many aliases the item at a position has.
pub inline fn Layout.alias_count(self, position: Int) -> Size {
  later = @symbols[position + 1..]
  key = sort_key(@symbols[position])
  if later.is_empty() or sort_key(later[0]) != key { return 0 }
  later.partition_point(symbol => sort_key(symbol) == key)
}

// Whether the symbol at a position has just the same bytes as the one before it.
inline fn is_repeat(symbols: [Symbol], position: Int) -> Bool {
  position > 0 and sort_key(symbols[position - 1]) == sort_key(symbols[position])
}

inline fn sort_key(symbol: Symbol) -> u64 { (u64(symbol.address) << 32) | u64(~symbol.size) }

const blank = Symbol {
  number: 0,
  address: 0,
  size: 0,
  module: 0,
  name_start: 0,
  name_size: 0,
  kind: :function,
  alignment_bits: 0,
}

// Some symbols, grouped by window, and otherwise in the table's order.
type Batch { symbols: List<Symbol>, bounds: List<u32> }

simd fn Batch.new(symbols: [Symbol], window_bits: WindowBits, window_count: Size) -> Batch {
  var grouped = List.filled(symbols.size, blank)
  windows = symbols.map(symbol => symbol.address >> window_bits)
  bounds = grouping.sort(symbols, windows, window_count, edit grouped)
  Batch { symbols: grouped, bounds }
}

fn Batch.part(self, window: Int) -> [Symbol] { @symbols[@bounds[window]..@bounds[window + 1]] }

const max_insertion_run = 32

// Spreads a window's symbols into more bins than there are symbols, which leaves little to sort.
// Every step is stable, so that aliases stay in the table's order.
simd fn sort_into(edit sorted: [Symbol], parts: [[Symbol]], window_bits: WindowBits) {
  bin_bits = min(u64(sorted.size).bit_width(), window_bits)
  (shift, mask) = (window_bits - bin_bits, u32((1 << bin_bits) - 1))
  var bounds = List.filled(1 << bin_bits, u32(0))
  for i, part in parts {
    if parts.get(i + 1) is some(next) {
      for k in 0..next.size by 2 { next.prefetch(k) }
    }

    for symbol in part { bounds[(symbol.address >> shift) & mask] += 1 }
  }

  is_crowded = (bounds.max() else 0) > max_insertion_run
  grouping.add_up(edit bounds)
  for part in reverse parts {
    for symbol in reverse part {
      sorted[grouping.take_place(edit bounds[(symbol.address >> shift) & mask])] = symbol
    }
  }

  if is_crowded {
    sorted.sort_by(symbol => sort_key(symbol))
    return
  }

  for i in 1..sorted.size {
    if sort_key(sorted[i - 1]) <= sort_key(sorted[i]) { continue }
    symbol = sorted[i]
    var to = i
    while to > 0 and sort_key(sorted[to - 1]) > sort_key(symbol) {
      sorted[to] = sorted[to - 1]
      to -= 1
    }

    sorted[to] = symbol
  }
}

// What's in one window. Its items and positions count from its own start.
data Survey { item_count: u32, first_start: Size?, last_end: Size, leaving: List<Open> }

fn survey(symbols: [Symbol], window_end: Size) -> Survey {
  var item_count = u32(0), last_end: Size = 0, leaving = List<Open>()
  for position, symbol in symbols {
    is_item = (symbol.size > 0) & (not is_repeat(symbols, position))
    last_end = max(last_end, symbol.end() * Int(is_item))
    if symbol.end() > window_end and is_item {
      leaving.push(Open { end: symbol.end(), item: item_count, position: u32(position) })
    }

    item_count += u32(Int(is_item))
  }

  first_start = symbols.first_where(symbol => symbol.size > 0).map(symbol => Size(symbol.address))
  Survey { item_count, first_start, last_end, leaving }
}

// The piles share what they have in common, so this is linear even if every item covers them all.
fn join(
  surveys: [Survey],
  bounds: [Int],
  window_bits: WindowBits,
) -> (List<Window>, List<Carried>) {
  var windows = List<Window>(), carried = List<Carried>()
  var top: u32? = none, first_item = u32(0), covered: Size = 0
  for window, first in bounds {
    first_position = u32(first)
    while top is some(i) and carried[i].open.end <= window << window_bits { top = carried[i].below }
    windows.push(Window { first_position, first_item, carried: top, first_run: covered })

    found = surveys.get(window) else break
    for Open { end, item, position } in found.leaving {
      while top is some(i) and carried[i].open.end <= end { top = carried[i].below }
      open = Open { end, item: first_item + item, position: first_position + position }
      carried.push(Carried { open, below: top })
      top = u32(carried.size - 1)
    }

    first_item += found.item_count
    covered = max(covered, found.last_end)
  }

  var next_start = covered
  for window, found in reverse surveys {
    next_start = found.first_start else next_start
    windows[window].first_run = min(windows[window].first_run, next_start)
  }

  (windows, carried)
}
