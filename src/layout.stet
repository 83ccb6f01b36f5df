// The symbols in order of address, in *windows* of flash that cores can work on separately.

import cores
import parallel
import ./counting_sort
import ./image { Header, Symbol }
import ./ownership {
  all_end_by, all_start_from, are_numbered, follows_an_item, is_item, is_sorted, items_before,
  precedes,
}
import ./reader { Reader }

part layout_windows

// An item that has started. It's known by its number, and by the position of its first symbol.
pub data Open { end: Size, item: u32, position: u32 }

// An item that goes on into a later window. `below` is the next one down the pile of those.
pub data Carried { open: Open, below: u32? }

// What a window needs to know of those before it.
pub data Window {
  first_position: u32,
  first_item: u32,
  carried: u32?,  // The top of the pile where the window starts.
  // Where its share of the runs starts: at the first item from here on, or the gap before that.
  first_run: Size,
}

pub type Layout {
  // By address, then longest first, then by number. So an item's aliases come right after it.
  pub readonly symbols: List<Symbol>,
  pub readonly windows: List<Window>,  // There's an extra one at the end, which is empty.
  pub readonly carried: List<Carried>,
  pub readonly window_bits: WindowBits,
  pub readonly flash_size: Size,
}
  claim is_sorted(@symbols) and are_piles(@symbols, @carried)
  claim every symbol in @symbols { symbol.end() <= @flash_size }
  claim @windows.size == (@flash_size >> @window_bits) + 2 and @windows[0].first_run == 0
  claim every number, window in @windows {
    starts_at(@symbols, @carried, window, number << @window_bits)
      and is_boundary(@symbols, window.first_position, number << @window_bits, window.first_run)
      and every earlier in 0..number { @windows[earlier].first_run <= window.first_run }
  }
  claim @windows[@windows.size - 1].first_position == @symbols.size
  claim all_end_by(@symbols, 0, @symbols.size, @windows[@windows.size - 1].first_run)

const max_window_bits = 19
pub type WindowBits = Int where 0 <= it <= max_window_bits

pub fn Layout.read(reader: Reader) -> Layout {
  claim if succeeds { result.flash_size == reader.header.count(:flash) }
  claim if succeeds { are_numbered(result.symbols, reader.header.count(:symbols)) }

  // It has every symbol in the file's table, as it's written there, and no other.
  claim every file: List<u8> {
    if succeeds and reader.holds(file) {
      result.is_of(reader.header, file) and reader.header.has_valid(file, :symbols)
    }
  }

  flash_size = reader.header.count(:flash)
  typical_size = flash_size * reader.batch_size / 4 / max(reader.header.count(:symbols), 1)
  window_bits: WindowBits = min(u64(typical_size).bit_width(), max_window_bits)
  count = (flash_size >> window_bits) + 1  // A label may be at the very end.
  batches = read_batches(reader, window_bits, count)
  Layout.new(batches, window_bits, flash_size)
}

fn read_batches(reader: Reader, window_bits: WindowBits, count: Size) -> List<Batch> {
  claim every file: List<u8> {
    if succeeds and reader.holds(file) {
      every batch in result {
        every symbol in batch.symbols {
          reader.header.is_valid_record(file, :symbols, symbol.number)
        }
      }
    }
  }

  claim if succeeds {
    every batch in result { batch.fits(window_bits, count, reader.header.count(:flash)) }
  }

  claim if succeeds {
    every number in 0..reader.header.count(:symbols) {
      any batch in result { has_number(batch.symbols, number) }
    }
  }

  claim every file: List<u8> {
    if succeeds and reader.holds(file) {
      every batch in result { are_listed(reader.header, file, batch.symbols) }
    }
  }

  claim if succeeds {
    every a: Symbol {
      every b: Symbol {
        if is_in(result, a) and is_in(result, b) {
          a.number < reader.header.count(:symbols) and (a.number != b.number or a == b)
        }
      }
    }
  }

  // Unlike a map, a fold always fails with the first flaw.
  starts = reader.batch_starts(:symbols, reader.batch_size)
  batches = cores.fold(
    starts,
    :in_order,
    List<Batch>(),
    first => Batch.read(reader, first, window_bits, count),
    (edit so_far, take batch) => so_far.push(batch),
  )

  prove batches.size == starts.size and every i, batch in batches {
    batch.has_numbers(starts[i], min(starts[i] + reader.batch_size, reader.header.count(:symbols)))
  }

  prove every i, batch in batches {
    batch.has_only(starts[i], min(starts[i] + reader.batch_size, reader.header.count(:symbols)))
  }

  batches
}

pub spec fn Layout.is_of(self, header: Header, file: [u8]) -> Bool {
  are_listed(header, file, @symbols)
    and every number in 0..header.count(:symbols) { has_number(@symbols, number) }
}

pub spec fn has_number(symbols: [Symbol], number: Int) -> Bool {
  any symbol in symbols { symbol.number == number }
}

pub spec fn are_listed(header: Header, file: [u8], symbols: [Symbol]) -> Bool {
  every symbol in symbols { header.lists(file, symbol) }
}

// Lays out symbols that are already in memory.
pub fn Layout.of(symbols: [Symbol], flash_size: Size, window_bits: WindowBits) -> Layout {
  require every symbol in symbols { symbol.end() <= flash_size }
  claim every symbol: Symbol { result.symbols.has(symbol) == symbols.has(symbol) }

  Layout.new(
    [Batch.new(symbols, window_bits, (flash_size >> window_bits) + 1)],
    window_bits,
    flash_size,
  )
}

fn Layout.new(batches: [Batch], window_bits: WindowBits, flash_size: Size) -> Layout {
  proved require every batch in batches {
    batch.fits(window_bits, (flash_size >> window_bits) + 1, flash_size)
  }

  claim result.flash_size == flash_size
  claim every batch in batches {
    every symbol in batch.symbols { result.symbols.has(symbol) }
  }

  claim every symbol in result.symbols { is_in(batches, symbol) }

  count = (flash_size >> window_bits) + 1
  (symbols, bounds) = merge(batches, window_bits, count)
  surveys = parallel.filled_by(count, window => {
    survey(symbols, bounds[window], bounds[window + 1], (window + 1) << window_bits)
  })

  boundaries = find_boundaries(proof_only(symbols), bounds, window_bits, surveys)
  (windows, carried) = join(proof_only(symbols), bounds, window_bits, surveys, boundaries)
  Layout { symbols, windows, carried, window_bits, flash_size }
}

// Returns all the symbols in order, and where each window's start.
fn merge(batches: [Batch], window_bits: WindowBits, count: Size) -> (List<Symbol>, List<Int>) {
  proved require every batch in batches {
    batch.window_bits == window_bits and batch.bounds.size == count + 1
  }

  claim is_sorted(result.0) and result.1.size == count + 1
  claim every symbol: Symbol { result.0.has(symbol) == is_in(batches, symbol) }

  claim every window, bound in result.1 { divides(result.0, bound, window << window_bits) }
  claim result.1[0] == 0 and result.1[count] == result.0.size

  bounds = List.filled_by(count + 1, window => batches.sum(batch => Int(batch.bounds[window])))
  prove bounds[0] == 0
  var symbols = List.filled(bounds[count], blank)
  parallel.parts(edit symbols, bounds, (window, edit part) => {
    invariant symbols.size == bounds[count]
    invariant is_sorted(symbols[..bounds[window]])
    invariant every done in 0..=window {
      divides(symbols[..bounds[window]], bounds[done], done << window_bits)
    }

    invariant every k in 0..bounds[window] { is_in(batches, symbols[k]) }
    invariant every done in 0..window {
      has_window(symbols[bounds[done]..bounds[done + 1]], batches, done, window_bits)
    }

    sort_into(edit part, gather(batches, window, window_bits, part.size), window_bits)
    prove has_window(part, batches, window, window_bits)
  })

  prove every symbol: Symbol {
    if is_in(batches, symbol) { symbols.has(symbol) }
  } by {
    prove is_in_window(symbol, symbol.address >> window_bits, window_bits)
    prove (symbol.address >> window_bits) < count
    prove symbols[
      bounds[symbol.address >> window_bits]..bounds[(symbol.address >> window_bits) + 1]
    ].has(symbol)
  }

  (symbols, bounds)
}

spec fn is_in(batches: [Batch], symbol: Symbol) -> Bool {
  any batch in batches { batch.symbols.has(symbol) }
}

spec fn has_window(part: [Symbol], batches: [Batch], window: Int, bits: WindowBits) -> Bool {
  opaque
  every symbol: Symbol {
    if is_in(batches, symbol) and is_in_window(symbol, window, bits) { part.has(symbol) }
  }
}

// Whether the symbols before a position are just those that start before an address.
pub spec fn divides(symbols: [Symbol], position: Int, address: Int) -> Bool {
  0 <= position <= symbols.size
    and every i, symbol in symbols { (i < position) == (symbol.address < address) }
}

pub fn Layout.window_count(self) -> Size { @windows.size - 1 }
pub fn Layout.item_count(self) -> u32 { @windows[@window_count()].first_item }

// Returns how many aliases the item at a position has.
pub inline fn Layout.alias_count(self, position: Int) -> Size {
  later = @symbols[position + 1..]
  key = sort_key(@symbols[position])
  if later.is_empty() or sort_key(later[0]) != key { return 0 }
  later.partition_point(symbol => sort_key(symbol) == key)
}

pub inline fn starts_item(symbols: [Symbol], position: Int) -> Bool {
  claim result == is_item(symbols, position)

  (symbols[position].size > 0)
    & (position == 0 or sort_key(symbols[position - 1]) != sort_key(symbols[position]))
}

inline fn sort_key(symbol: Symbol) -> u64 {
  claim result == (symbol.address << 32) + u32.max_value() - symbol.size

  (u64(symbol.address) << 32) | u64(~symbol.size)
}

const blank = Symbol {
  number: 0,
  address: 0,
  size: 0,
  module: 0,
  name_start: 0,
  name_size: 0,
  kind: :function,
  alignment_bits: 0,
}

// Some symbols, grouped by window.
type Batch { symbols: List<Symbol>, bounds: List<u32>, window_bits: WindowBits }
  claim counting_sort.are_bounds(@bounds, @bounds.size - 1, @symbols.size)
  claim every window, bound in @bounds { divides(@symbols, bound, window << @window_bits) }

spec fn Batch.fits(self, window_bits: Int, window_count: Int, flash_size: Int) -> Bool {
  @window_bits == window_bits
    and @bounds.size == window_count + 1
    and every symbol in @symbols { symbol.end() <= flash_size }
}

spec fn Batch.has_numbers(self, first: Int, last: Int) -> Bool {
  opaque
  every number in first..last { has_number(@symbols, number) }
}

// Whether its symbols have numbers of their own, in some range.
spec fn Batch.has_only(self, first: Int, last: Int) -> Bool {
  are_numbered(@symbols, last) and every symbol in @symbols { symbol.number >= first }
}

fn Batch.read(reader: Reader, first: Size, window_bits: WindowBits, window_count: Size) -> Batch {
  claim if succeeds {
    result.fits(window_bits, window_count, reader.header.count(:flash))
  }

  claim every file: List<u8> {
    if succeeds and reader.holds(file) {
      every symbol in result.symbols {
        reader.header.is_valid_record(file, :symbols, symbol.number)
      }
    }
  }

  claim if succeeds {
    result.has_numbers(first, min(first + reader.batch_size, reader.header.count(:symbols)))
      and result.has_only(first, min(first + reader.batch_size, reader.header.count(:symbols)))
  }

  claim every file: List<u8> {
    if succeeds and reader.holds(file) { are_listed(reader.header, file, result.symbols) }
  }

  symbols = reader.symbols(first)
  batch = Batch.new(symbols, window_bits, window_count)
  prove every number in first..first + symbols.size { has_number(batch.symbols, number) } by {
    prove batch.symbols.has(symbols[number - first])
  }

  batch
}

simd fn Batch.new(symbols: [Symbol], window_bits: WindowBits, window_count: Size) -> Batch {
  claim result.window_bits == window_bits and result.bounds.size == window_count + 1
  claim every symbol: Symbol { result.symbols.has(symbol) == symbols.has(symbol) }

  var grouped = List.filled(symbols.size, blank)
  windows = symbols.map(symbol => symbol.address >> window_bits)
  bounds = counting_sort.sort(symbols, windows, window_count, edit grouped)
  Batch { symbols: grouped, bounds, window_bits }
}

fn Batch.part(self, window: Int) -> [Symbol] {
  claim every symbol: Symbol {
    result.has(symbol) == (@symbols.has(symbol) and is_in_window(symbol, window, @window_bits))
  }

  @symbols[@bounds[window]..@bounds[window + 1]]
}

spec fn is_in_window(symbol: Symbol, window: Int, bits: WindowBits) -> Bool {
  window << bits <= symbol.address < (window + 1) << bits
}

// Returns the symbols of one window, of which there are `count`.
fn gather(batches: [Batch], window: Size, window_bits: WindowBits, count: Size) -> List<Symbol> {
  proved require every batch in batches { batch.window_bits == window_bits }
  claim every symbol: Symbol {
    result.has(symbol) == (is_in(batches, symbol) and is_in_window(symbol, window, window_bits))
  }

  var symbols = List<Symbol>()
  symbols.reserve(count)
  for i, batch in batches {
    if batches.get(i + 1) is some(next) {
      part = next.part(window)
      for k in 0..part.size by 2 { part.prefetch(k) }
    }

    symbols.extend(batch.part(window))
  }

  symbols
}

const max_insertion_run = 32

// Spreads a window's symbols into more bins than there are symbols, which leaves little to sort.
simd fn sort_into(edit sorted: [Symbol], symbols: [Symbol], window_bits: WindowBits) {
  claim is_sorted(sorted)
  claim every symbol: Symbol { sorted.has(symbol) == symbols.has(symbol) }

  bin_bits = min(u64(sorted.size).bit_width(), window_bits)
  (shift, mask) = (window_bits - bin_bits, u32((1 << bin_bits) - 1))
  bins = symbols.map(symbol => (symbol.address >> shift) & mask)
  bounds = counting_sort.sort(symbols, bins, 1 << bin_bits, edit sorted)
  var fullest = u32(0)
  for bin in 1..bounds.size { fullest = max(fullest, bounds[bin] -% bounds[bin - 1]) }
  if fullest > max_insertion_run {
    sorted.sort_with((a, b) => is_before(a, b))
  } else {
    sort_by_insertion(edit sorted)
  }
}

inline fn sort_by_insertion(edit symbols: [Symbol]) {
  claim is_sorted(symbols) and is_permutation(symbols, old symbols)

  for i in 1..symbols.size {
    var to = i
    while to > 0 and is_before(symbols[to], symbols[to - 1]) {
      invariant every b in 0..=i {
        every a in 0..b { b == to or precedes(symbols[a], symbols[b]) }
      }

      symbols.swap(to - 1, to)
      to -= 1
    }
  }
}

inline fn is_before(a: Symbol, b: Symbol) -> Bool {
  claim result == not precedes(b, a)

  sort_key(a) < sort_key(b) or (sort_key(a) == sort_key(b) and a.number < b.number)
}
