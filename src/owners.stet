// An index of who owns each address. There's a lookup for each reference, at addresses in no order,
// so it's made to cost one cache line and no branch that's hard to predict.

import masks
import parallel
import ./image { Symbol }
import ./layout { Layout }
import ./ownership { item_at }
import ./sweep { Run, are_runs, end_of, is_owned }

part owners_rules

// A block of addresses has a line, with an entry for each run or gap in it. An entry's high bits
// are where that starts in the block, and its low bits are a code for the owner.
type Line = [u16; line_size]
const line_size = 32
const code_bits = 6
const max_block_bits = 16 - code_bits

// Any code between these is an item's number, less the block's base.
const nobody = 0
const listed = (1 << code_bits) - 2  // The line can't say, so look in the exceptions.

// A block's base leaves this many codes for items that started earlier than its first.
const look_back = 16

// This is greater than any key, so a search stops before it.
const unused = u16.max_value()

data Exception { start: u32, end: u32, item: u32 }

pub type Owners {
  block_bits: BlockBits,
  window_bits: layout.WindowBits,
  lines: List<Line>,
  bases: List<i32>,
  exceptions: List<List<Exception>>,  // For each window, in order of address.
  pub readonly symbols: ProofOnly<List<Symbol>>,
}
  claim @block_bits <= @window_bits
  claim @lines.size == @bases.size == @exceptions.size * (1 << (@window_bits - @block_bits))
  claim every window, exceptions in @exceptions {
    is_filled(
      @symbols,
      window << @window_bits,
      @block_bits,
      @lines.chunk(window, 1 << (@window_bits - @block_bits)),
      @bases.chunk(window, 1 << (@window_bits - @block_bits)),
      exceptions,
    )
  }

type BlockBits = Int where 0 <= it <= max_block_bits

pub fn Owners.new(layout: Layout) -> Owners {
  claim result.symbols == layout.symbols

  window_bits = layout.window_bits
  window_count = layout.window_count()

  // A block has 6 to 12 items on average, and each may have a gap before it.
  typical_size = 6 * (window_count << window_bits) / max(Int(layout.item_count()), 1)
  block_bits: BlockBits = min(u64(typical_size).bit_width(), min(window_bits, max_block_bits))
  per_window = 1 << (window_bits - block_bits)
  var lines = List.filled(window_count * per_window, [unused; line_size])
  var bases = List.filled(lines.size, i32(0))
  var exceptions = List.filled(window_count, List<Exception>())
  parallel.each_index(window_count, window => {
    invariant every done in 0..window {
      is_filled(
        layout.symbols,
        done << window_bits,
        block_bits,
        lines.chunk(done, per_window),
        bases.chunk(done, per_window),
        exceptions[done],
      )
    }

    exceptions[window] = fill(
      layout,
      window,
      block_bits,
      edit lines.chunk(window, per_window),
      edit bases.chunk(window, per_window),
    )
  })

  Owners { block_bits, window_bits, lines, bases, exceptions, symbols: proof_only(layout.symbols) }
}

// Fills in a window's blocks, and returns its exceptions.
fn fill(
  layout: Layout,
  window: Size,
  block_bits: BlockBits,
  edit lines: [Line],
  edit bases: [i32],
) -> List<Exception> {
  require lines.size == bases.size, lines.size << block_bits == 1 << layout.window_bits
  claim is_filled(layout.symbols, window << layout.window_bits, block_bits, lines, bases, result)

  (symbols, origin) = (layout.symbols[..], window << layout.window_bits)
  block_size = 1 << block_bits
  runs = sweep.addresses(layout, window)
  spec window_end = (window + 1) << layout.window_bits
  var exceptions = List<Exception>(), newest = layout.windows[window].first_item
  var first: Size = 0, start: Size = origin
  for block in 0..lines.size {
    invariant start == origin + (block << block_bits)
      and first <= runs.size
      and end_of(runs, first, origin) <= start
    invariant every done in 0..block {
      is_block(
        symbols,
        origin + (done << block_bits),
        block_size,
        lines[done],
        bases[done],
        exceptions,
      )
    }

    while first < runs.size and runs[first].end <= start {
      newest = max(newest, runs[first].item)
      first += 1
    }

    end = start + block_size
    proof runs_go_on(symbols, runs, origin, window_end, first, start, end)
    bases[block] = i32(Int(newest) - look_back)
    if not fill_line(
      proof_only(symbols),
      runs[first..],
      start,
      end,
      bases[block],
      edit lines[block],
    ) {
      add_exceptions(proof_only(symbols), runs[first..], start, end, edit exceptions)
    }

    start = end
  }

  exceptions
}

// Returns whether the line can say who owns every address of its block.
inline fn fill_line(
  symbols: ProofOnly<List<Symbol>>,
  runs: [Run],
  start: Size,
  end: Size,
  base: i32,
  edit line: Line,
) -> Bool {
  require start < end <= start + (1 << max_block_bits)
  proved require has_runs(symbols, runs, start, end)
  claim is_line(symbols, start, end - start, line, base, not result)

  line = [unused; line_size]
  var used: Size = 0, address = start, is_complete = true
  for done, run in runs {
    invariant address == end_of(runs, done, start) and used < line_size
    invariant is_line(symbols, start, min(address, end) - start, line, base, not is_complete)
    invariant is_used(line, used, address - start)

    if run.start >= end { break }
    if used + 2 >= line_size {
      line = [unused; line_size]
      line[0] = entry(0, listed)
      return false
    }

    // An empty gap's entry is overwritten, since a branch for that would be mispredicted.
    from = max(Int(run.start), start)
    near = Int(run.item) - base
    code = if nobody < near < listed { near } else { listed }
    line[used] = entry(address - start, nobody)
    used += Int(address < from)
    line[used] = entry(from - start, code)
    (used, address, is_complete) = (used + 1, run.end, is_complete & (code != listed))
  }

  if address < end { line[used] = entry(address - start, nobody) }
  is_complete
}

inline fn entry(offset: Int, code: Int) -> u16 {
  require 0 <= offset < 1 << max_block_bits, 0 <= code <= listed

  u16((offset << code_bits) + code)
}

// Lists what each run has of a block.
fn add_exceptions(
  symbols: ProofOnly<List<Symbol>>,
  runs: [Run],
  start: Size,
  end: Size,
  edit exceptions: List<Exception>,
) {
  proved require start < end
    and has_runs(symbols, runs, start, end)
    and are_exceptions(symbols, exceptions, start)
  claim (old exceptions).is_prefix_of(exceptions) and are_exceptions(symbols, exceptions, end)
  claim are_listed(symbols, exceptions, start, end)

  for done, run in runs {
    invariant are_exceptions(symbols, exceptions, min(end_of(runs, done, start), end))
    invariant are_listed(symbols, exceptions, start, min(end_of(runs, done, start), end))

    if run.start >= end { break }
    exceptions.push(Exception {
      start: u32(max(Int(run.start), start)),
      end: u32(min(Int(run.end), end)),
      item: run.item,
    })
  }
}

// How many lookups ahead a line is fetched.
const prefetch_distance = 24

// Returns the owner of each reference's site, or `otherwise` if no symbol covers it.
pub simd fn Owners.of_sites(self, references: [u8], otherwise: u32) -> List<u32> {
  claim result.size == references.size / 8
  claim every i, owner in result {
    owner == owner_or(@symbols, references.load_le32(8 * i), otherwise)
  }

  (lines, bases, block_bits) = (@lines[..], @bases[..], @block_bits)
  count = references.size / 8
  var owners = List.filled(count, u32(0))
  for i in 0..count {
    if i + prefetch_distance < count {
      later = image.reference_at(references, i + prefetch_distance).site >> block_bits
      lines.prefetch(later)
      bases.prefetch(later)
    }

    site = image.reference_at(references, i).site
    (line, offset) = (lines[site >> block_bits], Int(site) & ((1 << block_bits) - 1))
    place = place_of(line, offset)
    code = Int(line[place]) % (1 << code_bits)
    proof entry_is_right(self, site, place)
    owners[i] = if nobody < code < listed {
      u32(Int(bases[site >> block_bits]) + code)
    } else if code == listed {
      exception_at(@symbols, @exceptions[site >> @window_bits], site) else otherwise
    } else {
      otherwise
    }
  }

  owners
}

// Finds the last entry that starts at or before the offset.
inline fn place_of(line: Line, offset: Int) -> Size {
  claim is_place(line, offset, result)

  key = entry(offset, listed)
  (~masks.bitmask_x32(k => line[k] <= key)).trailing_zeros() - 1
}

fn exception_at(symbols: ProofOnly<List<Symbol>>, exceptions: [Exception], address: u32) -> u32? {
  proved require are_exceptions(symbols, exceptions, 1 << 32)
    and are_listed(symbols, exceptions, address, address + 1)
  claim item_at(symbols, address) == if result is some(item) { item } else { -1 }

  found = try exceptions.get(exceptions.partition_point(exception => exception.end <= address))
  if found.start <= address { found.item } else { none }
}
