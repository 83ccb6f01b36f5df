// An index of who owns each address. There's a lookup for each reference, at addresses in no order,
// so it's made to cost one cache line and no branch that's hard to predict.

import masks
import parallel
import ./image
import ./layout { Layout }
import ./sweep

// A block of addresses has a line, with an entry for each run or gap in it. An entry's high bits
// are where that starts in the block, and its low bits are a code for the owner.
type Line = [u16; line_size]
const line_size = 32
const code_bits = 6
const max_block_bits = 16 - code_bits

// Any code between these is an item's number, less the block's base.
const nobody = 0
const listed = (1 << code_bits) - 2  // The line can't say, so look in the exceptions.

// A block's base leaves this many codes for items that started earlier than its first.
const look_back = 16

data Run { start: u32, end: u32, item: u32 }

pub type Owners {
  block_bits: Int where 0 <= it <= max_block_bits,
  window_bits: layout.WindowBits,
  lines: List<Line>,
  bases: List<i32>,
  exceptions: List<List<Run>>,  // For each window, in order of address.
}

pub fn Owners.new(layout: Layout) -> Owners {
  window_bits = layout.window_bits
  window_count = layout.window_count()

  // A block has 6 to 12 items on average, and each may have a gap before it.
  typical_size = 6 * (window_count << window_bits) / max(Int(layout.item_count()), 1)
  block_bits = min(u64(typical_size).bit_width(), min(window_bits, max_block_bits))
  per_window = 1 << (window_bits - block_bits)
  var lines = List.filled(window_count * per_window, [u16.max_value(); line_size])
  var bases = List.filled(lines.size, i32(0))
  var exceptions = List.filled(window_count, List<Run>())
  parallel.each_index(window_count, window => {
    exceptions[window] = fill(
      layout,
      window,
      block_bits,
      edit lines.chunk(window, per_window),
      edit bases.chunk(window, per_window),
    )
  })

  Owners { block_bits, window_bits, lines, bases, exceptions }
}

// Fills in a window's blocks, and returns its exceptions.
fn fill(
  layout: Layout,
  window: Size,
  block_bits: Int,
  edit lines: [Line],
  edit bases: [i32],
) -> List<Run> {
  require 0 <= block_bits <= max_block_bits

  origin = window << layout.window_bits
  block_size = 1 << block_bits
  var exceptions = List<Run>(), newest = Int(layout.windows[window].first_item)

  // The line that's being filled has `used` entries, and is for the addresses up to `limit`.
  var block = -1, limit = origin, used: Size = 0, base = 0
  each_stretch(
    sweep.addresses(layout, window),
    origin,
    origin + (1 << layout.window_bits),
    (start, end, item) => {
      newest = max(newest, item)
      var is_listed = false, offset = start - (limit - block_size)
      loop {
        if offset < block_size {
          // A line's last entry stands for all that don't fit. An empty gap's is overwritten.
          near = item - base
          code = if used >= line_size - 1 {
            listed
          } else if item < 0 {
            nobody
          } else if nobody < near < listed {
            near
          } else {
            listed
          }

          if used < line_size { lines[block][used] = u16((offset << code_bits) | code) }
          used += Int(start < end)
          is_listed |= code == listed
        }

        if end <= limit { break }
        (block, limit, used, base, offset) =
          (block + 1, limit + block_size, 0, newest - look_back, 0)
        bases[block] = i32(base)
      }

      if is_listed and item >= 0 {
        exceptions.push(Run { start: u32(start), end: u32(end), item: u32(item) })
      }
    },
  )

  exceptions
}

// Visits each run, and each gap around them, whose item is -1. A gap before a run may be empty,
// since a branch for that would be mispredicted.
inline fn each_stretch(runs: [sweep.Run], from: Size, to: Size, visit: fn(Size, Size, Int)) {
  var address = from
  for run in runs {
    visit(address, run.start, -1)
    visit(run.start, run.end, run.item)
    address = run.end
  }

  if address < to { visit(address, to, -1) }
}

// How many lookups ahead a line is fetched.
const prefetch_distance = 24

// Returns the owner of each reference's site, or `otherwise` if no symbol covers it.
pub simd fn Owners.of_sites(self, references: [u8], otherwise: u32) -> List<u32> {
  (lines, bases, block_bits) = (@lines[..], @bases[..], @block_bits)
  count = references.size / 8
  var owners = List.filled(count, u32(0))
  for i in 0..count {
    if i + prefetch_distance < count {
      later = image.reference_at(references, i + prefetch_distance).site >> block_bits
      lines.prefetch(later)
      bases.prefetch(later)
    }

    site = image.reference_at(references, i).site
    code = code_at(lines[site >> block_bits], Int(site) & ((1 << block_bits) - 1))
    owners[i] = if nobody < code < listed {
      u32(Int(bases[site >> block_bits]) + code)
    } else if code == listed {
      @exception_at(site) else otherwise
    } else {
      otherwise
    }
  }

  owners
}

// Finds the last entry that starts at or before the offset. An unused one is greater than any key.
inline fn code_at(line: Line, offset: Int) -> Int {
  key = u16((offset << code_bits) | listed)
  Int(line[masks.bitmask_x32(k => line[k] <= key).count_ones() - 1]) & ((1 << code_bits) - 1)
}

fn Owners.exception_at(self, address: u32) -> u32? {
  runs = @exceptions[address >> @window_bits]
  run = try runs.get(runs.partition_point(run => run.end <= address))
  if run.start <= address { run.item } else { none }
}
