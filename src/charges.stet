// Charges every byte of an image to a category.

import cores
import ./image { Symbol }
import ./layout { Layout }
import ./ledger { Ledger, category_of }
import ./reader { Reader }
import ./sweep

pub fn charge(reader: Reader, layout: Layout) -> Ledger {
  // The categories add up to the file's length.
  claim if succeeds { result.totals.sum() == reader.header.file_size }

  var ledger = Ledger.new(0)
  for extent in reader.header.extents {
    ledger.charge_up_to(extent.start, :unexplained)
    if extent.part is :flash {
      windows = List.filled_by(layout.window_count(), window => window)
      for part in cores.map(windows, window => charge_window(reader, layout, window)) {
        ledger.append(part)
      }

      ledger.charge_up_to(extent.end, :unexplained)
    } else {
      ledger.charge_up_to(extent.end, :metadata)
    }
  }

  ledger.charge_up_to(reader.header.file_size, :unexplained)
  ledger
}

fn charge_window(reader: Reader, layout: Layout, window: Size) -> Ledger {
  offset = reader.header.extent(:flash).start
  var ledger = Ledger.new(offset + layout.windows[window].first_run)
  if layout.windows[window].first_run == layout.windows[window + 1].first_run { return ledger }

  origin = window << layout.window_bits
  flash = reader.flash(origin, origin + (1 << layout.window_bits))
  symbols = layout.symbols[..]
  var start = layout.windows[window].first_run
  for run in sweep.whole_runs(layout, window) {
    // A gap is padding only if the alignment of what follows it accounts for all of it. It may be
    // empty, since a branch for that would be mispredicted.
    size = run.start - start
    is_padding = is_aligned_past(symbols, run.position, size)
      and if start >= origin {
        is_erased(flash[min(start - origin, flash.size)..], size)
      } else {
        is_erased(reader.flash(start, run.start), size)
      }

    ledger.charge_up_to(offset + run.start, if is_padding { :padding } else { :unexplained })
    ledger.charge_up_to(offset + run.end, category_of(symbols[run.position].kind))
    start = run.end
  }

  ledger
}

// Whether any item that starts where the one at a position does has an alignment of more than
// `size`.
inline fn is_aligned_past(symbols: [Symbol], position: Int, size: Size) -> Bool {
  address = symbols[position].address
  if size < symbols[position].alignment() { return true }
  var first = position
  while first > 0 and symbols[first - 1].address == address { first -= 1 }
  for symbol in symbols[first..] {
    if symbol.address != address or symbol.size == 0 { break }
    if size < symbol.alignment() { return true }
  }

  false
}

// Whether the first `size` bytes are all erased, which means that all of their bits are set.
inline fn is_erased(bytes: [u8], size: Size) -> Bool {
  if size <= 8 and bytes.size >= 8 { return (~bytes.load_le64(0)).trailing_zeros() >= 8 * size }
  bytes[..size].all(byte => byte == image.erased_byte)
}
