// Charges every byte of an image to a category.

import cores
import ./image { Symbol }
import ./layout { Layout }
import ./ledger { Ledger, category_of }
import ./reader { Reader }
import ./sweep

pub fn charge(reader: Reader, layout: Layout) -> Ledger {
  // The categories add up to the file's length.
  claim if succeeds { result.totals.sum() == reader.header.file_size }

  var ledger = Ledger.new(0)
  for extent in reader.header.extents {
    ledger.charge_up_to(extent.start, :unexplained)
    if extent.part is :flash {
      windows = List.filled_by(layout.window_count(), window => window)
      for part in cores.map(windows, window => charge_window(reader, layout, window)) {
        ledger.append(part)
      }

      ledger.charge_up_to(extent.end, :unexplained)
    } else {
      ledger.charge_up_to(extent.end, :metadata)
    }
  }

  ledger.charge_up_to(reader.header.file_size, :unexplained)
  ledger
}

fn charge_window(reader: Reader, layout: Layout, window: Size) -> Ledger {
  offset = reader.header.extent(:flash).start
  var ledger = Ledger.new(offset + layout.windows[window].first_run)
  if layout.windows[window].first_run == layout.windows[window + 1].first_run { return ledger }

  origin = window << layout.window_bits
  flash = reader.flash(origin, origin + (1 << layout.window_bits))
  symbols = layout.symbols[..]
  sweep.whole_runs(layout, window, event => match event {
    :run(_, end, owner) =>
      ledger.charge_up_to(offset + end, category_of(symbols[owner.position].kind))
    :gap(start, end, next) => {
      // A gap is padding only if the alignment of what follows it accounts for all of it.
      is_padding = is_aligned_past(symbols[next..], end - start)
        and if start >= origin {
          is_erased(flash[start - origin..], end - start)
        } else {
          is_erased(reader.flash(start, end), end - start)
        }

      ledger.charge_up_to(offset + end, if is_padding { :padding } else { :unexplained })
    }
    else => {}
  })

  ledger
}

// Whether any item that starts where the first symbol does has an alignment of more than `size`.
inline fn is_aligned_past(symbols: [Symbol], size: Size) -> Bool {
  for symbol in symbols {
    if symbol.address != symbols[0].address or symbol.size == 0 { break }
    if size < symbol.alignment() { return true }
  }

  false
}

// Whether the first `size` bytes are all erased, which means that all of their bits are set.
inline fn is_erased(bytes: [u8], size: Size) -> Bool {
  if size <= 8 and bytes.size >= 8 { return (~bytes.load_le64(0)).trailing_zeros() >= 8 * size }
  bytes[..size].all(byte => byte == image.erased_byte)
}
