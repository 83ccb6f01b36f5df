// Charges every byte of an image to a category.

import cores
import io
import ./image { Header, Symbol }
import ./layout { Layout }
import ./ledger { Category, Ledger, category_of }
import ./ownership {
  bytes_covered, covers, follows_an_item, is_sorted, owner_at, stretch_is_covered,
}
import ./reader { Reader }
import ./sweep { end_of, is_owned }

part charges_rules

// It refuses no image. It only fails if a file can't be read.
pub fn charge(reader: Reader, layout: Layout) -> Ledger fails io.Error {
  require layout.flash_size == reader.header.count(:flash)

  // The categories add up to the file's length, and the items' ones to the bytes that have an
  // owner.
  claim if succeeds {
    result.start == 0 and result.totals.sum() == reader.header.file_size
  }

  claim if succeeds {
    result.item_bytes() == bytes_covered(layout.symbols, layout.flash_size)
  }

  // Each byte is in the category that README.md gives it.
  claim every file: List<u8> {
    if succeeds and reader.holds(file) { is_right(reader.header, layout.symbols, file, result) }
  }

  parts = charge_windows(reader, layout)
  charge_file(reader.header, layout, join_windows(reader.header, layout, parts))
}

// The same for just the flash.
pub fn charge_flash(reader: Reader, layout: Layout) -> Ledger fails io.Error {
  require layout.flash_size == reader.header.count(:flash)
  claim if succeeds {
    covers_addresses(reader.header, layout.symbols, result, 0, layout.flash_size)
  }

  claim every file: List<u8> {
    if succeeds and reader.holds(file) { is_right(reader.header, layout.symbols, file, result) }
  }

  join_windows(reader.header, layout, charge_windows(reader, layout))
}

// Adds all that's outside the flash.
fn charge_file(header: Header, layout: Layout, flash: Ledger) -> Ledger {
  proved require covers_addresses(header, layout.symbols, flash, 0, header.count(:flash))
  claim result.start == 0
    and result.end == header.file_size
    and result.item_bytes() == flash.item_bytes()
  claim every file: List<u8> {
    if is_right(header, layout.symbols, file, flash) {
      is_right(header, layout.symbols, file, result)
    }
  }

  var ledger = Ledger.new(0)
  for done, extent in header.extents {
    invariant ledger.start == 0
      and ledger.end == if done == 0 { 0 } else { header.extents[done - 1].end }
    invariant ledger.item_bytes()
      == if header.extents[..done].has(header.extent(:flash)) { flash.item_bytes() } else { 0 }
    invariant every file: List<u8> {
      if is_right(header, layout.symbols, file, flash) {
        is_right(header, layout.symbols, file, ledger)
      }
    }

    prove every offset in ledger.end..extent.start { part_at(header, offset) is none }
    prove every offset in extent.start..extent.end { part_at(header, offset) == extent.part }
    ledger.charge_up_to(extent.start, :unexplained)
    if extent.part is :flash {
      ledger.append(flash)
    } else {
      ledger.charge_up_to(extent.end, :metadata)
    }
  }

  prove every file: List<u8> {
    every offset in ledger.end..header.file_size {
      category_at(header, layout.symbols, file, offset) is :unexplained
    }
  }

  ledger.charge_up_to(header.file_size, :unexplained)
  ledger
}

fn charge_windows(reader: Reader, layout: Layout) -> List<Ledger> {
  proved require layout.flash_size == reader.header.count(:flash)
  claim if succeeds { are_windows(reader.header, layout, result) }
  claim every file: List<u8> {
    if succeeds and reader.holds(file) {
      every part in result { is_right(reader.header, layout.symbols, file, part) }
    }
  }

  windows: List<Size> = List.filled_by(layout.window_count(), window => window)
  cores.map(windows, window => charge_window(reader, layout, window))
}

// Returns the ledger of the whole flash.
fn join_windows(header: Header, layout: Layout, parts: [Ledger]) -> Ledger {
  proved require layout.flash_size == header.count(:flash) and are_windows(header, layout, parts)
  claim covers_addresses(header, layout.symbols, result, 0, layout.flash_size)
  claim every file: List<u8> {
    if every part in parts { is_right(header, layout.symbols, file, part) } {
      is_right(header, layout.symbols, file, result)
    }
  }

  extent = header.extent(:flash)
  var ledger = Ledger.new(extent.start)
  for window, part in parts {
    invariant covers_addresses(header, layout.symbols, ledger, 0, layout.windows[window].first_run)
    invariant every file: List<u8> {
      if every one in parts { is_right(header, layout.symbols, file, one) } {
        is_right(header, layout.symbols, file, ledger)
      }
    }

    ledger.append(part)
  }

  spec items_end = layout.windows[parts.size].first_run
  proof stretch_is_covered(layout.symbols, items_end, layout.flash_size, -1)
  prove every file: List<u8> {
    are_all(header, layout.symbols, file, items_end, layout.flash_size, :unexplained)
  } by {
    last_gap_is_unexplained(header, layout.symbols, file, items_end)
  }

  ledger.charge_up_to(extent.end, :unexplained)
  ledger
}

fn charge_window(reader: Reader, layout: Layout, window: Size) -> Ledger {
  require window + 1 < layout.windows.size
  proved require layout.flash_size == reader.header.count(:flash)
  claim if succeeds { is_window(reader.header, layout, window, result) }
  claim every file: List<u8> {
    if succeeds and reader.holds(file) { is_right(reader.header, layout.symbols, file, result) }
  }

  claim if reader.is_in_memory() { succeeds }

  (offset, from) = (reader.header.extent(:flash).start, layout.windows[window].first_run)
  var ledger = Ledger.new(offset + from)
  if from == layout.windows[window + 1].first_run { return ledger }

  origin = window << layout.window_bits
  flash = reader.flash(origin, origin + (1 << layout.window_bits))
  symbols = layout.symbols[..]
  runs = sweep.whole_runs(layout, window)
  var start = from
  for done, run in runs {
    invariant start == end_of(runs, done, from) and follows_an_item(symbols, start)
    invariant covers_addresses(reader.header, symbols, ledger, from, start)
    invariant every file: List<u8> {
      if reader.holds(file) { is_right(reader.header, symbols, file, ledger) }
    }

    // The gap before a run may be empty, since a branch for that would be mispredicted.
    prove is_owned(symbols, start, run.start, -1)
      and is_owned(symbols, run.start, run.end, run.position)
    prove owner_at(symbols, run.start) == run.position
      and owner_at(symbols, run.end - 1) == run.position
    prove start == run.start or owner_at(symbols, run.start - 1) == -1
    category = gap_category(reader, symbols, flash, origin, start, run)
    proof stretch_is_covered(symbols, start, run.start, -1)
    proof stretch_is_covered(symbols, run.start, run.end, run.position)
    prove every file: List<u8> {
      are_all(
        reader.header,
        symbols,
        file,
        run.start,
        run.end,
        category_of(symbols[run.position].kind),
      )
    }

    ledger.charge_up_to(offset + run.start, category)
    ledger.charge_up_to(offset + run.end, category_of(symbols[run.position].kind))
    start = run.end
  }

  ledger
}

// A gap is padding only if the alignment of what follows it accounts for all of it. `flash` has
// some bytes from the address `origin` on, and only a window's first gap can start before those.
inline fn gap_category(
  reader: Reader,
  symbols: [Symbol],
  flash: [u8],
  origin: Size,
  start: Size,
  next: sweep.Run,
) -> Category {
  proved require is_sorted(symbols) and start <= next.start < reader.header.count(:flash)
  proved require follows_an_item(symbols, start) and is_owned(symbols, start, next.start, -1)
  proved require owner_at(symbols, next.start) == next.position
  claim if succeeds { result is :padding | :unexplained }
  claim every file: List<u8> {
    if succeeds
        and reader.holds(file)
        and appears_at(reader.header.bytes_of(:flash, file), flash, origin) {
      are_all(reader.header, symbols, file, start, next.start, result)
    }
  }

  claim if reader.is_in_memory() { succeeds }

  size = next.start - start
  is_padding = is_aligned_past(symbols, next.position, size)
    and if start >= origin {
      is_erased(flash[min(start - origin, flash.size)..], size)
    } else {
      is_erased(reader.flash(start, next.start), size)
    }

  prove size == 0 or symbols[next.position].address == next.start by {
    prove size == 0 or owner_at(symbols, next.start - 1) == -1
  }

  prove every file: List<u8> {
    are_all(
      reader.header,
      symbols,
      file,
      start,
      next.start,
      if is_padding_gap(symbols, reader.header.bytes_of(:flash, file), start, next.start) {
        :padding
      } else {
        :unexplained
      },
    )
  } by {
    gap_has_one_category(reader.header, symbols, file, start, next.start)
  }

  if is_padding { :padding } else { :unexplained }
}

// Whether any item that starts where the one at a position does has an alignment of more than
// `size`.
inline fn is_aligned_past(symbols: [Symbol], position: Int, size: Size) -> Bool {
  proved require is_sorted(symbols) and 0 <= position < symbols.size and symbols[position].size > 0
  claim result == has_alignment_past(symbols, symbols[position].address, size)

  address = symbols[position].address
  if size < symbols[position].alignment() { return true }
  var first = position
  while first > 0 and symbols[first - 1].address == address {
    invariant 0 <= first <= position and symbols[first].address == address

    first -= 1
  }

  for other in first..symbols.size {
    invariant every earlier in first..other { size >= symbols[earlier].alignment() }

    symbol = symbols[other]
    if symbol.address != address or symbol.size == 0 { break }
    if size < symbol.alignment() { return true }
  }

  false
}

// Whether the first `size` bytes are all erased, which means that all of their bits are set.
inline fn is_erased(bytes: [u8], size: Size) -> Bool {
  claim size <= bytes.size and result == every i in 0..size { bytes[i] == 0xff }

  if size <= 8 and bytes.size >= 8 {
    prove ((~bytes.load_le64(0)).trailing_zeros() >= 8 * size)
        == every i in 0..size { bytes[i] == 0xff } by {
      cases size
    }

    return (~bytes.load_le64(0)).trailing_zeros() >= 8 * size
  }

  bytes[..size].all(byte => byte == image.erased_byte)
}
