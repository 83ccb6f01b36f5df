// The category that README.md gives each byte of a file, for the claims. None of this runs.
part of charges

pub spec fn category_at(header: Header, symbols: [Symbol], file: [u8], offset: Int) -> Category {
  opaque
  part = part_at(header, offset) else return :unexplained
  if part is not :flash { return :metadata }
  address = offset - header.extent(:flash).start
  if owner_at(symbols, address) >= 0 {
    return match symbols[owner_at(symbols, address)].kind {
      :function => :functions
      :constant => :constants
      :table => :tables
    }
  }

  if is_padding(symbols, header.bytes_of(:flash, file), address) { :padding } else { :unexplained }
}

pub spec fn part_at(header: Header, offset: Int) -> image.Part? {
  opaque

  claim every part: image.Part {
    (result == part) == (header.extent(part).start <= offset < header.extent(part).end)
  }

  header.extents
    .first_where(extent => extent.start <= offset < extent.end)
    .map(extent => extent.part)
}

spec fn is_padding(symbols: [Symbol], flash: [u8], address: Int) -> Bool {
  opaque
  any start in 0..=address {
    any end in address + 1..flash.size { is_padding_gap(symbols, flash, start, end) }
  }
}

// Whether some addresses are the whole of a gap, are all erased, and are just what the alignment of
// the next symbol calls for. The decoder has seen to it that a symbol's address has its alignment.
spec fn is_padding_gap(symbols: [Symbol], flash: [u8], start: Int, end: Int) -> Bool {
  0 <= start <= end <= flash.size
    and follows_an_item(symbols, start)
    and is_owned(symbols, start, end, -1)
    and has_alignment_past(symbols, end, end - start)
    and every address in start..end { flash[address] == 0xff }
}

spec fn has_alignment_past(symbols: [Symbol], address: Int, size: Int) -> Bool {
  any symbol in symbols {
    symbol.address == address and symbol.size > 0 and size < 1 << symbol.alignment_bits
  }
}

pub spec fn is_right(header: Header, symbols: [Symbol], file: [u8], ledger: Ledger) -> Bool {
  opaque
  every i, category in ledger.categories {
    category == category_at(header, symbols, file, ledger.start + i)
  }
}

// Whether the bytes at some addresses are all in one category.
pub spec fn are_all(
  header: Header,
  symbols: [Symbol],
  file: [u8],
  start: Int,
  end: Int,
  category: Category,
) -> Bool {
  every offset in header.extent(:flash).start + start..header.extent(:flash).start + end {
    category_at(header, symbols, file, offset) == category
  }
}

// Whether a ledger is for some addresses, and has charged items for as many as have an owner.
pub spec fn covers_addresses(
  header: Header,
  symbols: [Symbol],
  ledger: Ledger,
  from: Int,
  to: Int,
) -> Bool {
  ledger.start == header.extent(:flash).start + from
    and ledger.end == header.extent(:flash).start + to
    and ledger.item_bytes() == bytes_covered(symbols, to) - bytes_covered(symbols, from)
    and ledger.totals[Int(Category.metadata)] == 0
}

spec fn is_window(header: Header, layout: Layout, window: Int, part: Ledger) -> Bool {
  opaque
  0 <= window < layout.windows.size - 1
    and covers_addresses(
      header,
      layout.symbols,
      part,
      layout.windows[window].first_run,
      layout.windows[window + 1].first_run,
    )
}

spec fn are_windows(header: Header, layout: Layout, parts: [Ledger]) -> Bool {
  parts.size == layout.windows.size - 1
    and every window, part in parts { is_window(header, layout, window, part) }
}

// A symbol's first byte has an owner, so any padding that has a byte of a gap is that very gap.
proof fn padding_is_bounded(symbols: [Symbol], flash: [u8], start: Int, end: Int) {
  require is_sorted(symbols), is_padding_gap(symbols, flash, start, end)
  claim owner_at(symbols, end) >= 0 and (start == 0 or owner_at(symbols, start - 1) >= 0)

  if symbols.find_where(symbol => symbol.address == end and symbol.size > 0) is some(position) {
    ownership.owner_is_innermost(symbols, end, position)
  }
}

pub proof fn gap_has_one_category(
  header: Header,
  symbols: [Symbol],
  file: [u8],
  start: Int,
  end: Int,
) {
  require is_sorted(symbols), 0 <= start <= end < header.count(:flash), owner_at(symbols, end) >= 0
  require follows_an_item(symbols, start), is_owned(symbols, start, end, -1)
  claim are_all(
    header,
    symbols,
    file,
    start,
    end,
    if is_padding_gap(symbols, header.bytes_of(:flash, file), start, end) {
      :padding
    } else {
      :unexplained
    },
  )

  flash = header.bytes_of(:flash, file)
  prove start == 0 or owner_at(symbols, start - 1) >= 0
  prove every from in 0..end {
    every to in max(start, from) + 1..flash.size {
      if is_padding_gap(symbols, flash, from, to) { from == start and to == end }
    }
  } by {
    padding_is_bounded(symbols, flash, from, to)
  }
}

pub proof fn last_gap_is_unexplained(header: Header, symbols: [Symbol], file: [u8], start: Int) {
  require is_sorted(symbols), 0 <= start, is_owned(symbols, start, header.count(:flash), -1)
  claim are_all(header, symbols, file, start, header.count(:flash), :unexplained)

  flash = header.bytes_of(:flash, file)
  prove every to in start + 1..flash.size {
    every from in 0..to {
      if is_padding_gap(symbols, flash, from, to) { owner_at(symbols, to) >= 0 }
    }
  } by {
    padding_is_bounded(symbols, flash, from, to)
  }
}

// Rule 4, from the user's side. A byte of flash is only called padding if it's erased and no symbol
// covers it, and it's only charged to an item if some symbol does.
pub proof fn nothing_is_explained_away(
  header: Header,
  symbols: [Symbol],
  file: [u8],
  address: Int,
) {
  require is_sorted(symbols), file.size == header.file_size, 0 <= address < header.count(:flash)
  claim match category_at(header, symbols, file, header.extent(:flash).start + address) {
    :functions | :constants | :tables => any symbol in symbols { covers(symbol, address) }
    :padding => file[header.extent(:flash).start + address] == 0xff
      and every symbol in symbols { not covers(symbol, address) }
    :unexplained => every symbol in symbols { not covers(symbol, address) }
    :metadata => false
  }
}
