// The map command, which lists the whole file from its first byte to its last.

import cores
import ./charges { are_all, category_at, is_right }
import ./image { Header, Name, Part, Symbol }
import ./layout { Layout }
import ./ledger { Ledger }
import ./map_lines { Lines, Row }
import ./ownership { follows_an_item, owner_at }
import ./reader { Reader }
import ./source { Excerpt }
import ./sweep { end_of, is_owned }
import ./wording { SizeColumn }

pub type Listing {
  header: Header,
  modules: List<Name>,
  layout: Layout,
  ledger: Ledger,
  names: Excerpt,
}
  claim @ledger.start == 0 and @ledger.end == @header.file_size
  claim @layout.flash_size == @header.count(:flash)

// Whether a listing is of this file. Its lines are only proved right if so.
spec fn Listing.is_of(self, file: [u8]) -> Bool {
  is_right(@header, @layout.symbols, file, @ledger)
}

pub fn Listing.read(reader: Reader) -> Listing {
  // A damaged image is refused.
  claim every file: List<u8> {
    if succeeds and reader.holds(file) { reader.header.has_valid_tables(file) }
  }

  claim every file: List<u8> {
    if succeeds and reader.holds(file) {
      result.header == reader.header
        and result.is_of(file)
        and result.layout.is_of(reader.header, file)
    }
  }

  modules = reader.modules()
  laid_out = Layout.read(reader)
  reader.check_references()
  ledger = charges.charge(reader, laid_out)
  Listing { header: reader.header, modules, layout: laid_out, ledger, names: reader.all_names() }
}

pub fn Listing.write<E: Copy>(self, add: concurrent fn([u8]) fails E) fails E {
  add("offset    address   {SizeColumn.new(@header.file_size).heading("size")}  owner\n")
  for Section { start, end, contents } in @sections() {
    match contents {
      :metadata(part) => add(@line(start, end - start, "metadata: {part.title}"))
      :unexplained => add(@line(start, end - start, "unexplained"))
      :windows => @write_windows(add)
    }
  }
}

// Each window's lines are put together on any core, and passed to `add` in order.
fn Listing.write_windows<E: Copy>(self, add: concurrent fn([u8]) fails E) fails E {
  _ = cores.fold(
    List.filled_by(@layout.window_count(), window => window),
    :in_order,
    0,
    window => (window, @window_lines(window)),
    (edit _, take done) => if done.1 is some(lines) {
      add(lines)
    } else {
      @write_window(done.0, add)
    },
  )
}

// A range of the file. Each has one line, apart from the flash as far as the end of the last item.
data Section { start: Size, end: Size, contents: Contents }
type Contents = metadata(Part) | unexplained | windows

// Whether some sections go from the file's first byte to `end`, and each says what's there.
spec fn Listing.are_sections(self, sections: [Section], end: Int) -> Bool {
  end == (if sections.last() is some(last) { last.end } else { 0 })
    and every i, section in sections {
      section.start == (if i == 0 { 0 } else { sections[i - 1].end })
        and section.start < section.end
        and @is_section(section)
    }
}

spec fn Listing.is_section(self, section: Section) -> Bool {
  opaque
  flash = @header.extent(:flash)
  match section.contents {
    :metadata(part) => part is not :flash
      and section.start == @header.extent(part).start
      and section.end == @header.extent(part).end
    :unexplained => every file: List<u8> {
      every offset in section.start..section.end {
        category_at(@header, @layout.symbols, file, offset) is :unexplained
      }
    }
    :windows => section.start == flash.start
      and section.end == flash.start + @layout.windows[@layout.windows.size - 1].first_run
  }
}

fn Listing.sections(self) -> List<Section> {
  // Each byte of the file is in just one section.
  claim @are_sections(result, @header.file_size)

  items_end = @layout.windows[@layout.window_count()].first_run
  prove is_owned(@layout.symbols, items_end, @layout.flash_size, -1)
  prove every file: List<u8> {
    are_all(@header, @layout.symbols, file, items_end, @layout.flash_size, :unexplained)
  } by {
    charges.last_gap_is_unexplained(@header, @layout.symbols, file, items_end)
  }

  var sections = List<Section>(), offset: Size = 0
  for done, extent in @header.extents {
    invariant offset == (if done == 0 { 0 } else { @header.extents[done - 1].end })
      and @are_sections(sections, offset)

    prove every between in offset..extent.start { charges.part_at(@header, between) is none }
    @add_section(edit sections, offset, extent.start, :unexplained)
    if extent.part is :flash {
      @add_section(edit sections, extent.start, extent.start + items_end, :windows)
      @add_section(edit sections, extent.start + items_end, extent.end, :unexplained)
    } else {
      @add_section(edit sections, extent.start, extent.end, :metadata(extent.part))
    }

    offset = extent.end
  }

  prove every after in offset..@header.file_size { charges.part_at(@header, after) is none }
  @add_section(edit sections, offset, @header.file_size, :unexplained)
  sections
}

fn Listing.add_section(
  self,
  edit sections: List<Section>,
  start: Size,
  end: Size,
  contents: Contents,
) {
  proved require @are_sections(sections, start)
    and start <= end
    and @is_section(Section { start, end, contents })
  claim @are_sections(sections, end)

  if start < end { sections.push(Section { start, end, contents }) }
}

fn Listing.line(self, offset: Size, size: Int, owner: Str) -> Text {
  address = @header.address_of(offset).map(found => found.hex(8)) else "-".pad_end(8)
  "{offset.hex(8)}  {address}  {SizeColumn.new(@header.file_size).cell(size)}  {owner}\n"
}

type TooLong {}

// Returns none if the lines are too long to hold, as very long names can make them.
fn Listing.window_lines(self, window: Size) -> List<u8>? {
  lines = @fill_window(window, _ => fail TooLong {}) catch _ { return none }
  lines.finish()
}

fn Listing.write_window<E>(self, window: Size, add: fn([u8]) fails E) fails E {
  add(@fill_window(window, add).text())
}

const max_held_bytes = 1 << 22
const typical_symbol_bytes = 160  // An item's line, and that of some padding.
const prefetch_distance = 16

// Whether some rows go from one address to another, and each names the owner of all its bytes.
spec fn Listing.are_rows(self, rows: [Row], from: Int, to: Int) -> Bool {
  to == (if rows.last() is some(last) { last.start + last.size } else { from })
    and every i, row in rows {
      row.start == (if i == 0 { from } else { rows[i - 1].start + rows[i - 1].size })
        and row.size > 0
        and @is_row(row)
    }
}

spec fn Listing.is_row(self, row: Row) -> Bool {
  opaque
  (symbols, end) = (@layout.symbols, row.start + row.size)
  if row.owner is :item(symbol) {
    return every address in row.start..end {
      owner_at(symbols, address) >= 0 and symbols[owner_at(symbols, address)] == symbol
    }
  }

  every file: List<u8> {
    if @is_of(file) {
      are_all(
        @header,
        symbols,
        file,
        row.start,
        end,
        if row.owner is :padding { :padding } else { :unexplained },
      )
    }
  }
}

// Returns a window's lines, apart from any that it has passed to `spill` to make room.
simd fn Listing.fill_window<E>(self, window: Size, spill: fn([u8]) fails E) -> Lines fails E {
  require window + 1 < @layout.windows.size

  // Each byte of the window's share is in just one line, which names its owner.
  claim if succeeds {
    @are_rows(result.rows, @layout.windows[window].first_run, @layout.windows[window + 1].first_run)
  }

  (here, next) = (@layout.windows[window], @layout.windows[window + 1])
  offset = @header.extent(:flash).start
  expected_size =
    min(typical_symbol_bytes * Int(next.first_position - here.first_position), max_held_bytes)
  var lines = Lines.new(expected_size, offset, SizeColumn.new(@header.file_size).width)
  var passed: Size =
    @ledger.unexplained.partition_point(span => span.end <= offset + here.first_run)
  symbols = @layout.symbols[..]
  runs = sweep.whole_runs(@layout, window)
  var address = here.first_run
  for done, run in runs {
    invariant address == end_of(runs, done, here.first_run) and follows_an_item(symbols, address)
    invariant @are_rows(lines.rows, here.first_run, address)

    prove owner_at(symbols, run.start) == run.position
      and owner_at(symbols, run.end - 1) == run.position
    if address < run.start {
      is_unexplained = @ledger.is_unexplained(offset + address, edit passed)
      proof gap_is_a_row(self, address, run.start, is_unexplained)
      lines.add_gap(address, run.start - address, is_unexplained)
    }

    prove @is_row(Row {
      start: run.start,
      size: run.end - run.start,
      owner: :item(symbols[run.position]),
    })

    if symbols.get(Int(run.position) + prefetch_distance) is some(later) {
      @names.prefetch(later.name_start)
    }

    symbol = symbols[run.position]
    alias_count = @layout.alias_count(run.position)
    lines.add_item(
      run.start,
      run.end - run.start,
      symbol,
      alias_count,
      @modules[symbol.module],
      @names,
    )
    address = run.end
    if lines.size > max_held_bytes {
      spill(lines.text())
      lines.clear()
    }
  }

  lines
}

// A gap is all in one category, so its first byte says which.
proof fn gap_is_a_row(listing: Listing, start: Size, end: Size, is_unexplained: Bool) {
  require start < end < listing.layout.flash_size, owner_at(listing.layout.symbols, end) >= 0
  require follows_an_item(listing.layout.symbols, start),
    is_owned(listing.layout.symbols, start, end, -1)
  require is_unexplained
    == (listing.ledger.categories[listing.header.extent(:flash).start + start] is :unexplained)
  claim listing.is_row(Row {
    start,
    size: end - start,
    owner: if is_unexplained { :unexplained } else { :padding },
  })

  prove every file: List<u8> {
    if listing.is_of(file) {
      are_all(
        listing.header,
        listing.layout.symbols,
        file,
        start,
        end,
        if is_unexplained { :unexplained } else { :padding },
      )
    }
  } by {
    charges.gap_has_one_category(listing.header, listing.layout.symbols, file, start, end)
  }
}
