// The map command, which lists the whole file from its first byte to its last.

import cores
import ./charges
import ./image { Header, Name, Part }
import ./layout { Layout }
import ./ledger { Span }
import ./map_lines { Lines }
import ./reader { Reader }
import ./source { Excerpt }
import ./sweep
import ./wording { SizeColumn }

pub type Listing {
  header: Header,
  modules: List<Name>,
  layout: Layout,
  unexplained: List<Span>,
  names: Excerpt,
}

pub fn Listing.read(reader: Reader) -> Listing {
  modules = reader.modules()
  layout = Layout.read(reader)
  reader.check_references()
  unexplained = charges.charge(reader, layout).unexplained
  Listing { header: reader.header, modules, layout, unexplained, names: reader.all_names() }
}

// Each window's lines are put together on any core, and passed to `add` in order.
pub fn Listing.write<E: Copy>(self, add: concurrent fn([u8]) fails E) fails E {
  add("offset    address   {SizeColumn.new(@header.file_size).heading("size")}  owner\n")
  flash_start = @header.extent(:flash).start
  add(@lines_between(0, flash_start))
  _ = cores.fold(
    List.filled_by(@layout.window_count(), window => window),
    :in_order,
    0,
    window => (window, @window_lines(window)),
    (edit _, take done) => if done.1 is some(lines) {
      add(lines)
    } else {
      @write_window(done.0, add)
    },
  )

  add(
    @lines_between(
      flash_start + @layout.windows[@layout.window_count()].first_run,
      @header.file_size,
    )
  )
}

// Returns the lines that start in a range with no items, which is all metadata or unexplained.
fn Listing.lines_between(self, start: Size, end: Size) -> Text {
  var lines = List<(Size, Text)>()
  for extent in @header.extents {
    if extent.part is :flash or not start <= extent.start < end { continue }
    lines.push((extent.start, @line(extent.start, extent.size(), "metadata: {extent.part.title}")))
  }

  for span in @unexplained {
    if start <= span.start < end {
      lines.push((span.start, @line(span.start, span.size(), "unexplained")))
    }
  }

  lines.sorted_by(line => line.0).map(line => line.1).join("")
}

fn Listing.line(self, offset: Size, size: Int, owner: Str) -> Text {
  address = @header.address_of(offset).map(found => found.hex(8)) else "-".pad_end(8)
  "{offset.hex(8)}  {address}  {SizeColumn.new(@header.file_size).cell(size)}  {owner}\n"
}

type TooLong {}

// Returns none if the lines are too long to hold, as very long names can make them.
fn Listing.window_lines(self, window: Size) -> List<u8>? {
  @fill_window(window, _ => fail TooLong {}) catch _ { return none }
}

fn Listing.write_window<E>(self, window: Size, add: fn([u8]) fails E) fails E {
  add(@fill_window(window, add))
}

const max_held_bytes = 1 << 22
const typical_symbol_bytes = 160  // An item's line, and that of some padding.
const prefetch_distance = 16

// Returns a window's lines, apart from any that it has passed to `spill` to make room.
simd fn Listing.fill_window<E>(self, window: Size, spill: fn([u8]) fails E) -> List<u8> fails E {
  (here, next) = (@layout.windows[window], @layout.windows[window + 1])
  offset = @header.extent(:flash).start
  expected_size =
    min(typical_symbol_bytes * Int(next.first_position - here.first_position), max_held_bytes)
  var lines = Lines.new(expected_size, offset, SizeColumn.new(@header.file_size).width)
  var unexplained =
    @unexplained[@unexplained.partition_point(span => span.start < offset + here.first_run)..]
  symbols = @layout.symbols[..]
  var address = here.first_run
  for run in sweep.whole_runs(@layout, window) {
    if address < run.start {
      is_unexplained = unexplained.first() is some(span) and span.start == offset + address
      if is_unexplained { unexplained = unexplained[1..] }
      lines.add_gap(address, run.start - address, is_unexplained)
    }

    if symbols.get(Int(run.position) + prefetch_distance) is some(later) {
      @names.prefetch(later.name_start)
    }

    symbol = symbols[run.position]
    alias_count = @layout.alias_count(run.position)
    lines.add_item(
      run.start,
      run.end - run.start,
      symbol,
      alias_count,
      @modules[symbol.module],
      @names,
    )
    address = run.end
    if lines.size > max_held_bytes {
      spill(lines.text())
      lines.clear()
    }
  }

  lines.finish()
}
