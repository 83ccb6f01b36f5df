// The cut command, which shows what would be freed if some symbols were gone.

import parallel
import ./captions { Captions, Named }
import ./charges
import ./dead_code
import ./image { Header, Symbol }
import ./keepers
import ./ledger { Category, Ledger }
import ./ownership { bytes_covered }
import ./picking { Request }
import ./program { Program }
import ./ranking { Ranking, Row, ranked }
import ./reader { Reader }
import ./removals { Removal }
import ./usage { Usage }
import ./wording { SizeColumn }

// How the flash divides up.
data Summary { freed: Int, needed: Int, unreachable: Int, padding: Int, unexplained: Int }

// Some of the bytes that an item owns today.
data ItemBytes { item: u32, size: u32 }

ItemBytes is Row {
  fn amount(self) -> Int { @size }
}

// A symbol, and how many of the bytes that are cut, but still needed, it keeps.
data Keeper { symbol: u32, size: u32 }

Keeper is Row {
  fn amount(self) -> Int { @size }
}

pub type Cut {
  header: Header,
  symbol_count: Size,  // How many are picked.
  summary: Summary,
  freed: Ranking<ItemBytes>,
  dead: Ranking<ItemBytes>,  // What's cut, and unreachable already.
  kept: Ranking<ItemBytes>,  // What's cut, but still needed.
  kept_by: Ranking<Keeper>,
  to_remove: Ranking<Removal>,
  items: Captions,   // As they're named today.
  makers: Captions,  // Items too, as they're named by their remaining symbols.
  symbols: Captions,
  program: ProofOnly<Program>,
  left: ProofOnly<List<Symbol>>,       // The symbols that aren't picked.
  is_cut: ProofOnly<List<Bool>>,       // Whether each item has a symbol that is.
  keeper_bytes: ProofOnly<List<u32>>,  // For each of the image's symbols.
  flash: ProofOnly<Ledger>,
}
  claim @summary.total() == @header.count(:flash)
  claim @summary.describes(@program, @left, @flash)
  claim charges.covers_addresses(@header, @program.layout.symbols, @flash, 0, @header.count(:flash))
  // Each freed byte is charged to the item that owns it today.
  claim @freed.total() == @summary.freed and every row in @freed.rows {
    row.size == @program.bytes_freed(@left, row.item, @program.layout.flash_size)
  }
  claim @dead.total() == @program.bytes_dead(@left, none, @program.layout.flash_size)
    and every row in @dead.rows {
      row.size == @program.bytes_dead(@left, row.item, @program.layout.flash_size)
    }
  claim every row in @kept.rows {
    row.size == @program.bytes_needed(@left, row.item, @program.layout.flash_size)
  }
  claim @program.are_keepers(@left, @is_cut, @keeper_bytes)
  claim @kept_by.count() == @keeper_bytes.count(size => size > 0) and every row in @kept_by.rows {
    row.symbol < @keeper_bytes.size and 0 < row.size == @keeper_bytes[row.symbol]
  }

spec fn Summary.total(self) -> Int { @freed + @needed + @unreachable + @padding + @unexplained }

spec fn Summary.describes(self, program: Program, left: [Symbol], flash: Ledger) -> Bool {
  (symbols, end) = (program.layout.symbols, program.layout.flash_size)
  @freed == program.bytes_freed(left, none, end)
    and @needed == program.bytes_needed(left, none, end)
    and @unreachable == bytes_covered(symbols, end) - program.bytes_needed(symbols, none, end)
    and @padding == flash.categories.count_of(Category.padding)
    and @unexplained == flash.categories.count_of(Category.unexplained)
}

pub fn Cut.read(reader: Reader, request: Request, top: Int) -> Cut {
  require top > 0

  // A damaged image is refused.
  claim every file: List<u8> {
    if succeeds and reader.holds(file) { reader.header.has_valid_tables(file) }
  }

  // It's about the file's own symbols and references, without some of the symbols.
  claim if succeeds {
    result.header == reader.header and result.program.allows(result.left)
  }

  claim every file: List<u8> {
    if succeeds and reader.holds(file) {
      result.program.is_of(reader.header, file)
        and charges.is_right(reader.header, result.program.layout.symbols, file, result.flash)
    }
  }

  // All the tables are read first, so that a damaged image is refused whatever was asked.
  modules = reader.modules()
  program = Program.read(reader)
  is_picked = picking.pick(request, program.layout.symbols, modules, reader.name_bytes())
  left = program.without(is_picked)
  flash = charges.charge_flash(reader, program.layout)
  is_cut = program.items_with(is_picked)
  ((today, after), (bare, held)) = parallel.both_complete(
    () => parallel.both_complete(
      () => Usage.new(program, program.layout),
      () => Usage.new(program, left),
    ),
    () => parallel.both_complete(
      () => dead_code.bare_bytes(program, left),
      () => keepers.held_bytes(program, left, is_cut),
    ),
  )

  freed_bytes = today.bytes_lost(after, proof_only(program), proof_only(left))
  dead_bytes = dead_code.dead_bytes(bare, today, proof_only(program), proof_only(left))
  kept_bytes = List.filled_by(is_cut.size, item => if is_cut[item] { after.bytes[item] } else { 0 })
  keeper_bytes = keepers.keeper_bytes(held, after, program, proof_only(left), proof_only(is_cut))
  freed = largest(freed_bytes, top, (item, size) => ItemBytes { item, size })
  dead = largest(dead_bytes, top, (item, size) => ItemBytes { item, size })
  kept = largest(kept_bytes, top, (item, size) => ItemBytes { item, size })
  kept_by = largest(keeper_bytes, top, (symbol, size) => Keeper { symbol, size })
  to_remove = ranked(removals.find(program, today, after), top)

  items = (freed.rows + dead.rows + kept.rows).map(row => row.item)
  makers = to_remove.rows.filter_map(row => if row.maker is :item(item, _) { item } else { none })
  symbols = kept_by.rows.map(row => row.symbol) + to_remove.rows.map(row => row.symbol)
  Cut {
    header: reader.header,
    symbol_count: is_picked.count(is_one => is_one),
    summary: Summary {
      freed: total_of(freed_bytes),
      needed: total_of(after.bytes),
      unreachable: program.untangled.items.sum(item => Int(item.size)) - total_of(today.bytes),
      padding: flash.totals[Int(Category.padding)],
      unexplained: flash.totals[Int(Category.unexplained)],
    },
    freed,
    dead,
    kept,
    kept_by,
    to_remove,
    items: Captions.read(reader, modules, items, item => Named.item(program.untangled, item)),
    makers: Captions.read(reader, modules, makers, item => after.named(item)),
    symbols: Captions.read(reader, modules, symbols, symbol => Named { symbol }),
    program: proof_only(program),
    left: proof_only(left.symbols),
    is_cut: proof_only(is_cut),
    keeper_bytes: proof_only(keeper_bytes),
    flash: proof_only(flash),
  }
}

fn total_of(sizes: [u32]) -> Int { sizes.sum(size => Int(size)) }

// Ranks the sizes that aren't 0. `row_of` makes a row from one's index and that size.
fn largest<R: Row + Plain + Equal>(
  sizes: [u32],
  top: Int,
  row_of: pure fn(u32, u32) -> R,
) -> Ranking<R> {
  require top > 0
  proved require every i: u32 {
    every size: u32 { row_of(i, size).amount() == size }
  }

  claim result.total() == sizes.sum(size => Int(size))
  claim result.count() == sizes.count(size => size > 0)
  claim every row in result.rows {
    any i: u32 {
      i < sizes.size and sizes[i] > 0 and row == row_of(i, sizes[i])
    }
  }

  var rows = List<R>()
  for i, size in sizes {
    invariant rows.size == sizes[..i].count(one => one > 0)
    invariant every row in rows {
      any j: u32 {
        j < sizes.size and sizes[j] > 0 and row == row_of(j, sizes[j])
      }
    }

    if size > 0 { rows.push(row_of(u32(i), size)) }
  }

  ranked(rows, top)
}

pub fn Cut.write<E>(self, print: fn(Str) fails E) fails E {
  sizes = SizeColumn.new(@header.file_size)
  @write_summary(sizes, print)
  @write_bytes("Freed", @freed, sizes, print)
  @write_bytes("Cut, and unreachable already", @dead, sizes, print)
  @write_bytes("Cut, but still needed", @kept, sizes, print)
  @kept_by.write(
    sizes,
    "Kept by: {@kept_by.row_count().with_noun("symbol")}.",
    row => @symbols.text(row.symbol),
    print,
    amounts_overlap: true,
  )
  @to_remove.write(
    sizes,
    "To remove: {@to_remove.total_amount().with_noun("reference")}.",
    row => @caption_of(row),
    print,
  )
}

fn Cut.write_bytes<E>(
  self,
  title: Str,
  list: Ranking<ItemBytes>,
  sizes: SizeColumn,
  print: fn(Str) fails E,
) fails E {
  heading = "{title}: {list.total_amount().with_noun("byte")}."
  list.write(sizes, heading, row => @items.with_kind(row.item), print)
}

fn Summary.rows(self) -> [(Str, Int); 5] {
  // The five rows that a user sees add up to the flash's size.
  claim result.sum(row => row.1) == @total()

  [
    ("freed", @freed),
    ("still needed", @needed),
    ("unreachable already", @unreachable),
    ("padding", @padding),
    ("unexplained", @unexplained),
  ]
}

fn Cut.write_summary<E>(self, sizes: SizeColumn, print: fn(Str) fails E) fails E {
  (symbols, freed) = (@symbol_count.with_noun("symbol"), @summary.freed.with_noun("byte"))
  dead = @dead.total_amount()
  plus = if dead > 0 { ", plus {dead.with_commas()} unreachable already" } else { "" }
  print("Cutting {symbols} frees {freed}{plus}.")
  print("{sizes.heading("size")}  of flash")
  for (title, size) in @summary.rows() {
    print("{sizes.cell(size)}    {wording.percentage(size, @header.count(:flash))}  {title}")
  }
}

fn Cut.caption_of(self, removal: Removal) -> Text {
  from = match removal.maker {
    :entry_point => "entry point"
    :address(address) => "address {address.hex(8)}"
    :item(item, is_dead) => "{@makers.text(item)}{wording.unreachable(is_dead)}"
  }

  "{from} -> {@symbols.text(removal.symbol)}"
}
