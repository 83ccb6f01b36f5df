// The cut command, which shows what would be freed if some symbols were gone.

import parallel
import ./charges
import ./image { Header, Name, Symbol }
import ./captions { Captions, Named }
import ./ledger { Category, Ledger }
import ./ownership { bytes_covered }
import ./picking { Request }
import ./profile { Totals }
import ./ranks { number_of, rank }
import ./reader { Reader }
import ./ranking { Ranking, ranked }
import ./usage { Cover, Maker, Program, Removal, Usage }
import ./wording { SizeColumn }

// How the flash divides up.
data Summary { freed: Int, needed: Int, unreachable: Int, padding: Int, unexplained: Int }

pub type Cut {
  header: Header,
  symbol_count: Size,  // How many are picked.
  summary: Summary,
  freed: Ranking,
  dead: Ranking,  // What's cut, and unreachable already.
  kept: Ranking,  // What's cut, but still needed.
  kept_by: KeptBy,
  to_remove: Ranking,  // These are numbered by their places in `removals`.
  removals: List<Removal>,
  items: Captions,   // As they're named today.
  makers: Captions,  // Items too, as they're named by their remaining symbols.
  symbols: Captions,
  program: ProofOnly<Program>,
  left: ProofOnly<List<Symbol>>,  // The symbols that aren't picked.
  is_cut: ProofOnly<List<Bool>>,  // Whether each item has a symbol that is.
  flash: ProofOnly<Ledger>,
}
  claim @summary.total() == @header.count(:flash)
  claim @summary.describes(@program, @left, @flash)
  claim charges.covers_addresses(@header, @program.layout.symbols, @flash, 0, @header.count(:flash))
  // Each freed byte is charged to the item that owns it today.
  claim @freed.total() == @summary.freed and every row in @freed.rows {
    row.size == @program.bytes_freed(@left, row.number, @program.layout.flash_size)
  }
  claim @dead.total() == @program.bytes_dead(@left, none, @program.layout.flash_size)
    and every row in @dead.rows {
      row.size == @program.bytes_dead(@left, row.number, @program.layout.flash_size)
    }
  claim every row in @kept.rows {
    row.size == @program.bytes_needed(@left, row.number, @program.layout.flash_size)
  }
  claim @program.are_keepers(@left, @is_cut, @kept_by.all)

spec fn Summary.total(self) -> Int { @freed + @needed + @unreachable + @padding + @unexplained }

spec fn Summary.describes(self, program: Program, left: [Symbol], flash: Ledger) -> Bool {
  (symbols, end) = (program.layout.symbols, program.layout.flash_size)
  @freed == program.bytes_freed(left, none, end)
    and @needed == program.bytes_needed(left, none, end)
    and @unreachable == bytes_covered(symbols, end) - program.bytes_needed(symbols, none, end)
    and @padding == flash.categories.count_of(Category.padding)
    and @unexplained == flash.categories.count_of(Category.unexplained)
}

pub fn Cut.read(reader: Reader, request: Request, top: Int) -> Cut {
  require top > 0

  // A damaged image is refused.
  claim every file: List<u8> {
    if succeeds and reader.holds(file) { reader.header.has_valid_tables(file) }
  }

  // It's about the file's own symbols and references, without some of the symbols.
  claim if succeeds {
    result.header == reader.header and result.program.allows(result.left)
  }

  claim every file: List<u8> {
    if succeeds and reader.holds(file) {
      result.program.is_of(reader.header, file)
        and charges.is_right(reader.header, result.program.layout.symbols, file, result.flash)
    }
  }

  // All the tables are read first, so that a damaged image is refused whatever was asked.
  modules = reader.modules()
  program = Program.read(reader)
  is_picked = picking.pick(request, program.layout.symbols, modules, reader.name_bytes())
  left = program.without(is_picked)
  flash = charges.charge_flash(reader, program.layout)
  is_cut = program.items_with(is_picked)
  ((today, after), cover) = parallel.both_complete(
    () => parallel.both_complete(
      () => Usage.new(program, program.layout),
      () => Usage.new(program, left),
    ),
    () => Cover.new(program, left, is_cut),
  )

  freed_bytes = today.bytes_lost(after, proof_only(program), proof_only(left))
  kept_bytes = List.filled_by(is_cut.size, item => if is_cut[item] { after.bytes[item] } else { 0 })
  (freed, kept) = (largest(freed_bytes, top), largest(kept_bytes, top))
  dead = largest(cover.bytes_dead(today, proof_only(program), proof_only(left)), top)
  keepers = cover.bytes_kept_by(after, program, proof_only(left))
  kept_by = KeptBy.new(keepers, top)
  removals = after.removals(today, program)
  to_remove = largest(removals.map(removal => removal.count), top)
  listed = to_remove.rows.map(row => removals[row.number])

  items = freed.numbers() + dead.numbers() + kept.numbers()
  makers = listed.filter_map(row => if row.maker is :item(item, _) { item } else { none })
  symbols = kept_by.rows.map(row => row.symbol) + listed.map(row => row.symbol)
  Cut {
    header: reader.header,
    symbol_count: is_picked.count(is_one => is_one),
    summary: Summary {
      freed: total_of(freed_bytes),
      needed: total_of(after.bytes),
      unreachable: program.untangled.items.sum(item => Int(item.size)) - total_of(today.bytes),
      padding: flash.totals[Int(Category.padding)],
      unexplained: flash.totals[Int(Category.unexplained)],
    },
    freed,
    dead,
    kept,
    kept_by,
    to_remove,
    removals,
    items: Captions.read(reader, modules, items, item => Named.item(program.untangled, item)),
    makers: Captions.read(reader, modules, makers, item => after.named(item)),
    symbols: Captions.read(reader, modules, symbols, symbol => Named { symbol }),
    program: proof_only(program),
    left: proof_only(left.symbols),
    is_cut: proof_only(is_cut),
    flash: proof_only(flash),
  }
}

fn total_of(sizes: [u32]) -> Int { sizes.sum(size => Int(size)) }

// Ranks the sizes that aren't 0. Each row's number is its index.
fn largest(sizes: [u32], top: Int) -> Ranking {
  require top > 0
  claim result.total() == sizes.sum(size => Int(size))
  claim every row in result.rows {
    0 <= row.number < sizes.size and 0 < row.size == sizes[row.number]
  }

  var rows = List<Totals>()
  for number, size in sizes {
    if size > 0 { rows.push(Totals { number, size }) }
  }

  ranked(rows, :size, top)
}

pub fn Cut.write<E>(self, print: fn(Str) fails E) fails E {
  sizes = SizeColumn.new(@header.file_size)
  @write_summary(sizes, print)
  @freed.write(
    sizes,
    total => "Freed: {total.with_noun("byte")}.",
    row => @items.with_kind(u32(row.number)),
    print,
  )
  @dead.write(
    sizes,
    total => "Cut, and unreachable already: {total.with_noun("byte")}.",
    row => @items.with_kind(u32(row.number)),
    print,
  )
  @kept.write(
    sizes,
    total => "Cut, but still needed: {total.with_noun("byte")}.",
    row => @items.with_kind(u32(row.number)),
    print,
  )
  @kept_by.write(sizes, @symbols, print)
  @to_remove.write(
    sizes,
    total => "To remove: {total.with_noun("reference")}.",
    row => @caption_of(@removals[row.number]),
    print,
  )
}

fn Summary.rows(self) -> [(Str, Int); 5] {
  // The five rows that a user sees add up to the flash's size.
  claim result.sum(row => row.1) == @total()

  [
    ("freed", @freed),
    ("still needed", @needed),
    ("unreachable already", @unreachable),
    ("padding", @padding),
    ("unexplained", @unexplained),
  ]
}

fn Cut.write_summary<E>(self, sizes: SizeColumn, print: fn(Str) fails E) fails E {
  (symbols, freed) = (@symbol_count.with_noun("symbol"), @summary.freed.with_noun("byte"))
  dead = @dead.total_size()
  plus = if dead > 0 { ", plus {dead.with_commas()} unreachable already" } else { "" }
  print("Cutting {symbols} frees {freed}{plus}.")
  print("{sizes.heading("size")}  of flash")
  for (title, size) in @summary.rows() {
    print("{sizes.cell(size)}    {wording.percentage(size, @header.count(:flash))}  {title}")
  }
}

// The symbols that keep what's cut, but still needed. Their counts overlap, so there's no total.
type KeptBy {
  symbol_count: Size,
  rows: List<Keeper>,
  all: ProofOnly<List<u32>>,  // The count for each of the image's symbols.
}
  claim @symbol_count == @all.count(count => count > 0)
  claim every row in @rows { row.symbol < @all.size and 0 < row.count == @all[row.symbol] }

data Keeper { symbol: u32, count: u32 }

fn KeptBy.new(counts: [u32], top: Int) -> KeptBy {
  require top > 0
  claim result.all == counts

  best = ranks.best(counts.size, top, i => {
    if counts[i] > 0 { rank(counts[i], u32(i)) } else { ranks.unranked }
  })

  rows = best.map(found => Keeper { symbol: number_of(found), count: counts[number_of(found)] })
  KeptBy { symbol_count: counts.count(count => count > 0), rows, all: proof_only(counts) }
}

fn KeptBy.write<E>(self, sizes: SizeColumn, captions: Captions, print: fn(Str) fails E) fails E {
  if @rows.is_empty() { return }
  print("\nKept by: {@symbol_count.with_noun("symbol")}.")
  for row in @rows {
    print("{sizes.cell(row.count)}  {captions.text(row.symbol)}")
  }

  if @symbol_count > @rows.size {
    print("{sizes.blank()}  {wording.more(@symbol_count - @rows.size)}")
  }
}

fn Cut.caption_of(self, removal: Removal) -> Text {
  from = match removal.maker {
    :entry_point => "entry point"
    :address(address) => "address {address.hex(8)}"
    :item(item, is_dead) => "{@makers.text(item)}{wording.unreachable(is_dead)}"
  }

  "{from} -> {@symbols.text(removal.symbol)}"
}
