// The report command. A ranking that's cut short ends with a row for the rest, so its sizes still
// add up.

import ./charges
import ./image { Header }
import ./labels { Labels }
import ./layout { Layout }
import ./ledger { Category, Ledger }
import ./profile { Profile, Totals }
import ./ranking { number_of, rank }
import ./reader { Reader }
import ./retention { Tally }
import ./wording { SizeColumn }

pub type Order = retained | size

// The first rows of a ranking, and the totals of the others.
data Ranking { rows: List<Totals>, rest_count: Int, rest_size: Int, rest_unreachable: Int = 0 }

pub type Report {
  header: Header,
  ledger: Ledger,
  items: Ranking,
  modules: Ranking,
  unreachable: Ranking,
  unexplained: Ranking,  // These are numbered by their offsets.
  labels: Labels,        // For the rows of `items`, and then those of `unreachable`.
}
  claim @ledger.totals.sum() == @header.file_size

pub fn Report.read(reader: Reader, top: Int, order: Order) -> Report {
  module_names = reader.modules()
  layout = Layout.read(reader)
  ledger = charges.charge(reader, layout)
  profile = Profile.read(reader, module_names, layout)

  items = rank_items(profile, top, order)
  unreachable = rank_unreachable(profile, top)
  modules = ranked(profile.module_totals(), order, top)
  spans = ledger.unexplained.map(span => Totals { number: span.start, size: span.size() })
  labels = Labels.read(reader, profile, numbers(items) + numbers(unreachable), numbers(modules))
  Report {
    header: reader.header,
    ledger,
    items,
    modules,
    unreachable,
    unexplained: ranked(spans, :size, top),
    labels,
  }
}

fn numbers(ranking: Ranking) -> List<u32> { ranking.rows.map(row => u32(row.number)) }

fn rank_items(profile: Profile, top: Int, order: Order) -> Ranking {
  items = profile.untangled.items[..]
  best = match order {
    :retained => ranking.best(items.size, top, i => rank(profile.retained[i], u32(i)))
    :size => ranking.best(items.size, top, i => rank(items[i].size, u32(i)))
  }

  cut_short(best.map(found => profile.item(number_of(found))), items.size, profile.total())
}

fn rank_unreachable(profile: Profile, top: Int) -> Ranking {
  best = ranking.best(profile.untangled.items.size, top, i => {
    size = profile.unreachable_size(i)
    rank(size, u32(i)) * u64(Int(size > 0))
  })

  Tally { count, size } = profile.unreachable
  cut_short(best.map(found => profile.item(number_of(found))), count, size)
}

fn cut_short(take rows: List<Totals>, count: Int, size: Int) -> Ranking {
  claim result.rows.sum(row => row.size) + result.rest_size == size

  Ranking { rest_count: count - rows.size, rest_size: size - rows.sum(row => row.size), rows }
}

// Rows that tie stay in order of their numbers.
fn ranked(take rows: List<Totals>, order: Order, top: Int) -> Ranking {
  claim result.rows.sum(row => row.size) + result.rest_size == (old rows).sum(row => row.size)

  rows.sort_by_int(row => match order {
    :retained => -row.retained
    :size => -row.size
  })

  rest = rows.split_off(min(top, rows.size))
  Ranking {
    rows,
    rest_count: rest.size,
    rest_size: rest.sum(row => row.size),
    rest_unreachable: rest.sum(row => row.unreachable),
  }
}

pub fn Report.write<E>(self, print: fn(Str) fails E) fails E {
  sizes = SizeColumn.new(@header.file_size)
  @write_summary(sizes, print)
  @write_items(sizes, print)
  @write_modules(sizes, print)
  write_list(
    "Unreachable",
    "no entry point leads to",
    @unreachable,
    sizes,
    i => @labels.item_with_kind(@items.rows.size + i),
    print,
  )
  write_list(
    "Unexplained",
    "nothing accounts for",
    @unexplained,
    sizes,
    i => place(@header, @unexplained.rows[i].number),
    print,
  )
}

fn Report.summary(self) -> List<(Str, Int)> {
  // The first table that a user sees adds up to the file's length.
  claim result.sum(row => row.1) == @header.file_size

  List.filled_by(6, i => (Category.all[i].title, @ledger.totals[i]))
}

fn Report.write_summary<E>(self, sizes: SizeColumn, print: fn(Str) fails E) fails E {
  total = @header.file_size
  flash_size = @header.count(:flash)
  print("The file has {total.with_noun("byte")}, and its flash has {flash_size.with_commas()}.")
  print("{sizes.heading("size")}  of file")
  for (title, size) in @summary() {
    print("{sizes.cell(size)}   {wording.share(size, total)}  {title}")
  }
}

fn Report.write_items<E>(self, sizes: SizeColumn, print: fn(Str) fails E) fails E {
  if @items.rows.is_empty() { return }
  print("\nItems. What one retains would vanish with it.")
  print("{sizes.heading("size")}  {sizes.heading("retained")}  of flash")
  for i, row in @items.rows {
    share = wording.share(row.retained, @header.count(:flash))
    name = @labels.item_with_kind(i)
    note = if row.unreachable > 0 { "  (unreachable)" } else { "" }
    print("{sizes.cell(row.size)}  {sizes.cell(row.retained)}    {share}  {name}{note}")
  }

  if @items.rest_count > 0 {
    size = sizes.cell(@items.rest_size)
    print("{size}  {sizes.blank()}            {wording.more(@items.rest_count)}")
  }
}

fn Report.write_modules<E>(self, sizes: SizeColumn, print: fn(Str) fails E) fails E {
  if @modules.rows.is_empty() { return }
  print("\nModules. At least what one retains would vanish with it.")
  last_heading = sizes.heading("unreachable")
  print("{sizes.heading("size")}  {sizes.heading("retained")}  of flash  {last_heading}")
  for row in @modules.rows {
    share = wording.share(row.retained, @header.count(:flash))
    name = @labels.module(u32(row.number))
    unreachable = sizes.cell(row.unreachable)
    print("{sizes.cell(row.size)}  {sizes.cell(row.retained)}    {share}  {unreachable}  {name}")
  }

  if @modules.rest_count > 0 {
    size = sizes.cell(@modules.rest_size)
    unreachable = sizes.cell(@modules.rest_unreachable)
    print("{size}  {sizes.blank()}            {unreachable}  {wording.more(@modules.rest_count)}")
  }
}

// Writes a ranking's sizes, each with the label for its position.
fn write_list<E>(
  title: Str,
  reason: Str,
  ranking: Ranking,
  sizes: SizeColumn,
  label: fn(Int) -> Text,
  print: fn(Str) fails E,
) fails E {
  if ranking.rows.is_empty() { return }
  total = ranking.rows.sum(row => row.size) + ranking.rest_size
  print("\n{title}: {total.with_noun("byte")} that {reason}.")
  for i, row in ranking.rows { print("{sizes.cell(row.size)}  {label(i)}") }
  if ranking.rest_count > 0 {
    print("{sizes.cell(ranking.rest_size)}  {wording.more(ranking.rest_count)}")
  }
}

fn place(header: Header, offset: Size) -> Text {
  if header.address_of(offset) is some(address) {
    "at offset {offset.hex(8)}, which is address {address.hex(8)}"
  } else {
    "at offset {offset.hex(8)}, outside the flash"
  }
}
