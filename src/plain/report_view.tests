// The report command. A ranking that's cut short ends with a row for the rest, so its sizes still
// add up.

import ../model
import ./attribution { Attribution }
import ./profile { Profile, Totals }
import ./wording { SizeColumn }

pub type Order = retained | size

pub fn write<E>(profile: Profile, top: Int, order: Order, depth: Int?, print: fn(Str) fails E)
    fails E {
  attribution = profile.attribution
  items = profile.items()
  unreachable = items.filter(row => row.unreachable > 0)
  write_summary(attribution, print)
  write_items(profile, ranked(items, order), top, print)
  (modules, names) = module_rows(profile, depth)
  write_modules(attribution, ranked(modules, order), names, top, print)
  write_unreachable(attribution, ranked(unreachable, :size), top, print)
  write_unexplained(attribution, top, print)
}

// Returns the rows of the modules' ranking, and the name of each by its number. A folder takes its
// first module's number.
fn module_rows(profile: Profile, folder_depth: Int?) -> (List<Totals>, List<Text>) {
  (image, modules) = (profile.attribution.image, profile.modules())
  var names = image.modules.map(name => wording.name(name)), rows = List<Totals>()
  depth = folder_depth else return (modules, names)
  retained = model.retained_by_modules(image)
  for members in model.groups(image.modules, depth) {
    number = members[0]
    if model.folder_of(image.modules[number], depth) is some(folder) {
      names[number] = "{wording.name(folder)}  ({members.size.with_noun("module")})"
    }

    rows.push(Totals {
      number,
      size: members.sum(module => modules[module].size),
      retained: Set.of(members.flat_map(module => retained[module])).size,
      unreachable: members.sum(module => modules[module].unreachable),
    })
  }

  (rows, names)
}

// Rows that tie stay in order of their numbers.
fn ranked(take rows: List<Totals>, order: Order) -> List<Totals> {
  rows.sort_by_int(row => match order {
    :retained => -row.retained
    :size => -row.size
  })

  rows
}

fn summary(attribution: Attribution) -> List<(Str, Int)> {
  ledger = attribution.ledger
  var functions = 0, constants = 0, tables = 0
  for item, size in ledger.item_sizes {
    match attribution.symbol_of(item).kind {
      :function => functions += size
      :constant => constants += size
      :table => tables += size
    }
  }

  [
    ("functions", functions),
    ("constants", constants),
    ("tables", tables),
    ("padding", ledger.padding),
    ("unexplained", ledger.unexplained),
    ("metadata, which isn't in flash", ledger.metadata),
  ]
}

fn write_summary<E>(attribution: Attribution, print: fn(Str) fails E) fails E {
  total = attribution.image.file_size
  sizes = SizeColumn.new(total)
  flash_size = attribution.image.flash.size
  print("The file has {total.with_noun("byte")}, and its flash has {flash_size.with_commas()}.")
  print("{sizes.heading("size")}  of file")
  for (title, size) in summary(attribution) {
    print("{sizes.cell(size)}   {wording.share(size, total)}  {title}")
  }
}

fn write_items<E>(profile: Profile, rows: [Totals], top: Int, print: fn(Str) fails E) fails E {
  if rows.is_empty() { return }
  attribution = profile.attribution
  sizes = SizeColumn.new(attribution.image.file_size)
  print("\nItems. What one retains would vanish with it.")
  print("{sizes.heading("size")}  {sizes.heading("retained")}  of flash")
  for row in rows.first_items(top) {
    share = wording.share(row.retained, attribution.image.flash.size)
    name = wording.item_with_kind(attribution, row.number)
    note = if row.is_dead { "  (unreachable)" } else { profile.overlap_mark(row.number) }
    print("{sizes.cell(row.size)}  {sizes.cell(row.retained)}    {share}  {name}{note}")
  }

  if rows.size > top {
    rest = rows[top..]
    size = sizes.cell(rest.sum(row => row.size))
    print("{size}  {sizes.blank()}            {wording.more(rest.size)}")
  }
}

fn write_modules<E>(
  attribution: Attribution,
  rows: [Totals],
  names: [Text],
  top: Int,
  print: fn(Str) fails E,
) fails E {
  if rows.is_empty() { return }
  sizes = SizeColumn.new(attribution.image.file_size)
  print("\nModules. At least what one retains would vanish with it.")
  last_heading = sizes.heading("unreachable")
  print("{sizes.heading("size")}  {sizes.heading("retained")}  of flash  {last_heading}")
  for row in rows.first_items(top) {
    share = wording.share(row.retained, attribution.image.flash.size)
    name = names[row.number]
    unreachable = sizes.cell(row.unreachable)
    print("{sizes.cell(row.size)}  {sizes.cell(row.retained)}    {share}  {unreachable}  {name}")
  }

  if rows.size > top {
    rest = rows[top..]
    size = sizes.cell(rest.sum(row => row.size))
    unreachable = sizes.cell(rest.sum(row => row.unreachable))
    print("{size}  {sizes.blank()}            {unreachable}  {wording.more(rest.size)}")
  }
}

fn write_unreachable<E>(attribution: Attribution, rows: [Totals], top: Int, print: fn(Str) fails E)
    fails E {
  if rows.is_empty() { return }
  total = rows.sum(row => row.size)
  print("\nUnreachable: {total.with_noun("byte")} that no entry point leads to.")
  write_list(
    attribution,
    rows.map(row => row.size),
    top,
    i => wording.item_with_kind(attribution, rows[i].number),
    print,
  )
}

fn write_unexplained<E>(attribution: Attribution, top: Int, print: fn(Str) fails E) fails E {
  var spans = attribution.ledger.spans.filter(span => span.owner is :unexplained)
  if spans.is_empty() { return }
  spans.sort_by_int(span => -span.size())
  total = attribution.ledger.unexplained
  print("\nUnexplained: {total.with_noun("byte")} that nothing accounts for.")
  write_list(
    attribution,
    spans.map(span => span.size()),
    top,
    i => place(attribution, spans[i].start),
    print,
  )
}

// Writes sizes that are already ranked, each with the caption for its position.
fn write_list<E>(
  attribution: Attribution,
  ranked_sizes: [Int],
  top: Int,
  caption: fn(Int) -> Text,
  print: fn(Str) fails E,
) fails E {
  sizes = SizeColumn.new(attribution.image.file_size)
  for i, size in ranked_sizes.first_items(top) { print("{sizes.cell(size)}  {caption(i)}") }
  if ranked_sizes.size > top {
    print("{sizes.cell(ranked_sizes[top..].sum())}  {wording.more(ranked_sizes.size - top)}")
  }
}

fn place(attribution: Attribution, offset: Size) -> Text {
  if attribution.image.address_of(offset) is some(address) {
    "at offset {offset.hex(8)}, which is address {address.hex(8)}"
  } else {
    "at offset {offset.hex(8)}, outside the flash"
  }
}
