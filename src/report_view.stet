// The report command.

import ./captions { Captions, Named }
import ./charges
import ./groups { Group, Groups }
import ./image { Header }
import ./layout { Layout }
import ./ledger { Category, Ledger, Span }
import ./profile { Profile }
import ./ranking { Ranking, ranked }
import ./reader { Reader }
import ./report_rankings { GroupRanking, rank_groups, rank_items, rank_unreachable }
import ./report_rows { GroupRow, ItemRow, Order }
import ./sharing
import ./wording { SizeColumn }

pub type Report {
  header: Header,
  ledger: Ledger,
  items: Ranking<ItemRow>,
  modules: GroupRanking,
  groups: Groups,
  unreachable: Ranking<ItemRow>,
  unexplained: Ranking<Span>,
  captions: Captions,
  profile: ProofOnly<Profile>,
}
  claim @ledger.totals.sum() == @header.file_size
  // The items' own sizes, with the other categories, add up to the file's length.
  claim @items.total()
      + @ledger.totals[Int(Category.padding)]
      + @ledger.totals[Int(Category.unexplained)]
      + @ledger.totals[Int(Category.metadata)]
    == @header.file_size
  claim @modules.ranking.total() == @items.total()
    and @unreachable.total() == @profile.retention.unreachable.size
  claim @unexplained.total() == @ledger.totals[Int(Category.unexplained)]

pub fn Report.read(reader: Reader, top: Int, order: Order, folder_depth: Int? = none) -> Report {
  require top > 0

  // A damaged image is refused.
  claim every file: List<u8> {
    if succeeds and reader.holds(file) { reader.header.has_valid_tables(file) }
  }

  // It's about the file's own symbols, and keeps rules 2, 3 and 4 for them.
  claim every file: List<u8> {
    if succeeds and reader.holds(file) {
      result.header == reader.header
        and result.profile.layout.is_of(reader.header, file)
        and result.profile.is_sound(reader.header, file)
        and charges.is_right(reader.header, result.profile.layout.symbols, file, result.ledger)
    }
  }

  // Each of the file's modules is in its folder's row, or has a row of its own (rule 10).
  claim every file: List<u8> {
    if succeeds and reader.holds(file) {
      reader.header.lists_modules(file, result.profile.modules)
        and if folder_depth is some(depth) {
          result.groups.are_folders(
            result.profile.modules,
            reader.header.bytes_of(:names, file),
            depth,
          )
        }
    }
  }

  claim if succeeds and folder_depth is none { result.groups.are_apart(result.profile.modules) }

  // No row is dropped or repeated, and the largest are listed.
  claim if succeeds {
    result.items.is_of(result.profile.rows(), top, row => row.key(order))
      and result.unreachable.is_of(
        result.profile.rows().filter(row => row.unreachable() > 0),
        top,
        row => row.key(:size),
      )
      and result.unexplained.is_of(result.ledger.unexplained, top, span => span.size())
      and any all: List<GroupRow> {
        result.profile.are_groups(result.groups, all)
          and result.modules.ranking.is_of(all, top, row => row.key(order))
      }
  }

  module_names = reader.modules()
  layout = Layout.read(reader)
  ledger = charges.charge(reader, layout)
  shared = sharing.shared_items(layout)
  profile = Profile.read(reader, module_names, layout)

  items = rank_items(profile, top, order)
  unreachable = rank_unreachable(profile, top)
  groups = if folder_depth is some(depth) {
    Groups.by_folder(profile.modules, reader.name_bytes(), depth)
  } else {
    Groups.apart(profile.modules)
  }

  group_totals = profile.group_totals(groups, shared)
  modules = rank_groups(group_totals, top, order)
  unexplained = ranked(ledger.unexplained, top)
  captions = Captions.read(
    reader,
    profile.modules,
    items.rows.map(row => row.item) + unreachable.rows.map(row => row.item),
    item => Named.item(profile.untangled, item),
    other_names: modules.ranking.rows.map(row => groups.all[row.group].name),
  )
  Report {
    header: reader.header,
    ledger,
    items,
    modules,
    groups,
    unreachable,
    unexplained,
    captions,
    profile: proof_only(profile),
  }
}

pub fn Report.write<E>(self, print: fn(Str) fails E) fails E {
  sizes = SizeColumn.new(@header.file_size)
  @write_summary(sizes, print)
  @write_items(sizes, print)
  @write_modules(sizes, print)
  @unreachable.write(
    sizes,
    "Unreachable: {@unreachable.total_amount().with_noun("byte")} that no entry point leads to.",
    row => @captions.with_kind(row.item),
    print,
  )
  @unexplained.write(
    sizes,
    "Unexplained: {@unexplained.total_amount().with_noun("byte")} that nothing accounts for.",
    span => place(@header, span.start),
    print,
  )
}

fn Report.summary(self) -> List<(Str, Int)> {
  // The first table that a user sees adds up to the file's length.
  claim result.sum(row => row.1) == @header.file_size

  List.filled_by(6, i => (Category.all[i].title, @ledger.totals[i]))
}

fn Report.write_summary<E>(self, sizes: SizeColumn, print: fn(Str) fails E) fails E {
  total = @header.file_size
  flash_size = @header.count(:flash)
  print("The file has {total.with_noun("byte")}, and its flash has {flash_size.with_commas()}.")
  print("{sizes.heading("size")}  of file")
  for (title, size) in @summary() {
    print("{sizes.cell(size)}   {wording.percentage(size, total)}  {title}")
  }
}

fn Report.write_items<E>(self, sizes: SizeColumn, print: fn(Str) fails E) fails E {
  if @items.rows.is_empty() { return }
  print("\nItems. What one retains would vanish with it.")
  print("{sizes.heading("size")}  {sizes.heading("retained")}  of flash")
  for row in @items.rows {
    percentage = wording.percentage(row.retained, @header.count(:flash))
    name = @captions.with_kind(row.item)
    note = wording.unreachable(row.is_dead) + wording.overlapped(row.is_overlapped)
    print("{sizes.cell(row.size)}  {sizes.cell(row.retained)}    {percentage}  {name}{note}")
  }

  if @items.rest_count > 0 {
    size = sizes.cell(@items.rest_amount)
    print("{size}  {sizes.blank()}            {wording.more(@items.rest_count)}")
  }
}

fn Report.write_modules<E>(self, sizes: SizeColumn, print: fn(Str) fails E) fails E {
  modules = @modules.ranking
  if modules.rows.is_empty() { return }
  print("\nModules. At least what one retains would vanish with it.")
  last_heading = sizes.heading("unreachable")
  print("{sizes.heading("size")}  {sizes.heading("retained")}  of flash  {last_heading}")
  for row in modules.rows {
    percentage = wording.percentage(row.retained, @header.count(:flash))
    name = @caption_of(@groups.all[row.group])
    unreachable = sizes.cell(row.unreachable)
    print(
      "{sizes.cell(row.size)}  {sizes.cell(row.retained)}    {percentage}  {unreachable}  {name}"
    )
  }

  if modules.rest_count > 0 {
    size = sizes.cell(modules.rest_amount)
    unreachable = sizes.cell(@modules.rest_unreachable)
    print("{size}  {sizes.blank()}            {unreachable}  {wording.more(modules.rest_count)}")
  }
}

fn Report.caption_of(self, group: Group) -> Text {
  name = @captions.name(group.name)
  if group.is_folder { "{name}  ({group.module_count.with_noun("module")})" } else { name }
}

fn place(header: Header, offset: Size) -> Text {
  if header.address_of(offset) is some(address) {
    "at offset {offset.hex(8)}, which is address {address.hex(8)}"
  } else {
    "at offset {offset.hex(8)}, outside the flash"
  }
}
