// Follows an image's references, to find how much would vanish with each item and each module.

import parallel
import ./dominators { Tree, absent, leaf }
import ./groups { Groups }
import ./image { Header, Name, Symbol }
import ./layout { Layout, are_listed }
import ./needs
import ./ownership { bytes_covered, covers, is_item, is_shared_item, item_at, items_before }
import ./reader { Reader }
import ./relations { Link }
import ./report_rows { GroupRow, ItemRow }
import ./retention { Retention, bytes_marked, count_unreachable, root_adds_up, size_of }
import ./sharing { are_shared }
import ./untangle { Untangled }

part group_totals

// The tree's nodes are the items, by their numbers, under a root that stands for the entry points.
pub type Profile {
  pub readonly modules: List<Name>,
  pub readonly untangled: Untangled,
  pub readonly tree: Tree,
  pub readonly retention: Retention,
  overlapped: List<Bool>,  // For each item.
  pub readonly layout: ProofOnly<Layout>,
}
  claim @untangled.describes(@layout)
  claim @untangled.items.sum(item => Int(item.size))
    == bytes_covered(@layout.symbols, @layout.flash_size)
  claim @tree.positions.size == @untangled.items.size + 1
    and @tree.nodes[0] == @untangled.items.size
  // Each node retains the sizes of just the items that it's above.
  claim @retention.describes(@tree, @untangled.items)
  claim are_marked(@untangled, @tree, @overlapped)

// Whether `marks` says of each item whether a reachable one contains it.
spec fn are_marked(untangled: Untangled, tree: Tree, marks: [Bool]) -> Bool {
  marks.size == untangled.items.size and every item, is_marked in marks {
    is_marked
      == is_in_reached_item(untangled.relations.containments, tree, untangled.items[item].symbol)
  }
}

spec fn is_in_reached_item(containments: [Link], tree: Tree, symbol: Int) -> Bool {
  any link in containments {
    link.symbol == symbol
      and link.item < tree.positions.size
      and tree.positions[link.item] != absent
  }
}

// Whether `path` starts at the entry points, and each of its items needs the next.
pub spec fn is_path(header: Header, symbols: [Symbol], file: [u8], path: [u32]) -> Bool {
  path.size > 0
    and path[0] == needs.root_of(symbols)
    and every i in 1..path.size { needs.needs(header, symbols, file, path[i - 1], path[i]) }
}

// Rules 2 and 3. Nothing that a path reaches is called unreachable, and an item is above another
// only if every path to that one passes through it.
pub spec fn Profile.is_sound(self, header: Header, file: [u8]) -> Bool {
  every path: List<u32> {
    if is_path(header, @layout.symbols, file, path) {
      @tree.is_above(@untangled.items.size, path[path.size - 1]) and every above: u32 {
        if @tree.is_above(above, path[path.size - 1]) { path.has(above) }
      }
    }
  }
}

// This takes the layout so as to free it before the graph is built.
pub fn Profile.read(reader: Reader, take modules: List<Name>, take layout: Layout) -> Profile {
  claim if succeeds {
    result.layout == old layout and result.modules == old modules
  }

  claim every file: List<u8> {
    if succeeds and reader.holds(file) { reader.header.has_valid_links(file) }
  }

  claim every file: List<u8> {
    if succeeds and reader.holds(file) and are_listed(reader.header, file, (old layout).symbols) {
      result.is_sound(reader.header, file)
    }
  }

  laid_out: ProofOnly<Layout> = proof_only(layout)
  untangled = untangle.untangle(layout)
  root = u32(untangled.items.size)
  graph = needs.read_graph(reader, untangled, layout)
  prove every file: List<u8> {
    every path: List<u32> {
      if needs.has_needs(reader.header, laid_out.symbols, file, graph)
          and is_path(reader.header, laid_out.symbols, file, path) {
        graph.is_path(root, path)
      }
    }
  }

  tree = dominators.build(graph, root)
  _ = take graph
  retention = Retention.new(tree, untangled.items)
  overlapped = find_overlapped(untangled, tree, reader.header.count(:symbols))
  Profile { modules, untangled, tree, retention, overlapped, layout: laid_out }
}

// Only neighbors are linked. That's enough, since a reachable item keeps each one further in.
fn find_overlapped(untangled: Untangled, tree: Tree, symbol_count: Size) -> List<Bool> {
  claim are_marked(untangled, tree, result)

  // A link gives the inner item by its symbol.
  links = untangled.relations.containments[..]
  var by_symbol = List.filled(symbol_count, false)
  for done, link in links {
    invariant every symbol, is_marked in by_symbol {
      is_marked == is_in_reached_item(links[..done], tree, symbol)
    }

    if tree.is_reached(link.item) { by_symbol[link.symbol] = true }
  }

  parallel.map(untangled.items, item => by_symbol[item.symbol])
}

// Whether a reachable item overlaps one from outside, so that cutting it may free less than it
// retains.
pub fn Profile.is_overlapped(self, item: Int) -> Bool { @overlapped[item] }

pub fn Profile.root(self) -> u32 { @tree.nodes[0] }

// Returns the size of all the items.
pub fn Profile.total(self) -> Int {
  claim result == @untangled.items.sum(item => Int(item.size))

  proof root_adds_up(@tree, @untangled.items, @untangled.items.size)
  @retention.retained[@root()] + @retention.unreachable.size
}

pub inline fn Profile.unreachable_size(self, item: Int) -> u32 {
  @untangled.items[item].size * u32(Int(not @tree.is_reached(item)))
}

// Returns the row of each item. The type's claims say what its figures are.
pub spec fn Profile.rows(self) -> [ItemRow] {
  claim result.size == @untangled.items.size
    and every number, row in result { row == @row(number) and row.item == number }

  range_list(0, @untangled.items.size).map(number => @row(number))
}

pub spec fn Profile.row(self, number: Int) -> ItemRow {
  if not 0 <= number < @untangled.items.size {
    return ItemRow { item: absent, size: 0, retained: 0, is_dead: false, is_overlapped: false }
  }

  ItemRow {
    item: u32.wrap(number),
    size: @untangled.items[number].size,
    retained: @retention.retained[number],
    is_dead: @tree.positions[number] == absent,
    is_overlapped: @overlapped[number],
  }
}

pub proof fn Profile.rows_add_up(self, count: Int) {
  require 0 <= count <= @untangled.items.size
  claim @rows()[..count].sum(row => row.size)
    == @untangled.items[..count].sum(item => Int(item.size))
  claim @rows()[..count].sum(row => row.unreachable())
    == bytes_marked(@tree, @untangled.items, absent, count)
  claim @rows()[..count].filter(row => row.unreachable() > 0).size
    == count_unreachable(@tree, @untangled.items, count)
  claim @rows()[..count].filter(row => row.unreachable() > 0).sum(row => row.size)
    == @rows()[..count].sum(row => row.unreachable())
  decreases count

  if count > 0 { @rows_add_up(count - 1) }
}

pub fn Profile.item(self, number: Int) -> ItemRow {
  claim result == @row(number)

  ItemRow {
    item: u32(number),
    size: @untangled.items[number].size,
    retained: @retention.retained[number],
    is_dead: not @tree.is_reached(number),
    is_overlapped: @is_overlapped(number),
  }
}

// Returns how many other items one dominates.
pub fn Profile.count_below(self, item: u32) -> Int {
  position = @tree.position_of(item) else return 0
  Int(@tree.ends[position])
    - position
    - 1
    + if @tree.dominates_hub(position) { @retention.leaves.count } else { 0 }
}

// Rules 2 and 3 for bytes that symbols share, from the user's side. If a path reaches an item, each
// byte that it covers is reachable, whoever owns it. Such a byte is only credited to an item that's
// on the path, or that covers the byte too.
pub proof fn shared_bytes_are_kept(
  profile: Profile,
  header: Header,
  file: [u8],
  path: [u32],
  position: Int,
  address: Int,
  above: u32,
) {
  require profile.is_sound(header, file), is_path(header, profile.layout.symbols, file, path)
  require is_item(profile.layout.symbols, position),
    covers(profile.layout.symbols[position], address)
  require path[path.size - 1] == items_before(profile.layout.symbols, position)
  require path.size <= (1 << 40) + position  // A list can't be any longer than 2^48.
  claim profile.tree.is_above(
    profile.untangled.items.size,
    item_at(profile.layout.symbols, address),
  )
  claim if profile.tree.is_above(above, item_at(profile.layout.symbols, address)) {
    path.has(above) or any other, symbol in profile.layout.symbols {
      is_item(profile.layout.symbols, other)
        and items_before(profile.layout.symbols, other) == above
        and covers(symbol, address)
    }
  }

  decreases profile.layout.symbols.size - position

  symbols = profile.layout.symbols
  if range_list(0, symbols.size).find_where(
    next => next > position and is_item(symbols, next) and covers(symbols[next], address)
  ) is some(inner) {
    ownership.numbers_rise(symbols, inner, symbols.size)
    item = u32(items_before(symbols, inner))
    prove ownership.are_neighbors(symbols, position, inner, address)
    shared_bytes_are_kept(profile, header, file, path + [item], inner, address, above)
  }
}

// Part of rule 12. If a path reaches an item, each one that it overlaps from outside is marked.
pub proof fn overlaps_are_marked(
  profile: Profile,
  header: Header,
  file: [u8],
  path: [u32],
  outer: Int,
  inner: Int,
) {
  require profile.is_sound(header, file), is_path(header, profile.layout.symbols, file, path)
  require outer < inner,
    is_item(profile.layout.symbols, outer),
    is_item(profile.layout.symbols, inner)
  require covers(profile.layout.symbols[outer], profile.layout.symbols[inner].address)
  require path[path.size - 1] == items_before(profile.layout.symbols, outer)
  require path.size <= (1 << 40) + outer  // A list can't be any longer than 2^48.
  claim profile.row(items_before(profile.layout.symbols, inner)).is_overlapped
  decreases inner - outer

  symbols = profile.layout.symbols
  address = symbols[inner].address
  prove range_list(0, symbols.size)[inner] == inner and covers(symbols[inner], address)
  if range_list(0, symbols.size).find_where(
    next => next > outer and is_item(symbols, next) and covers(symbols[next], address)
  ) is some(next) {
    ownership.numbers_rise(symbols, next, symbols.size)
    prove ownership.are_neighbors(symbols, outer, next, address)
    if next < inner {
      overlaps_are_marked(
        profile,
        header,
        file,
        path + [u32(items_before(symbols, next))],
        next,
        inner,
      )
    } else {
      neighbor_is_marked(profile, outer, inner, address)
    }
  }
}

proof fn neighbor_is_marked(profile: Profile, outer: Int, inner: Int, address: Int) {
  require ownership.are_neighbors(profile.layout.symbols, outer, inner, address)
  require profile.tree.is_above(
    profile.untangled.items.size,
    items_before(profile.layout.symbols, outer),
  )
  claim profile.row(items_before(profile.layout.symbols, inner)).is_overlapped

  symbols = profile.layout.symbols
  ownership.numbers_rise(symbols, inner, symbols.size)
  prove relations.has_link(
    profile.untangled.relations.containments,
    items_before(symbols, outer),
    symbols[inner],
  )
  ownership.is_known_by_number(symbols, inner)
  prove profile.untangled.items[items_before(symbols, inner)].symbol == symbols[inner].number
}
