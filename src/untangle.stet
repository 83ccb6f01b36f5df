// The items of an image, which are numbered in order of address, and how they're related.

import parallel
import ./image { Symbol }
import ./layout { Layout, starts_item }
import ./ownership {
  are_numbered, item_of, bytes_covered, bytes_owned, is_item, item_at, items_before, numbers_rise,
  owner_at,
}
import ./relations { Link, Relations, has_link }
import ./sweep { Run, bytes_in }

// The symbols that have one particular range of addresses, which isn't empty.
pub data Item {
  symbol: u32,  // The first of them in the symbol table. The rest are its aliases.
  module: u32,
  size: u32,  // The bytes that it owns.
}

pub type Untangled { pub readonly items: List<Item>, pub readonly relations: Relations }

// Whether an item has the symbol and the module of the one with some number.
pub spec fn Item.is_numbered(self, symbols: [Symbol], number: Int) -> Bool {
  any position in 0..symbols.size {
    is_item(symbols, position)
      and items_before(symbols, position) == number
      and symbols[position].number == @symbol
      and symbols[position].module == @module
  }
}

// Whether each item, counting from `first`, has as its size the bytes that it owns before `end`.
pub spec fn are_items(symbols: [Symbol], items: [Item], first: Int, end: Int) -> Bool {
  every i, item in items {
    item.is_numbered(symbols, first + i) and item.size == bytes_owned(symbols, first + i, end)
  }
}

pub spec fn Untangled.describes(self, layout: Layout) -> Bool {
  @items.size == items_before(layout.symbols, layout.symbols.size)
    and are_items(layout.symbols, @items, 0, layout.flash_size)
    and @relations.describe(layout.symbols, 0, layout.symbols.size)
}

pub fn untangle(layout: Layout) -> Untangled {
  // Each item's size is the number of bytes that it owns, and no overlap is missed.
  claim result.describes(layout)

  // So each byte that a symbol covers is counted once.
  claim result.items.sum(item => Int(item.size)) == bytes_covered(layout.symbols, layout.flash_size)

  var items = List.filled(layout.item_count(), Item { symbol: 0, module: 0, size: 0 })
  found = untangle_windows(layout, edit items)
  add_later_runs(layout, found, edit items)
  proof sizes_stop_at_end(layout, items)
  proof ownership.sizes_add_up(layout.symbols, layout.flash_size)
  Untangled { items, relations: join_relations(layout, found) }
}

// What a window finds, apart from its own items.
type Findings {
  relations: Relations,
  earlier_runs: List<Run>,  // Those whose items started in an earlier window.
}

spec fn origin(layout: Layout, window: Int) -> Int { window << layout.window_bits }

spec fn Findings.describe(self, layout: Layout, window: Int) -> Bool {
  opaque
  0 <= window < layout.windows.size - 1
    and @relations.describe(
      layout.symbols,
      layout.windows[window].first_position,
      layout.windows[window + 1].first_position,
    )
    and (every run in @earlier_runs { run.item < layout.windows[window].first_item })
    and every item in 0..layout.windows[window].first_item {
      bytes_in(@earlier_runs, item)
        == bytes_owned(layout.symbols, item, origin(layout, window + 1))
          - bytes_owned(layout.symbols, item, origin(layout, window))
    }
}

// Whether the items that start in a window have the sizes that they have by its end.
spec fn has_own_items(layout: Layout, window: Int, items: [Item]) -> Bool {
  0 <= window < layout.windows.size - 1
    and layout.windows[window].first_item <= layout.windows[window + 1].first_item <= items.size
    and are_items(
      layout.symbols,
      items[layout.windows[window].first_item..layout.windows[window + 1].first_item],
      layout.windows[window].first_item,
      origin(layout, window + 1),
    )
}

fn untangle_windows(layout: Layout, edit items: [Item]) -> List<Findings> {
  claim result.size == layout.window_count()
  claim every window, found in result { found.describe(layout, window) }
  claim every window in 0..result.size { has_own_items(layout, window, items) }

  bounds = layout.windows.map(window => Int(window.first_item))
  parallel.map_parts(edit items, bounds, (window, edit own) => {
    untangle_window(layout, window, edit own)
  })
}

fn untangle_window(layout: Layout, window: Size, edit items: [Item]) -> Findings {
  require window + 1 < layout.windows.size
  require items.size
    == Int(layout.windows[window + 1].first_item) - layout.windows[window].first_item
  claim result.describe(layout, window)
  claim are_items(
    layout.symbols,
    items,
    layout.windows[window].first_item,
    origin(layout, window + 1),
  )

  (symbols, first) = (layout.symbols[..], layout.windows[window].first_item)
  name_items(layout, window, edit items)
  spec named = items
  runs = sweep.addresses(layout, window)
  var earlier_runs = List<Run>()
  for done, run in runs {
    invariant every i, item in items {
      item == Item { ..named[i], size: item.size }
        and item.size == bytes_in(runs[..done], first + i)
    }

    invariant every item in 0..first {
      bytes_in(earlier_runs, item) == bytes_in(runs[..done], item)
    }

    invariant every earlier in earlier_runs { earlier.item < first }

    if run.item >= first {
      items[run.item - first].size += run.end - run.start
    } else {
      earlier_runs.push(run)
    }
  }

  prove every item in 0..first + items.size {
    bytes_in(runs, item)
      == bytes_owned(symbols, item, origin(layout, window + 1))
        - bytes_owned(symbols, item, origin(layout, window))
  } by {
    sweep.runs_are_counted(symbols, runs, origin(layout, window), origin(layout, window + 1), item)
  }

  prove every item in first..first + items.size {
    bytes_owned(symbols, item, origin(layout, window)) == 0
  } by {
    owns_nothing_earlier(layout, window, item)
  }

  Findings { relations: relations.of_window(layout, window), earlier_runs }
}

fn name_items(layout: Layout, window: Size, edit items: [Item]) {
  require window + 1 < layout.windows.size
  proved require items.size
    == Int(layout.windows[window + 1].first_item) - layout.windows[window].first_item
  claim every i, item in items {
    item.size == 0 and item.is_numbered(layout.symbols, layout.windows[window].first_item + i)
  }

  (symbols, here) = (layout.symbols[..], layout.windows[window])
  var count: Size = 0
  for position in here.first_position..layout.windows[window + 1].first_position {
    invariant count <= items.size and here.first_item + count == items_before(symbols, position)
    invariant every i in 0..count {
      items[i].size == 0 and items[i].is_numbered(symbols, here.first_item + i)
    }

    if not starts_item(symbols, position) { continue }
    items[count] = Item {
      symbol: symbols[position].number,
      module: symbols[position].module,
      size: 0,
    }

    count += 1
  }
}

// Adds the bytes that each item owns in the windows after its first.
fn add_later_runs(layout: Layout, found: [Findings], edit items: [Item]) {
  proved require found.size == layout.window_count() and items.size == layout.item_count()
  proved require every window, findings in found { findings.describe(layout, window) }
  proved require every window in 0..found.size { has_own_items(layout, window, items) }
  claim are_items(layout.symbols, items, 0, origin(layout, found.size))

  for window, findings in found {
    invariant are_items(
      layout.symbols,
      items[..layout.windows[window].first_item],
      0,
      origin(layout, window),
    )
    invariant every later in layout.windows[window].first_item..items.size {
      items[later] == (old items)[later]
    }

    prove has_own_items(layout, window, old items) and findings.describe(layout, window)
    add_runs(findings.earlier_runs, edit items[..layout.windows[window].first_item])
  }
}

fn add_runs(runs: [Run], edit items: [Item]) {
  claim every i, item in items {
    item == Item { ..(old items)[i], size: item.size }
      and item.size == (old items)[i].size + bytes_in(runs, i)
  }

  for run in runs { items[run.item].size += run.end - run.start }
}

fn join_relations(layout: Layout, found: [Findings]) -> Relations {
  proved require found.size == layout.window_count()
  proved require every window, findings in found { findings.describe(layout, window) }
  claim result.describe(layout.symbols, 0, layout.symbols.size)

  var all = Relations {}
  for window, findings in found {
    invariant all.describe(layout.symbols, 0, layout.windows[window].first_position)

    prove findings.describe(layout, window)
    all.containments.extend(findings.relations.containments)
    all.aliases.extend(findings.relations.aliases)
    all.labels.extend(findings.relations.labels)
  }

  all
}

proof fn owns_nothing_earlier(layout: Layout, window: Int, item: Int) {
  require 0 <= window < layout.windows.size, item >= layout.windows[window].first_item
  claim bytes_owned(layout.symbols, item, origin(layout, window)) == 0

  prove every address in 0..origin(layout, window) { item_at(layout.symbols, address) != item } by {
    if owner_at(layout.symbols, address) >= 0 {
      numbers_rise(
        layout.symbols,
        owner_at(layout.symbols, address),
        layout.windows[window].first_position,
      )
    }
  }
}

proof fn sizes_stop_at_end(layout: Layout, items: [Item]) {
  require are_items(layout.symbols, items, 0, origin(layout, layout.windows.size - 1))
  claim are_items(layout.symbols, items, 0, layout.flash_size)

  prove every item in 0..items.size {
    bytes_owned(layout.symbols, item, origin(layout, layout.windows.size - 1))
      == bytes_owned(layout.symbols, item, layout.flash_size)
  } by {
    ownership.stretch_is_counted(
      layout.symbols,
      item,
      layout.flash_size,
      origin(layout, layout.windows.size - 1),
      false,
    )
  }
}

// Whether `nodes` has the item of each symbol that stands for one.
pub spec fn are_nodes(symbols: [Symbol], nodes: [u32]) -> Bool {
  every symbol in symbols {
    item_of(symbols, symbol) < 0 or maps_to_its_item(symbols, nodes, symbol)
  }
}

spec fn maps_to_its_item(symbols: [Symbol], nodes: [u32], symbol: Symbol) -> Bool {
  symbol.number < nodes.size and nodes[symbol.number] == item_of(symbols, symbol)
}

// Returns the item that each symbol stands for, or `otherwise` for a label that no symbol covers.
pub fn Untangled.item_of_each_symbol(
  self,
  layout: ProofOnly<Layout>,
  symbol_count: Size,
  otherwise: u32,
) -> List<u32> {
  proved require @describes(layout)
  claim result.size == symbol_count
  claim if are_numbered(layout.symbols, symbol_count) { are_nodes(layout.symbols, result) }
  claim if are_numbered(layout.symbols, symbol_count) {
    every symbol in layout.symbols {
      item_of(layout.symbols, symbol) >= 0 or result[symbol.number] == otherwise
    }
  }

  spec symbols = layout.symbols
  prove every position in 0..symbols.size {
    if is_item(symbols, position) {
      item_of(symbols, symbols[position]) == items_before(symbols, position) < @items.size
    }
  } by {
    relations.stands_for_last_item(symbols, position)
    numbers_rise(symbols, position, symbols.size)
  }

  var found = List.filled(symbol_count, otherwise)
  for number, item in @items {
    invariant if are_numbered(layout.symbols, symbol_count) {
      every position, symbol in layout.symbols {
        if is_item(layout.symbols, position) and items_before(layout.symbols, position) < number {
          maps_to_its_item(layout.symbols, found, symbol)
        }
      }
    }

    invariant if are_numbered(layout.symbols, symbol_count) {
      every symbol in layout.symbols {
        item_of(layout.symbols, symbol) >= 0 or found[symbol.number] == otherwise
      }
    }

    found[item.symbol] = u32(number)
  }

  follow_links(proof_only(symbols), @relations.aliases, edit found)
  follow_links(proof_only(symbols), @relations.labels, edit found)
  found
}

fn follow_links(symbols: ProofOnly<List<Symbol>>, links: [Link], edit nodes: [u32]) {
  proved require relations.are_stand_ins(symbols, links)
  claim if are_numbered(symbols, nodes.size) {
    every symbol in symbols {
      if maps_to_its_item(symbols, old nodes, symbol)
          or has_link(links, item_of(symbols, symbol), symbol) {
        maps_to_its_item(symbols, nodes, symbol)
      }
    }
  }

  claim if are_numbered(symbols, nodes.size) {
    every symbol in symbols {
      item_of(symbols, symbol) >= 0 or nodes[symbol.number] == (old nodes)[symbol.number]
    }
  }

  for link in links { nodes[link.symbol] = link.item }
}

pub fn Untangled.alias_count(self, item: u32) -> Size {
  @relations.aliases.partition_point(link => link.item <= item)
    - @relations.aliases.partition_point(link => link.item < item)
}
