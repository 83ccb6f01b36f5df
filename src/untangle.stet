// The items of an image, which are numbered in order of address, and how they're related.

import parallel
import ./layout { Layout, starts_item }
import ./relations { Link, Relations }
import ./sweep

// The symbols that have one particular range of addresses, which isn't empty.
pub data Item {
  symbol: u32,  // The first of them in the symbol table. The rest are its aliases.
  module: u32,
  size: u32,  // The bytes that it owns.
}

pub type Untangled {
  pub readonly items: List<Item>,
  pub readonly containments: List<Link>,
  aliases: List<Link>,  // In order of item.
  labels: List<Link>,
}

// What a window finds, apart from its own items.
type Findings {
  relations: Relations,
  // The owner and size of each run of an earlier window's item.
  earlier_runs: List<(u32, u32)> = [],
}

pub fn untangle(layout: Layout) -> Untangled {
  var items = List.filled(layout.item_count(), Item { symbol: 0, module: 0, size: 0 })
  bounds = layout.windows.map(window => Int(window.first_item))
  found = parallel.map_parts(
    edit items,
    bounds,
    (window, edit own) => untangle_window(layout, window, edit own),
  )
  for findings in found {
    for (item, size) in findings.earlier_runs { items[item].size += size }
  }

  Untangled {
    items,
    containments: found.flat_map(findings => findings.relations.containments),
    aliases: found.flat_map(findings => findings.relations.aliases),
    labels: found.flat_map(findings => findings.relations.labels),
  }
}

fn untangle_window(layout: Layout, window: Size, edit items: [Item]) -> Findings {
  (symbols, first) = (layout.symbols[..], layout.windows[window].first_item)
  var found = Findings { relations: relations.of_window(layout, window) }, next = 0
  for position in layout.windows[window].first_position..layout.windows[window + 1].first_position {
    if not starts_item(symbols, position) { continue }
    items[next] = Item {
      symbol: symbols[position].number,
      module: symbols[position].module,
      size: 0,
    }

    next += 1
  }

  for run in sweep.addresses(layout, window) {
    if run.item >= first {
      items[run.item - first].size += run.end - run.start
    } else {
      found.earlier_runs.push((run.item, run.end - run.start))
    }
  }

  found
}

// Returns the item that each symbol stands for, or `otherwise` for a label that no symbol covers.
pub fn Untangled.item_of_each_symbol(self, symbol_count: Size, otherwise: u32) -> List<u32> {
  var found = List.filled(symbol_count, otherwise)
  for number, item in @items { found[item.symbol] = u32(number) }
  for link in @aliases { found[link.symbol] = link.item }
  for link in @labels { found[link.symbol] = link.item }
  found
}

pub fn Untangled.alias_count(self, item: u32) -> Size {
  @aliases.partition_point(link => link.item <= item)
    - @aliases.partition_point(link => link.item < item)
}
