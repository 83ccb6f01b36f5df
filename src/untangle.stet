// The items of an image, which are numbered in order of address, and how they're related.

import parallel
import ./layout { Layout }
import ./relations
import ./sweep

// The symbols that have one particular range of addresses, which isn't empty.
pub data Item {
  symbol: u32,  // The first of them in the symbol table. The rest are its aliases.
  module: u32,
  size: u32,  // The bytes that it owns.
}

// An item, and a symbol that it contains or that stands for it.
pub data Link { item: u32, symbol: u32 }

pub type Untangled {
  pub readonly items: List<Item>,
  pub readonly containments: List<Link>,
  aliases: List<Link>,  // In order of item.
  labels: List<Link>,
}

// What a window finds, apart from its own items.
type Findings {
  containments: List<Link> = [],
  aliases: List<Link> = [],
  labels: List<Link> = [],
  // The owner and size of each run of an earlier window's item.
  earlier_runs: List<(u32, u32)> = [],
}

pub fn untangle(layout: Layout) -> Untangled {
  var items = List.filled(layout.item_count(), Item { symbol: 0, module: 0, size: 0 })
  bounds = layout.windows.map(window => Int(window.first_item))
  found = parallel.map_parts(
    edit items,
    bounds,
    (window, edit own) => untangle_window(layout, window, edit own),
  )
  for findings in found {
    for (item, size) in findings.earlier_runs { items[item].size += size }
  }

  Untangled {
    items,
    containments: found.flat_map(findings => findings.containments),
    aliases: found.flat_map(findings => findings.aliases),
    labels: found.flat_map(findings => findings.labels),
  }
}

fn untangle_window(layout: Layout, window: Size, edit items: [Item]) -> Findings {
  (symbols, first) = (layout.symbols[..], layout.windows[window].first_item)
  var found = Findings {}
  relations.addresses(layout, window, event => match event {
    :item(open) => {
      symbol = symbols[open.position]
      items[open.item - first] = Item { symbol: symbol.number, module: symbol.module, size: 0 }
    }
    :contains(outer, inner) =>
      found.containments.push(Link { item: outer.item, symbol: symbols[inner.position].number })
    :alias(position, item) => found.aliases.push(Link { item, symbol: symbols[position].number })
    :label(position, some(item)) =>
      found.labels.push(Link { item, symbol: symbols[position].number })
    :label(_, none) | :gap(_, _, _) | :run(_, _, _) => {}
  })

  for run in sweep.addresses(layout, window) {
    if run.item >= first {
      items[run.item - first].size += run.end - run.start
    } else {
      found.earlier_runs.push((run.item, run.end - run.start))
    }
  }

  found
}

// Returns the item that each symbol stands for, or `otherwise` for a label that no symbol covers.
pub fn Untangled.item_of_each_symbol(self, symbol_count: Size, otherwise: u32) -> List<u32> {
  var found = List.filled(symbol_count, otherwise)
  for number, item in @items { found[item.symbol] = u32(number) }
  for link in @aliases { found[link.symbol] = link.item }
  for link in @labels { found[link.symbol] = link.item }
  found
}

pub fn Untangled.alias_count(self, item: u32) -> Size {
  @aliases.partition_point(link => link.item <= item)
    - @aliases.partition_point(link => link.item < item)
}
