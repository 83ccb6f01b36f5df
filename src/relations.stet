// Finds which item each alias and label stands for, and which items contain others.
//
// Only the top item of a pile owns the byte. Each of the others can't do without it, so it's said
// to contain the next one up. Linking just those neighbors takes at most two links for each item,
// where linking every pair could take half a million.

import ./image { Symbol }
import ./layout { Layout, Open, starts_item }
import ./ownership {
  all_end_by, are_aliases, are_neighbors, covers, is_item, is_sorted, item_at, item_of,
  items_before, owner_at,
}
import ./pile { Pile }
import ./sweep { is_alone }

// An item, and a symbol that it contains or that stands for it.
pub data Link { item: u32, symbol: u32 }

pub data Relations {
  containments: List<Link> = [],
  aliases: List<Link> = [],  // In order of item.
  labels: List<Link> = [],
}

pub spec fn has_link(links: [Link], item: Int, symbol: Symbol) -> Bool {
  any link in links { link.item == item and link.symbol == symbol.number }
}

// Whether each item among some positions is linked from every item that it's the next one in from.
pub spec fn has_containments(symbols: [Symbol], first: Int, last: Int, links: [Link]) -> Bool {
  every inner in first..last { is_contained(symbols, 0, inner, links) }
}

// The same for one item, and the others from some position on.
pub spec fn is_contained(symbols: [Symbol], lowest: Int, inner: Int, links: [Link]) -> Bool {
  every outer in lowest..inner {
    every address: Int {
      if are_neighbors(symbols, outer, inner, address) {
        has_link(links, items_before(symbols, outer), symbols[inner])
      }
    }
  }
}

// Whether each link has an item, and another that it overlaps from outside.
pub spec fn are_overlaps(symbols: [Symbol], links: [Link]) -> Bool {
  every link in links { is_overlap(symbols, link) }
}

pub spec fn is_overlap(symbols: [Symbol], link: Link) -> Bool {
  opaque
  any inner in 0..symbols.size {
    is_item(symbols, inner) and symbols[inner].number == link.symbol and any outer in 0..inner {
      is_item(symbols, outer)
        and items_before(symbols, outer) == link.item
        and covers(symbols[outer], symbols[inner].address)
    }
  }
}

// Whether each link has a symbol and the item that it stands for.
pub spec fn are_stand_ins(symbols: [Symbol], links: [Link]) -> Bool {
  every link in links {
    any symbol in symbols {
      symbol.number == link.symbol and item_of(symbols, symbol) == link.item
    }
  }
}

// Whether each alias and label among some positions has a link, if it stands for anything.
pub spec fn has_stand_ins(
  symbols: [Symbol],
  first: Int,
  last: Int,
  aliases: [Link],
  labels: [Link],
) -> Bool {
  0 <= first and last <= symbols.size and every position in first..last {
    (symbol, item) = (symbols[position], item_of(symbols, symbols[position]))
    is_item(symbols, position)
      or item < 0
      or has_link(aliases, item, symbol)
      or has_link(labels, item, symbol)
  }
}

pub spec fn Relations.describe(self, symbols: [Symbol], first: Int, last: Int) -> Bool {
  has_containments(symbols, first, last, @containments)
    and are_overlaps(symbols, @containments)
    and has_stand_ins(symbols, first, last, @aliases, @labels)
    and are_stand_ins(symbols, @aliases)
    and are_stand_ins(symbols, @labels)
}

pub fn of_window(layout: Layout, window: Size) -> Relations {
  require window + 1 < layout.windows.size
  claim result.describe(
    layout.symbols,
    layout.windows[window].first_position,
    layout.windows[window + 1].first_position,
  )

  (here, last) = (layout.windows[window], Int(layout.windows[window + 1].first_position))
  symbols = layout.symbols[..]
  var found = Relations {}, pile = Pile.at(layout, window), item = here.first_item
  var position: Size = here.first_position

  // The longest symbol that starts where the latest one does, and the number that it has if it's an
  // item.
  var longest = position, longest_item = item
  while position < last {
    invariant here.first_position <= position <= last and item == items_before(symbols, position)
    invariant found.describe(symbols, here.first_position, position)
    invariant pile.is_valid(layout) and pile.height() < position
    invariant position == last
      or all_end_by(symbols, pile.height() + 1, position, symbols[position].address)
    invariant longest <= position and longest_item == items_before(symbols, longest)
    invariant position == last
      or is_first_at(symbols, position)
      or (is_first_at(symbols, longest) and symbols[longest].address == symbols[position].address)

    symbol = symbols[position]
    if position == 0 or symbols[position - 1].address < symbol.address {
      (longest, longest_item) = (position, item)
    }

    pile.drop_ending_by(layout, symbol.address, proof_only(position))
    if starts_item(symbols, position) {
      // Most items overlap nothing, and need no pile.
      if pile.is_empty() and is_alone(symbols, position, last) {
        count = count_lone_items(symbols, position, last)
        (position, item) = (position + count, item + u32(count))
        continue
      }

      put_on(
        layout,
        edit pile,
        Open { end: symbol.end(), item, position: u32(position) },
        edit found.containments,
      )
      item += 1
    } else if symbol.size > 0 {
      proof stands_for_last_item(symbols, position)
      found.aliases.push(Link { item: item - 1, symbol: symbol.number })
    } else if symbols[longest].size > 0 {
      // Where several items start at a label, it could mean any of them. The longest keeps them
      // all.
      proof label_stands_for(symbols, symbol, longest)
      found.labels.push(Link { item: longest_item, symbol: symbol.number })
    } else {
      prove owner_at(symbols, symbol.address) == pile.height()
      proof label_stands_for(symbols, symbol, longest)
      if not pile.is_empty() {
        found.labels.push(Link { item: pile.top.item, symbol: symbol.number })
      }
    }

    position += 1
  }

  found
}

// Returns how many items in a row overlap nothing.
fn count_lone_items(symbols: [Symbol], first: Size, last: Size) -> Size {
  require first < last <= symbols.size
  proved require is_sorted(symbols) and is_item(symbols, first) and is_alone(symbols, first, last)
  proved require all_end_by(symbols, 0, first, symbols[first].address)
  claim 0 < result < last - first
    and items_before(symbols, first + result) == items_before(symbols, first) + result
  claim every position in first..first + result {
    is_item(symbols, position) and is_alone(symbols, position, last)
  }

  claim every position in first..=first + result {
    all_end_by(symbols, 0, position, symbols[position].address)
  }

  var next = first + 1
  while is_alone(symbols, next, last) { next += 1 }

  next - first
}

// Puts an item on the pile, and links it from each one that's next to it at some address.
fn put_on(layout: Layout, edit pile: Pile, open: Open, edit links: List<Link>) {
  proved require layout.symbols.size > open.position and is_item(layout.symbols, open.position)
  proved require open.end == layout.symbols[open.position].end()
    and open.item == items_before(layout.symbols, open.position)
  proved require pile.is_valid(layout) and pile.height() < open.position
  proved require all_end_by(
    layout.symbols,
    pile.height() + 1,
    open.position,
    layout.symbols[open.position].address,
  )
  proved require pile.top.end > layout.symbols[open.position].address
    and are_overlaps(layout.symbols, links)
  claim pile.is_valid(layout) and pile.height() == open.position
  claim are_overlaps(layout.symbols, links)
  claim (old links).is_prefix_of(links) and is_contained(layout.symbols, 0, open.position, links)

  symbols = layout.symbols[..]
  var is_hidden = false  // Whether an item above the top one has covered all that `open` does.
  while not pile.is_empty() {
    invariant pile.is_valid(layout) and pile.height() < open.position

    invariant pile.top.end > symbols[open.position].address and are_overlaps(symbols, links)

    // `open` outlasts all that has been popped, so those can be forgotten.
    invariant all_end_by(symbols, pile.height() + 1, open.position, open.end)
    invariant is_contained(
      symbols,
      if is_hidden { 0 } else { pile.height() + 1 },
      open.position,
      links,
    )

    if not is_hidden {
      links.push(Link { item: pile.top.item, symbol: symbols[open.position].number })
    }

    is_hidden |= pile.top.end >= open.end
    if pile.top.end > open.end { break }
    pile.pop(layout)
  }

  pile.push(proof_only(layout), open)
}

pub proof fn stands_for_last_item(symbols: [Symbol], position: Int) {
  require is_sorted(symbols), 0 <= position < symbols.size, symbols[position].size > 0
  claim item_of(symbols, symbols[position]) == items_before(symbols, position + 1) - 1

  if not is_item(symbols, position) { stands_for_last_item(symbols, position - 1) }
}

spec fn is_first_at(symbols: [Symbol], position: Int) -> Bool {
  0 <= position < symbols.size
    and (position == 0 or symbols[position - 1].address < symbols[position].address)
}

proof fn label_stands_for(symbols: [Symbol], label: Symbol, longest: Int) {
  require is_sorted(symbols),
    label.size == 0,
    is_first_at(symbols, longest),
    symbols[longest].address == label.address
  claim item_of(symbols, label)
    == if symbols[longest].size > 0 {
      items_before(symbols, longest)
    } else {
      item_at(symbols, label.address)
    }

  prove every earlier in 0..longest { symbols[earlier].address < label.address }
  prove is_item(symbols, longest) == (symbols[longest].size > 0)
}
