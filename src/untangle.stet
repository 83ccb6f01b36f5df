// The items, and which of them each symbol stands for.

import ./layout { Layout }
import ./sweep

// The symbols that have one particular range of addresses, which isn't empty.
pub data Item {
  symbol: u32,  // The first of them in the symbol table. The rest are its aliases.
  position: u32,
  alias_count: u32 = 0,
  start: u32,
  end: Size,
}

// A run of addresses that one item owns.
pub data Piece { start: Size, end: Size, item: u32 }

pub data Link { from: u32, to: u32 }

pub type Untangled {
  pub readonly items: List<Item>,         // By their starts, and longest first.
  pub readonly pieces: List<Piece> = [],  // In order of address.
  pub readonly sizes: List<Int>,          // What each item owns.
  pub readonly containments: List<Link> = [],
  // The item that each symbol stands for. A label that no symbol covers has none.
  pub readonly item_of_symbol: List<u32?>,
}

pub fn untangle(layout: Layout) -> Untangled {
  var items = List<Item>(), pieces = List<Piece>(), containments = List<Link>()
  var item_of_symbol = List<u32?>.filled(layout.symbols.size, none)
  for window in 0..layout.window_count() {
    sweep.whole_runs(layout, window, event => match event {
      :run(start, end, owner) => pieces.push(Piece { start, end, item: owner.item })
      :gap(_, _, _) => {}
      :item(open) => {
        symbol = layout.symbols[open.position]
        items.push(Item {
          symbol: symbol.number,
          position: open.position,
          start: symbol.address,
          end: open.end,
        })

        item_of_symbol[symbol.number] = open.item
      }
      :contains(outer, inner) => containments.push(Link { from: outer.item, to: inner.item })
      :alias(position, item) => {
        items[item].alias_count += 1
        item_of_symbol[layout.symbols[position].number] = item
      }
      :label(position, item) => { item_of_symbol[layout.symbols[position].number] = item }
    })
  }

  var sizes = List.filled(items.size, 0)
  for piece in pieces { sizes[piece.item] += piece.end - piece.start }
  Untangled { items, pieces, sizes, containments, item_of_symbol }
}

// Returns the item that owns the byte at an address, or none if no symbol covers it.
pub fn Untangled.owner_at(self, address: Int) -> u32? {
  piece = try @pieces.get(@pieces.partition_point(piece => piece.end <= address))
  if piece.start <= address { piece.item } else { none }
}
