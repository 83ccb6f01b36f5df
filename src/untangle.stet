// Turns symbols, which may overlap in any way, into pieces of flash that don't.
//
// The items that cover a byte form a pile, with the one that starts last on top, or of those the
// shortest. The top one owns the byte. Each of the others can't do without it, so it's said to
// contain the next one up. Linking just those neighbors takes at most two links for each item,
// where linking every pair could take half a million.

import ./image { Symbol }

// The symbols that have one particular range of addresses, which isn't empty.
pub data Item {
  symbol: u32,  // The first of them in the symbol table. The rest are its aliases.
  alias_count: u32 = 0,
  start: u32,
  end: Size,
  alignment: u32,  // The largest that any of them has.
}

// A run of addresses that one item owns.
pub data Piece { start: Size, end: Size, item: u32 }

pub data Link { from: u32, to: u32 }

pub type Untangled {
  pub readonly items: List<Item>,         // By their starts, and longest first.
  pub readonly pieces: List<Piece> = [],  // In order of address.
  pub readonly containments: List<Link> = [],
  // The item that each symbol stands for. A label that no symbol covers has none.
  pub readonly item_of_symbol: List<u32?>,
}

pub fn untangle(symbols: [Symbol]) -> Untangled {
  var untangled = Untangled { items: [], item_of_symbol: List.filled(symbols.size, none) }
  untangled.merge_aliases(symbols)
  untangled.sweep()
  for number, symbol in symbols {
    if symbol.size == 0 {
      untangled.item_of_symbol[number] = untangled.item_of_label(symbol.address)
    }
  }

  untangled
}

// Returns the item that owns the byte at an address, or none if no symbol covers it.
pub fn Untangled.owner_at(self, address: Int) -> u32? {
  piece = try @pieces.get(@pieces.partition_point(piece => piece.end <= address))
  if piece.start <= address { piece.item } else { none }
}

// Returns the largest alignment of the items that start at an address, or 1 if none does.
pub fn Untangled.alignment_at(self, address: Int) -> u32 {
  var alignment = u32(1)
  for item in @items[@first_item_from(address)..] {
    if item.start != address { break }
    alignment = max(alignment, item.alignment)
  }

  alignment
}

// Where several items start at a label, it could mean any of them. The longest keeps them all.
fn Untangled.item_of_label(self, address: Int) -> u32? {
  first = @first_item_from(address)
  if @items.get(first) is some(item) and item.start == address { return u32(first) }
  @owner_at(address)
}

fn Untangled.first_item_from(self, address: Int) -> Int {
  @items.partition_point(item => item.start < address)
}

fn Untangled.merge_aliases(edit self, symbols: [Symbol]) {
  var candidates = List<Item>()
  for number, symbol in symbols {
    (address, size, alignment) = (symbol.address, symbol.size, u32(symbol.alignment()))
    if size == 0 { continue }
    end = Int(address) + size
    candidates.push(Item { symbol: u32(number), start: address, end, alignment })
  }

  // Sorts are stable, so the second keeps the longest first, and aliases stay in the table's order.
  candidates.sort_by_int(item => -item.end)
  candidates.sort_by_int(item => item.start)
  for next in candidates {
    if edit @items.last() is some(last) and last.start == next.start and last.end == next.end {
      last.alias_count += 1
      last.alignment = max(last.alignment, next.alignment)
    } else {
      @items.push(next)
    }

    @item_of_symbol[next.symbol] = u32(@items.size - 1)
  }
}

// Goes up through the addresses, and stops wherever an item starts or ends.
fn Untangled.sweep(edit self) {
  // Of the items that end together, the top one goes first. So when an item leaves the pile, all
  // that are above it go on past that address.
  var by_end = List.filled_by(@items.size, i => u32(@items.size - 1 - i))
  by_end.sort_by_int(item => @items[item].end)

  var pile = Pile.new(@items.size), next = u32(0), address: Size = 0
  for ending in by_end {
    end = @items[ending].end
    while next < @items.size and @items[next].start < end {
      start = @items[next].start
      if pile.top is some(top) {
        @add_piece(Piece { start: address, end: start, item: top })
        @containments.push(Link { from: top, to: next })
      }

      pile.push(next)
      address = start
      next += 1
    }

    top = pile.top else panic("an item starts before it ends")
    @add_piece(Piece { start: address, end, item: top })
    address = end
    if pile.remove(ending) is (some(below), some(above)) and @items[below].end > end {
      @containments.push(Link { from: below, to: above })
    }
  }
}

fn Untangled.add_piece(edit self, piece: Piece) {
  if piece.start == piece.end { return }
  if edit @pieces.last() is some(last) and last.item == piece.item {
    last.end = piece.end
  } else {
    @pieces.push(piece)
  }
}

// A stack of items, from which any one can be removed in constant time.
type Pile { top: u32? = none, below: List<u32?>, above: List<u32?> }

fn Pile.new(item_count: Size) -> Pile {
  Pile { below: List.filled(item_count, none), above: List.filled(item_count, none) }
}

fn Pile.push(edit self, item: u32) {
  @below[item] = @top
  if @top is some(top) { @above[top] = item }
  @top = item
}

// Returns the items that were just below and just above it, which are now neighbors.
fn Pile.remove(edit self, item: u32) -> (u32?, u32?) {
  (below, above) = (@below[item], @above[item])
  if below is some(lower) { @above[lower] = above }
  if above is some(upper) { @below[upper] = below } else { @top = below }
  (below, above)
}
