// Turns symbols, which may overlap in any way, into runs of flash that don't.
//
// The items that cover a byte form a pile, with the one that starts last on top, or of those the
// shortest. The top one owns the byte. Each of the others can't do without it, so it's said to
// contain the next one up. Linking just those neighbors takes at most two links for each item,
// where linking every pair could take half a million.
//
// An item that a later one outlasts will never own another byte, or be next to a new item, so it's
// dropped from the pile at once. What's left is a stack whose top always ends first.

import ./image { Symbol }
import ./layout { Carried, Layout, Open }

pub type Event =
  | run(start: Size, end: Size, owner: Open)
  // No symbol covers these bytes. It may be empty, since a branch for that would be mispredicted.
  | gap(start: Size, end: Size, next_position: Size)
  | item(Open)
  | contains(outer: Open, inner: Open)
  | alias(position: Size, item: u32)
  | label(position: Size, item: u32?)  // It has none if no symbol covers its address.

// Sweeps just the addresses of a window, so a run or a gap that crosses its edge is cut in two.
pub inline fn addresses<E>(layout: Layout, window: Size, visit: fn(Event) fails E) fails E {
  sweep(layout, window, window << layout.window_bits, (window + 1) << layout.window_bits, visit)
}

// This is at the bottom of every pile, and ends after any address.
const nobody = Open { end: 1 << 40, item: 0, position: 0 }

inline fn sweep<E>(layout: Layout, window: Size, from: Size, to: Size, visit: fn(Event) fails E)
    fails E {
  symbols = layout.symbols[..layout.windows[window + 1].first_position]
  var below = List<Open>(), carried = layout.windows[window].carried
  var top = pop(edit below, edit carried, layout.carried)
  var address = from, next_item = layout.windows[window].first_item

  // The last item, and the longest one that starts where it does.
  var last_start = -1, last_size = u32(0), longest = u32(0)
  var next_position = Int(layout.windows[window].first_position)
  while next_position < symbols.size {
    position = next_position
    next_position += 1
    symbol = symbols[position]
    start = Int(symbol.address)
    while top.end <= start {
      if address < top.end {
        visit(:run(address, top.end, top))
        address = top.end
      }

      top = pop(edit below, edit carried, layout.carried)
    }

    // Most items overlap nothing, and need no pile.
    if top.end == nobody.end and is_alone(symbols, position) {
      var alone = position
      loop {
        open = Open { end: symbols[alone].end(), item: next_item, position: u32(alone) }
        visit(:item(open))
        visit(:gap(address, symbols[alone].address, alone))
        visit(:run(symbols[alone].address, open.end, open))
        (address, next_item, alone) = (open.end, next_item + 1, alone + 1)
        if not is_alone(symbols, alone) { break }
      }

      next_position = alone
      continue
    }

    if symbol.size == 0 {
      // Where several items start at a label, it could mean any of them. The longest keeps them
      // all.
      item: u32? = if start == last_start {
        longest
      } else if top.end == nobody.end {
        none
      } else {
        top.item
      }

      visit(:label(position, item))
      continue
    }

    if start != last_start {
      longest = next_item
    } else if symbol.size == last_size {
      visit(:alias(position, next_item - 1))
      continue
    }

    open = Open { end: symbol.end(), item: next_item, position: u32(position) }
    visit(:item(open))
    if top.end == nobody.end {
      if address < start { visit(:gap(address, start, position)) }
    } else {
      if address < start { visit(:run(address, start, top)) }
      visit(:contains(top, open))
      while top.end <= open.end {
        ends_sooner = top.end < open.end
        top = pop(edit below, edit carried, layout.carried)
        if ends_sooner and top.end != nobody.end { visit(:contains(top, open)) }
      }

      if top.end != nobody.end { below.push(top) }
    }

    (top, address, last_start, last_size) = (open, start, start, symbol.size)
    next_item += 1
  }

  while address < to {
    end = min(top.end, to)
    if top.end == nobody.end {
      visit(:gap(address, end, symbols.size))
    } else if address < end {
      visit(:run(address, end, top))
    }

    address = max(address, end)
    top = pop(edit below, edit carried, layout.carried)
  }
}

// Whether a symbol is an item that ends before the next symbol of its window starts.
inline fn is_alone(symbols: [Symbol], position: Int) -> Bool {
  position + 1 < symbols.size
    and symbols[position].size > 0
    and symbols[position].end() <= symbols[position + 1].address
}

// The window's own part of the pile is above what was carried into it.
inline fn pop(edit below: List<Open>, edit carried: u32?, all_carried: [Carried]) -> Open {
  if below.pop() is some(open) { return open }
  next = carried else return nobody
  carried = all_carried[next].below
  all_carried[next].open
}
