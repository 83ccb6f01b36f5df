// An image as it is today, for `cut` to take symbols out of.
//
// Items keep today's numbers whatever is cut. They're the nodes of a graph, which has two more: a
// root that stands for the entry points, and `nobody`, which no edge leads to.

import ./image { Header, Symbol, word }
import ./layout { Layout }
import ./owners { Owners }
import ./ownership {
  are_aliases, are_numbered, bytes_covered, covers, is_item, is_sorted, item_at, item_of,
  items_before, owner_at, shares_bytes,
}
import ./reach { has_node }
import ./reader { Reader }
import ./relations
import ./untangle { Untangled }

part cut_rules, cut_lemmas

pub type Program {
  pub readonly layout: Layout,
  pub readonly untangled: Untangled,
  pub readonly item_of_symbol: List<u32>,  // It's the root for a label that no symbol covers.
  pub readonly references: List<u8>,
  // For each reference's site. It's the root if no symbol covers that.
  // For each reference's site. It's the root if no symbol covers that.
  pub readonly owners: List<u32>,
  pub readonly targets: List<u32>,       // The symbol that each reference names.
  pub readonly entry_points: List<u32>,  // The symbol that each one names.
}
  claim @untangled.describes(@layout) and are_numbered(@layout.symbols, @item_of_symbol.size)
  claim @untangled.items.sum(item => Int(item.size))
    == bytes_covered(@layout.symbols, @layout.flash_size)
  claim every symbol in @layout.symbols {
    item_of(@layout.symbols, symbol) < @untangled.items.size
      and @item_of_symbol[symbol.number]
        == if item_of(@layout.symbols, symbol) < 0 {
          @untangled.items.size
        } else {
          item_of(@layout.symbols, symbol)
        }
  }
  claim @targets.size == @owners.size == @references.size / 8 and every i, owner in @owners {
    (owner == @untangled.items.size) == (owner_at(@layout.symbols, word(@references, 8 * i)) < 0)
  }

pub fn Program.read(reader: Reader) -> Program {
  claim if succeeds { result.layout.flash_size == reader.header.count(:flash) }
  claim every file: List<u8> {
    if succeeds and reader.holds(file) {
      result.is_of(reader.header, file)
        and reader.header.has_valid(file, :symbols)
        and reader.header.has_valid_links(file)
    }
  }

  layout = Layout.read(reader)
  references = reader.references(0, reader.header.count(:references))
  targets = image.reference_targets(references)
  entry_points = reader.entry_points()
  untangled = untangle.untangle(layout)
  root = u32(untangled.items.size)
  prove every symbol in layout.symbols { item_of(layout.symbols, symbol) < root } by {
    ownership.stands_for_an_item(layout.symbols, symbol)
  }

  prove every position in 0..layout.symbols.size {
    if is_item(layout.symbols, position) { items_before(layout.symbols, position) < root }
  } by {
    ownership.numbers_rise(layout.symbols, position, layout.symbols.size)
  }

  Program {
    item_of_symbol: untangled.item_of_each_symbol(
      proof_only(layout),
      reader.header.count(:symbols),
      root,
    ),
    owners: Owners.new(layout).of_sites(references, root),
    layout,
    untangled,
    references,
    targets,
    entry_points,
  }
}

pub fn Program.root(self) -> u32 { u32(@untangled.items.size) }
pub fn Program.nobody(self) -> u32 { @root() + 1 }

// Returns the layout without the picked symbols. `is_picked` is in the order of today's.
pub fn Program.without(self, is_picked: [Bool]) -> Layout {
  claim @is_without(is_picked, result.symbols) and @allows(result.symbols)

  var left = List<Symbol>()
  for position, symbol in @layout.symbols {
    invariant position <= is_picked.size and every one: Symbol {
      left.has(one) == any i in 0..position { @layout.symbols[i] == one and not is_picked[i] }
    }

    if not is_picked[position] { left.push(symbol) }
  }

  Layout.of(left, @layout.flash_size, @layout.window_bits)
}

// Returns whether each item has a picked symbol. A label isn't one of its item's symbols.
pub fn Program.items_with(self, is_picked: [Bool]) -> List<Bool> {
  var found = List.filled(@untangled.items.size, false)
  for position, symbol in @layout.symbols {
    if is_picked[position] and symbol.size > 0 { found[@item_of_symbol[symbol.number]] = true }
  }

  found
}
