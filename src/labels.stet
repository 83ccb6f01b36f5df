// The names of some items and modules. A ranking shows few, so only theirs are read from the file.

import ./image { Name, Symbol }
import ./reader { Reader }
import ./source { Excerpt }
import ./untangle { Untangled }
import ./wording

pub type Labels {
  symbols: List<Symbol>,
  alias_counts: List<Size>,
  modules: List<Name>,
  names: Excerpt,
}

// What's shown of an item: the number of the symbol that names it, and how many aliases it has.
pub data Named { symbol: u32, alias_count: Size = 0 }

pub fn Named.item(untangled: Untangled, item: u32) -> Named {
  Named { symbol: untangled.items[item].symbol, alias_count: untangled.alias_count(item) }
}

// `module_names` has every module's. `others` are the names that are wanted apart from the items'.
pub fn Labels.read(reader: Reader, module_names: [Name], items: [Named], others: [Name]) -> Labels {
  symbols = reader.symbols_numbered(items.map(item => item.symbol))
  var wanted = copy others
  for symbol in symbols { wanted.extend([symbol.name(), module_names[symbol.module]]) }

  Labels {
    symbols,
    alias_counts: items.map(item => item.alias_count),
    modules: module_names,
    names: reader.some_names(wanted),
  }
}

// Returns the label of the item that was at index i of those asked for.
pub fn Labels.item(self, i: Int) -> Text {
  symbol = @symbols[i]
  "{@name(symbol.name())}{wording.aliases(@alias_counts[i])}  [{@name(@modules[symbol.module])}]"
}

// Returns the same with its kind, as in "table     font  [screen.c]".
pub fn Labels.item_with_kind(self, i: Int) -> Text {
  "{@symbols[i].kind.name.pad_end(8)}  {@item(i)}"
}

pub fn Labels.name(self, name: Name) -> Text { wording.name(@names.bytes(name.start, name.size)) }
