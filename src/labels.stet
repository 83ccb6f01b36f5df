// The names of some items and modules. A ranking shows few, so only theirs are read from the file.

import ./image { Name, Symbol }
import ./profile { Profile }
import ./reader { Reader }
import ./source { Excerpt }
import ./wording

pub type Labels {
  symbols: List<Symbol>,
  alias_counts: List<Size>,
  modules: List<Name>,
  names: Excerpt,
}

pub fn Labels.read(reader: Reader, profile: Profile, items: [u32], modules: [u32]) -> Labels {
  symbols = reader.symbols_numbered(items.map(item => profile.untangled.items[item].symbol))
  var wanted = modules.map(module => profile.modules[module])
  for symbol in symbols {
    wanted.extend([symbol.name(), profile.modules[symbol.module]])
  }

  Labels {
    symbols,
    alias_counts: items.map(item => profile.untangled.alias_count(item)),
    modules: profile.modules,
    names: reader.some_names(wanted),
  }
}

// Returns the label of the item that was at index i of those asked for.
pub fn Labels.item(self, i: Int) -> Text {
  symbol = @symbols[i]
  "{@name(symbol.name())}{wording.aliases(@alias_counts[i])}  [{@module(symbol.module)}]"
}

// Returns the same with its kind, as in "table     font  [screen.c]".
pub fn Labels.item_with_kind(self, i: Int) -> Text {
  "{@symbols[i].kind.name.pad_end(8)}  {@item(i)}"
}

pub fn Labels.module(self, number: u32) -> Text { @name(@modules[number]) }

fn Labels.name(self, name: Name) -> Text { wording.name(@names.bytes(name.start, name.size)) }
