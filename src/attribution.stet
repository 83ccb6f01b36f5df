// What the report and the tree know of an image, apart from its references.

import ./charges
import ./image { Header, Name, Symbol }
import ./layout { Layout }
import ./ledger { Ledger }
import ./reader { Reader }
import ./source { Excerpt }
import ./untangle { Untangled }

pub type Attribution {
  pub readonly header: Header,
  pub readonly layout: Layout,
  pub readonly modules: List<Name>,
  pub readonly names: Excerpt,
  pub readonly untangled: Untangled,
  pub readonly ledger: Ledger,
}
  claim @ledger.totals.sum() == @header.file_size

pub fn attribute(reader: Reader) -> Attribution {
  header = reader.header
  modules = reader.modules()
  layout = Layout.read(reader)
  untangled = untangle.untangle(layout)
  ledger = charges.charge(reader, layout)
  Attribution { header, layout, modules, names: reader.all_names(), untangled, ledger }
}

// Returns the symbol that gives an item its name, its kind and its module.
pub fn Attribution.symbol_of(self, item: Int) -> read Symbol {
  @layout.symbols[@untangled.items[item].position]
}
