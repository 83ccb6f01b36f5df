// Charges every byte of an image to an owner.

import ./image { Header, Name, Symbol }
import ./layout { Layout }
import ./ledger { Ledger, Owner }
import ./reader { Reader }
import ./source { Excerpt }
import ./untangle { Untangled }

pub type Attribution {
  pub readonly header: Header,
  pub readonly layout: Layout,
  pub readonly modules: List<Name>,
  pub readonly names: Excerpt,
  pub readonly untangled: Untangled,
  pub readonly ledger: Ledger,
}
  claim @ledger.end == @header.file_size

pub fn attribute(reader: Reader) -> Attribution {
  // The owners' sizes add up to the file's length.
  claim if succeeds { result.ledger.total() == reader.header.file_size }

  header = reader.header
  modules = reader.modules()
  layout = Layout.read(reader)
  untangled = untangle.untangle(layout)
  var ledger = Ledger.new(untangled.items.size)
  for extent in header.extents {
    ledger.charge_up_to(extent.start, :unexplained)
    if extent.part is :flash {
      charge_flash(edit ledger, reader.flash(0, extent.size()), untangled)
    } else {
      ledger.charge_up_to(extent.end, :metadata(extent.part))
    }
  }

  ledger.charge_up_to(header.file_size, :unexplained)
  Attribution { header, layout, modules, names: reader.all_names(), untangled, ledger }
}

// Returns the symbol that gives an item its name, its kind and its module.
pub fn Attribution.symbol_of(self, item: Int) -> read Symbol {
  @layout.symbols[@untangled.items[item].position]
}

// The flash begins where the ledger now ends.
fn charge_flash(edit ledger: Ledger, flash: [u8], untangled: Untangled) {
  offset = ledger.end
  var address: Size = 0
  for piece in untangled.pieces {
    if address < piece.start {
      gap = flash[address..piece.start]
      ledger.charge_up_to(offset + piece.start, gap_owner(gap, untangled.alignment_at(piece.start)))
    }

    ledger.charge_up_to(offset + piece.end, :item(piece.item))
    address = piece.end
  }

  ledger.charge_up_to(offset + flash.size, :unexplained)
}

// A gap is padding only if the alignment of what follows it accounts for all of it.
fn gap_owner(gap: [u8], alignment: u32) -> Owner {
  is_padding = gap.size < alignment and gap.all(byte => byte == image.erased_byte)
  if is_padding { :padding } else { :unexplained }
}
