import ./linker { Definition, Linker }
import ./model
import ./plain/image as plain_image
import ./tangles

// Returns the owner of each byte of the file.
fn owners(attribution: Attribution) -> List<Owner> {
  attribution.ledger.spans.flat_map(span => List.filled(span.size(), span.owner))
}

// Returns who owns the gap between a symbol of one byte and one of the given alignment.
fn owner_of_gap(gap: [u8], alignment_bits: u8) -> Owner {
  var linker = Linker.new()
  _ = linker.add_module("a.c")
  _ = linker.place(Definition { name: "before" }, 1)
  linker.flash.extend(gap)
  _ = linker.place(Definition { name: "after", alignment_bits }, 1)
  owners(attribute(tangles.open(linker.finish())))[image.header_size + 1]
}

test owner_of_gap {
  [0xff, 0xff, 0xff], 2 => :padding
  [0xff, 0x00, 0xff], 2 => :unexplained
  [0xff, 0xff, 0xff], 1 => :unexplained
  [0xff], 0             => :unexplained
}

test "bytes between and after the parts are unexplained" {
  var linker = Linker.new()
  linker.flash = [0xff, 0xff]
  var file = linker.finish() + [1, 2, 3, 4, 5]
  file.store_le32(8, image.header_size + 4)  // This moves the flash along by 4 bytes.
  ledger = attribute(tangles.open(file)).ledger
  expect ledger.spans.map(span => span.end) == [56, 60, 62, 63]
  expect ledger.metadata == 56 and ledger.unexplained == 7 and ledger.padding == 0
}

test "each byte goes to the owner that the model gives it" (seed: Int) {
  file = tangles.tangle(seed)
  attribution = attribute(tangles.open(file))
  decoded = plain_image.decode(file)
  found = owners(attribution)
  expect found.size == file.size
  for address in 0..decoded.flash.size {
    owner = found[image.header_size + address]
    if model.owner_at(decoded.symbols, address) is some(symbol) {
      expect owner is :item(item) and attribution.untangled.items[item].symbol == symbol
    } else {
      expect owner == if model.is_padding(decoded, address) { :padding } else { :unexplained }
    }
  }

  for extent in attribution.header.extents {
    if extent.part is :flash { continue }
    expect found[extent.start..extent.end].all(owner => owner == :metadata(extent.part))
  }
}
