import ./linker { Definition, Linker }
import ./model
import ./plain/image as plain_image
import ./tangles

fn ledger_of(file: [u8]) -> Ledger {
  reader = tangles.open(file)
  charge(reader, Layout.read(reader))
}

// Returns who owns the gap between a symbol of one byte and one of the given alignment.
fn owner_of_gap(gap: [u8], alignment_bits: u8) -> Category {
  var linker = Linker.new()
  _ = linker.add_module("a.c")
  _ = linker.place(Definition { name: "before" }, 1)
  linker.flash.extend(gap)
  _ = linker.place(Definition { name: "after", alignment_bits }, 1)
  totals = ledger_of(linker.finish()).totals
  Category.all.first_where(
    category => category is :padding | :unexplained and totals[Int(category)] == gap.size
  ) else panic("a gap has one owner")
}

test owner_of_gap {
  [0xff, 0xff, 0xff], 2 => :padding
  [0xff, 0x00, 0xff], 2 => :unexplained
  [0xff, 0xff, 0xff], 1 => :unexplained
  [0xff], 0             => :unexplained
}

test "bytes between and after the parts are unexplained" {
  var linker = Linker.new()
  linker.flash = [0xff, 0xff]
  var file = linker.finish() + [1, 2, 3, 4, 5]
  file.store_le32(8, image.header_size + 4)  // This moves the flash along by 4 bytes.
  ledger = ledger_of(file)
  expect ledger.unexplained.map(span => (span.start, span.end)) == [(56, 60), (60, 62), (62, 63)]
  expect ledger.totals == [0, 0, 0, 0, 7, 56]
}

test "each byte goes to the category that the model gives it" (seed: Int) {
  file = tangles.tangle(seed)
  decoded = plain_image.decode(file)
  var expected = List.filled(file.size, Category.unexplained)
  for extent in decoded.extents {
    if extent.part is not :flash { expected[extent.start..extent.end].fill(:metadata) }
  }

  for address in 0..decoded.flash.size {
    if model.owner_at(decoded.symbols, address) is some(symbol) {
      expected[image.header_size + address] = Category.all[Int(decoded.symbols[symbol].kind)]
    } else if model.is_padding(decoded, address) {
      expected[image.header_size + address] = :padding
    }
  }

  ledger = ledger_of(file)
  for category in Category.all {
    expect ledger.totals[Int(category)] == expected.count(found => found == category)
  }

  for offset, category in expected {
    expect ledger.unexplained.count(span => span.start <= offset < span.end)
      == Int(category is :unexplained)
  }
}
