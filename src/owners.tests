import ./linker { Definition, Linker }
import ./plain/image as plain_image
import ./plain/untangle as plain
import ./reader { Reader }
import ./tangles

const no_owner = u32.max_value()

// Looks up every address, and returns how many runs were exceptions.
fn expect_plain_owners(file: [u8], batch_size: Size) -> Int {
  decoded = plain_image.decode(file)
  untangled = plain.untangle(decoded.symbols)
  var references = List<u8>()
  for address in 0..decoded.flash.size { references.put_le64(u64(address)) }
  owners = Owners.new(Layout.read(Reader.open(:memory(file), batch_size)))
  expect owners.of_sites(references, no_owner)
    == List.filled_by(decoded.flash.size, address => untangled.owner_at(address) else no_owner)
  owners.exceptions.sum(runs => runs.size)
}

test "each address has the owner that the plain version finds" (seed: Int, count: u8, batch: u8) {
  _ = expect_plain_owners(tangles.program(seed, count), Int(batch) + 1)
}

test "so it has in a crowded block, and after many tables inside one function" {
  var linker = Linker.new()
  _ = linker.add_module("a.c")
  linker.flash.grow_by(40_000, 0)
  _ = linker.define(Definition { name: "outer" }, 0, 30_000)
  for i in 0..40 {
    _ = linker.define(Definition { name: "inner" }, 500 + 600 * i, 5)
    _ = linker.define(Definition { name: "tiny" }, 32_700 + 3 * i, 2)
  }

  expect expect_plain_owners(linker.finish(), 1 << 13) > 20
}
