// Small, untidy images for generated tests.

import random
import ./image { Kind, Reference }
import ./linker { Definition, Linker, Placed }

const flash_size = 48

// Returns an image whose symbols overlap, leave gaps and refer to each other at random.
pub fn tangle(seed: Int) -> List<u8> {
  var rng = random.new(seed), linker = Linker.new(), placed = List<Placed>()
  linker.flash = List.filled_by(flash_size, _ => if rng.chance(0.9) { 0xff } else { 0 })
  for name in ["a.c", "b.c", "c.c"] { _ = linker.add_module(name) }

  max_size = rng.between(2, 16)
  for number in 0..rng.between(1, 20) {
    alignment_bits = u8(rng.below(4))
    address = rng.below(flash_size + 1) / (1 << alignment_bits) * (1 << alignment_bits)
    size = min(rng.below(max_size + 1), flash_size - address)
    (kind, module) = (Kind.all[rng.below(3)], u32(rng.below(3)))
    name = "s{number}"
    placed.push(linker.define(Definition { name, kind, module, alignment_bits }, address, size))
  }

  for _ in 0..rng.below(3) { linker.add_entry_point(placed[rng.below(placed.size)]) }
  for _ in 0..rng.below(2 * placed.size) {
    // Most references are made inside a symbol, since each of the others acts as an entry point.
    from = placed[rng.below(placed.size)]
    site = min(
      from.address + rng.below(Int(from.size) + Int(from.size == 0 or rng.chance(0.1))),
      flash_size - 1,
    )
    linker.add_reference(Reference { site: u32(site), target: u32(rng.below(placed.size)) })
  }

  linker.finish() + rng.bytes(rng.below(3))
}
