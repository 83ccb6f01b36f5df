// Small, untidy images for generated tests.

import random
import ./image { Kind, Part, Reference }
import ./linker { Definition, Linker, Placed }
import ./reader { Reader }

// Opens an image in batches so small that even a tangle has several.
pub fn open(file: [u8]) -> Reader { Reader.open(:memory(file), batch_size: 4) }

// A tangle has more overlaps, and a program has more aliases and labels.
pub fn any_image(seed: Int, is_tangle: Bool) -> List<u8> {
  if is_tangle { tangle(seed) } else { program(seed, 12) }
}

// Returns about a quarter of the symbols' numbers.
pub fn any_symbols(symbol_count: Size, seed: Int) -> List<Int> {
  var rng = random.new(seed)
  List.filled_by(symbol_count, number => number).filter(_ => rng.chance(0.25))
}

const flash_size = 48

// Returns an image whose symbols overlap, leave gaps and refer to each other at random.
pub fn tangle(seed: Int) -> List<u8> {
  var rng = random.new(seed), linker = Linker.new(), placed = List<Placed>()
  linker.flash = List.filled_by(flash_size, _ => if rng.chance(0.9) { 0xff } else { 0 })
  for name in ["a.c", "b.c", "c.c"] { _ = linker.add_module(name) }

  max_size = rng.between(2, 16)
  for number in 0..rng.between(1, 20) {
    alignment_bits = u8(rng.below(4))
    address = rng.below(flash_size + 1) / (1 << alignment_bits) * (1 << alignment_bits)
    size = min(rng.below(max_size + 1), flash_size - address)
    (kind, module) = (Kind.all[rng.below(3)], u32(rng.below(3)))
    name = "s{number}"
    placed.push(linker.define(Definition { name, kind, module, alignment_bits }, address, size))
  }

  for _ in 0..rng.below(3) { linker.add_entry_point(placed[rng.below(placed.size)]) }
  for _ in 0..rng.below(2 * placed.size) {
    // Most references are made inside a symbol, since each of the others acts as an entry point.
    from = placed[rng.below(placed.size)]
    site = min(
      from.address + rng.below(Int(from.size) + Int(from.size == 0 or rng.chance(0.1))),
      flash_size - 1,
    )
    linker.add_reference(Reference { site: u32(site), target: u32(rng.below(placed.size)) })
  }

  linker.finish() + rng.bytes(rng.below(3))
}

// Returns the same image with its parts in any order, and some stray bytes between them. An empty
// part may be said to be anywhere, even inside another.
pub fn rearranged(file: [u8], seed: Int) -> List<u8> {
  var rng = random.new(seed), moved = copy file[..image.header_size], parts = copy Part.all[1..]
  rng.shuffle(edit parts)
  for part in parts {
    field = 8 * Int(part)
    (start, size) = (file.load_le32(field), file.load_le32(field + 4))
    moved.grow_by(rng.below(3), 0xff)
    moved.store_le32(field, u32(if size == 0 { rng.below(moved.size + 1) } else { moved.size }))
    moved.extend(file[start..start + size])
  }

  moved
}

// Returns the same image with a short path for each module's name, such as "a/", "/b" or "a//b".
// They're all taken from a few bytes, so they overlap.
pub fn in_folders(file: [u8], seed: Int) -> List<u8> {
  var rng = random.new(seed), renamed = copy file
  (modules, names) = (8 * Int(Part.modules), 8 * Int(Part.names))
  added = file.size - file.load_le32(names)  // The linker puts the names last.
  for _ in 0..8 { renamed.push("ab//"[rng.below(4)]) }
  renamed.store_le32(names + 4, u32(added + 8))
  for record in 0..file.load_le32(modules + 4) by Part.modules.record_size {
    at = file.load_le32(modules) + record
    renamed.store_le32(at, u32(added + rng.below(3)))
    renamed.store_le16(at + 4, u16(rng.below(7)))
  }

  renamed
}

// Returns the same image with each symbol named for its number, as in "s7", so that a name picks
// one.
pub fn numbered(file: [u8]) -> List<u8> {
  var renamed = copy file
  (symbols, names) = (8 * Int(Part.symbols), 8 * Int(Part.names))
  for number in 0..file.load_le32(symbols + 4) / Part.symbols.record_size {
    (at, name) = (file.load_le32(symbols) + number * Part.symbols.record_size, "s{number}")
    renamed.store_le32(at, u32(renamed.size - file.load_le32(names)))
    renamed.store_le16(at + 4, u16(name.size))
    renamed.extend(name)
  }

  renamed.store_le32(names + 4, u32(renamed.size - file.load_le32(names)))
  renamed
}

const odd_names: [Str] = ["", "naïve", "bell\u{7}", "a\u{7f}", "right\u{202e}left", "~ !"]

// Returns a larger image, which is more like a program: most symbols follow one another, and most
// references are short. How large the items are, and how often they overlap, depends on the seed.
pub fn program(seed: Int, symbol_count: Size) -> List<u8> {
  var rng = random.new(seed), linker = Linker.new(), placed = List<Placed>()
  module_count = rng.between(1, 9)
  for module in 0..module_count { _ = linker.add_module(any_name(edit rng, module)) }

  max_size = [3, 40, 300][rng.below(3)]
  overlaps = [0.02, 0.3][rng.below(2)]
  var ranges = List<(Int, Int, u8)>()
  for _ in 0..symbol_count {
    flash_end = linker.flash.size
    if flash_end > 0 and rng.chance(overlaps) {
      (start, end, _) = ranges[rng.below(ranges.size)]
      inside = rng.between(start, end)
      last = if rng.chance(0.1) { flash_end } else { min(inside + max_size, flash_end) }
      choices = [
        (start, end),
        (inside, inside),
        (start, inside),
        (inside, rng.between(inside, last)),
      ]
      (from, to) = choices[rng.below(4)]
      ranges.push((from, to, if from % 4 == 0 { u8(rng.below(3)) } else { 0 }))
    } else {
      if rng.chance(0.05) {
        linker.flash.grow_by(rng.below(2 * max_size), u8(254 + rng.below(2)))
      }

      bits = u8(rng.below(if rng.chance(0.05) { 7 } else { 4 }))
      start = linker.flash.size.round_up(1 << bits)
      linker.flash.grow_to(start, 0xff)
      linker.flash.grow_by(rng.between(1, max_size), 0)
      ranges.push((start, linker.flash.size, bits))
    }
  }

  rng.shuffle(edit ranges)
  for number, (start, end, alignment_bits) in ranges {
    (kind, module) = (Kind.all[rng.below(3)], u32(rng.below(module_count)))
    name = any_name(edit rng, number)
    placed.push(
      linker.define(Definition { name, kind, module, alignment_bits }, start, end - start)
    )
  }

  placed.sort_by_int(symbol => symbol.address)
  reach = [3, 30, symbol_count][rng.below(3)]
  for _ in 0..rng.below(5 * symbol_count + 1) {
    from = rng.below(symbol_count)
    to = (from + rng.between(-reach / 2, reach)).floor_mod(symbol_count)
    offset = rng.below(Int(placed[from].size) + Int(placed[from].size == 0 or rng.chance(0.01)))
    site = min(placed[from].address + offset, linker.flash.size - 1)
    linker.add_reference(Reference { site: u32(site), target: placed[to].number })
  }

  for symbol in placed.first_items(rng.between(1, 3)) { linker.add_entry_point(symbol) }
  linker.finish()
}

fn any_name(edit rng: random.Rng, number: Int) -> Text {
  if rng.chance(0.05) { return odd_names[rng.below(odd_names.size)] }
  "n{number}{"_".repeat(rng.below(if rng.chance(0.1) { 200 } else { 20 }))}"
}
