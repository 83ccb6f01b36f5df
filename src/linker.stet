// Writes Wren images, for the samples and the tests. It checks nothing, since the reader does.

import ./image { Kind, Part, Reference }

const max_name_size = 0xffff  // FORMAT.md gives a name's length two bytes.

// An image that's being put together. The tables hold their finished records.
pub type Linker {
  pub flash: List<u8> = [],
  symbols: List<u8> = [],
  modules: List<u8> = [],
  references: List<u8> = [],
  entry_points: List<u8> = [],
  names: List<u8> = [],
}

// What a symbol is, apart from where it is.
pub data Definition { name: Str, kind: Kind = :function, module: u32 = 0, alignment_bits: u8 = 0 }

// A symbol that has been added.
pub data Placed { number: u32, address: u32, size: u32 }

pub fn Linker.new() -> Linker { Linker {} }

// Returns the new module's number.
pub fn Linker.add_module(edit self, name: Str) -> u32 {
  require name.size <= max_name_size

  number = u32(@modules.size / Part.modules.record_size)
  put_name(edit @modules, edit @names, name)
  number
}

// Gives a name to some addresses, and leaves the flash as it is.
pub fn Linker.define(edit self, definition: Definition, address: Int, size: Int) -> Placed {
  require definition.name.size <= max_name_size

  number = u32(@symbols.size / Part.symbols.record_size)
  put_name(edit @symbols, edit @names, definition.name)
  @symbols.extend([u8(Int(definition.kind)), definition.alignment_bits])
  for field in [definition.module, u32(address), u32(size)] { @symbols.put_le32(field) }
  Placed { number, address: u32(address), size: u32(size) }
}

// Adds a symbol of `size` zeros to the end of the flash, after any padding that it needs.
pub fn Linker.place(edit self, definition: Definition, size: Size) -> Placed {
  address = @flash.size.round_up(1 << definition.alignment_bits)
  @flash.grow_to(address, image.erased_byte)
  @flash.grow_by(size, 0)
  @define(definition, address, size)
}

pub fn Linker.add_reference(edit self, reference: Reference) {
  @references.put_le32(reference.site)
  @references.put_le32(reference.target)
}

// Adds a reference from the first byte of one symbol to another.
pub fn Linker.refer(edit self, from: Placed, to: Placed) {
  @add_reference(Reference { site: from.address, target: to.number })
}

pub fn Linker.add_entry_point(edit self, symbol: Placed) { @entry_points.put_le32(symbol.number) }

// Returns the file, with its parts in the header's order and nothing between them.
pub fn Linker.finish(self) -> List<u8> {
  parts: [[u8]; 6] = [@flash, @symbols, @modules, @references, @entry_points, @names]
  var file = copy image.magic.bytes, offset = image.header_size
  file.put_le32(image.version)
  for part in parts {
    file.put_le32(u32(offset))
    file.put_le32(u32(part.size))
    offset += part.size
  }

  for part in parts { file.extend(part) }
  file
}

fn put_name(edit records: List<u8>, edit names: List<u8>, name: Str) {
  require name.size <= max_name_size

  records.put_le32(u32(names.size))
  records.put_le16(u16(name.size))
  names.extend(name)
}
