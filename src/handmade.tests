// Small images for tests whose answers are worked out by hand.

import ./image { Kind, Reference }
import ./linker { Definition, Linker, Placed }

// A symbol's module, kind, name, address and size.
pub type Row = (Str, Kind, Str, Size, Size)

// A reference is a site and a symbol's number.
pub fn image_of(
  flash_size: Size,
  symbols: [Row],
  references: [(u32, u32)],
  entry_points: [Size],
) -> List<u8> {
  var linker = Linker.new(), modules = Map<Text, u32>(), placed = List<Placed>()
  linker.flash.grow_to(flash_size, 0)
  for (file, kind, name, address, size) in symbols {
    module = modules.get_or_insert_by(file, () => linker.add_module(file))
    placed.push(linker.define(Definition { name, kind, module }, address, size))
  }

  for (site, target) in references { linker.add_reference(Reference { site, target }) }
  for number in entry_points { linker.add_entry_point(placed[number]) }
  linker.finish()
}
