// Small images for tests whose answers are worked out by hand.

import ./image { Kind, Reference }
import ./linker { Definition, Linker, Placed }

// A symbol's module, kind, name, address and size.
pub type Row = (Str, Kind, Str, Size, Size)

// A reference is a site and a symbol's number.
pub fn image_of(
  flash_size: Size,
  symbols: [Row],
  references: [(u32, u32)],
  entry_points: [Size],
) -> List<u8> {
  var linker = Linker.new(), modules = Map<Text, u32>(), placed = List<Placed>()
  linker.flash.grow_to(flash_size, 0)
  for (file, kind, name, address, size) in symbols {
    module = modules.get_or_insert_by(file, () => linker.add_module(file))
    placed.push(linker.define(Definition { name, kind, module }, address, size))
  }

  for (site, target) in references { linker.add_reference(Reference { site, target }) }
  for number in entry_points { linker.add_entry_point(placed[number]) }
  linker.finish()
}

// A program whose modules are in folders.
pub fn keyboard() -> List<u8> {
  image_of(
    120,
    [
      ("main.c", :function, "main", 0, 10),
      ("lib/usb/core.c", :function, "usb_poll", 10, 20),
      ("drivers/temp.c", :function, "temp_read", 30, 8),
      ("lib/crc.c", :function, "crc16", 38, 6),
      ("lib/usb/keys.c", :function, "keys_send", 44, 12),
      ("drivers/uart.c", :function, "uart_put", 56, 10),
      ("runtime.c", :function, "divide", 66, 14),
      ("runtime.c", :function, "delay", 80, 4),
      ("lib/usb/class/dfu.c", :function, "dfu_start", 84, 16),
      ("lib/crc.c", :table, "crc_table", 100, 8),
      ("libc.c", :function, "strlen", 108, 12),
    ],
    [(0, 1), (0, 2), (0, 3), (0, 4), (0, 5), (0, 10), (30, 6), (30, 7), (56, 7), (38, 9)],
    [0],
  )
}

// `f_tail` is the end of `f`, and `head` is the start of `table`. `old_menu` is dead.
pub fn second_entry() -> List<u8> {
  image_of(
    120,
    [
      ("main.c", :function, "main", 0, 10),
      ("f.c", :function, "f", 10, 20),
      ("f.c", :function, "f_tail", 20, 10),
      ("f.c", :function, "big", 30, 60),
      ("main.c", :constant, "old_menu", 90, 20),
      ("main.c", :constant, "ok", 105, 5),
      ("main.c", :constant, "old", 90, 3),
      ("f.c", :table, "table", 110, 10),
      ("f.c", :table, "head", 110, 4),
    ],
    [(1, 1), (2, 2), (25, 3), (3, 5), (4, 7)],
    [0],
  )
}

// Two modules are named util.c. One symbol has no name, and another's ends with an escape code.
pub fn two_utils() -> List<u8> {
  var linker = Linker.new()
  for name in ["main.c", "util.c", "util.c"] { _ = linker.add_module(name) }
  symbols: [(u32, Kind, Str, Size)] = [
    (0, :function, "main", 10),
    (1, :function, "min", 20),
    (2, :function, "max\u{1b}", 30),
    (2, :constant, "", 16),
    (0, :function, "clamp", 24),
  ]

  placed = symbols.map(((module, kind, name, size)) => {
    linker.place(Definition { name, kind, module }, size)
  })

  for (from, to) in [(0, 1), (0, 2), (2, 3), (1, 4), (2, 4)] {
    linker.refer(placed[from], placed[to])
  }

  linker.add_entry_point(placed[0])
  linker.finish()
}
