import ./handmade { Row, image_of }
import ./linker { Linker }
import ./model
import ./plain/image as plain_image
import ./tangles

fn report(file: [u8], top: Int, order: Order, folder_depth: Int? = none) -> Text {
  var text = ""
  Report.read(tangles.open(file), top, order, folder_depth).write(line => text.add("{line}\n"))
  text
}

// Returns the first number of each row of the section that begins with `title`, if there is one.
fn first_column(text: Str, title: Str) -> List<Int> {
  section = text.split_text("\n\n").first_where(part => part.starts_with(title)) else return []
  section.lines().filter_map(line => (try line.words().first()).replace(",", "").to_int())
}

type Top = Int where 1 <= it <= 25

test "the printed sizes add up to the file's length" (seed: Int, top: Top, order: Order) {
  file = tangles.tangle(seed)
  text = report(file, top, order)
  kinds = first_column(text, "The file")
  expect kinds.sum() == file.size
  expect first_column(text, "Items").sum() == kinds[..3].sum()
  expect first_column(text, "Modules").sum() == kinds[..3].sum()
  expect first_column(text, "Unexplained").sum() == kinds[4]
}

test "an item is marked just when no entry point leads to it" (seed: Int, top: Top, order: Order) {
  file = tangles.tangle(seed)
  live = model.reached(model.needs(plain_image.decode(file)), model.outside)
  text = report(file, top, order)
  items = text.split_text("\n\n").first_where(part => part.starts_with("Items")) else return
  for line in items.lines().filter(row => row.contains("[")) {
    // A tangle names each symbol for its number, as in "s7".
    name = line.words().get(4) else panic("a row has a name")
    number = name.trim_prefix("s").to_int() else panic("a name has a number")
    expect line.ends_with("(unreachable)") == not live.has(number)
  }
}

test "an image with nothing in it has only a summary" {
  text = report(Linker.new().finish(), 5, :retained)
  expect first_column(text, "The file") == [0, 0, 0, 0, 0, 56] and not text.contains("\n\n")
}

test "bytes after the last part are listed as unexplained" {
  expect report(Linker.new().finish() + [7], 5, :retained).ends_with("""
    Unexplained: 1 byte that nothing accounts for.
              1  at offset 00000038, outside the flash

    """)
}

// Returns what follows the summary in the report of an image whose entry point is its first symbol.
// A reference is a site and the name of its target.
fn rankings(
  symbols: [Row],
  references: [(u32, Str)],
  top: Int = 15,
  folder_depth: Int? = none,
) -> Text {
  flash_size = symbols.map(((_, _, _, address, size)) => address + size).max() else 0
  numbered = references.map(((site, name)) => {
    (site, u32(symbols.find_where(symbol => symbol.2 == name) else panic("a target is defined")))
  })

  report(image_of(flash_size, symbols, numbered, [0]), top, :retained, folder_depth)
      .cut_text("\n\n").1
    else panic("it has rankings")
}

test "a module retains nothing through a function that's folded with another module's" {
  symbols: [Row] = [
    ("main.c", :function, "main", 0, 20),
    ("a.c", :function, "f", 20, 40),
    ("b.c", :function, "g", 20, 40),
    ("crc.c", :table, "crc_table", 60, 60),
  ]

  expect rankings(symbols, [(4, "g"), (24, "crc_table")]) == """
    Items. What one retains would vanish with it.
           size     retained  of flash
             20          120    100.0%  function  main  [main.c]
             40          100     83.3%  function  f +1 alias  [a.c]
             60           60     50.0%  table     crc_table  [crc.c]

    Modules. At least what one retains would vanish with it.
           size     retained  of flash  unreachable
             20          120    100.0%            0  main.c
             60           60     50.0%            0  crc.c
             40            0      0.0%            0  a.c
              0            0      0.0%            0  b.c

    """
}

test "nor through the end of another module's string" {
  symbols: [Row] = [
    ("main.c", :function, "main", 0, 20),
    ("a.c", :constant, "greeting", 20, 40),
    ("b.c", :constant, "ending", 30, 30),
  ]

  expect rankings(symbols, [(4, "greeting"), (8, "ending")]) == """
    Items. What one retains would vanish with it.
           size     retained  of flash
             20           60    100.0%  function  main  [main.c]
             30           30     50.0%  constant  ending  [b.c]  (overlapped)
             10           10     16.7%  constant  greeting  [a.c]

    Modules. At least what one retains would vanish with it.
           size     retained  of flash  unreachable
             20           60    100.0%            0  main.c
             10           10     16.7%            0  a.c
             30            0      0.0%            0  b.c

    """
}

test "shared bytes still count for a module that has an unshared item above them" {
  symbols: [Row] = [
    ("main.c", :function, "main", 0, 10),
    ("a.c", :function, "send", 10, 20),
    ("a.c", :function, "transmit", 10, 20),
    ("a.c", :function, "f", 30, 30),
    ("b.c", :function, "g", 30, 30),
    ("b.c", :table, "table", 60, 40),
  ]

  expect rankings(symbols, [(4, "transmit"), (12, "f"), (34, "table")]) == """
    Items. What one retains would vanish with it.
           size     retained  of flash
             10          100    100.0%  function  main  [main.c]
             20           90     90.0%  function  send +1 alias  [a.c]
             30           70     70.0%  function  f +1 alias  [a.c]
             40           40     40.0%  table     table  [b.c]

    Modules. At least what one retains would vanish with it.
           size     retained  of flash  unreachable
             10          100    100.0%            0  main.c
             50           90     90.0%            0  a.c
             40           40     40.0%            0  b.c

    """
}

test "a longer symbol at the same address shares an item, and a label doesn't" {
  symbols: [Row] = [
    ("main.c", :function, "main", 0, 10),
    ("a.c", :table, "whole", 10, 60),
    ("b.c", :table, "front", 10, 45),
    ("c.c", :function, "helper", 70, 30),
    ("b.c", :function, "mark", 70, 0),
  ]

  expect rankings(symbols, [(2, "whole"), (4, "front"), (6, "helper")], top: 3) == """
    Items. What one retains would vanish with it.
           size     retained  of flash
             10          100    100.0%  function  main  [main.c]
             45           45     45.0%  table     front  [b.c]  (overlapped)
             30           30     30.0%  function  helper  [c.c]
             15                         and 1 more

    Modules. At least what one retains would vanish with it.
           size     retained  of flash  unreachable
             10          100    100.0%            0  main.c
             30           30     30.0%            0  c.c
             15           15     15.0%            0  a.c
             45                                   0  and 1 more

    """
}

test "an outer symbol shares an item though it's dead, or another lies between" {
  symbols: [Row] = [
    ("main.c", :function, "main", 0, 10),
    ("a.c", :function, "outside", 10, 60),
    ("b.c", :function, "middle", 20, 40),
    ("b.c", :table, "inner", 30, 20),
    ("a.c", :constant, "old_text", 70, 50),
    ("c.c", :constant, "text", 95, 25),
  ]

  expect rankings(symbols, [(2, "outside"), (4, "inner"), (6, "text")]) == """
    Items. What one retains would vanish with it.
           size     retained  of flash
             10           95     79.2%  function  main  [main.c]
             20           40     33.3%  function  outside  [a.c]
             25           25     20.8%  constant  text  [c.c]
             20           20     16.7%  function  middle  [b.c]  (overlapped)
             20           20     16.7%  table     inner  [b.c]  (overlapped)
             25            0      0.0%  constant  old_text  [a.c]  (unreachable)

    Modules. At least what one retains would vanish with it.
           size     retained  of flash  unreachable
             10           95     79.2%            0  main.c
             45           40     33.3%           25  a.c
             40            0      0.0%            0  b.c
             25            0      0.0%            0  c.c

    Unreachable: 25 bytes that no entry point leads to.
             25  constant  old_text  [a.c]

    """
}

test "a dead item is marked even if others own all its bytes" {
  symbols: [Row] = [
    ("main.c", :function, "main", 0, 20),
    ("main.c", :table, "pair", 20, 40),
    ("main.c", :constant, "x", 20, 20),
    ("main.c", :constant, "y", 40, 20),
  ]

  expect rankings(symbols, [(4, "x"), (8, "y")]) == """
    Items. What one retains would vanish with it.
           size     retained  of flash
             20           60    100.0%  function  main  [main.c]
             20           20     33.3%  constant  x  [main.c]
             20           20     33.3%  constant  y  [main.c]
              0            0      0.0%  table     pair  [main.c]  (unreachable)

    Modules. At least what one retains would vanish with it.
           size     retained  of flash  unreachable
             60           60    100.0%            0  main.c

    """
}

test "a folder retains a byte once, though two of its modules each retain it" {
  symbols: [Row] = [
    ("main.c", :function, "main", 0, 10),
    ("usb/core.c", :function, "poll", 10, 20),
    ("usb/keys.c", :function, "send", 30, 70),
  ]

  // usb/core.c retains 90 and usb/keys.c 70, which is more than the flash has.
  expect rankings(symbols, [(2, "poll"), (12, "send")], folder_depth: 1).ends_with("""
           size     retained  of flash  unreachable
             10          100    100.0%            0  main.c
             90           90     90.0%            0  usb/  (2 modules)

    """)
}

test "an item that two of a folder's modules share counts for neither, so not for the folder" {
  symbols: [Row] = [
    ("main.c", :function, "main", 0, 20),
    ("lib/a.c", :function, "f", 20, 80),
    ("lib/b.c", :function, "g", 20, 80),
  ]

  expect rankings(symbols, [(4, "g")], folder_depth: 1).ends_with("""
           size     retained  of flash  unreachable
             20          100    100.0%            0  main.c
             80            0      0.0%            0  lib/  (2 modules)

    """)
}
