import codec
import ./tangles

// An image that was worked out by hand from FORMAT.md.
fn by_hand() -> List<u8> {
  hex = """
    5752454e 01000000
    38000000 08000000  40000000 28000000  68000000 06000000
    6e000000 08000000  76000000 04000000  7a000000 09000000
    010203ff 04050607
    03000000 0400 00 01 00000000 00000000 03000000
    07000000 0200 01 02 00000000 04000000 04000000
    00000000 0300
    01000000 01000000
    00000000
    612e63 6d61696e 7069
    """

  codec.from_hex(hex.replace(" ", "").replace("\n", "")) else panic("the sample is hex")
}

fn with_word(at: Size, word: u32) -> List<u8> {
  var file = by_hand()
  file.store_le32(at, word)
  file
}

fn with_byte(at: Size, byte: u8) -> List<u8> {
  var file = by_hand()
  file[at] = byte
  file
}

data Decoded {
  header: Header,
  modules: List<Name>,
  symbols: List<Symbol>,
  references: List<Reference>,
  entry_points: List<u32>,
}

fn decode(file: [u8]) -> Decoded {
  reader = tangles.open(file)
  Decoded {
    header: reader.header,
    modules: reader.modules(),
    symbols: reader.batch_starts(:symbols, reader.batch_size)
      .flat_map(first => reader.symbols(first)),
    references: reader.batch_starts(:references, reader.reference_batch_size()).flat_map(first => {
      records = reader.references(first, reader.reference_batch_size())
      List.filled_by(records.size / 8, i => reference_at(records, i))
    }),
    entry_points: reader.entry_points(),
  }
}

test "an image that was written by hand" {
  file = by_hand()
  image = decode(file)
  expect image.header.file_size == 131
  expect tangles.open(file).flash(0, 8) == [1, 2, 3, 0xff, 4, 5, 6, 7]
  expect tangles.open(file).all_names().bytes(0, 9) == "a.cmainpi".bytes
  expect image.header.extents.map(extent => extent.end) == [56, 64, 104, 110, 118, 122, 131]
  expect image.modules == [Name { start: 0, size: 3 }]
  expect image.symbols.map(symbol => symbol.name())
    == [Name { start: 3, size: 4 }, Name { start: 7, size: 2 }]
  expect image.symbols.map(
    symbol => (symbol.number, symbol.kind, symbol.alignment(), symbol.module)
  ) == [(0, :function, 2, 0), (1, :constant, 4, 0)]
  expect image.symbols.map(symbol => (symbol.address, symbol.size)) == [(0, 3), (4, 4)]
  expect image.references == [Reference { site: 1, target: 1 }]
  expect image.entry_points == [0]
}

test "an image that's cut short anywhere is refused" {
  file = by_hand()
  for size in 0..4 { expect decode(file[..size]) fails :not_an_image }
  for size in 4..file.size { expect decode(file[..size]) fails :cut_short(_) }
}

test "a bad header is refused" {
  expect decode(with_byte(3, 'M')) fails :not_an_image
  expect decode(with_word(4, 2)) fails :unknown_version(2)
  expect decode(with_word(8, 0xffff_ffff)) fails :cut_short(:flash)
  expect decode(with_word(20, 39)) fails :partial_record(:symbols)
  expect decode(with_word(8, 55)) fails :parts_overlap(:header, :flash)
  expect decode(with_word(12, 9)) fails :parts_overlap(:flash, :symbols)
}

test "an empty part may be anywhere in the file" {
  var file = with_word(36, 0)
  file.store_le32(32, 60)
  expect decode(file).references.is_empty()
}

test "a bad record is refused by its number" {
  expect decode(with_word(84, 8)) fails :bad_record(:symbols, 1, :bad_name)
  expect decode(with_byte(90, 3)) fails :bad_record(:symbols, 1, :bad_kind)
  expect decode(with_byte(71, 32)) fails :bad_record(:symbols, 0, :bad_alignment)
  expect decode(with_byte(91, 3)) fails :bad_record(:symbols, 1, :bad_alignment)
  expect decode(with_word(92, 1)) fails :bad_record(:symbols, 1, :bad_module)
  expect decode(with_word(100, 5)) fails :bad_record(:symbols, 1, :outside_flash)
  expect decode(with_word(100, 0xffff_ffff)) fails :bad_record(:symbols, 1, :outside_flash)
  expect decode(with_word(104, 7)) fails :bad_record(:modules, 0, :bad_name)
  expect decode(with_word(110, 8)) fails :bad_record(:references, 0, :outside_flash)
  expect decode(with_word(114, 2)) fails :bad_record(:references, 0, :bad_symbol)
  expect decode(with_word(118, 2)) fails :bad_record(:entry_points, 0, :bad_symbol)
}
