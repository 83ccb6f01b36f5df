// Writes the lines of a map straight into a buffer, since there may be a million of them.
//
// Each part is stored in whole words, and the next part then overwrites what was too much.

import masks
import ./image { Kind, Name }
import ./source { Excerpt }
import ./wording

// What a line says about some addresses.
pub data Row { start: Size, size: Size, owner: Owner }
pub type Owner = item(image.Symbol) | padding | unexplained

pub type Lines {
  bytes: List<u8>,
  pub readonly size: Size = 0,
  flash_offset: Size,
  size_width: Size,
  pub readonly rows: ProofOnly<List<Row>> = proof_only([]),  // Every line that has been added.
}

// This is more than a line needs apart from its names, including what's stored past its end.
const slack = 256

pub fn Lines.new(expected_size: Size, flash_offset: Size, size_width: Size) -> Lines {
  claim result.rows.is_empty()

  Lines { bytes: List.filled(expected_size + slack, u8(0)), flash_offset, size_width }
}

pub fn Lines.text(self) -> [u8] { @bytes[..@size] }
pub fn Lines.clear(edit self) { @size = 0 }

pub fn Lines.finish(take self) -> List<u8> {
  var bytes = take @bytes
  bytes.truncate(@size)
  bytes
}

pub inline fn Lines.add_gap(edit self, address: Size, size: Size, is_unexplained: Bool) {
  claim @rows
    == old @rows
      + [Row { start: address, size, owner: if is_unexplained { :unexplained } else { :padding } }]

  @rows = proof_only(
    @rows
      + [Row { start: address, size, owner: if is_unexplained { :unexplained } else { :padding } }]
  )
  @make_room(0)
  @add_numbers(address, size)
  if is_unexplained { @add("unexplained\n") } else { @add("padding\n") }
}

pub inline fn Lines.add_item(
  edit self,
  address: Size,
  size: Size,
  symbol: image.Symbol,
  alias_count: Size,
  module: Name,
  names: Excerpt,
) {
  claim @rows == old @rows + [Row { start: address, size, owner: :item(symbol) }]

  @rows = proof_only(@rows + [Row { start: address, size, owner: :item(symbol) }])

  // A name can grow to three times its size, if every byte is replaced.
  @make_room(3 * (Int(symbol.name_size) + module.size))
  @add_numbers(address, size)
  (title, title_size) = kind_titles[Int(symbol.kind)]
  @bytes.store_le64(@size, title)
  @bytes[@size + 8] = ' '
  @size += title_size
  @add_name(symbol.name(), names)
  if alias_count > 0 { @add(wording.aliases(alias_count)) }
  @add("  [")
  @add_name(module, names)
  @add("]\n")
}

// Each kind's name, padded with spaces to eight bytes, and its length with one space.
const kind_titles: List<(u64, Size)> =
  Kind.all.map(kind => (kind.name.pad_end(8).bytes.load_le64(0), kind.name.size + 1))

inline fn Lines.make_room(edit self, name_bytes: Size) {
  needed = @size + name_bytes + slack
  if needed > @bytes.size { @bytes.grow_to(needed + needed / 4, 0) }
}

inline fn Lines.add(edit self, text: [u8]) {
  @bytes[@size..@size + text.size].copy_from(text)
  @size += text.size
}

const spaces: u64 = 0x2020_2020_2020_2020

// The numbers below 1,000, each right-aligned in four bytes.
const small_sizes: List<u32> = List.filled_by(1000, n => "{n}".pad_start(4).bytes.load_le32(0))

inline fn Lines.add_numbers(edit self, address: Size, size: Size) {
  offset = @flash_offset + address
  if offset > u32.max_value() {
    @add(offset.hex(8))
  } else {
    @bytes.store_be64(@size, hex_digits(u32(offset)))
    @size += 8
  }

  edit line = @bytes[@size..@size + 64]
  line.store_le64(0, spaces)
  for word in 0..6 { line.store_le64(10 + 8 * word, spaces) }
  end = 12 + @size_width
  var rest = size, last = end
  while rest >= 1000 {
    line[last - 4..last].copy_from([',', digit(rest / 100), digit(rest / 10), digit(rest)])
    (rest, last) = (rest / 1000, last - 4)
  }

  // The address goes last, since the size's leading spaces may reach into it.
  line.store_le32(last - 4, small_sizes[rest])
  line.store_be64(2, hex_digits(u32(address)))
  @size += end + 2
}

inline fn digit(n: Size) -> u8 { u8('0' + n % 10) }

// Returns the eight digits, with the first in the highest byte.
inline fn hex_digits(n: u32) -> u64 {
  var spread = u64(n)
  spread = (spread | (spread << 16)) & 0x0000_ffff_0000_ffff
  spread = (spread | (spread << 8)) & 0x00ff_00ff_00ff_00ff
  spread = (spread | (spread << 4)) & 0x0f0f_0f0f_0f0f_0f0f
  letters = ((spread + 0x0606_0606_0606_0606) >> 4) & 0x0101_0101_0101_0101
  spread + 0x3030_3030_3030_3030 + letters * u64('a' - '0' - 10)
}

// Nearly every name is printable ASCII, which is copied as it is, 64 bytes at a time.
inline fn Lines.add_name(edit self, name: Name, names: Excerpt) {
  if name.size > 0 {
    rest = names.rest_of_page(name.start)
    var done = 0
    while done + 64 <= rest.size {
      piece = rest[done..done + 64]
      @bytes[@size + done..@size + done + 64].copy_from(piece)
      printable = masks.first_set_bit(masks.bitmask_x64(k => (piece[k] < ' ') | (piece[k] > '~')))
      done += printable
      if done >= name.size {
        @size += name.size
        return
      }

      if printable < 64 { break }
    }
  }

  @add(wording.name(names.bytes(name.start, name.size)))
}
