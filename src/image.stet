// Decodes a Wren image, whose format is in FORMAT.md. Every number is checked here, so that the
// rest of the program can trust it.

must not panic

part image_format

pub const magic = "WREN"
pub const version = 1
pub const header_size = 56
pub const erased_byte: u8 = 0xff  // The linker pads with this.
const max_alignment_bits = 31

// The parts of a file. After the header itself, they're in the order that it lists them.
pub table Part | title: Str     | record_size: Int {
  header       | "header"       | 1
  flash        | "flash"        | 1
  symbols      | "symbols"      | 20
  modules      | "modules"      | 6
  references   | "references"   | 8
  entry_points | "entry points" | 4
  names        | "names"        | 1
}

pub type Kind = function | constant | table

// Where a part is in the file.
pub data Extent { part: Part, start: Size, end: Size } where start <= end

pub fn Extent.size(self) -> Size { @end - @start }

// Where a name is, among the names.
pub data Name { start: u32, size: u16 }

pub fn Name.bytes_in(self, names: [u8]) -> [u8] {
  require Int(@start) + @size <= names.size

  names[@start..Int(@start) + @size]
}

// The name's two fields are kept apart, since that makes a Symbol 24 bytes and not 28.
pub data Symbol {
  number: u32,
  address: u32,
  size: u32,
  module: u32,
  name_start: u32,
  name_size: u16,
  kind: Kind,
  alignment_bits: AlignmentBits,
}

type AlignmentBits = u8 where it <= max_alignment_bits

pub inline fn Symbol.name(self) -> Name { Name { start: @name_start, size: @name_size } }
pub inline fn Symbol.end(self) -> Size { Int(@address) + @size }
pub inline fn Symbol.alignment(self) -> Size { 1 << @alignment_bits }

// The code or data at the address `site` refers to the symbol whose number is `target`.
pub data Reference { site: u32, target: u32 }

// Where the parts of an image are. Its methods read and check their records.
pub type Header {
  pub readonly file_size: Size,
  pub readonly extents: List<Extent>,  // The parts that aren't empty, in the file's order.
  parts: [Extent; 7],
}
  claim every number, extent in @parts {
    Int(extent.part) == number
      and extent.end <= @file_size
      and extent.size() <= u32.max_value()
      and (extent.start == extent.end or @extents.has(extent))
  }
  claim every extent in @extents { extent.start < extent.end and extent == @extent(extent.part) }
  claim every j in 0..@extents.size {
    every i in 0..j { @extents[i].end <= @extents[j].start }
  }

pub table Flaw  | message: Str {
  bad_name      | "its name is outside the names"
  bad_kind      | "its kind is unknown"
  bad_alignment | "its address doesn't have its alignment"
  bad_module    | "its module doesn't exist"
  outside_flash | "it's outside the flash"
  bad_symbol    | "its symbol doesn't exist"
}

pub type Damaged =
  | not_an_image
  | unknown_version(u32)
  | cut_short(Part)
  | partial_record(Part)
  | parts_overlap(Part, Part)
  | bad_record(part: Part, number: Int, flaw: Flaw)

Damaged is Shown {
  fn text(self) -> Text {
    match self {
      :not_an_image => "it isn't a Wren image"
      :unknown_version(found) => "it has format version {found}, and only {version} is known"
      :cut_short(part) => "the file ends before the end of the {part.title}"
      :partial_record(part) => "the last record of the {part.title} is incomplete"
      :parts_overlap(first, second) => "the {first.title} and the {second.title} overlap"
      :bad_record(part, number, flaw) => "record {number} of the {part.title}: {flaw.message}"
    }
  }
}

// `start` has the file's first bytes, which are enough for a header unless the file is too short.
pub fn Header.decode(start: [u8], file_size: Size) -> Header fails Damaged {
  // It accepts just the headers that FORMAT.md allows, and finds each part where that says.
  claim succeeds == is_valid_header(start, file_size)
  claim if succeeds {
    result.file_size == file_size and every part: Part {
      result.extent(part).start == start_of(start, part)
        and result.extent(part).end == end_of(start, part)
    }
  }

  if not start.starts_with(magic) { fail :not_an_image }
  if min(start.size, file_size) < header_size { fail :cut_short(:header) }
  if start.load_le32(4) != version { fail :unknown_version(start.load_le32(4)) }

  var parts = [Extent { part: :header, start: 0, end: header_size }; 7]
  for number in 1..7 { parts[number] = locate(start, Part.all[number], file_size) }

  Header { file_size, extents: in_order(parts), parts }
}

// Returns the parts that aren't empty, in the file's order.
fn in_order(parts: [Extent; 7]) -> List<Extent> fails Damaged {
  proved require every number, extent in parts { Int(extent.part) == number }
  claim succeeds == every a in parts {
    every b in parts {
      a.part == b.part or max(a.start, b.start) >= min(a.end, b.end)
    }
  }

  claim if succeeds {
    (every extent in parts { extent.start == extent.end or result.has(extent) })
      and (every extent in result {
        extent.start < extent.end and extent == parts[Int(extent.part)]
      })
      and every j in 0..result.size {
        every i in 0..j { result[i].end <= result[j].start }
      }
  }

  var extents = parts.filter(extent => extent.start < extent.end)
  extents.sort_by(extent => extent.start)
  prove every j in 0..extents.size {
    every i in 0..j { extents[i].part != extents[j].part }
  }

  for i in 1..extents.size {
    if extents[i].start < extents[i - 1].end {
      fail :parts_overlap(extents[i - 1].part, extents[i].part)
    }
  }

  extents
}

fn locate(header: [u8], part: Part, file_size: Size) -> Extent fails Damaged {
  require header.size >= header_size, part is not :header
  claim succeeds == is_valid_part(header, part, file_size)
  claim if succeeds { is_located(header, part, file_size, result) }

  start = Int(header.load_le32(8 * Int(part)))
  size = Int(header.load_le32(8 * Int(part) + 4))
  if start + size > file_size { fail :cut_short(part) }
  if size % part.record_size != 0 { fail :partial_record(part) }
  Extent { part, start, end: start + size }
}

pub fn Header.extent(self, part: Part) -> Extent { @parts[Int(part)] }

// Returns how many records a part has. Those of the flash and the names are bytes.
pub fn Header.count(self, part: Part) -> Size {
  claim result == @extent(part).size() / record_size_of(part)

  @extent(part).size() / part.record_size
}

// Returns the address of a byte of the file, or none if it's outside the flash.
pub fn Header.address_of(self, offset: Size) -> Size? {
  flash = @extent(:flash)
  if flash.start <= offset < flash.end { offset - flash.start } else { none }
}

// Returns the name that a record begins with, or none if it's outside the names.
inline fn name_of(record: [u8], names_size: Size) -> Name? {
  require record.size >= 6

  name = Name { start: record.load_le32(0), size: record.load_le16(4) }
  if Int(name.start) + name.size <= names_size { name } else { none }
}

pub fn Header.read_modules(self, records: [u8]) -> List<Name> fails Damaged {
  claim succeeds == every i in 0..records.size / 6 { has_name(records, 6 * i, @count(:names)) }
  claim if succeeds {
    result.size == records.size / 6 and every i, name in result { is_name_at(records, 6 * i, name) }
  }

  size = Part.modules.record_size
  List.filled_by(records.size / size, number => {
    name_of(records.chunk(number, size), @count(:names))
      else fail Damaged.bad_record(:modules, number, :bad_name)
  })
}

// Reads some of the symbols, from the one whose number is `first`.
pub fn Header.read_symbols(self, records: [u8], first: Size) -> List<Symbol> fails Damaged {
  require first + records.size / Part.symbols.record_size <= u32.max_value()

  // It accepts just the symbols that FORMAT.md allows, and returns each as it's written.
  claim succeeds == every i in 0..records.size / 20 {
    is_valid_symbol(records[20 * i..20 * i + 20], @count(:names), @count(:modules), @count(:flash))
  }

  claim if succeeds {
    result.size == records.size / 20 and every i, symbol in result {
      symbol.number == first + i and is_symbol_at(records, 20 * i, symbol)
    }
  }

  claim if succeeds {
    every symbol in result {
      symbol.end() <= @count(:flash) and symbol.module < @count(:modules)
    }
  }

  size = Part.symbols.record_size
  (names_size, module_count, flash_size) = (@count(:names), @count(:modules), @count(:flash))
  List.filled_by(records.size / size, i => {
    read_symbol(
      records.chunk(i, size),
      u32(first + i),
      names_size,
      module_count,
      flash_size,
    ) catch flaw {
      fail Damaged.bad_record(:symbols, first + i, flaw)
    }
  })
}

inline fn read_symbol(
  record: [u8],
  number: u32,
  names_size: Size,
  module_count: Size,
  flash_size: Size,
) -> Symbol fails Flaw {
  require record.size == Part.symbols.record_size
  claim succeeds == is_valid_symbol(record, names_size, module_count, flash_size)

  name = name_of(record, names_size) else fail :bad_name
  kind = Kind.all.get(record[6]) else fail :bad_kind
  alignment_bits = AlignmentBits.of(record[7]) else fail :bad_alignment
  module = record.load_le32(8)
  address = record.load_le32(12)
  size = record.load_le32(16)
  if module >= module_count { fail :bad_module }
  prove (address.trailing_zeros() >= alignment_bits) == (address % (1 << alignment_bits) == 0)

  if address.trailing_zeros() < alignment_bits { fail :bad_alignment }
  if Int(address) + size > flash_size { fail :outside_flash }
  Symbol {
    number,
    address,
    size,
    module,
    name_start: name.start,
    name_size: name.size,
    kind,
    alignment_bits,
  }
}

// References are too many to copy, so they're checked and used where they were read.
pub inline fn reference_at(records: [u8], i: Int) -> Reference {
  require 0 <= i < records.size / 8
  claim result.site == records.load_le32(8 * i) and result.target == records.load_le32(8 * i + 4)

  both = records.load_le64(8 * i)
  Reference { site: u32.wrap(both), target: u32(both >> 32) }
}

pub simd fn reference_targets(records: [u8]) -> List<u32> {
  claim result.size == records.size / 8
    and every i, target in result { target == records.load_le32(8 * i + 4) }

  List.filled_by(records.size / 8, i => reference_at(records, i).target)
}

// Checks some of the references, from the one whose number is `first`.
pub fn Header.check_references(self, records: [u8], first: Size) fails Damaged {
  claim succeeds == every i in 0..records.size / 8 {
    reference_at(records, i).site < @count(:flash)
      and reference_at(records, i).target < @count(:symbols)
  }

  highest = highest_fields(records)
  if highest.site < @count(:flash) and highest.target < @count(:symbols) { return }
  for i in 0..records.size / 8 {
    Reference { site, target } = reference_at(records, i)
    if site >= @count(:flash) { fail :bad_record(:references, first + i, :outside_flash) }
    if target >= @count(:symbols) { fail :bad_record(:references, first + i, :bad_symbol) }
  }
}

simd fn highest_fields(records: [u8]) -> Reference {
  var site = u32(0), target = u32(0)
  for i in 0..records.size / 8 {
    site = max(site, reference_at(records, i).site)
    target = max(target, reference_at(records, i).target)
  }

  Reference { site, target }
}

pub fn Header.read_entry_points(self, records: [u8]) -> List<u32> fails Damaged {
  claim succeeds == every i in 0..records.size / 4 { records.load_le32(4 * i) < @count(:symbols) }
  claim if succeeds {
    result.size == records.size / 4 and every i, entry in result {
      entry == records.load_le32(4 * i) and entry < @count(:symbols)
    }
  }

  size = Part.entry_points.record_size
  List.filled_by(records.size / size, number => {
    entry = records.load_le32(number * size)
    if entry >= @count(:symbols) { fail Damaged.bad_record(:entry_points, number, :bad_symbol) }
    entry
  })
}
