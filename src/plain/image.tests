// Reads a Wren image, whose format is in FORMAT.md. Every number is checked here, so that the rest
// of the program can trust an Image.

pub const magic = "WREN"
pub const version = 1
pub const header_size = 56
pub const erased_byte: u8 = 0xff  // The linker pads with this.
const max_alignment_bits = 31

// The parts of a file. After the header itself, they're in the order that it lists them.
pub table Part | title: Str     | record_size: Int {
  header       | "header"       | 1
  flash        | "flash"        | 1
  symbols      | "symbols"      | 20
  modules      | "modules"      | 6
  references   | "references"   | 8
  entry_points | "entry points" | 4
  names        | "names"        | 1
}

pub type Kind = function | constant | table

// Where a part is in the file.
pub data Extent { part: Part, start: Size, end: Size } where start <= end

pub data Symbol { name: [u8], kind: Kind, alignment: u32, module: u32, address: u32, size: u32 }

// The code or data at the address `site` refers to the symbol whose number is `target`.
pub data Reference { site: u32, target: u32 }

pub type Image {
  pub readonly file_size: Size,
  pub readonly extents: List<Extent>,  // The parts that aren't empty, in the file's order.
  pub readonly flash: [u8],
  pub readonly symbols: List<Symbol>,
  pub readonly modules: List<[u8]>,
  pub readonly references: List<Reference>,
  pub readonly entry_points: List<u32>,
}

pub table Flaw  | message: Str {
  bad_name      | "its name is outside the names"
  bad_kind      | "its kind is unknown"
  bad_alignment | "its address doesn't have its alignment"
  bad_module    | "its module doesn't exist"
  outside_flash | "it's outside the flash"
  bad_symbol    | "its symbol doesn't exist"
}

pub type Damaged =
  | not_an_image
  | unknown_version(u32)
  | cut_short(Part)
  | partial_record(Part)
  | parts_overlap(Part, Part)
  | bad_record(part: Part, number: Int, flaw: Flaw)

Damaged is Shown {
  fn text(self) -> Text {
    match self {
      :not_an_image => "it isn't a Wren image"
      :unknown_version(found) => "it has format version {found}, and only {version} is known"
      :cut_short(part) => "the file ends before the end of the {part.title}"
      :partial_record(part) => "the last record of the {part.title} is incomplete"
      :parts_overlap(first, second) => "the {first.title} and the {second.title} overlap"
      :bad_record(part, number, flaw) => "record {number} of the {part.title}: {flaw.message}"
    }
  }
}

pub fn decode(file: [u8]) -> Image fails Damaged {
  if not file.starts_with(magic) { fail :not_an_image }
  if file.size < header_size { fail :cut_short(:header) }
  if file.load_le32(4) != version { fail :unknown_version(file.load_le32(4)) }

  extents = read_extents(file)
  flash = contents(file, :flash)
  names = contents(file, :names)
  modules = read_modules(contents(file, :modules), names)
  symbols = read_symbols(contents(file, :symbols), names, modules.size, flash.size)
  references = read_references(contents(file, :references), symbols.size, flash.size)
  entry_points = read_entry_points(contents(file, :entry_points), symbols.size)
  Image { file_size: file.size, extents, flash, symbols, modules, references, entry_points }
}

// Returns the address of a byte of the file, or none if it's outside the flash.
pub fn Image.address_of(self, offset: Size) -> Size? {
  flash = try @extents.first_where(extent => extent.part is :flash)
  if flash.start <= offset < flash.end { offset - flash.start } else { none }
}

fn locate(file: [u8], part: Part) -> Extent fails Damaged {
  require file.size >= header_size

  if part is :header { return Extent { part, start: 0, end: header_size } }
  start = Int(file.load_le32(8 * Int(part)))
  size = Int(file.load_le32(8 * Int(part) + 4))
  if start + size > file.size { fail :cut_short(part) }
  if size % part.record_size != 0 { fail :partial_record(part) }
  Extent { part, start, end: start + size }
}

fn contents(file: [u8], part: Part) -> [u8] fails Damaged {
  require file.size >= header_size

  extent = locate(file, part)
  file[extent.start..extent.end]
}

fn read_extents(file: [u8]) -> List<Extent> fails Damaged {
  require file.size >= header_size

  var extents = Part.all.map(part => locate(file, part))
  extents.retain(extent => extent.start < extent.end)
  extents.sort_by(extent => extent.start)
  for i in 1..extents.size {
    if extents[i].start < extents[i - 1].end {
      fail :parts_overlap(extents[i - 1].part, extents[i].part)
    }
  }

  extents
}

// Returns the name that a record begins with, or none if it's outside the names.
fn name_of(record: [u8], names: [u8]) -> [u8]? {
  require record.size >= 6

  start = Int(record.load_le32(0))
  names.slice(start, start + record.load_le16(4))
}

fn read_modules(records: [u8], names: [u8]) -> List<[u8]> fails Damaged {
  size = Part.modules.record_size
  var modules = List<[u8]>()
  for number in 0..records.size / size {
    name = name_of(records.chunk(number, size), names)
    modules.push(name else fail :bad_record(:modules, number, :bad_name))
  }

  modules
}

fn read_symbols(records: [u8], names: [u8], module_count: Size, flash_size: Size) -> List<Symbol>
    fails Damaged {
  size = Part.symbols.record_size
  var symbols = List<Symbol>()
  symbols.reserve(records.size / size)
  for number in 0..records.size / size {
    symbol = read_symbol(records.chunk(number, size), names, module_count, flash_size) catch flaw {
      fail :bad_record(:symbols, number, flaw)
    }

    symbols.push(symbol)
  }

  symbols
}

fn read_symbol(record: [u8], names: [u8], module_count: Size, flash_size: Size) -> Symbol
    fails Flaw {
  require record.size == Part.symbols.record_size

  name = name_of(record, names) else fail :bad_name
  kind = Kind.all.get(record[6]) else fail :bad_kind
  if record[7] > max_alignment_bits { fail :bad_alignment }
  alignment = u32(1) << record[7]
  module = record.load_le32(8)
  address = record.load_le32(12)
  size = record.load_le32(16)
  if module >= module_count { fail :bad_module }
  if address % alignment != 0 { fail :bad_alignment }
  if Int(address) + size > flash_size { fail :outside_flash }
  Symbol { name, kind, alignment, module, address, size }
}

fn read_references(records: [u8], symbol_count: Size, flash_size: Size) -> List<Reference>
    fails Damaged {
  size = Part.references.record_size
  var references = List<Reference>()
  references.reserve(records.size / size)
  for number in 0..records.size / size {
    site = records.load_le32(number * size)
    target = records.load_le32(number * size + 4)
    if site >= flash_size { fail :bad_record(:references, number, :outside_flash) }
    if target >= symbol_count { fail :bad_record(:references, number, :bad_symbol) }
    references.push(Reference { site, target })
  }

  references
}

fn read_entry_points(records: [u8], symbol_count: Size) -> List<u32> fails Damaged {
  size = Part.entry_points.record_size
  var entry_points = List<u32>()
  for number in 0..records.size / size {
    entry = records.load_le32(number * size)
    if entry >= symbol_count { fail :bad_record(:entry_points, number, :bad_symbol) }
    entry_points.push(entry)
  }

  entry_points
}
