// What FORMAT.md allows, for the decoder's claims. The numbers are written out again, so that a
// slip in the decoder's own can't change both.
part of image

// Where the header says that a part is. A header is at least 56 bytes long.
pub spec fn start_of(header: [u8], part: Part) -> Int {
  if part is :header { 0 } else { word(header, place_of(part)) }
}

pub spec fn end_of(header: [u8], part: Part) -> Int {
  if part is :header { 56 } else { start_of(header, part) + word(header, place_of(part) + 4) }
}

spec fn place_of(part: Part) -> Int {
  match part {
    :header => 0
    :flash => 8
    :symbols => 16
    :modules => 24
    :references => 32
    :entry_points => 40
    :names => 48
  }
}

pub spec fn word(bytes: [u8], at: Int) -> Int {
  if 0 <= at <= bytes.size - 4 { bytes.load_le32(at) } else { 0 }
}

pub spec fn record_size_of(part: Part) -> Int {
  match part {
    :symbols => 20
    :modules => 6
    :references => 8
    :entry_points => 4
    :header | :flash | :names => 1
  }
}

spec fn is_valid_part(header: [u8], part: Part, file_size: Int) -> Bool {
  end_of(header, part) <= file_size
    and (end_of(header, part) - start_of(header, part)) % record_size_of(part) == 0
}

spec fn is_located(header: [u8], part: Part, file_size: Int, extent: Extent) -> Bool {
  is_valid_part(header, part, file_size)
    and extent.part == part
    and extent.start == start_of(header, part)
    and extent.end == end_of(header, part)
}

spec fn share_a_byte(header: [u8], a: Part, b: Part) -> Bool {
  max(start_of(header, a), start_of(header, b)) < min(end_of(header, a), end_of(header, b))
}

pub spec fn is_valid_header(header: [u8], file_size: Int) -> Bool {
  header.size >= 56 and header[..4] == "WREN".bytes and word(header, 4) == 1 and every part: Part {
    is_valid_part(header, part, file_size)
      and every other: Part { other == part or not share_a_byte(header, part, other) }
  }
}

spec fn is_name_at(records: [u8], at: Int, name: Name) -> Bool {
  0 <= at <= records.size - 6
    and name.start == records.load_le32(at)
    and name.size == records.load_le16(at + 4)
}

// Whether `modules` are the file's, in order.
pub spec fn Header.lists_modules(self, file: [u8], modules: [Name]) -> Bool {
  modules.size == @count(:modules)
    and every i, name in modules { is_name_at(@bytes_of(:modules, file), 6 * i, name) }
}

spec fn has_name(records: [u8], at: Int, names_size: Int) -> Bool {
  0 <= at <= records.size - 6 and word(records, at) + records.load_le16(at + 4) <= names_size
}

pub spec fn is_symbol_at(records: [u8], at: Int, symbol: Symbol) -> Bool {
  0 <= at <= records.size - 20
    and is_name_at(records, at, symbol.name())
    and records[at + 6] == match symbol.kind {
      :function => 0
      :constant => 1
      :table => 2
    }
    and records[at + 7] == symbol.alignment_bits
    and word(records, at + 8) == symbol.module
    and word(records, at + 12) == symbol.address
    and word(records, at + 16) == symbol.size
}

pub spec fn is_valid_symbol(
  record: [u8],
  names_size: Int,
  module_count: Int,
  flash_size: Int,
) -> Bool {
  record.size == 20
    and has_name(record, 0, names_size)
    and record[6] <= 2
    and record[7] <= 31
    and word(record, 8) < module_count
    and word(record, 12) % (1 << record[7]) == 0
    and word(record, 12) + word(record, 16) <= flash_size
}

// Whether a header has the places that a file's first bytes give.
pub spec fn Header.is_in(self, file: [u8]) -> Bool {
  @file_size == file.size and every part: Part {
    @extent(part).start == start_of(file, part) and @extent(part).end == end_of(file, part)
  }
}

pub spec fn Header.bytes_of(self, part: Part, file: [u8]) -> [u8] {
  if @extent(part).end <= file.size { file[@extent(part).start..@extent(part).end] } else { [] }
}

// Whether a symbol is just what a file's table has under its number.
pub spec fn Header.lists(self, file: [u8], symbol: Symbol) -> Bool {
  opaque
  is_symbol_at(@bytes_of(:symbols, file), 20 * symbol.number, symbol)
}

// Whether FORMAT.md allows the record of some table that has a given number.
pub spec fn Header.is_valid_record(self, file: [u8], part: Part, number: Int) -> Bool {
  opaque
  (table, at) = (@bytes_of(part, file), number * record_size_of(part))
  0 <= at <= table.size - record_size_of(part) and match part {
    :symbols =>
      is_valid_symbol(table[at..at + 20], @count(:names), @count(:modules), @count(:flash))
    :modules => has_name(table, at, @count(:names))
    :references => word(table, at) < @count(:flash) and word(table, at + 4) < @count(:symbols)
    :entry_points => word(table, at) < @count(:symbols)
    :header | :flash | :names => true
  }
}

// The same for `count` records from the one numbered `first`, or for as many as there are.
pub spec fn Header.are_valid(self, file: [u8], part: Part, first: Int, count: Int) -> Bool {
  opaque
  every number in first..min(first + count, @count(part)) { @is_valid_record(file, part, number) }
}

pub spec fn Header.has_valid(self, file: [u8], part: Part) -> Bool {
  @are_valid(file, part, 0, @count(part))
}

pub spec fn Header.has_valid_links(self, file: [u8]) -> Bool {
  @has_valid(file, :references) and @has_valid(file, :entry_points)
}

pub spec fn Header.has_valid_tables(self, file: [u8]) -> Bool {
  @has_valid(file, :modules) and @has_valid(file, :symbols) and @has_valid_links(file)
}
