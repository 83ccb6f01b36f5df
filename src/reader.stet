// Reads the parts of an image, the large ones in batches on several cores.
//
// An image with several flaws is refused for the first. So every command reads all of the modules,
// the symbols, the references and the entry points, in that order.

import cores
import io
import parallel
import ./image { Header, Name, Part, Symbol }
import ./source { Excerpt, Source }

pub type Reader {
  source: Source,
  pub readonly header: Header,
  // How many symbols a core works on at a time, which is about what its cache holds. The tests make
  // it small, so that a small image has many batches.
  pub readonly batch_size: Size where it > 0,
}
  claim @header.file_size == @source.size()

pub spec fn Reader.holds(self, file: [u8]) -> Bool {
  file.size == @header.file_size and @source.holds(file)
}

pub spec fn Reader.is_in_memory(self) -> Bool { @source is :memory(_) }

pub fn Reader.open(from: Source, batch_size: Size = 1 << 13) -> Reader {
  claim every file: List<u8> {
    if from.holds(file) and not (fails io.Error(_)) {
      succeeds == image.is_valid_header(file, file.size)
        and if succeeds { result.header.is_in(file) }
    }
  }

  header = Header.decode(from.bytes(0, min(image.header_size, from.size())), from.size())
  Reader { source: from, header, batch_size }
}

pub fn Reader.flash(self, start: Size, end: Size) -> List<u8> {
  claim every file: List<u8> {
    if succeeds and @holds(file) {
      result == @header.bytes_of(:flash, file)[start..min(end, @header.count(:flash))]
    }
  }

  @records(:flash, start, end - start)
}

pub fn Reader.modules(self) -> List<Name> {
  claim every file: List<u8> {
    if @holds(file) and not (fails io.Error(_)) { succeeds == @header.has_valid(file, :modules) }
  }

  claim every file: List<u8> {
    if succeeds and @holds(file) { @header.lists_modules(file, result) }
  }

  @header.read_modules(@records(:modules, 0, @header.count(:modules)))
}

pub fn Reader.entry_points(self) -> List<u32> {
  claim every file: List<u8> {
    if @holds(file) and not (fails io.Error(_)) {
      succeeds == @header.has_valid(file, :entry_points)
    }
  }

  claim if succeeds {
    result.size == @header.count(:entry_points)
      and every entry in result { entry < @header.count(:symbols) }
  }

  claim every file: List<u8> {
    if succeeds and @holds(file) {
      every i, entry in result {
        entry == image.word(@header.bytes_of(:entry_points, file), 4 * i)
      }
    }
  }

  @header.read_entry_points(@records(:entry_points, 0, @header.count(:entry_points)))
}

pub fn Reader.all_names(self) -> Excerpt {
  @source.whole(@header.extent(:names).start, @header.extent(:names).end)
}

// Returns the names in one piece, so that each can be compared where it is.
pub fn Reader.name_bytes(self) -> List<u8> {
  claim every file: List<u8> {
    if succeeds and @holds(file) { result == @header.bytes_of(:names, file) }
  }

  @records(:names, 0, @header.count(:names))
}

pub fn Reader.some_names(self, names: [Name]) -> Excerpt {
  extent = @header.extent(:names)
  @source.excerpt(extent.start, extent.end, names.map(name => (Size(name.start), Size(name.size))))
}

pub fn Reader.symbols_numbered(self, numbers: [u32]) -> List<Symbol> {
  (extent, size) = (@header.extent(:symbols), Part.symbols.record_size)
  pieces = numbers.map(number => (Size(size * number), Size(size)))
  records = @source.excerpt(extent.start, extent.end, pieces)
  parallel.map(
    numbers,
    number => @header.read_symbols(records.bytes(size * number, size), number)[0],
  )
}

// Reads the batch of symbols that starts with the one numbered `first`.
pub fn Reader.symbols(self, first: Size) -> List<Symbol> {
  claim every file: List<u8> {
    if @holds(file) and not (fails io.Error(_)) {
      succeeds == @header.are_valid(file, :symbols, first, @batch_size)
    }
  }

  claim if succeeds {
    result.size == min(@batch_size, @header.count(:symbols) - first)
  }

  claim if succeeds {
    every i, symbol in result {
      symbol.number == first + i and symbol.end() <= @header.count(:flash)
    }
  }

  claim every file: List<u8> {
    if succeeds and @holds(file) {
      every symbol in result { @header.lists(file, symbol) }
    }
  }

  records = @records(:symbols, first, @batch_size)
  prove every file: List<u8> {
    every i in 0..records.size / 20 {
      if @holds(file) {
        @header.is_valid_record(file, :symbols, first + i) == image.is_valid_symbol(
          records[20 * i..20 * i + 20],
          @header.count(:names),
          @header.count(:modules),
          @header.count(:flash),
        )
      }
    }
  }

  @header.read_symbols(records, first)
}

pub fn Reader.reference_batch_size(self) -> Size { 4 * @batch_size }

// Returns the checked records of `count` references from the one numbered `first`, or of as many as
// there are.
pub fn Reader.references(self, first: Size, count: Size) -> List<u8> {
  claim every file: List<u8> {
    if @holds(file) and not (fails io.Error(_)) {
      succeeds == @header.are_valid(file, :references, first, count)
    }
  }

  claim if succeeds {
    every i in 0..result.size / 8 { result.load_le32(8 * i + 4) < @header.count(:symbols) }
  }

  claim every file: List<u8> {
    if succeeds and @holds(file) {
      result
        == @header.bytes_of(:references, file)[
          8 * first..min(8 * (first + count), @header.extent(:references).size())
        ]
    }
  }

  records = @records(:references, first, count)
  prove every file: List<u8> {
    every i in 0..records.size / 8 {
      if @holds(file) {
        @header.is_valid_record(file, :references, first + i)
          == (records.load_le32(8 * i) < @header.count(:flash)
            and records.load_le32(8 * i + 4) < @header.count(:symbols))
      }
    }
  }

  @header.check_references(records, first)
  records
}

// Checks the references and the entry points, for a command that doesn't follow them.
pub fn Reader.check_references(self) {
  claim every file: List<u8> {
    if succeeds and @holds(file) { @header.has_valid_links(file) }
  }

  @check_batches()
  _ = @entry_points()
}

fn Reader.check_batches(self) {
  claim every file: List<u8> {
    if succeeds and @holds(file) { @header.has_valid(file, :references) }
  }

  size = @reference_batch_size()
  starts = @batch_starts(:references, size)
  checked = cores.fold(
    starts,
    :in_order,
    List<Size>(),
    first => @check_batch(first, size),
    (edit so_far, take first) => so_far.push(first),
  )
  prove every file: List<u8> {
    if @holds(file) {
      every first in checked { @header.are_valid(file, :references, first, size) }
    }
  }

  prove every file: List<u8> {
    every number in 0..@header.count(:references) {
      if @holds(file) { @header.is_valid_record(file, :references, number) }
    }
  } by {
    if starts.first_where(first => first <= number < first + size) is some(first) {
      prove checked.has(first) and @header.are_valid(file, :references, first, size)
    }
  }
}

// Returns `first`, so that the proof can tell which batches have been checked.
fn Reader.check_batch(self, first: Size, count: Size) -> Size {
  claim if succeeds { result == first }
  claim every file: List<u8> {
    if succeeds and @holds(file) { @header.are_valid(file, :references, result, count) }
  }

  _ = @references(first, count)
  first
}

// Returns the number of the first record in each batch.
pub fn Reader.batch_starts(self, part: Part, size: Size) -> List<Size> {
  require size > 0
  claim every number in 0..@header.count(part) {
    any first in result { first <= number < first + size }
  }

  claim every later, first in result {
    every earlier in 0..later { result[earlier] + size <= first }
  }

  starts: List<Size> = List.filled_by(@header.count(part).ceil_div(size), i => i * size)
  prove every number in 0..@header.count(part) {
    starts[number / size] <= number < starts[number / size] + size
  }

  starts
}

// Reads `count` records from the one numbered `first`, or as many as there are.
fn Reader.records(self, part: Part, first: Size, count: Size) -> List<u8> {
  claim if succeeds {
    result.size
      == min(count * part.record_size, @header.extent(part).size() - first * part.record_size)
  }

  claim every file: List<u8> {
    if succeeds and @holds(file) {
      result
        == @header.bytes_of(part, file)[
          first * part.record_size
            ..min((first + count) * part.record_size, @header.extent(part).size())
        ]
    }
  }

  extent = @header.extent(part)
  start = extent.start + first * part.record_size
  @source.bytes(start, min(start + count * part.record_size, extent.end))
}
