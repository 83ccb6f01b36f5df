// Where an image's bytes come from. A file is read a piece at a time, by whichever core needs the
// piece, since most of it is only looked at once and much of it never is.

import cores
import io
import xxh

pub type Source = file(read io.File, size: Size) | memory([u8])

const max_small_size = 1 << 20
const max_attempts = 10

// Returns what `load` makes of a file. It has to do all of its reading before it returns. If the
// file changes meanwhile it's called again, so its result or its failure is of bytes that the file
// had all at once. Only one file can be read at a time.
pub fn read<R: Owned, E>(path: Path, load: fn(Source) -> R fails E | io.Error) -> R
    fails E | io.Error {
  // A pipe can only be read once, and has no size to go by.
  if not (io.stat(path) is some(stat) and stat.kind is :file and stat.size > 0) {
    bytes = io.read(path)
    prepare_cores(bytes.size)
    return load(:memory(bytes))
  }

  file = io.open(path)
  prepare_cores(file.size())
  for _ in 0..max_attempts {
    before = file.stat()
    loaded = load(:file(file, before.size)) catch e {
      if is_unchanged(file, before) { fail e }
      continue
    }

    if is_unchanged(file, before) { return loaded }
  }

  fail file.error(:changed)
}

fn prepare_cores(file_size: Int) {
  // For a small file, threads would take longer to start.
  if file_size <= max_small_size { cores.at_most(1) } else { cores.use_huge_pages() }
}

// The pieces of the file that have been read since it was last checked.
locked port Pieces = PieceList { add, take_all }

default Pieces = PieceList {}

data Piece { start: Size, size: Size, hash: u64 }
type PieceList { pieces: List<Piece> = [] }

fn PieceList.add(edit self, piece: Piece) { @pieces.push(piece) }
fn PieceList.take_all(edit self) -> List<Piece> { @pieces.take() }

// A file's size and time miss a write that was already under way, one through a mapping, and one
// that puts the time back. So this reads each piece again too.
fn is_unchanged(file: io.File, before: io.Stat) -> Bool {
  are_same = cores.map(Pieces.take_all(), piece => {
    file.read_exact(piece.start, piece.size) is some(bytes) and xxh.xxh64(bytes) == piece.hash
  })

  are_same.all(is_same => is_same) and file.stat() == before
}

pub fn Source.size(self) -> Size {
  match self {
    :file(_, size) => size
    :memory(bytes) => bytes.size
  }
}

// Whether these are the image's bytes. For a file, that's so if every read of it agrees with them.
pub spec fn Source.holds(self, contents: [u8]) -> Bool {
  match self {
    :file(file, size) => size == contents.size and io.holds(file.name, contents)
    :memory(bytes) => bytes == contents
  }
}

pub fn Source.bytes(self, start: Size, end: Size) -> List<u8> fails io.Error {
  require start <= end <= @size()
  claim if succeeds { result.size == end - start }
  claim if self is :memory(_) { succeeds }
  claim every contents: List<u8> {
    if succeeds and @holds(contents) { result == contents[start..end] }
  }

  match self {
    :file(file, _) => {
      bytes = file.read_exact(start, end - start) else fail file.error(:changed)
      Pieces.add(Piece { start, size: bytes.size, hash: xxh.xxh64(bytes) })
      bytes
    }
    :memory(bytes) => copy bytes[start..end]
  }
}

// Some or all of a range of a file, kept in pages. Positions count from the start of the range.
pub type Excerpt { page_bits: Int where 0 <= it <= 20, pages: List<List<u8>> }

// Reads all of a range.
pub fn Source.whole(self, start: Size, end: Size) -> Excerpt {
  page_bits = 18
  page_starts =
    List.filled_by((end - start).ceil_div(1 << page_bits), i => start + (i << page_bits))
  Excerpt {
    page_bits,
    pages: cores.map(page_starts, at => @bytes(at, min(at + (1 << page_bits), end))),
  }
}

// Reads the pages of a range that hold some pieces of it, each of which is a start and a size.
pub fn Source.excerpt(self, start: Size, end: Size, pieces: [(Size, Size)]) -> Excerpt {
  page_bits = 10
  page_count = (end - start).ceil_div(1 << page_bits)
  if pieces.size > page_count / 4 { return @whole(start, end) }

  var pages = List.filled(page_count, List<u8>())
  for (first, size) in pieces {
    for page in first >> page_bits..(first + size).ceil_div(1 << page_bits) {
      at = start + (page << page_bits)
      if pages[page].is_empty() { pages[page] = @bytes(at, min(at + (1 << page_bits), end)) }
    }
  }

  Excerpt { page_bits, pages }
}

pub fn Excerpt.bytes(self, start: Size, size: Size) -> List<u8> {
  var bytes = List<u8>()
  while bytes.size < size {
    rest = @rest_of_page(start + bytes.size)
    if rest.is_empty() { panic("an excerpt has what it was read for") }
    bytes.extend(rest.first_items(size - bytes.size))
  }

  bytes
}

pub inline fn Excerpt.rest_of_page(self, start: Size) -> [u8] {
  @pages[start >> @page_bits][start & ((1 << @page_bits) - 1)..]
}

// Starts fetching the 64 bytes from a position into the cache.
pub inline fn Excerpt.prefetch(self, start: Size) {
  page = @pages.get(start >> @page_bits) else return
  page.prefetch(start & ((1 << @page_bits) - 1))
  page.prefetch((start & ((1 << @page_bits) - 1)) + 63)
}
