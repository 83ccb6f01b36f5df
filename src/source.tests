import file_details
import system { FakeDisk }

with Fs, Disk, FileInfo, FileControl = FakeDisk.new()

const large = max_whole_size + 300_000

test "a file reads the same whether it's small or large" {
  size = each(10, large)
  bytes = List.filled_by(size, i => u8(i % 251))
  io.save("fw.wren", bytes)
  (piece, excerpt) = read("fw.wren", from => (from.bytes(3, 9), from.whole(2, from.size())))
  expect piece == bytes[3..9]
  expect excerpt.bytes(1, size - 3) == bytes[3..]
}

test "a file that's rewritten while it's read is read again" {
  new_size = each(5, large + 1)
  io.save("fw.wren", List.filled(large, u8(1)))
  var is_rewritten = false
  ends = read("fw.wren", from => {
    first = from.bytes(0, 1)
    if not is_rewritten {
      file = io.open_to_write("fw.wren")
      file.resize(0)
      file.add(List.filled(new_size, u8(2)))
      is_rewritten = true
    }

    first + from.bytes(from.size() - 1, from.size())
  })

  expect ends == [2, 2]
}

// Makes a change that leaves the file's time as it was, as a write through a mapping does, or one
// that was already under way.
fn keeping_time(change: fn() fails io.Error) {
  modified = io.open("fw.wren").stat().modified
  change()
  file_details.set_times("fw.wren", modified, modified)
}

test "so is one whose size and time don't show it" {
  io.save("fw.wren", List.filled(large, u8(1)))
  var is_rewritten = false
  ends = read("fw.wren", from => {
    first = from.bytes(0, 1)
    if not is_rewritten {
      keeping_time(() => io.open_to_write("fw.wren").write_at(0, List.filled(large, u8(2))))
      is_rewritten = true
    }

    first + from.bytes(large - 1, large)
  })

  expect ends == [2, 2]
}

test "an excerpt has the pieces that it was read for" (pieces: List<(u16, u16)>) {
  bytes = List.filled_by(80_000, i => u8(i % 251))
  wanted = pieces.map(((start, size)) => (Size(start), Size(size % 3000)))
  excerpt = Source.memory(bytes).excerpt(7, bytes.size, wanted)
  for (start, size) in wanted {
    expect excerpt.bytes(start, size) == bytes[7 + start..7 + start + size]
  }
}
