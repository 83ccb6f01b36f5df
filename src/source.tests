import file_details
import system { FakeDisk }

with Fs, Disk, FileInfo, FileControl = FakeDisk.new()

const large = max_small_size + 300_000

test "a file reads the same whether it's small or large" {
  size = each(10, large)
  bytes = List.filled_by(size, i => u8(i % 251))
  io.save("fw.wren", bytes)
  (piece, excerpt) = read("fw.wren", from => (from.bytes(3, 9), from.whole(2, from.size())))
  expect piece == bytes[3..9]
  expect excerpt.bytes(1, size - 3) == bytes[3..]
}

test "a file that's rewritten while it's read is read again" {
  new_size = each(5, large + 1)
  io.save("fw.wren", List.filled(large, u8(1)))
  var is_rewritten = false
  ends = read("fw.wren", from => {
    first = from.bytes(0, 1)
    if not is_rewritten {
      file = io.open_to_write("fw.wren")
      file.resize(0)
      file.add(List.filled(new_size, u8(2)))
      is_rewritten = true
    }

    first + from.bytes(from.size() - 1, from.size())
  })

  expect ends == [2, 2]
}

// Makes a change that leaves the file's time as it was, as a write through a mapping does, or one
// that was already under way.
fn keeping_time(change: fn() fails io.Error) {
  modified = io.open("fw.wren").stat().modified
  change()
  file_details.set_times("fw.wren", modified, modified)
}

test "so is one whose size and time don't show it" {
  io.save("fw.wren", List.filled(large, u8(1)))
  var is_rewritten = false
  ends = read("fw.wren", from => {
    first = from.bytes(0, 1)
    if not is_rewritten {
      keeping_time(() => io.open_to_write("fw.wren").write_at(0, List.filled(large, u8(2))))
      is_rewritten = true
    }

    first + from.bytes(large - 1, large)
  })

  expect ends == [2, 2]
}

test "a file that keeps changing is given up on" {
  io.save("fw.wren", [0])
  expect read("fw.wren", from => {
    next = from.bytes(0, 1)[0] + 1
    keeping_time(() => io.open_to_write("fw.wren").write_at(0, [next]))
    next
  }) fails io.Error { reason: :changed, .. }
}

// There are few places in the file, so that a read and a write often meet.
type Place = Int where 0 <= it < 4
type Attempt = Int where 0 <= it < 3
type Look = bytes(Place) | excerpt(Place) | whole
type Change = overwrite(first: Place, last: Place) | resize(Place)

// Another program may change the file just before one of the looks at it, during one attempt.
data Step { change: Change?, attempt: Attempt, keeps_time: Bool, look: Look }

// What the looks saw. An image may be refused for that, so it's a failure as well as a result.
data Seen { size: Size, bytes: List<u8> }

fn offset_of(place: Place, size: Size) -> Size { (size - 1) * place / 3 }

fn look_at(from: Source, look: Look) -> List<u8> {
  size = from.size()
  match look {
    :bytes(place) => from.bytes(offset_of(place, size), offset_of(place, size) + 1)
    :excerpt(place) =>
      from.excerpt(0, size, [(offset_of(place, size), 1)]).bytes(offset_of(place, size), 1)
    :whole => {
      all = from.whole(0, size)
      List.filled_by(4, place => all.bytes(offset_of(place, size), 1)[0])
    }
  }
}

// Returns what the looks would see if the file stayed as it is now.
fn seen_now(steps: [Step]) -> Seen {
  file = io.read("fw.wren")
  Seen { size: file.size, bytes: steps.flat_map(step => look_at(:memory(file), step.look)) }
}

fn apply(change: Change, new_byte: u8) {
  file = io.open_to_write("fw.wren")
  match change {
    :overwrite(first, last) => for place in min(first, last)..=max(first, last) {
      file.write_at(offset_of(place, file.size()), [new_byte])
    }
    :resize(place) => file.resize(offset_of(place, file.size()) + 2)
  }
}

test "a result or a refusal is of just one version, however the file changes" (
  steps: [Step; 5],
  is_large: Bool,
  is_refused: Bool,
) {
  io.save("fw.wren", List.filled(if is_large { large } else { 9000 }, u8(0)))
  var versions: List<Seen> = [seen_now(steps)], attempt = -1
  seen = read("fw.wren", from => {
    attempt += 1
    var bytes = List<u8>()
    for step in steps {
      if step.change is some(change) and step.attempt == attempt {
        new_byte = u8(versions.size)
        if step.keeps_time {
          keeping_time(() => apply(change, new_byte))
        } else {
          apply(change, new_byte)
        }

        versions.push(seen_now(steps))
      }

      bytes.extend(look_at(from, step.look))
    }

    if is_refused { fail Seen { size: from.size(), bytes } }
    Seen { size: from.size(), bytes }
  }) catch Seen(refusal) {
    refusal
  }

  expect versions.has(seen)
}

test "an excerpt has the pieces that it was read for" (pieces: List<(u16, u16)>) {
  bytes = List.filled_by(80_000, i => u8(i % 251))
  wanted = pieces.map(((start, size)) => (Size(start), Size(size % 3000)))
  excerpt = Source.memory(bytes).excerpt(7, bytes.size, wanted)
  for (start, size) in wanted {
    expect excerpt.bytes(start, size) == bytes[7 + start..7 + start + size]
  }
}
