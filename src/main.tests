// What the commands have in common. Each one's own tests are in commands/.

import server/scenarios { CommandResult, run_command }
import ./commands/machine { with_tool }
import ./layout { Layout }
import ./profile { Profile }
import ./tangles

test "a bad image exits with 1, and a file that can't be read with 2" with scenarios {
  with_tool(() => {
    expect run_command("map notes.txt")
      == CommandResult { exit_code: 1, stderr: "wherebytes: bad image: it isn't a Wren image\n" }
    expect run_command("map x")
      == CommandResult { exit_code: 2, stderr: "wherebytes: \"x\": no such file or folder\n" }
  })
}

test "an image with a damaged byte is refused or profiled" (seed: Int, position: u16, byte: u8) {
  var file = tangles.tangle(seed)
  file[Int(position) % file.size] = byte
  reader = tangles.open(file) catch image.Damaged(_) { return }
  profile = (Profile.read(reader, reader.modules(), Layout.read(reader))) catch image.Damaged(_) {
    return
  }

  Listing.read(reader).write(_ => {})
  Report.read(reader, 3, :retained).write(_ => {})
  Drawing.read(reader, 3, 9).write(_ => {})
  items = List.filled_by(profile.untangled.items.size, number => profile.item(number))
  expect profile.retention.retained[profile.root()] + items.sum(row => Int(row.unreachable()))
    == items.sum(row => Int(row.size))
}
