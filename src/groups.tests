import ./model
import ./plain/image as plain_image
import ./tangles

// Returns the name and the module count of each folder, or 0 for a module that isn't in one.
fn grouped(names: [Str], depth: Int) -> List<(Text, Int)> {
  var text = "", modules = List<Name>()
  for name in names {
    modules.push(Name { start: u32(text.size), size: u16(name.size) })
    text.add(name)
  }

  Groups.by_folder(modules, text, depth).all.map(group => {
    (group.name.bytes_in(text).utf8_lossy(), if group.is_folder { group.module_count } else { 0 })
  })
}

test grouped {
  ["lib/usb/core.c"], 1             => [("lib/", 1)]
  ["lib/usb/core.c"], 2             => [("lib/usb/", 1)]
  ["lib/usb/core.c", "/"], 3        => [("lib/usb/core.c", 0), ("/", 0)]
  ["./net/a", "net/a", "/net/a"], 1 => [("./", 1), ("net/", 1), ("/", 1)]
  ["b/x", "a", "a", "b/x", "b/"], 1 => [("b/", 3), ("a", 0), ("a", 0)]
  ["a/", "a//", "a//b", "a/b/"], 2  => [("a/", 0), ("a//", 2), ("a/b/", 1)]
  ["", "a\\b", "/"], 1              => [("", 0), ("a\\b", 0), ("/", 1)]
  ["/", "a/b"], Int.max_value()     => [("/", 0), ("a/b", 0)]
  [], 1                             => []
}

type Depth = Int where 1 <= it <= 4

test "modules are grouped as the model says" (seed: Int, depth: Depth) {
  file = tangles.in_folders(tangles.program(seed, 1), seed)
  (reader, names) = (tangles.open(file), plain_image.decode(file).modules)
  text = reader.name_bytes()
  groups = Groups.by_folder(reader.modules(), text, depth)
  expected = model.groups(names, depth)
  expect groups.all.size == expected.size
  for number, members in expected {
    (group, folder) = (groups.all[number], model.folder_of(names[members[0]], depth))
    expect group.name.bytes_in(text) == (folder else names[members[0]])
    expect group.is_folder == (folder is not none) and group.module_count == members.size
    for module in members { expect groups.numbers[module] == number }
  }
}
