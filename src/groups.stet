// Puts the modules in groups, which are the rows of their ranking. A group is a folder, or a module
// that isn't in one.
//
// A name in the image may be long, and any number of records may share its bytes. So none is
// copied, or searched for its slashes.

import ./duplicates
import ./image { Name }

// `name` is a folder's or a module's. A folder's is the start of its first module's.
pub data Group { name: Name, is_folder: Bool = false, module_count: Size = 1 }

pub type Groups {
  pub readonly all: List<Group>,    // In order of their first modules.
  pub readonly numbers: List<u32>,  // For each module, its group's.
}

pub spec fn Groups.has(self, group: Int, module: Int) -> Bool {
  0 <= module < @numbers.size and @numbers[module] == group
}

pub spec fn Groups.are_apart(self, modules: [Name]) -> Bool {
  @all.size == @numbers.size == modules.size and every module, name in modules {
    @numbers[module] == module and @all[module] == Group { name }
  }
}

// Gives each module a group of its own.
pub fn Groups.apart(modules: [Name]) -> Groups {
  claim result.are_apart(modules)

  Groups {
    all: modules.map(name => Group { name }),
    numbers: List.filled_by(modules.size, module => u32(module)),
  }
}

// A module whose name has `depth` slashes or more is in the folder that ends with the last of those
// `depth`. `text` has the image's names.
pub fn Groups.by_folder(modules: [Name], text: [u8], depth: Int) -> Groups {
  require depth > 0

  slashes = slashes_in(text)
  folders = modules.map(name => folder_of(name, slashes, depth))
  firsts = duplicates.firsts(folders.map(folder => if folder is some(name) {
    name.bytes_in(text)
  } else {
    []
  }))

  var all = List<Group>(), numbers = List<u32>()
  for module, folder in folders {
    if folder is not none and firsts[module] < module {
      number = numbers[firsts[module]]
      all[number].module_count += 1
      numbers.push(number)
    } else {
      numbers.push(u32(all.size))
      all.push(Group { name: folder else modules[module], is_folder: folder is not none })
    }
  }

  Groups { all, numbers }
}

// Returns where each slash is, in order.
fn slashes_in(text: [u8]) -> List<u32> {
  var slashes = List<u32>()
  for at, byte in text {
    if byte == '/' { slashes.push(u32(at)) }
  }

  slashes
}

fn folder_of(name: Name, slashes: [u32], depth: Int) -> Name? {
  require depth > 0

  first = slashes.partition_point(at => at < name.start)
  last = try slashes[first..].get(depth - 1)
  size = Int(last) + 1 - name.start
  if size <= name.size { Name { start: name.start, size: u16(size) } } else { none }
}
