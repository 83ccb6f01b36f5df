// Puts the modules in groups, which are the rows of their ranking. A group is a folder, or a module
// that isn't in one.
//
// A name in the image may be long, and any number of records may share its bytes. So none is
// copied, or searched for its slashes.

import ./duplicates
import ./image { Name }

// `name` is a folder's or a module's. A folder's is the start of its first module's.
pub data Group { name: Name, is_folder: Bool = false, module_count: Size = 1 }

pub type Groups {
  pub readonly all: List<Group>,    // In order of their first modules.
  pub readonly numbers: List<u32>,  // For each module, its group's.
}
  // Each module is in just one group, and each group counts those that are in it.
  claim every number in @numbers { number < @all.size }
  claim every number, group in @all {
    0 < group.module_count == @numbers.count(one => one == number)
  }

pub spec fn Groups.has(self, group: Int, module: Int) -> Bool {
  0 <= module < @numbers.size and @numbers[module] == group
}

pub spec fn Groups.are_apart(self, modules: [Name]) -> Bool {
  @all.size == @numbers.size == modules.size and every module, name in modules {
    @numbers[module] == module and @all[module] == Group { name }
  }
}

spec fn spelling(name: Name, text: [u8]) -> [u8] {
  text.slice(name.start, Int(name.start) + name.size) else []
}

// Whether `folder` is a name up to and including its slash numbered `depth`.
spec fn is_folder_of(name: [u8], folder: [u8], depth: Int) -> Bool {
  name.starts_with(folder) and folder.last() == '/' and folder.count_of('/') == depth
}

// Whether each module with enough slashes is in its folder, each of the others is on its own, and
// no folder has two groups.
pub spec fn Groups.are_folders(self, modules: [Name], text: [u8], depth: Int) -> Bool {
  @numbers.size == modules.size
    and (every module, name in modules { is_group_of(name, @all[@numbers[module]], text, depth) })
    and are_distinct(@all, text)
}

spec fn are_distinct(all: [Group], text: [u8]) -> Bool {
  every j in 0..all.size {
    every i in 0..j {
      not (all[i].is_folder and all[j].is_folder)
        or spelling(all[i].name, text) != spelling(all[j].name, text)
    }
  }
}

spec fn is_group_of(module: Name, group: Group, text: [u8], depth: Int) -> Bool {
  if spelling(module, text).count_of('/') < depth { return group == Group { name: module } }
  group.is_folder and is_folder_of(spelling(module, text), spelling(group.name, text), depth)
}

// Gives each module a group of its own.
pub fn Groups.apart(modules: [Name]) -> Groups {
  claim result.are_apart(modules)

  Groups {
    all: modules.map(name => Group { name }),
    numbers: List.filled_by(modules.size, module => u32(module)),
  }
}

// A module whose name has `depth` slashes or more is in the folder that ends with the last of those
// `depth`. `text` has the image's names.
pub fn Groups.by_folder(modules: [Name], text: [u8], depth: Int) -> Groups {
  require depth > 0, every name in modules { Int(name.start) + name.size <= text.size }
  claim result.are_folders(modules, text, depth)

  slashes = slashes_in(text)
  searched: ProofOnly<[u8]> = proof_only(text)
  folders = modules.map(name => folder_of(name, slashes, depth, searched))
  names = folders.map(folder => if folder is some(name) { name.bytes_in(text) } else { [] })
  firsts = duplicates.firsts(names)
  var all = List<Group>(), numbers = List<u32>()
  for module, folder in folders {
    invariant numbers.size == module and every done, number in numbers {
      number < all.size
        and is_group_of(modules[done], all[number], text, depth)
        and all[number].is_folder == (folders[done] is not none)
        and (not all[number].is_folder or spelling(all[number].name, text) == names[done])
    }

    invariant every group in all {
      any done in 0..module {
        not group.is_folder or spelling(group.name, text) == names[done]
      }
    }

    if folder is not none and firsts[module] < module {
      number = numbers[firsts[module]]
      all[number].module_count += 1
      numbers.push(number)
    } else {
      numbers.push(u32(all.size))
      all.push(Group { name: folder else modules[module], is_folder: folder is not none })
    }
  }

  Groups { all, numbers }
}

// Whether `slashes` has where each slash is, in order.
spec fn are_slashes(slashes: [u32], text: [u8]) -> Bool {
  slashes.size == text.count_of('/') and every k, at in slashes {
    at < text.size and text[at] == '/' and text[..at].count_of('/') == k
  }
}

fn slashes_in(text: [u8]) -> List<u32> {
  claim are_slashes(result, text)

  var slashes = List<u32>()
  for at, byte in text {
    if byte == '/' { slashes.push(u32(at)) }
  }

  slashes
}

fn folder_of(name: Name, slashes: [u32], depth: Int, text: ProofOnly<[u8]>) -> Name? {
  require depth > 0
  proved require are_slashes(slashes, text) and Int(name.start) + name.size <= text.size
  claim (result is none) == (spelling(name, text).count_of('/') < depth)
  claim if result is some(folder) {
    folder.start == name.start
      and folder.size <= name.size
      and is_folder_of(spelling(name, text), spelling(folder, text), depth)
  }

  first = slashes.partition_point(at => at < name.start)
  proof slashes_before(slashes, text, name.start, first)
  proof slashes_between(text, name.start, Int(name.start) + name.size)
  last = try slashes[first..].get(depth - 1)
  size = Int(last) + 1 - name.start
  proof slashes_between(text, last, Int(last) + 1)
  if size <= name.size { Name { start: name.start, size: u16(size) } } else { none }
}

proof fn slashes_between(text: [u8], start: Int, end: Int) {
  require 0 <= start <= end <= text.size
  claim text[start..end].count_of('/') == text[..end].count_of('/') - text[..start].count_of('/')
}

// Only `count` slashes come before a place that's after that many, and not after the next.
proof fn slashes_before(slashes: [u32], text: [u8], place: Int, count: Int) {
  require are_slashes(slashes, text), 0 <= place <= text.size, 0 <= count <= slashes.size
  require count == 0 or slashes[count - 1] < place, count == slashes.size or place <= slashes[count]
  claim text[..place].count_of('/') == count
}
