// Finds the symbols that some names and modules pick.
//
// A name in the image may be long, and any number of records may share its bytes. So none is
// hashed, copied or joined to its module's. Each is searched for where it is, in a sorted list of
// those that were given.

import parallel
import ./image { Name, Symbol }

// Names of symbols and of modules. Like those in an image, they needn't be UTF-8. A module that
// ends with a slash is a folder, and stands for all whose names begin with it.
pub data Request { names: List<List<u8>> = [], modules: List<List<u8>> = [] }

// The parts of a request that match nothing in the image, in order and once each.
pub data Unmatched { request: Request }

// Returns whether each of `symbols` is picked. `text` has the image's names.
pub fn pick(request: Request, symbols: [Symbol], modules: [Name], text: [u8]) -> List<Bool>
    fails Unmatched {
  claim if succeeds { result.size == symbols.size }

  names = in_order(request.names)
  everywhere = Scope { first: 0, end: names.size, skipped: 0 }
  scopes = parallel.map(modules, module => Scope.of_module(names, module.bytes_in(text)))
  of_symbols = parallel.map(symbols, symbol => {
    name = symbol.name().bytes_in(text)
    (everywhere.find(names, name), scopes[symbol.module].find(names, name))
  })

  (is_module_picked, unmatched_modules) = pick_modules(in_order(request.modules), modules, text)
  unmatched = Request {
    names: without(names, of_symbols.flat_map(found => [found.0, found.1])),
    modules: unmatched_modules,
  }

  if unmatched != Request {} { fail Unmatched { request: unmatched } }
  List.filled_by(symbols.size, i => {
    of_symbols[i] != (none, none) or is_module_picked[symbols[i].module]
  })
}

// Returns whether each module is picked, and those of `given` that pick none.
//
// Each of `given` picks a range of names, in sorted order. The bounds of those ranges divide all
// names into slots, so a module takes one search, however many of the folders it's in.
fn pick_modules(given: [List<u8>], modules: [Name], text: [u8]) -> (List<Bool>, List<List<u8>>) {
  bounds = in_order(given.flat_map(name => [name, end_of_range(name)]))
  slots = parallel.map(modules, module => slot_of(bounds, module.bytes_in(text)))
  var has_module = List.filled(bounds.size + 1, false)
  for slot in slots { has_module[slot] = true }

  var is_picked = List.filled(bounds.size + 1, false), unmatched = List<List<u8>>()
  for name in given {
    (first, end) = (slot_of(bounds, name), slot_of(bounds, end_of_range(name)))
    is_picked[first..end].fill(true)
    if not has_module[first..end].has(true) { unmatched.push(name) }
  }

  (slots.map(slot => is_picked[slot]), unmatched)
}

// Returns the first name after all that a module or a folder picks. "0" is the byte after a slash.
fn end_of_range(given: [u8]) -> List<u8> {
  if given.strip_suffix("/") is some(stem) { concat([stem, "0"]) } else { concat([given, "\0"]) }
}

fn slot_of(bounds: [List<u8>], name: [u8]) -> Int {
  bounds.partition_point(bound => not is_before(name, bound))
}

fn in_order(names: [List<u8>]) -> List<List<u8>> {
  var sorted = names.sorted()
  sorted.dedup()
  sorted
}

// Returns the names whose indexes weren't found.
fn without(names: [List<u8>], found: [u32?]) -> List<List<u8>> {
  var is_found = List.filled(names.size, false)
  for index in found.filter_map(index => index) { is_found[index] = true }
  List.filled_by(names.size, i => i).filter(i => not is_found[i]).map(i => names[i])
}

// A range of some sorted names, which all begin with the same `skipped` bytes.
data Scope { first: Size, end: Size, skipped: Size }

// Returns the scope of the names that begin with a module's name and a colon. A semicolon is the
// byte after that.
fn Scope.of_module(names: [List<u8>], module: [u8]) -> Scope {
  first = names.partition_point(name => is_before(name, module, ":"))
  count = names[first..].partition_point(name => is_before(name, module, ";"))
  Scope { first, end: first + count, skipped: module.size + 1 }
}

// Returns the index of the name that goes on with just `rest`.
fn Scope.find(self, names: [List<u8>], rest: [u8]) -> u32? {
  index = @first + names[@first..@end].partition_point(name => is_before(name[@skipped..], rest))
  if index < @end and names[index][@skipped..] == rest { u32(index) } else { none }
}

// Whether `name < start + ending`. This is several times as fast as that, on long names.
fn is_before(name: [u8], start: [u8], ending: [u8] = []) -> Bool {
  same = name.common_prefix(start).size
  if same == start.size { return name[same..] < ending }
  same == name.size or name[same] < start[same]
}
