// Finds the symbols that some names and modules pick.
//
// A name in the image may be long, and any number of records may share its bytes. So none is
// hashed, copied or joined to its module's. Each is searched for where it is, in a sorted list of
// those that were given.

import parallel
import ./image { Name, Symbol }

// Names of symbols and of modules. Like those in an image, they needn't be UTF-8.
pub data Request { names: List<List<u8>> = [], modules: List<List<u8>> = [] }

// The parts of a request that match nothing in the image, in order and once each.
pub data Unmatched { request: Request }

// Returns whether each of `symbols` is picked. `text` has the image's names.
pub fn pick(request: Request, symbols: [Symbol], modules: [Name], text: [u8]) -> List<Bool>
    fails Unmatched {
  claim if succeeds { result.size == symbols.size }

  (names, module_names) = (in_order(request.names), in_order(request.modules))
  everywhere = Scope { first: 0, end: names.size, skipped: 0 }
  of_modules = parallel.map(modules, module => {
    name = bytes_of(module, text)
    (
      Scope { first: 0, end: module_names.size, skipped: 0 }.find(module_names, name),
      Scope.of_module(names, name),
    )
  })

  of_symbols = parallel.map(symbols, symbol => {
    name = bytes_of(symbol.name(), text)
    (everywhere.find(names, name), of_modules[symbol.module].1.find(names, name))
  })

  unmatched = Request {
    names: without(names, of_symbols.flat_map(found => [found.0, found.1])),
    modules: without(module_names, of_modules.map(found => found.0)),
  }

  if unmatched != Request {} { fail Unmatched { request: unmatched } }
  List.filled_by(symbols.size, i => {
    of_symbols[i] != (none, none) or of_modules[symbols[i].module].0 is not none
  })
}

fn bytes_of(name: Name, text: [u8]) -> [u8] { text[name.start..Int(name.start) + name.size] }

fn in_order(names: [List<u8>]) -> List<List<u8>> {
  var sorted = names.sorted()
  sorted.dedup()
  sorted
}

// Returns the names whose indexes weren't found.
fn without(names: [List<u8>], found: [u32?]) -> List<List<u8>> {
  var is_found = List.filled(names.size, false)
  for index in found.filter_map(index => index) { is_found[index] = true }
  List.filled_by(names.size, i => i).filter(i => not is_found[i]).map(i => names[i])
}

// A range of some sorted names, which all begin with the same `skipped` bytes.
data Scope { first: Size, end: Size, skipped: Size }

// Returns the scope of the names that begin with a module's name and a colon. A semicolon is the
// byte after that.
fn Scope.of_module(names: [List<u8>], module: [u8]) -> Scope {
  first = names.partition_point(name => is_before(name, module, ":"))
  count = names[first..].partition_point(name => is_before(name, module, ";"))
  Scope { first, end: first + count, skipped: module.size + 1 }
}

// Returns the index of the name that goes on with just `rest`.
fn Scope.find(self, names: [List<u8>], rest: [u8]) -> u32? {
  index = @first + names[@first..@end].partition_point(name => is_before(name[@skipped..], rest))
  if index < @end and names[index][@skipped..] == rest { u32(index) } else { none }
}

// Whether `name < start + ending`. This is several times as fast as that, on long names.
fn is_before(name: [u8], start: [u8], ending: [u8] = []) -> Bool {
  same = name.common_prefix(start).size
  if same == start.size { return name[same..] < ending }
  same == name.size or name[same] < start[same]
}
