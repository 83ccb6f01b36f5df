import random
import ./linker { Definition, Linker }
import ./model
import ./plain/image as plain_image
import ./reader { Reader }

// Returns an image whose symbols each have a module's number and a name.
fn image_of(modules: [Text], symbols: [(u32, Text)]) -> List<u8> {
  var linker = Linker.new()
  for name in modules { _ = linker.add_module(name) }
  for (module, name) in symbols { _ = linker.place(Definition { name, module }, 1) }
  linker.finish()
}

fn request_of(names: [Text], modules: [Text]) -> Request {
  Request {
    names: names.map(name => copy name.bytes),
    modules: modules.map(name => copy name.bytes),
  }
}

fn numbers_picked(file: [u8], request: Request) -> List<Int> {
  reader = Reader.open(:memory(file))
  is_picked = pick(request, reader.symbols(0), reader.modules(), reader.name_bytes())
  List.filled_by(is_picked.size, number => number).filter(number => is_picked[number])
}

fn picked_by(names: [Text], modules: [Text]) -> List<Int> {
  file = image_of(
    ["adc.c", "usb.c", "adc.c", "empty.c", "c:x"],
    [(0, "init"), (1, "init"), (2, "read"), (1, "adc.c:init"), (4, "a::b"), (1, "")],
  )
  numbers_picked(file, request_of(names, modules))
}

test picked_by {
  ["init"], []                       => [0, 1]
  ["usb.c:init"], []                 => [1]
  ["adc.c:init"], []                 => [0, 3]  // One symbol's own name is just that.
  ["c:x:a::b"], []                   => [4]
  [""], []                           => [5]
  [], ["adc.c"]                      => [0, 2]  // Two modules have that name.
  [], ["empty.c"]                    => []
  ["read", "read"], ["c:x", "adc.c"] => [0, 2, 4]
}

test "each name and module that matches nothing is given once" {
  expect picked_by(
    ["usb.c:read", "init", "ini", "usb.c", "ini"],
    ["init", "usb.c"],
  ) fails Unmatched { request: request_of(["ini", "usb.c", "usb.c:read"], ["init"]) }
}

// These are short, and made of a colon and the characters on each side of it, so that they often
// match or nearly do.
fn any_names(edit rng: random.Rng, count: Int, max_size: Int) -> List<Text> {
  List.filled_by(count, _ => {
    List.filled_by(rng.below(max_size + 1), _ => ["9", ":", ";"][rng.below(3)]).join("")
  })
}

test "it picks what the model does, or says what matches nothing" (seed: Int) {
  var rng = random.new(seed)
  modules = any_names(edit rng, 6, 2)
  file = image_of(modules, any_names(edit rng, 12, 2).map(name => (u32(rng.below(6)), name)))
  decoded = plain_image.decode(file)
  request = request_of(any_names(edit rng, 30, 4), any_names(edit rng, 2, 2))
  matched = Request {
    names: request.names.filter(name => not model.picked(decoded, [name], []).is_empty()),
    modules: request.modules.filter(name => decoded.modules.has(name)),
  }

  expect numbers_picked(file, matched)
    == model.picked(decoded, matched.names, matched.modules).keys()
  if matched == request { return }
  unmatched = Request {
    names: Set.of(request.names).difference(Set.of(matched.names)).keys().sorted(),
    modules: Set.of(request.modules).difference(Set.of(matched.modules)).keys().sorted(),
  }

  expect numbers_picked(file, request) fails Unmatched { request: unmatched }
}
