import random
import ./linker { Definition, Linker }
import ./model
import ./plain/image as plain_image
import ./reader { Reader }

// Returns an image whose symbols each have a module's number and a name.
fn image_of(modules: [Text], symbols: [(u32, Text)]) -> List<u8> {
  var linker = Linker.new()
  for name in modules { _ = linker.add_module(name) }
  for (module, name) in symbols { _ = linker.place(Definition { name, module }, 1) }
  linker.finish()
}

fn request_of(names: [Text], modules: [Text]) -> Request {
  Request {
    names: names.map(name => copy name.bytes),
    modules: modules.map(name => copy name.bytes),
  }
}

fn numbers_picked(file: [u8], request: Request) -> List<Int> {
  reader = Reader.open(:memory(file))
  is_picked = pick(request, reader.symbols(0), reader.modules(), reader.name_bytes())
  List.filled_by(is_picked.size, number => number).filter(number => is_picked[number])
}

fn picked_by(names: [Text], modules: [Text]) -> List<Int> {
  file = image_of(
    ["adc.c", "usb.c", "adc.c", "empty.c", "c:x"],
    [(0, "init"), (1, "init"), (2, "read"), (1, "adc.c:init"), (4, "a::b"), (1, "")],
  )
  numbers_picked(file, request_of(names, modules))
}

test picked_by {
  ["init"], []                       => [0, 1]
  ["usb.c:init"], []                 => [1]
  ["adc.c:init"], []                 => [0, 3]  // One symbol's own name is just that.
  ["c:x:a::b"], []                   => [4]
  [""], []                           => [5]
  [], ["adc.c"]                      => [0, 2]  // Two modules have that name.
  [], ["empty.c"]                    => []
  ["read", "read"], ["c:x", "adc.c"] => [0, 2, 4]
}

test "each name and module that matches nothing is given once" {
  expect picked_by(
    ["usb.c:read", "init", "ini", "usb.c", "ini"],
    ["init", "usb.c"],
  ) fails Unmatched { request: request_of(["ini", "usb.c", "usb.c:read"], ["init"]) }
}

fn picked_in_folders(names: [Text], modules: [Text]) -> List<Int> {
  file = image_of(
    ["lib/crc.c", "lib/usb/core.c", "libc.c", "old/lib/crc.c", "lib/", "/boot.c", "docs/empty.c"],
    [(0, "f"), (1, "f"), (2, "f"), (3, "f"), (4, "f"), (5, "f")],
  )
  numbers_picked(file, request_of(names, modules))
}

test picked_in_folders {
  [], ["lib/"]                          => [0, 1, 4]
  [], ["lib/usb/"]                      => [1]
  [], ["lib/usb/", "lib/", "lib/crc.c"] => [0, 1, 4]
  [], ["/"]                             => [5]
  [], ["docs/"]                         => []
  ["lib/:f"], []                        => [4]  // A NAME has a module's whole name.
}

test "a folder has to begin a module's name, even inside another folder that does" {
  expect picked_in_folders(["lib/"], ["lib/", "lib", "usb/", "lib//", "./lib/"]) fails Unmatched {
    request: request_of(["lib/"], ["./lib/", "lib", "lib//", "usb/"]),
  }
}

// Names are short, and made of a separator and the characters on each side of it, so that they
// often match or nearly do.
const around_colon = "9:;"
const around_slash = "\0.//0"

fn any_names(
  edit rng: random.Rng,
  count: Int,
  max_size: Int,
  letters: Str = around_colon,
) -> List<Text> {
  List.filled_by(count, _ => {
    List
      .filled_by(rng.below(max_size + 1), _ => "{Char(letters[rng.below(letters.size)])}")
      .join("")
  })
}

test "it picks what the model does, or says what matches nothing" (seed: Int) {
  var rng = random.new(seed)
  modules = any_names(edit rng, 6, 2)
  file = image_of(modules, any_names(edit rng, 12, 2).map(name => (u32(rng.below(6)), name)))
  expect_model(file, request_of(any_names(edit rng, 30, 4), any_names(edit rng, 2, 2)))
}

test "so it does with folders" (seed: Int) {
  var rng = random.new(seed)
  modules = any_names(edit rng, 12, 4, around_slash)
  file = image_of(modules, List.filled_by(12, module => (u32(module), "f")))
  expect_model(file, request_of([], any_names(edit rng, 8, 3, around_slash)))
}

fn expect_model(file: [u8], request: Request) {
  decoded = plain_image.decode(file)
  matched = Request {
    names: request.names.filter(name => not model.picked(decoded, [name], []).is_empty()),
    modules: request.modules.filter(
      given => decoded.modules.any(name => model.picks_module(given, name))
    ),
  }

  expect numbers_picked(file, matched)
    == model.picked(decoded, matched.names, matched.modules).keys()
  if matched == request { return }
  unmatched = Request {
    names: Set.of(request.names).difference(Set.of(matched.names)).keys().sorted(),
    modules: Set.of(request.modules).difference(Set.of(matched.modules)).keys().sorted(),
  }

  expect numbers_picked(file, request) fails Unmatched { request: unmatched }
}
