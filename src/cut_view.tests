import io
import random
import ./cut_model
import ./groups { Groups }
import ./layout { Layout }
import ./model { Remains }
import ./plain/image as plain_image
import ./profile { Profile }
import ./report_view
import ./sharing
import ./tangles { any_image, any_symbols }
import ./tree_view

fn cut_text(file: [u8], request: Request, top: Int) -> Text {
  var text = ""
  Cut.read(tangles.open(file), request, top).write(line => text.add("{line}\n"))
  text
}

fn any_request(decoded: plain_image.Image, seed: Int) -> Request {
  var rng = random.new(seed)
  Request {
    names: decoded.symbols.filter(_ => rng.chance(0.2)).map(symbol => copy symbol.name),
    modules: decoded.modules.filter(_ => rng.chance(0.1)).map(name => copy name),
  }
}

type Top = Int where 1 <= it <= 8

test "it prints what the model does" (seed: Int, is_tangle: Bool, cuts: Int, top: Top) {
  file = tangles.rearranged(any_image(seed, is_tangle), seed)
  decoded = plain_image.decode(file)
  request = any_request(decoded, cuts)
  remains = Remains.new(decoded, model.picked(decoded, request.names, request.modules))
  expect cut_text(file, request, top) == cut_model.output(remains, top)
}

// Returns the numbers in a line, which may have commas.
fn figures(line: Str) -> List<Int> {
  line.replace(",", "").words().filter_map(word => word.to_int())
}

test "the first line counts each byte that the cuts leave with no symbol or put out of use" (
  seed: Int,
  is_tangle: Bool,
  cuts: Int,
) {
  file = any_image(seed, is_tangle)
  decoded = plain_image.decode(file)
  request = any_request(decoded, cuts)
  remains = Remains.new(decoded, model.picked(decoded, request.names, request.modules))
  var gone = model.bytes_in_use(decoded, none).difference(remains.needed())
  for symbol in decoded.symbols {
    for address in symbol.address..symbol.address + symbol.size {
      if model.owner_at(remains.symbols, address) is none { gone.add(address) }
    }
  }

  expect figures(cut_text(file, request, 1).lines()[0])[1..].sum() == gone.size
}

// Returns the first symbol that a line names, in an image from `tangles.numbered`.
fn symbol_in(line: Str) -> Int? {
  line.words().filter_map(word => (try word.strip_prefix("s")).to_int()).first()
}

fn naming(numbers: [Int]) -> Request {
  Request { names: numbers.map(number => copy "s{number}".bytes) }
}

test "cutting an item frees just what the report and the tree say, unless it's marked" (
  seed: Int,
  is_tangle: Bool,
) {
  file = tangles.numbered(any_image(seed, is_tangle))
  (reader, symbols) = (tangles.open(file), plain_image.decode(file).symbols)
  var text = ""
  report_view.Report.read(reader, 100, :retained).write(line => text.add("{line}\n"))
  text = text.cut_text("\n\nModules").0
  tree_view.Drawing.read(reader, 100, 100).write(line => text.add("\n{line}"))
  for line in text.lines().filter(row => not row.contains("]  (overlapped)")) {
    item = symbols[symbol_in(line) else continue]
    aliases = List.filled_by(symbols.size, number => number).filter(number => {
      symbols[number].address == item.address and symbols[number].size == item.size
    })

    expect Cut.read(reader, naming(aliases), 1).summary.freed == figures(line)[1]
  }
}

// Returns the rows of the list that begins with `title`, if there is one.
fn rows_of(text: Str, title: Str) -> List<Text> {
  section = text.split_text("\n\n").first_where(part => part.starts_with(title)) else return []
  section.lines()[1..].map(line => "{line}")
}

test "cutting what they're kept by as well frees all the bytes that were still needed" (
  seed: Int,
  is_tangle: Bool,
  cuts: Int,
) {
  file = tangles.numbered(any_image(seed, is_tangle))
  decoded = plain_image.decode(file)
  picked = any_symbols(decoded.symbols.size, cuts)
  text = cut_text(file, naming(picked), 100)
  items = rows_of(text, "Cut, but still needed").filter_map(row => symbol_in(row))
  kept = Remains.new(decoded, Set.of(picked)).needed().keys().filter(address => {
    model.owner_at(decoded.symbols, address) is some(owner) and items.has(owner)
  })

  keepers = rows_of(text, "Kept by").filter_map(row => symbol_in(row))
  needed = Remains.new(decoded, Set.of(picked + keepers)).needed()
  expect kept.filter(address => needed.has(address)) == []
  expect model.bytes_in_use(decoded, none).has_all(Set.of(kept))
}

// Returns the count, the maker and the target of each row of "To remove".
fn to_remove(file: [u8], picked: [Int]) -> List<(Int, Text, Int?)> {
  rows_of(cut_text(file, naming(picked), 1000), "To remove").map(row => {
    (maker, target) = row.cut_text(" -> ")
    (figures(row)[0], "{maker}", symbol_in(target else panic("a row has a target")))
  })
}

test "a reference to a cut symbol is listed, unless the cuts remove its maker or leave it dead" (
  seed: Int,
  is_tangle: Bool,
  cuts: Int,
) {
  file = tangles.numbered(any_image(seed, is_tangle))
  decoded = plain_image.decode(file)
  picked = any_symbols(decoded.symbols.size, cuts)
  remains = Remains.new(decoded, Set.of(picked))
  (rows, live) = (to_remove(file, picked), remains.live_items())
  for symbol in picked {
    sites = decoded.references.filter(one => one.target == symbol).map(one => one.site)
    excused = sites.count(site => match model.owner_at(remains.symbols, site) {
      none => model.owner_at(decoded.symbols, site) is not none
      some(maker) => not live.has(maker) and not remains.is_dead_today(maker)
    })

    expect rows.filter(row => row.2 == symbol).sum(row => row.0)
      == decoded.entry_points.count(entry => entry == symbol) + sites.size - excused
  }
}

test "each reference that's listed is in the image, where its row says" (
  seed: Int,
  is_tangle: Bool,
  cuts: Int,
) {
  file = tangles.numbered(any_image(seed, is_tangle))
  decoded = plain_image.decode(file)
  for (count, maker, symbol) in to_remove(file, any_symbols(decoded.symbols.size, cuts)) {
    sites = decoded.references.filter(one => Int(one.target) == symbol).map(one => one.site)
    if maker.ends_with("entry point") {
      expect count == decoded.entry_points.count(entry => Int(entry) == symbol)
    } else if symbol_in(maker) is some(number) {
      item = decoded.symbols[number]
      expect count <= sites.count(site => item.address <= site < item.address + item.size)
    } else {
      expect count == sites.count(site => maker.ends_with("address {site.hex(8)}"))
    }
  }
}

test "cutting a module frees at least what the report says it retains" (
  seed: Int,
  is_tangle: Bool,
) {
  file = any_image(seed, is_tangle)
  (reader, names) = (tangles.open(file), plain_image.decode(file).modules)
  layout = Layout.read(reader)
  shared = sharing.shared_items(layout)
  groups = Groups.apart(reader.modules())
  for row in Profile.read(reader, reader.modules(), layout).group_totals(groups, shared) {
    request = Request { modules: [copy names[row.group]] }
    expect Cut.read(reader, request, 1).summary.freed >= row.retained
  }
}

type Depth = Int where 1 <= it <= 2

test "so does cutting a folder" (seed: Int, is_tangle: Bool, depth: Depth) {
  file = tangles.in_folders(any_image(seed, is_tangle), seed)
  reader = tangles.open(file)
  (layout, text) = (Layout.read(reader), reader.name_bytes())
  shared = sharing.shared_items(layout)
  groups = Groups.by_folder(reader.modules(), text, depth)
  for row in Profile.read(reader, reader.modules(), layout).group_totals(groups, shared) {
    request = Request { modules: [copy groups.all[row.group].name.bytes_in(text)] }
    expect Cut.read(reader, request, 1).summary.freed >= row.retained
  }
}

test "cutting a folder prints what naming each of its modules does" (
  seed: Int,
  is_tangle: Bool,
  top: Top,
) {
  file = tangles.in_folders(any_image(seed, is_tangle), seed)
  decoded = plain_image.decode(file)
  for name in Set.of(decoded.modules.map(name => copy name)) {
    for end in 1..=name.size {
      if name[end - 1] != '/' { continue }
      folder = copy name[..end]
      inside = decoded.modules.filter(other => other.starts_with(folder)).map(other => copy other)
      expect cut_text(file, Request { modules: [folder] }, top)
        == cut_text(file, Request { modules: inside }, top)
    }
  }
}

// Returns why an image is refused, or else none.
fn refusal(read: fn() fails image.Damaged | io.Error) -> image.Damaged? {
  read() catch image.Damaged(damage) { return damage }
  none
}

test "a damaged image is refused as the report refuses it, whatever is asked" (
  seed: Int,
  damage: [(u16, u8); 3],
  is_matched: Bool,
) {
  var file = tangles.tangle(seed)
  for (position, byte) in damage { file[Int(position) % file.size] = byte }
  request = Request { names: [copy (if is_matched { "s0" } else { "other" }).bytes] }
  expect refusal(() => {
    _ = cut_text(file, request, 3) catch picking.Unmatched(_) { "" }
  }) == refusal(() => { _ = report_view.Report.read(tangles.open(file), 3, :size) })
}
