// What `cut` prints, worked out from the model a byte at a time. It calls none of the program.

import ./model { Remains }
import ./plain/image { Image, Reference, Symbol }
import ./plain/wording { SizeColumn }

pub fn output(remains: Remains, top: Int) -> Text {
  today = remains.today
  (reachable, needed) = (model.bytes_in_use(today, none), remains.needed())
  freed = reachable.difference(needed)
  addresses = List.filled_by(today.flash.size, address => address)
  gaps = addresses.filter(address => model.owner_at(today.symbols, address) is none)
  padding = gaps.count(address => model.is_padding(today, address))
  unreachable = addresses.filter(address => not (gaps.has(address) or reachable.has(address)))
  dead = unreachable.filter(address => model.owner_at(remains.symbols, address) is none)

  sizes = SizeColumn.new(today.file_size)
  plus = if dead.is_empty() { "" } else { ", plus {dead.size.with_commas()} unreachable already" }
  var text = "Cutting {remains.picked.size.with_noun("symbol")} "
  text.add("frees {freed.size.with_noun("byte")}{plus}.\n")
  text.add("{sizes.heading("size")}  of flash\n")
  for (title, size) in [
    ("freed", freed.size),
    ("still needed", needed.size),
    ("unreachable already", unreachable.size),
    ("padding", padding),
    ("unexplained", gaps.size - padding),
  ] {
    text.add("{sizes.cell(size)}    {wording.share(size, today.flash.size)}  {title}\n")
  }

  kept = needed.keys().filter(address => {
    owner = model.owner_at(today.symbols, address) else panic("a needed byte has an owner")
    remains.picked.any(number => are_alike(today.symbols[number], today.symbols[owner]))
  })

  text.add(list("Freed", "byte", by_owner(today, freed.keys()), top, sizes))
  text.add(list("Cut, and unreachable already", "byte", by_owner(today, dead), top, sizes))
  text.add(list("Cut, but still needed", "byte", by_owner(today, kept), top, sizes))
  text.add(kept_by(remains, kept, top, sizes))
  text.add(list("To remove", "reference", removals(remains), top, sizes))
  text
}

fn kept_by(remains: Remains, kept: [Int], top: Int, sizes: SizeColumn) -> Text {
  live = remains.live_items()
  var rows = List<(Text, Int)>()
  for number, symbol in remains.symbols {
    count = kept.count(address => symbol.address <= address < symbol.address + symbol.size)
    if count > 0 and model.item_of(remains.symbols, number) is some(item) and live.has(item) {
      rows.push((caption(remains.today, symbol, [symbol]), count))
    }
  }

  if rows.is_empty() { return "" }
  var text = "\nKept by: {rows.size.with_noun("symbol")}.\n"
  for (name, size) in rows.sorted_by(row => -row.1).first_items(top) {
    text.add("{sizes.cell(size)}  {name}\n")
  }

  if rows.size > top {
    text.add("{sizes.blank()}  {wording.more(rows.size - top)}\n")
  }

  text
}

// Returns the caption of each maker and symbol, and how many of their references have to go.
fn removals(remains: Remains) -> List<(Text, Int)> {
  (today, live) = (remains.today, remains.live_items())

  // Each has its maker's place, the symbol that it names, and its maker's caption.
  var made = List<((Int, Int), Int, Text)>()
  for entry in today.entry_points { made.push(((-1, 0), entry, "entry point")) }
  for Reference { site, target } in today.references {
    if model.owner_at(today.symbols, site) is none {
      made.push(((site, 0), target, "address {site.hex(8)}"))
    }

    maker = model.owner_at(remains.symbols, site) else continue
    (place, name) =
      (place_of(today.symbols[maker]), caption(today, today.symbols[maker], remains.symbols))
    if live.has(maker) { made.push((place, target, name)) }
    if remains.is_dead_today(maker) { made.push((place, target, "{name}  (unreachable)")) }
  }

  dropped = made.filter(one => remains.is_dropped(one.1))
  Set.of(dropped).keys().sorted().map(row => {
    to = caption(today, today.symbols[row.1], [today.symbols[row.1]])
    ("{row.2} -> {to}", dropped.count(one => one == row))
  })
}

// Returns the caption of the owner of each address, and how many it owns, in order of the owners.
fn by_owner(today: Image, addresses: [Int]) -> List<(Text, Int)> {
  var counts = Map<Int, Int>()
  for owner in addresses.filter_map(address => model.owner_at(today.symbols, address)) {
    counts.increment(owner)
  }

  counts.keys().sorted_by(item => place_of(today.symbols[item])).map(item => {
    kind = today.symbols[item].kind.name.pad_end(8)
    ("{kind}  {caption(today, today.symbols[item], today.symbols)}", counts.get(item) else 0)
  })
}

// By address, and then longest first.
fn place_of(item: Symbol) -> (Int, Int) { (item.address, -Int(item.size)) }

fn are_alike(a: Symbol, b: Symbol) -> Bool { a.address == b.address and a.size == b.size }

// `symbols` has the symbol itself, and any that count as its aliases.
fn caption(today: Image, symbol: Symbol, symbols: [Symbol]) -> Text {
  count = symbols.count(other => are_alike(other, symbol)) - 1
  aliases = if count == 0 { "" } else { " +{count.with_noun("alias", "aliases")}" }
  "{wording.name(symbol.name)}{aliases}  [{wording.name(today.modules[symbol.module])}]"
}

fn list(title: Str, noun: Str, rows: [(Text, Int)], top: Int, sizes: SizeColumn) -> Text {
  if rows.is_empty() { return "" }
  var text = "\n{title}: {rows.sum(row => row.1).with_noun(noun)}.\n"
  ranked = rows.sorted_by(row => -row.1)
  for (name, size) in ranked.first_items(top) { text.add("{sizes.cell(size)}  {name}\n") }
  if rows.size > top {
    text.add("{sizes.cell(ranked[top..].sum(row => row.1))}  {wording.more(rows.size - top)}\n")
  }

  text
}
