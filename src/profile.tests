import ./model
import ./plain/image as plain_image
import ./sample
import ./sharing
import ./tangles

fn profile_of(file: [u8]) -> Profile {
  reader = tangles.open(file)
  Profile.read(reader, reader.modules(), Layout.read(reader))
}

fn modules_of(file: [u8]) -> List<GroupRow> {
  totals_of(file, Groups.apart(tangles.open(file).modules()))
}

fn totals_of(file: [u8], groups: Groups) -> List<GroupRow> {
  profile_of(file).group_totals(groups, sharing.shared_items(Layout.read(tangles.open(file))))
}

fn items_of(profile: Profile) -> List<ItemRow> {
  List.filled_by(profile.untangled.items.size, number => profile.item(number))
}

// Returns the size, the retained bytes and the unreachable bytes of an item of the thermostat.
fn thermostat_item(name: Str) -> (Int, Int, Int) {
  file = sample.thermostat()
  profile = profile_of(file)
  symbols = plain_image.decode(file).symbols
  row = items_of(profile)
      .first_where(row => symbols[profile.untangled.items[row.item].symbol].name == name.bytes)
    else panic("no such item")
  (row.size, row.retained, row.unreachable())
}

test thermostat_item {
  "format_float"  => (2406, 2406 + 696 + 610 + 874, 0)  // Others use divide too.
  "printf"        => (1822 - 184, 1822 + 4586, 0)
  "status_format" => (15, 15, 0)  // The screen needs its last 8 bytes.
  "read_sensor"   => (270, 270 + 1024, 0)
  "test_pattern"  => (512, 0, 512)  // Only dead code uses it.
}

test "items and modules retain what the model says" (seed: Int) {
  file = tangles.tangle(seed)
  profile = profile_of(file)
  decoded = plain_image.decode(file)
  needs = model.needs(decoded)
  live = model.reached(needs, model.outside)
  owners = List
    .filled_by(decoded.flash.size, address => model.owner_at(decoded.symbols, address))
    .filter_map(owner => owner)

  var lost_by_module = List.filled(decoded.modules.size, Set<Int>())
  for row in items_of(profile) {
    item = Int(profile.untangled.items[row.item].symbol)
    lost = model.lost_with(needs, model.outside, item)
    if not model.is_shared(decoded.symbols, item) {
      lost_by_module[decoded.symbols[item].module].add_all(lost)
    }

    expect row.size == owners.count(owner => owner == item)
    expect row.retained == owners.count(owner => lost.has(owner))
    expect row.unreachable() == if live.has(item) { 0 } else { row.size }
  }

  for row in modules_of(file) {
    own = owners.filter(owner => decoded.symbols[owner].module == row.group)
    expect row.size == own.size
    expect row.retained == owners.count(owner => lost_by_module[row.group].has(owner))
    expect row.unreachable == own.count(owner => not live.has(owner))
  }
}

type Depth = Int where 1 <= it <= 2

test "a folder adds up its modules' figures, but counts no byte twice" (
  seed: Int,
  is_tangle: Bool,
  depth: Depth,
) {
  file = tangles.in_folders(tangles.any_image(seed, is_tangle), seed)
  (reader, decoded) = (tangles.open(file), plain_image.decode(file))
  rows = totals_of(file, Groups.by_folder(reader.modules(), reader.name_bytes(), depth))
  (modules, retained) = (modules_of(file), model.retained_by_modules(decoded))
  for number, members in model.groups(decoded.modules, depth) {
    expect rows[number] == GroupRow {
      group: number,
      size: members.sum(module => modules[module].size),
      retained: Set.of(members.flat_map(module => retained[module])).size,
      unreachable: members.sum(module => modules[module].unreachable),
    }
  }
}

// Returns the symbol of each node, and the node that owns each address, going by the model.
fn nodes_and_owners(file: [u8], profile: Profile) -> (List<plain_image.Symbol>, List<u32?>) {
  decoded = plain_image.decode(file)
  items = profile.untangled.items
  owners = List.filled_by(decoded.flash.size, address => {
    symbol = model.owner_at(decoded.symbols, address)
    items.find_where(item => Int(item.symbol) == symbol).map(node => u32(node))
  })

  (items.map(item => decoded.symbols[item.symbol]), owners)
}

// Returns the node at a position, and then those that it dominates.
fn dominated(profile: Profile, position: Int) -> List<u32> {
  tree = profile.tree
  nodes = List.filled_by(profile.retention.retained.size, node => u32(node))
  tree.nodes[position..tree.ends[position]]
    + nodes.filter(node => tree.is_leaf(node) and tree.dominates_hub(position))
}

// This leaves the model's links aside, and asks what a user would.
test "deleting what's unreachable takes no byte from a symbol that's in use" (seed: Int) {
  file = tangles.tangle(seed)
  profile = profile_of(file)
  (symbols, owners) = nodes_and_owners(file, profile)
  for node in dominated(profile, 0)[1..] {
    for address in symbols[node].address..symbols[node].address + symbols[node].size {
      expect owners[address] is some(owner) and profile.tree.is_reached(owner)
    }
  }
}

test "no item is credited with a byte outside it that a surviving symbol covers" (seed: Int) {
  file = tangles.tangle(seed)
  profile = profile_of(file)
  (symbols, owners) = nodes_and_owners(file, profile)
  reached = dominated(profile, 0)[1..].list()
  for item in reached {
    cut = symbols[item]
    credited =
      profile.tree.position_of(item).map(position => dominated(profile, position)) else [item]
    for survivor in reached.filter(node => not credited.has(node)) {
      for address in symbols[survivor].address..symbols[survivor].address + symbols[survivor].size {
        if cut.address <= address < cut.address + cut.size { continue }
        expect owners[address] is some(owner) and not credited.has(owner)
      }
    }
  }
}

test "removing a module frees at least what it retains" (seed: Int, is_tangle: Bool) {
  file = tangles.any_image(seed, is_tangle)
  decoded = plain_image.decode(file)
  in_use = model.bytes_in_use(decoded, none)
  for row in modules_of(file) {
    expect row.retained <= in_use.difference(model.bytes_in_use(decoded, row.group)).size
  }
}
