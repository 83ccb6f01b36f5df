import ./model
import ./plain/image as plain_image
import ./sample
import ./tangles

// Returns the size, the retained bytes and the unreachable bytes of an item of the thermostat.
fn thermostat_item(name: Str) -> (Int, Int, Int) {
  file = sample.thermostat()
  profile = Profile.new(tangles.open(file))
  symbols = plain_image.decode(file).symbols
  row = profile.items().first_where(
    row => symbols[profile.attribution.symbol_of(row.number).number].name == name.bytes
  ) else panic("no such item")
  (row.size, row.retained, row.unreachable)
}

test thermostat_item {
  "format_float"  => (2406, 2406 + 696 + 610 + 874, 0)  // Others use divide too.
  "printf"        => (1822 - 184, 1822 + 4586, 0)
  "status_format" => (15, 15, 0)  // The screen needs its last 8 bytes.
  "read_sensor"   => (270, 270 + 1024, 0)
  "test_pattern"  => (512, 0, 512)  // Only dead code uses it.
}

test "items and modules retain what the model says" (seed: Int) {
  file = tangles.tangle(seed)
  profile = Profile.new(tangles.open(file))
  decoded = plain_image.decode(file)
  needs = model.needs(decoded)
  live = model.reached(needs, model.outside)
  owners = List
    .filled_by(decoded.flash.size, address => model.owner_at(decoded.symbols, address))
    .filter_map(owner => owner)

  var lost_by_module = List.filled(decoded.modules.size, Set<Int>())
  for row in profile.items() {
    item = Int(profile.attribution.untangled.items[row.number].symbol)
    lost = model.lost_with(needs, model.outside, item)
    lost_by_module[decoded.symbols[item].module].add_all(lost)
    expect row.size == owners.count(owner => owner == item)
    expect row.retained == owners.count(owner => lost.has(owner))
    expect row.unreachable == if live.has(item) { 0 } else { row.size }
  }

  for row in profile.modules() {
    own = owners.filter(owner => decoded.symbols[owner].module == row.number)
    expect row.size == own.size
    expect row.retained == owners.count(owner => lost_by_module[row.number].has(owner))
    expect row.unreachable == own.count(owner => not live.has(owner))
  }
}

// This leaves the model's piles aside, and asks what a user would.
test "deleting what's unreachable takes no byte from a symbol that's in use" (seed: Int) {
  file = tangles.tangle(seed)
  Profile { attribution: attributed, tree, .. } = Profile.new(tangles.open(file))
  for node in tree.nodes[1..] {
    symbol = attributed.symbol_of(node)
    for address in symbol.address..symbol.address + symbol.size {
      expect attributed.untangled.owner_at(address) is some(owner) and tree.is_reached(owner)
    }
  }
}

test "no item is credited with a byte outside it that a surviving symbol covers" (seed: Int) {
  file = tangles.tangle(seed)
  Profile { attribution: attributed, tree, .. } = Profile.new(tangles.open(file))
  items = attributed.untangled.items
  for position in 1..tree.nodes.size {
    cut = items[tree.nodes[position]]
    credited = tree.nodes[position..tree.ends[position]]
    for survivor in tree.nodes[1..].filter(node => not credited.has(node)) {
      for address in items[survivor].start..items[survivor].end {
        if cut.start <= address < cut.end { continue }
        expect attributed.untangled.owner_at(address) is some(owner) and not credited.has(owner)
      }
    }
  }
}
