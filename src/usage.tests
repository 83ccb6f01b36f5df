import random
import ./model { Remains }
import ./plain/image as plain_image
import ./profile { Profile }
import ./tangles

// A tangle has more overlaps, and a program has more aliases and labels.
fn any_image(seed: Int, is_tangle: Bool) -> List<u8> {
  if is_tangle { tangles.tangle(seed) } else { tangles.program(seed, 12) }
}

// Returns about a quarter of the symbols' numbers.
fn any_symbols(program: Program, seed: Int) -> Set<Int> {
  var rng = random.new(seed)
  Set.of(program.layout.symbols.map(symbol => Int(symbol.number)).filter(_ => rng.chance(0.25)))
}

fn usage_without(program: Program, picked: Set<Int>) -> Usage {
  Usage.new(
    program,
    program.without(program.layout.symbols.map(symbol => picked.has(symbol.number))),
  )
}

test "with nothing cut, what's in use is what the report calls reachable" (
  seed: Int,
  is_tangle: Bool,
) {
  reader = tangles.open(any_image(seed, is_tangle))
  program = Program.read(reader)
  profile = Profile.read(reader, reader.modules(), Layout.read(reader))
  for item, bytes in Usage.new(program, program.layout).bytes {
    expect bytes == profile.item(item).size - profile.item(item).unreachable
  }
}

test "after any cuts, it's what the model says" (seed: Int, is_tangle: Bool, cuts: Int) {
  file = any_image(seed, is_tangle)
  (program, decoded) = (Program.read(tangles.open(file)), plain_image.decode(file))
  picked = any_symbols(program, cuts)
  owners =
    Remains.new(decoded, picked).needed().map(address => model.owner_at(decoded.symbols, address))
  expect usage_without(program, picked).bytes.map(bytes => Int(bytes))
    == program.untangled.items.map(item => owners.count(owner => owner == Int(item.symbol)))
}

test "cutting more never brings a byte back into use" (seed: Int, is_tangle: Bool, cuts: [Int; 2]) {
  program = Program.read(tangles.open(any_image(seed, is_tangle)))
  fewer = any_symbols(program, cuts[0])
  before = usage_without(program, fewer).bytes
  for item, bytes in usage_without(program, fewer.union(any_symbols(program, cuts[1]))).bytes {
    expect bytes <= before[item]
  }
}
