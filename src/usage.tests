import ./model { Remains }
import ./plain/image as plain_image
import ./profile { Profile }
import ./tangles { any_image, any_symbols }

fn usage_without(program: Program, picked: [Int]) -> Usage {
  Usage.new(
    program,
    program.without(program.layout.symbols.map(symbol => picked.has(symbol.number))),
  )
}

test "with nothing cut, what's in use is what the report calls reachable" (
  seed: Int,
  is_tangle: Bool,
) {
  reader = tangles.open(any_image(seed, is_tangle))
  program = Program.read(reader)
  profile = Profile.read(reader, reader.modules(), Layout.read(reader))
  for item, bytes in Usage.new(program, program.layout).bytes {
    expect bytes == profile.item(item).size - profile.item(item).unreachable()
  }
}

test "after any cuts, it's what the model says" (seed: Int, is_tangle: Bool, cuts: Int) {
  file = any_image(seed, is_tangle)
  (program, decoded) = (Program.read(tangles.open(file)), plain_image.decode(file))
  picked = any_symbols(program.layout.symbols.size, cuts)
  owners = Remains.new(decoded, Set.of(picked))
    .needed()
    .map(address => model.owner_at(decoded.symbols, address))
  expect usage_without(program, picked).bytes.map(bytes => Int(bytes))
    == program.untangled.items.map(item => owners.count(owner => owner == Int(item.symbol)))
}

test "cutting more never brings a byte back into use" (seed: Int, is_tangle: Bool, cuts: [Int; 2]) {
  program = Program.read(tangles.open(any_image(seed, is_tangle)))
  fewer = any_symbols(program.layout.symbols.size, cuts[0])
  before = usage_without(program, fewer).bytes
  more = fewer + any_symbols(program.layout.symbols.size, cuts[1])
  for item, bytes in usage_without(program, more).bytes { expect bytes <= before[item] }
}
