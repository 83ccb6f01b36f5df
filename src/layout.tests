import ./tangles

test "symbols are sorted by address, then longest first, then by number" (
  seed: Int,
  count: u8,
  bits: u8,
) {
  file = tangles.program(seed, count)
  reader = tangles.open(file)
  symbols =
    reader.batch_starts(:symbols, reader.batch_size).flat_map(first => reader.symbols(first))
  expected = symbols.sorted_by(symbol => (symbol.address, -Int(symbol.size), symbol.number))
  expect Layout.read(reader).symbols == expected
  expect Layout.of(symbols, reader.header.count(:flash), 4 + bits % 16).symbols == expected
}

test "many symbols at one address are sorted too" {
  symbols = List.filled_by(200, i => Symbol { ..blank, number: u32(i), size: u32(i % 7) })
  expect Layout.of(symbols, 7, 3).symbols == symbols.sorted_by(symbol => -Int(symbol.size))
}
