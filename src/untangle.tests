import ./image { Symbol }
import ./layout { WindowBits }
import ./model
import ./plain/image as plain

fn untangle_ranges(ranges: [(Int, Int)], window_bits: WindowBits = 19) -> Untangled {
  symbols = List.filled_by(ranges.size, i => Symbol {
    number: u32(i),
    address: u32(ranges[i].0),
    size: u32(ranges[i].1 - ranges[i].0),
    module: 0,
    name_start: 0,
    name_size: 0,
    kind: :function,
    alignment_bits: 0,
  })

  untangle(Layout.of(symbols, ranges.map(range => range.1).max() else 0, window_bits))
}

fn symbols_at(ranges: [(Int, Int)]) -> List<plain.Symbol> {
  ranges.map(((start, end)) => {
    (address, size) = (u32(start), u32(end - start))
    plain.Symbol { name: "", kind: :function, alignment: 1, module: 0, address, size }
  })
}

// Returns the start, the end and the symbol of each piece.
fn pieces_of(ranges: [(Int, Int)]) -> List<(Int, Int, Int)> {
  untangled = untangle_ranges(ranges)
  untangled.pieces.map(piece => {
    (Int(piece.start), Int(piece.end), Int(untangled.items[piece.item].symbol))
  })
}

test pieces_of {
  []                       => []
  [(4, 8), (0, 2)]         => [(0, 2, 1), (4, 8, 0)]
  [(0, 9), (3, 5)]         => [(0, 3, 0), (3, 5, 1), (5, 9, 0)]  // A table in a function.
  [(0, 2), (0, 9)]         => [(0, 2, 0), (2, 9, 1)]
  [(0, 6), (4, 9)]         => [(0, 4, 0), (4, 9, 1)]
  [(1, 5), (1, 5), (3, 3)] => [(1, 5, 0)]             // An alias and a label.
  [(0, 4), (0, 2), (2, 4)] => [(0, 2, 1), (2, 4, 2)]  // The first is left with nothing.
  [(0, 0xffff_ffff), (0xffff_fffe, 0xffff_ffff)] => [(0, 0xffff_fffe, 0), (0xffff_fffe, 0xffff_ffff, 1)]
}

test "a label at a function's start means the function, and not just its prologue" {
  untangled = untangle_ranges([(0, 9), (0, 2), (0, 0), (1, 1), (2, 2), (9, 9)])
  expect untangled.item_of_symbol == [0, 1, 0, 1, 0, none]
}

fn expect_model(ranges: [(Int, Int)], flash_size: Size, window_bits: WindowBits) {
  symbols = symbols_at(ranges)
  untangled = untangle_ranges(ranges, window_bits)
  names = untangled.items.map(item => Int(item.symbol))
  for address in 0..=flash_size {
    expect untangled.owner_at(address).map(item => names[item]) == model.owner_at(symbols, address)
  }

  for number, found in untangled.item_of_symbol {
    expect found.map(item => names[item]) == model.item_of(symbols, number)
  }

  links = untangled.containments.map(link => (names[link.from], names[link.to]))
  expect Set.of(links) == model.containments(symbols, flash_size)
  expect links.size <= 2 * untangled.items.size
}

type Address = Int where 0 <= it <= 12

test "any symbols are untangled as the model says" (ends: List<(Address, Address)>, bits: u8) {
  expect_model(ends.map(((a, b)) => (Int(min(a, b)), Int(max(a, b)))), 12, bits % 5)
}

test "so is every choice of four symbols in four bytes" {
  var ranges = List<(Int, Int)>()
  for end in 1..=4 {
    for start in 0..end { ranges.push((start, end)) }
  }

  for choice in 0..10_000 {
    expect_model([1, 10, 100, 1000].map(place => ranges[choice / place % 10]), 4, choice % 3)
  }
}
