import ./layout { WindowBits }
import ./model
import ./plain/image as plain

fn lay_out(ranges: [(Int, Int)], window_bits: WindowBits = 19) -> Layout {
  symbols = List.filled_by(ranges.size, i => Symbol {
    number: u32(i),
    address: u32(ranges[i].0),
    size: u32(ranges[i].1 - ranges[i].0),
    module: 0,
    name_start: 0,
    name_size: 0,
    kind: :function,
    alignment_bits: 0,
  })

  Layout.of(symbols, ranges.map(range => range.1).max() else 0, window_bits)
}

fn symbols_at(ranges: [(Int, Int)]) -> List<plain.Symbol> {
  ranges.map(((start, end)) => {
    (address, size) = (u32(start), u32(end - start))
    plain.Symbol { name: "", kind: :function, alignment: 1, module: 0, address, size }
  })
}

// Returns the start, the end and the symbol of each piece.
fn pieces_in(layout: Layout) -> List<(Int, Int, Int)> {
  var pieces = List<(Int, Int, Int)>()
  for window in 0..layout.window_count() {
    for run in sweep.whole_runs(layout, window) {
      pieces.push((run.start, run.end, layout.symbols[run.position].number))
    }
  }

  pieces
}

fn pieces_of(ranges: [(Int, Int)]) -> List<(Int, Int, Int)> { pieces_in(lay_out(ranges)) }

const no_item = u32(99_999)

test pieces_of {
  []                       => []
  [(4, 8), (0, 2)]         => [(0, 2, 1), (4, 8, 0)]
  [(0, 9), (3, 5)]         => [(0, 3, 0), (3, 5, 1), (5, 9, 0)]  // A table in a function.
  [(0, 2), (0, 9)]         => [(0, 2, 0), (2, 9, 1)]
  [(0, 6), (4, 9)]         => [(0, 4, 0), (4, 9, 1)]
  [(1, 5), (1, 5), (3, 3)] => [(1, 5, 0)]             // An alias and a label.
  [(0, 4), (0, 2), (2, 4)] => [(0, 2, 1), (2, 4, 2)]  // The first is left with nothing.
  [(0, 0xffff_ffff), (0xffff_fffe, 0xffff_ffff)] => [(0, 0xffff_fffe, 0), (0xffff_fffe, 0xffff_ffff, 1)]
}

test "a label at a function's start means the function, and not just its prologue" {
  laid_out = lay_out([(0, 9), (0, 2), (0, 0), (1, 1), (2, 2), (9, 9)])
  expect untangle(laid_out).item_of_each_symbol(proof_only(laid_out), 6, no_item)
    == [0, 1, 0, 1, 0, no_item]
}

fn expect_model(ranges: [(Int, Int)], flash_size: Size, window_bits: WindowBits) {
  symbols = symbols_at(ranges)
  laid_out = lay_out(ranges, window_bits)
  (untangled, pieces) = (untangle(laid_out), pieces_in(laid_out))
  names = untangled.items.map(item => Int(item.symbol))
  owners = List.filled_by(flash_size + 1, address => model.owner_at(symbols, address))
  for address, owner in owners {
    expect pieces.first_where(piece => piece.0 <= address < piece.1).map(piece => piece.2) == owner
  }

  for item in untangled.items {
    expect item.size == owners.count(owner => owner == Int(item.symbol))
  }

  for number, found in untangled.item_of_each_symbol(proof_only(laid_out), ranges.size, no_item) {
    expect names.get(found) == model.item_of(symbols, number)
  }

  links = untangled.relations.containments.map(link => (names[link.item], Int(link.symbol)))
  expect Set.of(links) == model.containments(symbols, flash_size)
  expect links.size <= 2 * untangled.items.size
}

type Address = Int where 0 <= it <= 12

test "any symbols are untangled as the model says" (ends: List<(Address, Address)>, bits: u8) {
  expect_model(ends.map(((a, b)) => (Int(min(a, b)), Int(max(a, b)))), 12, bits % 5)
}

test "so is every choice of four symbols in four bytes" {
  var ranges = List<(Int, Int)>()
  for end in 1..=4 {
    for start in 0..end { ranges.push((start, end)) }
  }

  for choice in 0..10_000 {
    expect_model([1, 10, 100, 1000].map(place => ranges[choice / place % 10]), 4, choice % 3)
  }
}
