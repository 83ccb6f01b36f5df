import ./model
import ./plain/image as plain
import ./untangle

// Each symbol is a module, a start and an end.
fn expect_model(rows: [(u32, u32, u32)], flash_size: Size) {
  symbols = List.filled_by(rows.size, i => Symbol {
    number: u32(i),
    address: rows[i].1,
    size: rows[i].2 - rows[i].1,
    module: rows[i].0,
    name_start: 0,
    name_size: 0,
    kind: :function,
    alignment_bits: 0,
  })

  decoded = rows.map(((module, address, end)) => {
    plain.Symbol { name: "", kind: :function, alignment: 1, module, address, size: end - address }
  })

  laid_out = Layout.of(symbols, flash_size, 1)
  expect shared_items(laid_out)
    == untangle.untangle(laid_out).items.map(item => model.is_shared(decoded, item.symbol))
}

type Module = u32 where it < 4
type Address = u32 where it <= 12

test "any symbols are shared as the model says" (rows: List<(Module, Address, Address)>) {
  expect_model(rows.map(((module, a, b)) => (u32(module), u32(min(a, b)), u32(max(a, b)))), 12)
}

test "so is every choice of three symbols or labels, in three bytes and three modules" {
  var rows = List<(u32, u32, u32)>()
  for module in 0..3 {
    for end in 0..=3 {
      for start in 0..=end { rows.push((u32(module), u32(start), u32(end))) }
    }
  }

  for choice in 0..27_000 {
    expect_model([1, 30, 900].map(place => rows[choice / place % 30]), 3)
  }
}
