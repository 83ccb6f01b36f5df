// Works out "To remove": the references and the entry points that would be left naming what's cut.

import ./program { Program }
import ./ranking { Row }
import ./usage { Usage }

// What makes a reference. It's known by its address if no symbol covers that. An item is dead if
// it's unreachable today.
pub type Maker = entry_point | address(u32) | item(number: u32, is_dead: Bool)

// Some dropped references to one symbol.
pub data Removal { maker: Maker, symbol: u32, count: u32 }

pub Removal is Row {
  fn amount(self) -> Int { @count }
}

// Whether a reference is dropped, and the cuts don't take its maker away with it. They do if they
// remove that or put it out of use, but code that's dead today stays as it is.
fn is_to_remove(program: Program, today: Usage, after: Usage, i: Int) -> Bool {
  maker = after.makers[i]
  after.is_dropped[program.targets[i]]
    and maker != program.nobody()
    and (after.is_live[maker] or not today.is_live[maker])
}

// Returns all that has to be removed. The entry points come first, then the other makers by
// address, and each maker's are in order of symbol.
pub fn find(program: Program, today: Usage, after: Usage) -> List<Removal> {
  entry_points =
    program.entry_points.filter(symbol => after.is_dropped[symbol]).map(symbol => key_of(0, symbol))
  var by_addresses = List<Int>(), by_items = List<Int>()
  for i, symbol in program.targets {
    if not is_to_remove(program, today, after, i) { continue }
    if after.makers[i] == program.root() {
      by_addresses.push(key_of(program.references.load_le32(8 * i), symbol))
    } else {
      by_items.push(key_of(after.makers[i], symbol))
    }
  }

  var found = counted(entry_points, _ => :entry_point)
  found.append(counted(by_addresses, address => :address(address)))
  found.append(counted(by_items, item => :item(item, not today.is_live[item])))
  starts = item_addresses(program)
  found.sort_by_int(removal => match removal.maker {
    :entry_point => -1
    :address(address) => Int(address)
    :item(item, _) => Int(starts[item])
  })

  found
}

const symbol_bits = 31  // A table can't hold that many records.

fn key_of(maker: u32, symbol: u32) -> Int { (Int(maker) << symbol_bits) + symbol }

// Returns a removal for each different key, in order.
fn counted(take keys: List<Int>, maker_of: fn(u32) -> Maker) -> List<Removal> {
  keys.sort_by_int(key => key)
  keys.chunks_by(key => key).map(same => Removal {
    maker: maker_of(u32(same[0] >> symbol_bits)),
    symbol: u32(same[0] % (1 << symbol_bits)),
    count: u32(same.size),
  })
}

fn item_addresses(program: Program) -> List<u32> {
  var found = List.filled(program.untangled.items.size, u32(0))
  for symbol in program.layout.symbols {
    if symbol.size > 0 {
      found[program.item_of_symbol[symbol.number]] = symbol.address
    }
  }

  found
}
