import ./plain/image as plain { Symbol }

test "a placed symbol is padded to its alignment" {
  var linker = Linker.new()
  _ = linker.place(Definition { name: "first" }, 3)
  second = linker.place(Definition { name: "second", alignment_bits: 3 }, 1)
  expect second == Placed { number: 1, address: 8, size: 1 }
  expect linker.flash == [0, 0, 0, 0xff, 0xff, 0xff, 0xff, 0xff, 0]
}

type AlignmentBits = u8 where it <= 4
data Draft { name: Text, kind: Kind, alignment_bits: AlignmentBits, size: u8 }

test "what's written reads back" (drafts: List<Draft>) {
  var linker = Linker.new(), placed = List<Placed>()
  for Draft { name, kind, alignment_bits, size } in drafts {
    module = linker.add_module("{name}.c")
    symbol = linker.place(Definition { name, kind, module, alignment_bits }, Int(size) + 1)
    linker.refer(symbol, symbol)
    linker.add_entry_point(symbol)
    placed.push(symbol)
  }

  file = linker.finish()
  read_back = plain.decode(file)
  expect read_back.flash == linker.flash and read_back.symbols.size == drafts.size
  expect read_back.entry_points == placed.map(symbol => symbol.number)
  expect read_back.references
    == placed.map(symbol => plain.Reference { site: symbol.address, target: symbol.number })
  for i, draft in drafts {
    expect read_back.modules[i] == "{draft.name}.c".bytes
    expect read_back.symbols[i] == Symbol {
      name: draft.name,
      kind: plain.Kind.all[Int(draft.kind)],
      alignment: u32(1) << draft.alignment_bits,
      module: u32(i),
      address: placed[i].address,
      size: u32(draft.size) + 1,
    }
  }
}
