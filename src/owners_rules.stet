// What the index's lines and exceptions mean, for the claims. None of this runs.
part of owners

pub spec fn owner_or(symbols: [Symbol], address: Int, otherwise: Int) -> Int {
  if item_at(symbols, address) < 0 { otherwise } else { item_at(symbols, address) }
}

// Whether the entry at some place of a line is the one for an offset.
spec fn is_place(line: Line, offset: Int, place: Int) -> Bool {
  0 <= place < line_size
    and line[place] <= (offset << code_bits) + listed
    and (place == line_size - 1 or line[place + 1] > (offset << code_bits) + listed)
}

// Whether an entry names the owner of an address, or else may leave that to the exceptions.
spec fn is_entry(symbols: [Symbol], address: Int, entry: u16, base: Int, is_listed: Bool) -> Bool {
  code = entry % (1 << code_bits)
  if code == listed { return is_listed }
  if code == nobody {
    item_at(symbols, address) == -1
  } else {
    code < listed and 0 <= item_at(symbols, address) == base + code
  }
}

spec fn is_line(
  symbols: [Symbol],
  start: Int,
  size: Int,
  line: Line,
  base: Int,
  is_listed: Bool,
) -> Bool {
  every address in start..start + size {
    every place in 0..line_size {
      if is_place(line, address - start, place) {
        is_entry(symbols, address, line[place], base, is_listed)
      }
    }
  }
}

// Whether the first entries of a line start before an offset, and the others are unused.
spec fn is_used(line: Line, used: Int, offset: Int) -> Bool {
  every place, entry in line {
    if place < used { entry < offset << code_bits and entry != unused } else { entry == unused }
  }
}

spec fn is_owned_by(symbols: [Symbol], start: Int, end: Int, item: Int) -> Bool {
  every address in start..end { item_at(symbols, address) == item }
}

// Whether the exceptions are right, are in order, and end by some address.
spec fn are_exceptions(symbols: [Symbol], exceptions: [Exception], limit: Int) -> Bool {
  every j, exception in exceptions {
    exception.start < exception.end <= limit
      and is_owned_by(symbols, exception.start, exception.end, exception.item)
      and every i in 0..j { exceptions[i].end <= exception.start }
  }
}

// Whether each address in a range has an exception, if it has an owner.
spec fn are_listed(symbols: [Symbol], exceptions: [Exception], start: Int, end: Int) -> Bool {
  every address in start..end {
    item_at(symbols, address) == -1
      or any exception in exceptions { exception.start <= address < exception.end }
  }
}

spec fn is_block(
  symbols: [Symbol],
  start: Int,
  size: Int,
  line: Line,
  base: Int,
  exceptions: [Exception],
) -> Bool {
  is_line(symbols, start, size, line, base, false)
    or (is_line(symbols, start, size, line, base, true)
      and are_listed(symbols, exceptions, start, start + size))
}

spec fn is_filled(
  symbols: [Symbol],
  origin: Int,
  block_bits: BlockBits,
  lines: [Line],
  bases: [i32],
  exceptions: [Exception],
) -> Bool {
  opaque
  lines.size == bases.size
    and are_exceptions(symbols, exceptions, 1 << 32)
    and every block, line in lines {
      is_block(
        symbols,
        origin + (block << block_bits),
        1 << block_bits,
        line,
        bases[block],
        exceptions,
      )
    }
}

// Whether some runs give the owner of each address in a block. The first may start before it, and
// the rest may go on past it.
spec fn has_runs(symbols: [Symbol], runs: [Run], start: Int, end: Int) -> Bool {
  (every i, run in runs {
    start <= end_of(runs, i, start) < run.end
      and run.start < run.end
      and (i == 0 or end_of(runs, i, start) <= run.start)
      and is_owned_by(symbols, end_of(runs, i, start), run.start, -1)
      and is_owned_by(symbols, run.start, run.end, run.item)
  }) and is_owned_by(symbols, end_of(runs, runs.size, start), end, -1)
}

proof fn runs_go_on(
  symbols: [Symbol],
  runs: [Run],
  from: Int,
  to: Int,
  first: Int,
  start: Int,
  end: Int,
) {
  require are_runs(symbols, runs, from, to), 0 <= first <= runs.size, end <= to
  require end_of(runs, first, from) <= start, first == runs.size or start < runs[first].end
  claim has_runs(symbols, runs[first..], start, end)
}

proof fn entry_is_right(owners: Owners, site: u32, place: Int) {
  require (site >> owners.block_bits) < owners.lines.size
  require is_place(
    owners.lines[site >> owners.block_bits],
    Int(site) & ((1 << owners.block_bits) - 1),
    place,
  )
  claim (site >> owners.window_bits) < owners.exceptions.size
  claim are_exceptions(owners.symbols, owners.exceptions[site >> owners.window_bits], 1 << 32)
  claim is_entry(
    owners.symbols,
    site,
    owners.lines[site >> owners.block_bits][place],
    owners.bases[site >> owners.block_bits],
    are_listed(owners.symbols, owners.exceptions[site >> owners.window_bits], site, site + 1),
  )

  address_has_a_block(site, owners.block_bits, owners.window_bits)
}

proof fn address_has_a_block(site: u32, block_bits: BlockBits, window_bits: layout.WindowBits) {
  require block_bits <= window_bits
  claim 0
    <= (site >> block_bits) - (site >> window_bits) * (1 << (window_bits - block_bits))
    < 1 << (window_bits - block_bits)
  claim ((site >> window_bits) << window_bits)
      + (((site >> block_bits) - (site >> window_bits) * (1 << (window_bits - block_bits)))
        << block_bits)
    == (site >> block_bits) << block_bits
  claim ((site >> block_bits) << block_bits) + (Int(site) & ((1 << block_bits) - 1)) == site
}
