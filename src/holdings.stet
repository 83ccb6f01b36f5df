// The bytes that some items own. Counting those in a range takes two searches, however many items
// the range overlaps.

import ./image { Symbol }
import ./layout { Layout }
import ./ownership { item_at }
import ./reach { has_node }
import ./sweep { end_of }

// Returns how many of the bytes before `end` are owned by the holders. Each item has a Bool.
pub spec fn bytes_held(symbols: [Symbol], is_holder: [Bool], end: Int) -> Int {
  range_list(0, end).count(address => has_node(is_holder, item_at(symbols, address)))
}

// Some of the bytes, and how many there are at lower addresses.
data Stretch { start: u32, end: u32, before: u32 }

pub type Holdings {
  stretches: List<Stretch>,
  total: u32,
  pub readonly layout: ProofOnly<Layout>,
  pub readonly is_holder: ProofOnly<List<Bool>>,
}
  claim are_stretches(@layout.symbols, @is_holder, @stretches, @total)
  claim @total
    == bytes_held(@layout.symbols, @is_holder, @layout.window_count() << @layout.window_bits)

// Whether the stretches have only the holders' bytes, and skip none.
spec fn are_stretches(
  symbols: [Symbol],
  is_holder: [Bool],
  stretches: [Stretch],
  total: Int,
) -> Bool {
  total == total_of(stretches, stretches.size) and every i, stretch in stretches {
    stretch.start < stretch.end
      and stretch.before == total_of(stretches, i) == bytes_held(symbols, is_holder, stretch.start)
      and total_of(stretches, i + 1) == bytes_held(symbols, is_holder, stretch.end)
  }
}

// Returns how many bytes the first `count` stretches have.
spec fn total_of(stretches: [Stretch], count: Int) -> Int {
  last = stretches.get(count - 1) else return 0
  last.before + last.end - last.start
}

pub fn Holdings.new(layout: Layout, is_holder: [Bool]) -> Holdings {
  claim result.layout == layout and result.is_holder == is_holder

  spec symbols = layout.symbols
  var stretches = List<Stretch>(), total = u32(0)
  for window in 0..layout.window_count() {
    invariant are_stretches(symbols, is_holder, stretches, total)
    invariant total == bytes_held(symbols, is_holder, window << layout.window_bits)

    spec (from, to) = (window << layout.window_bits, (window + 1) << layout.window_bits)
    runs = sweep.addresses(layout, window)
    for done, run in runs {
      invariant total == bytes_held(symbols, is_holder, end_of(runs, done, from))

      proof run_is_counted(symbols, is_holder, end_of(runs, done, from), run.start, -1)
      proof run_is_counted(symbols, is_holder, run.start, run.end, run.item)
      if not is_holder[run.item] { continue }
      stretches.push(Stretch { start: run.start, end: run.end, before: total })
      total += run.end - run.start
    }

    proof run_is_counted(symbols, is_holder, end_of(runs, runs.size, from), to, -1)
  }

  Holdings { stretches, total, layout: proof_only(layout), is_holder: proof_only(is_holder) }
}

pub fn Holdings.count_in(self, start: u32, end: u32) -> u32 {
  proved require start <= end <= @layout.flash_size
  claim result
    == bytes_held(@layout.symbols, @is_holder, end) - bytes_held(@layout.symbols, @is_holder, start)

  @count_before(end) - @count_before(start)
}

fn Holdings.count_before(self, address: u32) -> u32 {
  proved require address <= @layout.flash_size
  claim result == bytes_held(@layout.symbols, @is_holder, address)

  index = @stretches.partition_point(stretch => stretch.end <= address)
  prove every other: Int {
    if other >= 0 {
      if other <= address {
        0
          <= bytes_held(@layout.symbols, @is_holder, address)
            - bytes_held(@layout.symbols, @is_holder, other)
          <= address - other
      } else {
        0
          <= bytes_held(@layout.symbols, @is_holder, other)
            - bytes_held(@layout.symbols, @is_holder, address)
          <= other - address
      }
    }
  } by {
    rises_by_one_at_most(@layout.symbols, @is_holder, min(other, address), max(other, address))
  }

  next = @stretches.get(index) else return @total
  if address > next.start { next.before + (address - next.start) } else { next.before }
}

proof fn run_is_counted(symbols: [Symbol], is_holder: [Bool], start: Int, end: Int, item: Int) {
  require 0 <= start <= end, every address in start..end { item_at(symbols, address) == item }
  claim bytes_held(symbols, is_holder, end)
    == bytes_held(symbols, is_holder, start)
      + if has_node(is_holder, item) { end - start } else { 0 }
  decreases end - start

  if start < end { run_is_counted(symbols, is_holder, start, end - 1, item) }
}

proof fn rises_by_one_at_most(symbols: [Symbol], is_holder: [Bool], start: Int, end: Int) {
  require 0 <= start <= end
  claim 0
    <= bytes_held(symbols, is_holder, end) - bytes_held(symbols, is_holder, start)
    <= end - start
  decreases end - start

  if start < end { rises_by_one_at_most(symbols, is_holder, start, end - 1) }
}
