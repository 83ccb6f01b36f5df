// The bytes that some items own. Counting those in a range takes two searches, however many items
// the range overlaps.

import ./layout { Layout }
import ./sweep

// Some of the bytes, and how many there are at lower addresses.
data Stretch { start: u32, end: u32, before: u32 }

pub type Holdings { stretches: List<Stretch>, total: u32 }

// `is_holder` has a Bool for each item.
pub fn Holdings.new(layout: Layout, is_holder: [Bool]) -> Holdings {
  var stretches = List<Stretch>(), total = u32(0)
  for window in 0..layout.window_count() {
    for run in sweep.addresses(layout, window) {
      if not is_holder[run.item] { continue }
      stretches.push(Stretch { start: run.start, end: run.end, before: total })
      total += run.end - run.start
    }
  }

  Holdings { stretches, total }
}

pub fn Holdings.count_in(self, start: u32, end: u32) -> u32 {
  @count_before(end) - @count_before(start)
}

fn Holdings.count_before(self, address: u32) -> u32 {
  next =
    @stretches.get(@stretches.partition_point(stretch => stretch.end <= address)) else return @total
  if address > next.start { next.before + (address - next.start) } else { next.before }
}
