// Picks the first rows of a ranking without sorting the rest.

import parallel

// A row's size and number in one word, so that the greater rank comes first. Ties go by number.
pub type Rank = u64

// This is less than any row's rank.
pub const unranked: Rank = 0

pub inline fn rank(size: u32, number: u32) -> Rank { (u64(size) << 32) | u64(~number) }
pub fn number_of(rank: Rank) -> u32 { ~u32.wrap(rank) }

const share_size = 1 << 15

// Returns the greatest `top` of `rank_at(0)` to `rank_at(count - 1)`, in order, apart from any that
// are `unranked`.
pub inline fn best(count: Size, top: Int, rank_at: pure fn(Int) -> Rank) -> List<Rank> {
  wanted = min(top, count)
  shares = parallel.filled_by(count.ceil_div(share_size), share => {
    var kept = List<Rank>(), lowest = unranked
    for i in share * share_size..min((share + 1) * share_size, count) {
      found = rank_at(i)
      if found <= lowest { continue }
      kept.push(found)
      if kept.size >= 2 * wanted {
        kept = best_of(kept, wanted)
        lowest = kept[wanted - 1]
      }
    }

    kept
  })

  best_of(shares.flatten(), wanted)
}

// Returns the greatest `top` of a few ranks, in order.
pub fn best_of(take ranks: List<Rank>, top: Int) -> List<Rank> {
  ranks.sort()
  ranks.reverse()
  ranks.truncate(top)
  ranks
}

test "the best are the first rows of a stable sort" (sizes: List<u8>, top: u8) {
  found = best(sizes.size, Int(top % 8) + 1, i => if sizes[i] == 9 {
    unranked
  } else {
    rank(sizes[i], u32(i))
  })

  numbers = List.filled_by(sizes.size, i => u32(i)).filter(i => sizes[i] != 9)
  expect found.map(number_of) == numbers.sorted_by(i => -Int(sizes[i])).first_items(top % 8 + 1)
}

test "so they are when several cores share the rows" {
  found = best(3 * share_size, 4, i => rank(u32(i % 30_000), u32(i)))
  expect found.map(number_of) == [29_999, 59_999, 89_999, 29_998]
}
