// Picks the first rows of a ranking without sorting the rest.

import parallel

// A row's size and number in one word, so that the greater rank comes first. Ties go by number.
pub type Rank = u64

// This is less than any row's rank.
pub const unranked: Rank = 0

pub inline fn rank(size: u32, number: u32) -> Rank {
  claim result == (size << 32) + u32.max_value() - number

  (u64(size) << 32) | u64(~number)
}

pub fn number_of(rank: Rank) -> u32 {
  claim result == u32.max_value() - rank % (1 << 32)

  ~u32.wrap(rank)
}

// Whether some ranks are in order, with none repeated, and there are at most `top`.
pub spec fn is_ranking(ranks: [Rank], top: Int) -> Bool {
  ranks.size <= top and every j in 0..ranks.size {
    every i in 0..j { ranks[i] > ranks[j] }
  }
}

// Whether a ranking has a rank, or else is full of greater ones.
pub spec fn accounts_for(ranks: [Rank], top: Int, rank: Int) -> Bool {
  rank == unranked
    or (any one in ranks { one == rank })
    or (0 < ranks.size == top and rank < ranks[top - 1])
}

const part_size = 1 << 15

// Returns the greatest `top` of `rank_at(0)` to `rank_at(count - 1)`, in order, apart from any that
// are `unranked`.
pub inline fn best(count: Size, top: Int, rank_at: pure fn(Int) -> Rank) -> List<Rank> {
  require top > 0
  claim is_ranking(result, top)
  claim every rank in result {
    rank != unranked and any i in 0..count { rank_at(i) == rank }
  }

  claim every i in 0..count { accounts_for(result, top, rank_at(i)) }

  parts = parallel.filled_by(count.ceil_div(part_size), part => {
    first = part * part_size
    best_of(List.filled_by(min(part_size, count - first), i => rank_at(first + i)), top)
  })

  prove every i in 0..count { accounts_for(parts[i / part_size], top, rank_at(i)) }
  prove every part in parts {
    is_ranking(part, top) and every rank in part {
      any i in 0..count { rank_at(i) == rank }
    }
  }

  best_of_all(parts, top)
}

// Returns the greatest `top` ranks in several rankings.
pub fn best_of_all(rankings: [List<Rank>], top: Int) -> List<Rank> {
  require top > 0
  proved require every ranks in rankings { is_ranking(ranks, top) }
  claim is_ranking(result, top)
  claim every rank in result {
    rank != unranked and any ranks in rankings { ranks.has(rank) }
  }

  claim every ranks in rankings {
    every rank: Rank {
      if accounts_for(ranks, top, rank) { accounts_for(result, top, rank) }
    }
  }

  found = sort_best(rankings.flat_map(ranks => ranks), top)
  prove every ranks in rankings {
    every rank: Rank {
      if accounts_for(ranks, top, rank) { accounts_for(found, top, rank) }
    }
  } by {
    still_accounted_for(ranks, found, top, rank)
  }

  found
}

// Most ranks are lower than the best so far, so they never need to be sorted.
fn best_of(ranks: [Rank], top: Int) -> List<Rank> {
  require top > 0
  claim is_ranking(result, top) and every rank in result { rank != unranked and ranks.has(rank) }
  claim every rank in ranks { accounts_for(result, top, rank) }

  var kept = List<Rank>(), waiting = List<Rank>(), lowest = unranked
  for i, rank in ranks {
    invariant is_ranking(kept, top)
      and lowest == if kept.size == top { kept[top - 1] } else { unranked }
    invariant (every one in kept { ranks.has(one) }) and every one in waiting { ranks.has(one) }
    invariant every done in ranks[..i] { waiting.has(done) or accounts_for(kept, top, done) }

    if rank <= lowest { continue }
    waiting.push(rank)
    if waiting.size >= top {
      kept = merge(kept, waiting.take(), top)
      lowest = kept.get(top - 1) else unranked
    }
  }

  merge(kept, waiting, top)
}

fn merge(kept: [Rank], take more: List<Rank>, top: Int) -> List<Rank> {
  proved require top > 0 and is_ranking(kept, top)
  claim is_ranking(result, top) and every rank in result {
    rank != unranked and (kept.has(rank) or (old more).has(rank))
  }

  claim every rank: Rank {
    if (old more).has(rank) or accounts_for(kept, top, rank) { accounts_for(result, top, rank) }
  }

  more.extend(kept)
  found = sort_best(more, top)
  prove every rank: Rank {
    if accounts_for(kept, top, rank) { accounts_for(found, top, rank) }
  } by {
    still_accounted_for(kept, found, top, rank)
  }

  found
}

fn sort_best(take ranks: List<Rank>, top: Int) -> List<Rank> {
  proved require top > 0
  claim is_ranking(result, top)
    and every rank in result { rank != unranked and (old ranks).has(rank) }
  claim every rank in old ranks { accounts_for(result, top, rank) }

  ranks.sort()
  var found = List<Rank>()
  for i, rank in reverse ranks {
    invariant is_ranking(found, top)
      and every one in found { one != unranked and ranks[i..].has(one) }
    invariant every done in i..ranks.size { accounts_for(found, top, ranks[done]) }

    if rank != unranked and found.size < top and found.last() != rank { found.push(rank) }
  }

  found
}

// A ranking that accounts for all of another's ranks is at least as high in each place.
proof fn still_accounted_for(ranks: [Rank], merged: [Rank], top: Int, rank: Rank) {
  require is_ranking(ranks, top), is_ranking(merged, top), accounts_for(ranks, top, rank)
  require every one in ranks { accounts_for(merged, top, one) }
  claim accounts_for(merged, top, rank)

  if rank != unranked and not ranks.has(rank) { is_as_high(ranks, merged, top, top - 1) }
}

proof fn is_as_high(ranks: [Rank], merged: [Rank], top: Int, place: Int) {
  require is_ranking(ranks, top),
    is_ranking(merged, top),
    0 <= place < ranks.size,
    ranks[place] != unranked
  require every one in ranks { accounts_for(merged, top, one) }
  claim place < merged.size and merged[place] >= ranks[place]
  decreases place

  if place > 0 { is_as_high(ranks, merged, top, place - 1) }
}

test "the best are the first rows of a stable sort" (sizes: List<u8>, top: u8) {
  found = best(sizes.size, Int(top % 8) + 1, i => if sizes[i] == 9 {
    unranked
  } else {
    rank(sizes[i], u32(i))
  })

  numbers = List.filled_by(sizes.size, i => u32(i)).filter(i => sizes[i] != 9)
  expect found.map(number_of) == numbers.sorted_by(i => -Int(sizes[i])).first_items(top % 8 + 1)
}

test "so they are when several cores divide the rows" {
  found = best(3 * part_size, 4, i => rank(u32(i % 30_000), u32(i)))
  expect found.map(number_of) == [29_999, 59_999, 89_999, 29_998]
}
