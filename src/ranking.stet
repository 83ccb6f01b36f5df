// Rankings of rows. One that's cut short keeps the totals of the rest, so its sizes still add up.

import ./profile { Profile, Totals }
import ./ranks { Rank, accounts_for, is_ranking, number_of, rank }
import ./retention { Tally, size_if }
import ./wording { SizeColumn }

pub type Order = retained | size

// The first rows of a ranking, and the totals of the others.
pub type Ranking {
  pub readonly rows: List<Totals>,
  pub readonly rest_count: Int,
  pub readonly rest_size: Int,
  pub readonly rest_unreachable: Int,
  pub readonly rest: ProofOnly<List<Totals>>,
}
  claim @rest_count == @rest.size and @rest_size == @rest.sum(row => row.size)
  claim @rest_unreachable == @rest.sum(row => row.unreachable)

pub spec fn Ranking.total(self) -> Int { @rows.sum(row => row.size) + @rest_size }

pub fn Ranking.total_size(self) -> Int {
  claim result == @total()

  @rows.sum(row => row.size) + @rest_size
}

pub fn Ranking.numbers(self) -> List<u32> { @rows.map(row => u32(row.number)) }

// Writes the heading for its total, and then its sizes, each with its row's caption.
pub fn Ranking.write<E>(
  self,
  sizes: SizeColumn,
  heading: fn(Int) -> Text,
  caption: fn(Totals) -> Text,
  print: fn(Str) fails E,
) fails E {
  if @rows.is_empty() { return }
  print("\n{heading(@total_size())}")
  for row in @rows { print("{sizes.cell(row.size)}  {caption(row)}") }
  if @rest_count > 0 {
    print("{sizes.cell(@rest_size)}  {wording.more(@rest_count)}")
  }
}

spec fn key(row: Totals, order: Order) -> Int {
  if order is :retained { row.retained } else { row.size }
}

// Whether a ranking has some rows, with none dropped or repeated, and lists the largest in order.
pub spec fn Ranking.is_of(self, all: [Totals], order: Order, top: Int) -> Bool {
  is_permutation(@rows + @rest, all)
    and @rows.size == min(top, all.size)
    and (every j in 0..@rows.size {
      every i in 0..j { key(@rows[i], order) >= key(@rows[j], order) }
    })
    and every listed in @rows {
      every other in @rest { key(listed, order) >= key(other, order) }
    }
}

// Rows that tie stay in order of their numbers.
pub fn ranked(take rows: List<Totals>, order: Order, top: Int) -> Ranking {
  require top > 0
  claim result.is_of(old rows, order, top)
  claim result.total() == (old rows).sum(row => row.size)

  rows.sort_by_int(row => match order {
    :retained => ~row.retained
    :size => ~row.size
  })

  rest = rows.split_off(min(top, rows.size))
  Ranking {
    rows,
    rest_count: rest.size,
    rest_size: rest.sum(row => row.size),
    rest_unreachable: rest.sum(row => row.unreachable),
    rest: proof_only(rest),
  }
}

pub fn rank_items(profile: Profile, top: Int, order: Order) -> Ranking {
  require top > 0
  claim result.is_of(profile.rows(), order, top)
  claim result.total() == profile.untangled.items.sum(item => Int(item.size))

  items = profile.untangled.items[..]
  best = match order {
    :retained => ranks.best(items.size, top, i => rank(profile.retained[i], u32(i)))
    :size => ranks.best(items.size, top, i => rank(items[i].size, u32(i)))
  }

  spec all = profile.rows()
  proof profile.rows_add_up(items.size)
  prove every found in best {
    any i in 0..items.size { found == rank_of(all[i], order) }
  }

  prove every i, row in all {
    row.number == i and accounts_for(best, top, rank_of(row, order))
  }

  cut_short(
    profile,
    best,
    Tally { count: items.size, size: profile.total() },
    proof_only(all),
    order,
    top,
  )
}

pub fn rank_unreachable(profile: Profile, top: Int) -> Ranking {
  require top > 0
  claim result.is_of(profile.rows().filter(row => row.unreachable > 0), :size, top)
  claim result.total() == profile.unreachable.size

  count = profile.untangled.items.size
  best = ranks.best(count, top, i => {
    size = profile.unreachable_size(i)
    if size > 0 { rank(size, u32(i)) } else { ranks.unranked }
  })

  spec all = profile.rows()
  spec lost = all.filter(row => row.unreachable > 0)
  proof profile.rows_add_up(count)
  prove every found in best {
    any i in 0..count { all[i].unreachable > 0 and found == rank_of(all[i], :size) }
  }

  prove every i, row in all {
    row.number == i and (row.unreachable == 0 or accounts_for(best, top, rank_of(row, :size)))
  }

  cut_short(profile, best, profile.unreachable, proof_only(lost), :size, top)
}

spec fn rank_of(row: Totals, order: Order) -> Int {
  (key(row, order) << 32) + u32.max_value() - row.number
}

// Lists the items that have the `best` ranks. The others are too many to look at again, so their
// totals are what's left of the `whole`.
fn cut_short(
  profile: Profile,
  best: [Rank],
  whole: Tally,
  all: ProofOnly<List<Totals>>,
  order: Order,
  top: Int,
) -> Ranking {
  proved require top > 0 and is_ranking(best, top)
  proved require every j, row in all {
    0 <= row.number < profile.untangled.items.size
      and row == profile.row(row.number)
      and every i in 0..j { all[i].number < row.number }
  }

  proved require every found in best {
    any row in all { found == rank_of(row, order) }
  }

  proved require every row in all { accounts_for(best, top, rank_of(row, order)) }
  proved require whole.count == all.size and whole.size == all.sum(row => row.size)
  proved require profile.unreachable.size == all.sum(row => row.unreachable)
  claim result.is_of(all, order, top) and result.total() == whole.size

  rows = best.map(found => profile.item(number_of(found)))
  prove every i, row in rows { all.has(row) and best[i] == rank_of(row, order) }
  prove every j in 0..rows.size {
    every i in 0..j {
      rows[i] != rows[j] and key(rows[i], order) >= key(rows[j], order)
    }
  }

  spec rest = without_all(all, rows)
  proof is_the_rest(all, rows)
  prove every other in rest { rows.size == top and rank_of(other, order) < best[top - 1] } by {
    prove all.has(other) and not rows.has(other)
    prove other == profile.row(other.number) and rank_of(other, order) > 0
    prove every i, found in best { found != rank_of(other, order) } by {
      prove rows[i] == profile.row(rows[i].number)
    }
  }

  prove every listed in rows {
    every other in rest { key(listed, order) >= key(other, order) }
  } by {
    prove rank_of(listed, order) > rank_of(other, order)
  }

  prove rest.size == 0 or rest.has(rest[0])
  proof permutation_size(rows + rest, all)
  proof permutation_sum(rows + rest, all, row => row.size)
  proof permutation_sum(rows + rest, all, row => row.unreachable)
  Ranking {
    rest_count: whole.count - rows.size,
    rest_size: whole.size - rows.sum(row => row.size),
    rest_unreachable: profile.unreachable.size - rows.sum(row => row.unreachable),
    rest: proof_only(rest),
    rows,
  }
}

spec fn without_all(all: [Totals], rows: [Totals]) -> [Totals] {
  row = rows.last() else return all
  rest = without_all(all, rows[..rows.size - 1])
  if rest.find(row) is some(at) { rest.without(at) } else { rest }
}

spec fn are_distinct(rows: [Totals]) -> Bool {
  every j in 0..rows.size {
    every i in 0..j { rows[i] != rows[j] }
  }
}

proof fn is_the_rest(all: [Totals], rows: [Totals]) {
  require are_distinct(all), are_distinct(rows), every row in rows { all.has(row) }
  claim is_permutation(rows + without_all(all, rows), all) and are_distinct(without_all(all, rows))
  claim every row: Totals {
    without_all(all, rows).has(row) == (all.has(row) and not rows.has(row))
  }

  if rows.size > 0 { is_the_rest(all, rows[..rows.size - 1]) }
}
