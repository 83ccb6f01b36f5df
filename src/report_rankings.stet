// The report's rankings of items and of modules.

import ./profile { Profile }
import ./ranking { Ranking, cut_short, ranked_by }
import ./ranks { Rank, accounts_for, is_ranking, number_of, rank }
import ./report_rows { GroupRow, ItemRow, Order }
import ./retention { Tally }

pub fn rank_items(profile: Profile, top: Int, order: Order) -> Ranking<ItemRow> {
  require top > 0
  claim result.is_of(profile.rows(), top, row => row.key(order))
  claim result.total() == profile.untangled.items.sum(item => Int(item.size))

  items = profile.untangled.items[..]
  best = match order {
    :retained => ranks.best(items.size, top, i => rank(profile.retention.retained[i], u32(i)))
    :size => ranks.best(items.size, top, i => rank(items[i].size, u32(i)))
  }

  spec all = profile.rows()
  proof profile.rows_add_up(items.size)
  prove every found in best {
    any i in 0..items.size { found == rank_of(all[i], order) }
  }

  list_best(
    profile,
    best,
    Tally { count: items.size, size: profile.total() },
    proof_only(all),
    order,
    top,
  )
}

pub fn rank_unreachable(profile: Profile, top: Int) -> Ranking<ItemRow> {
  require top > 0
  claim result.is_of(
    profile.rows().filter(row => row.unreachable() > 0),
    top,
    row => row.key(:size),
  )
  claim result.total() == profile.retention.unreachable.size

  count = profile.untangled.items.size
  best = ranks.best(count, top, i => {
    size = profile.unreachable_size(i)
    if size > 0 { rank(size, u32(i)) } else { ranks.unranked }
  })

  spec all = profile.rows()
  spec lost = all.filter(row => row.unreachable() > 0)
  proof profile.rows_add_up(count)
  prove every found in best {
    any i in 0..count { all[i].unreachable() > 0 and found == rank_of(all[i], :size) }
  }

  prove every i, row in all {
    row.item == i and (row.unreachable() == 0 or accounts_for(best, top, rank_of(row, :size)))
  }

  list_best(profile, best, profile.retention.unreachable, proof_only(lost), :size, top)
}

spec fn rank_of(row: ItemRow, order: Order) -> Int {
  (row.key(order) << 32) + u32.max_value() - row.item
}

// Lists the items that have the `best` ranks. `whole` has the count and the size of `all`.
fn list_best(
  profile: Profile,
  best: [Rank],
  whole: Tally,
  all: ProofOnly<List<ItemRow>>,
  order: Order,
  top: Int,
) -> Ranking<ItemRow> {
  proved require top > 0 and is_ranking(best, top)
  proved require every j, row in all {
    row.item < profile.untangled.items.size
      and row == profile.row(row.item)
      and every i in 0..j { all[i].item < row.item }
  }

  proved require every found in best {
    any row in all { found == rank_of(row, order) }
  }

  proved require every row in all { accounts_for(best, top, rank_of(row, order)) }
  proved require whole.count == all.size and whole.size == all.sum(row => row.size)
  claim result.is_of(all, top, row => row.key(order)) and result.total() == whole.size

  rows = best.map(found => profile.item(number_of(found)))
  prove every i, row in rows { all.has(row) and best[i] == rank_of(row, order) }

  listing = cut_short(rows, whole, all)
  spec (first, rest) = (listing.rows, listing.rest)

  // A row that isn't listed ranks below all that are.
  prove every other in rest { first.size == top and rank_of(other, order) < best[top - 1] } by {
    prove all.has(other) and not first.has(other)
  }

  listing
}

// The modules' ranking, whose row for the rest also totals their unreachable bytes.
pub type GroupRanking {
  pub readonly ranking: Ranking<GroupRow>,
  pub readonly rest_unreachable: Int,
}
  claim @rest_unreachable == @ranking.rest.sum(row => row.unreachable)

pub fn rank_groups(take rows: List<GroupRow>, top: Int, order: Order) -> GroupRanking {
  require top > 0
  claim result.ranking.is_of(old rows, top, row => row.key(order))
  claim result.ranking.total() == (old rows).sum(row => row.size)

  unreachable = rows.sum(row => row.unreachable)
  ranking = ranked_by(rows, top, row => row.key(order))
  GroupRanking { rest_unreachable: unreachable - ranking.rows.sum(row => row.unreachable), ranking }
}
