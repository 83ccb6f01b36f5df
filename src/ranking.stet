// A ranking of any kind of row. One that's cut short keeps the total of the rest, so its first
// column still adds up.

import ./retention { Tally }
import ./wording { SizeColumn }

// A row's amount is the figure in its first column, which counts bytes or references.
pub trait Row { amount(self) -> Int }

// The first rows of a ranking, and the count and the total amount of the others.
pub type Ranking<R: Row + Plain + Equal> {
  pub readonly rows: List<R>,
  pub readonly rest_count: Int,
  pub readonly rest_amount: Int,
  pub readonly rest: ProofOnly<List<R>>,
}
  claim @rest_count == @rest.size and @rest_amount == @rest.sum(row => row.amount())

pub spec fn Ranking.count(self) -> Int { @rows.size + @rest_count }
pub spec fn Ranking.total(self) -> Int { @rows.sum(row => row.amount()) + @rest_amount }

pub fn Ranking.row_count(self) -> Int {
  claim result == @count()

  @rows.size + @rest_count
}

pub fn Ranking.total_amount(self) -> Int {
  claim result == @total()

  @rows.sum(row => row.amount()) + @rest_amount
}

// Whether a ranking has some rows, with none dropped or repeated, and lists those with the largest
// keys in order.
pub spec fn Ranking.is_of(self, all: [R], top: Int, key: fn(R) -> Int) -> Bool {
  is_permutation(@rows + @rest, all)
    and @rows.size == min(top, all.size)
    and (every j in 0..@rows.size {
      every i in 0..j { key(@rows[i]) >= key(@rows[j]) }
    })
    and every listed in @rows {
      every other in @rest { key(listed) >= key(other) }
    }
}

// Rows that tie stay in their order.
pub fn ranked_by<R: Row + Plain + Equal>(
  take rows: List<R>,
  top: Int,
  key: pure fn(R) -> Int,
) -> Ranking<R> {
  require top > 0
  claim result.is_of(old rows, top, key)
  claim result.count() == (old rows).size and result.total() == (old rows).sum(row => row.amount())

  rows.sort_by_int(row => ~key(row))
  rest = rows.split_off(min(top, rows.size))
  Ranking {
    rows,
    rest_count: rest.size,
    rest_amount: rest.sum(row => row.amount()),
    rest: proof_only(rest),
  }
}

pub fn ranked<R: Row + Plain + Equal>(take rows: List<R>, top: Int) -> Ranking<R> {
  require top > 0
  claim result.is_of(old rows, top, row => row.amount())
  claim result.count() == (old rows).size and result.total() == (old rows).sum(row => row.amount())

  ranked_by(rows, top, row => row.amount())
}

// Makes a ranking from first rows that were found some other way. The others may be too many to
// look at again, so their totals are what's left of the `whole`.
pub fn cut_short<R: Row + Plain + Equal>(
  take rows: List<R>,
  whole: Tally,
  all: ProofOnly<List<R>>,
) -> Ranking<R> {
  proved require are_distinct(all) and are_distinct(rows) and every row in rows { all.has(row) }
  proved require whole.count == all.size and whole.size == all.sum(row => row.amount())
  claim result.rows == old rows and is_permutation(result.rows + result.rest, all)
  claim every row in result.rest { all.has(row) and not result.rows.has(row) }
  claim result.count() == whole.count and result.total() == whole.size

  spec rest = without_all(all, rows)
  proof is_the_rest(all, rows)
  Ranking {
    rest_count: whole.count - rows.size,
    rest_amount: whole.size - rows.sum(row => row.amount()),
    rest: proof_only(rest),
    rows,
  }
}

// Writes nothing if there are no rows. If their amounts overlap, the rest isn't given a total.
pub fn Ranking.write<R, E>(
  self,
  sizes: SizeColumn,
  heading: Str,
  caption: fn(R) -> Text,
  print: fn(Str) fails E,
  amounts_overlap: Bool = false,
) fails E {
  if @rows.is_empty() { return }
  print("\n{heading}")
  for row in @rows { print("{sizes.cell(row.amount())}  {caption(row)}") }
  if @rest_count > 0 {
    cell = if amounts_overlap { sizes.blank() } else { sizes.cell(@rest_amount) }
    print("{cell}  {wording.more(@rest_count)}")
  }
}

spec fn without_all<R: Plain + Equal>(all: [R], rows: [R]) -> [R] {
  row = rows.last() else return all
  rest = without_all(all, rows[..rows.size - 1])
  if rest.find(row) is some(at) { rest.without(at) } else { rest }
}

pub spec fn are_distinct<R: Equal>(rows: [R]) -> Bool {
  every j in 0..rows.size {
    every i in 0..j { rows[i] != rows[j] }
  }
}

proof fn is_the_rest<R: Plain + Equal>(all: [R], rows: [R]) {
  require are_distinct(all), are_distinct(rows), every row in rows { all.has(row) }
  claim is_permutation(rows + without_all(all, rows), all) and are_distinct(without_all(all, rows))
  claim every row: R {
    without_all(all, rows).has(row) == (all.has(row) and not rows.has(row))
  }

  if rows.size > 0 { is_the_rest(all, rows[..rows.size - 1]) }
}
