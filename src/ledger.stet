// The record of where the bytes of a range of a file went. Bytes are charged in order, and a ledger
// can only be joined to the one that it follows, so there's no way to skip one or to charge it
// twice.

import ./image { Kind }
import ./ranking { Row }

pub table Category | title: Str {
  functions        | "functions"
  constants        | "constants"
  tables           | "tables"
  padding          | "padding"
  unexplained      | "unexplained"
  metadata         | "metadata, which isn't in flash"
}

pub table category_of(kind: Kind) -> Category {
  :function => :functions
  :constant => :constants
  :table    => :tables
}

pub data Span { start: Size, end: Size }

pub fn Span.size(self) -> Int { @end - @start }

pub Span is Row {
  fn amount(self) -> Int { @size() }
}

pub type Ledger {
  pub readonly start: Size,
  pub readonly end: Size,         // The bytes before this one have been charged.
  pub readonly totals: [Int; 6],  // For each category.
  // The unexplained runs, in order. The others are too many to keep, and a sweep finds them again.
  pub readonly unexplained: List<Span> = [],
  pub readonly categories: ProofOnly<List<Category>> = proof_only([]),  // One for each byte.
}
  claim @categories.size == @end - @start
  claim every category: Category { @totals[Int(category)] == @categories.count_of(category) }
  claim every j in 0..@unexplained.size {
    every i in 0..j { @unexplained[i].end <= @unexplained[j].start }
  }
  claim every i, category in @categories {
    (category is :unexplained) == has_offset(@unexplained, @start + i)
  }
  claim @start <= @end
  claim @totals.sum() == @end - @start
  claim @totals[Int(Category.unexplained)] == @unexplained.sum(span => span.end - span.start)
  claim every span in @unexplained { @start <= span.start < span.end <= @end }

pub spec fn has_offset(spans: [Span], offset: Int) -> Bool {
  any span in spans { span.start <= offset < span.end }
}

// Returns the total of the functions, the constants and the tables.
pub spec fn Ledger.item_bytes(self) -> Int { @totals[0] + @totals[1] + @totals[2] }

pub fn Ledger.new(start: Size) -> Ledger {
  claim result.start == start and result.end == start and result.item_bytes() == 0

  Ledger { start, end: start, totals: [0; 6] }
}

// Charges a category for every byte before `end` that hasn't been charged yet, if there are any.
pub inline fn Ledger.charge_up_to(edit self, end: Size, category: Category) {
  require end >= @end
  claim @end == end and @start == old @start
  claim @categories == old @categories + repeated(category, end - old @end)
  claim @item_bytes()
    == (old self).item_bytes() + if Int(category) < 3 { end - old @end } else { 0 }

  if category is :unexplained and @end < end { @unexplained.push(Span { start: @end, end }) }
  @totals[Int(category)] += end - @end
  @categories = proof_only(@categories + repeated(category, end - @end))
  @end = end
}

pub spec fn repeated(category: Category, count: Int) -> [Category] {
  claim result.size == max(count, 0) and every one in result { one == category }
  claim every other: Category {
    result.count_of(other) == if other == category { max(count, 0) } else { 0 }
  }

  if count <= 0 { [] } else { repeated(category, count - 1) + [category] }
}

pub fn Ledger.append(edit self, later: Ledger) {
  require later.start == @end
  claim @end == later.end and @start == old @start
  claim @categories == old @categories + later.categories
  claim @item_bytes() == (old self).item_bytes() + later.item_bytes()

  for i in 0..6 { @totals[i] += later.totals[i] }
  @unexplained.extend(later.unexplained)
  @categories = proof_only(@categories + later.categories)
  @end = later.end
}

// Whether the first `count` unexplained runs end at or before an offset.
pub spec fn Ledger.has_passed(self, count: Int, offset: Int) -> Bool {
  0 <= count <= @unexplained.size and every i in 0..count { @unexplained[i].end <= offset }
}

// This is for offsets that come in order. It keeps count of the runs that they've passed.
pub inline fn Ledger.is_unexplained(self, offset: Size, edit passed: Size) -> Bool {
  proved require @has_passed(passed, offset) and @start <= offset < @end
  claim @has_passed(passed, offset) and result == (@categories[offset - @start] is :unexplained)

  while @unexplained.get(passed) is some(span) {
    if offset < span.end { return span.start <= offset }
    passed += 1
  }

  false
}

test "each charge starts where the last one ended" {
  var ledger = Ledger.new(0), later = Ledger.new(6)
  ledger.charge_up_to(4, :tables)
  ledger.charge_up_to(4, :unexplained)
  ledger.charge_up_to(6, :padding)
  later.charge_up_to(9, :tables)
  later.charge_up_to(10, :unexplained)
  ledger.append(later)
  expect ledger.totals == [0, 0, 7, 2, 1, 0] and ledger.unexplained == [Span { start: 9, end: 10 }]
}
