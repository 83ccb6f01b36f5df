// The record of who owns each byte of a file. Bytes are charged in order from the first, so there's
// no way to skip one or to charge it twice.

import ./image { Part }

pub type Owner =
  | item(u32)  // A function, a constant or a table, by its number.
  | padding
  | unexplained
  | metadata(Part)  // The header or one of the linker's tables, which don't go into flash.

pub data Span { start: Size, end: Size, owner: Owner }

pub fn Span.size(self) -> Int { @end - @start }

pub type Ledger {
  pub readonly spans: List<Span> = [],
  pub readonly end: Size = 0,  // The bytes before this one have been charged.
  pub readonly item_sizes: List<Int>,
  pub readonly padding: Int = 0,
  pub readonly unexplained: Int = 0,
  pub readonly metadata: Int = 0,
}
  // No byte is in two spans, and none is left out.
  claim every span in @spans { span.start < span.end <= @end }
  claim every j in 0..@spans.size {
    every i in 0..j { @spans[i].end <= @spans[j].start }
  }
  claim @spans.sum(span => span.end - span.start) == @end
  // Each total is that of its owner's spans, and the totals add up.
  claim every span in @spans {
    if span.owner is :item(item) { item < @item_sizes.size }
  }
  claim every number, size in @item_sizes {
    size == bytes_where(@spans, owner => owner is :item(item) and item == number)
  }
  claim @padding == bytes_where(@spans, owner => owner is :padding)
  claim @unexplained == bytes_where(@spans, owner => owner is :unexplained)
  claim @metadata == bytes_where(@spans, owner => owner is :metadata(_))
  claim @item_sizes.sum() + @padding + @unexplained + @metadata == @end

spec fn bytes_where(spans: [Span], is_wanted: fn(Owner) -> Bool) -> Int {
  spans.sum(span => if is_wanted(span.owner) { span.end - span.start } else { 0 })
}

pub fn Ledger.new(item_count: Size) -> Ledger {
  claim result.end == 0 and result.item_sizes.size == item_count

  Ledger { item_sizes: List.filled(item_count, 0) }
}

pub spec fn Ledger.total(self) -> Int { @item_sizes.sum() + @padding + @unexplained + @metadata }

// Charges the owner for every byte before `end` that hasn't been charged yet, if there are any.
pub fn Ledger.charge_up_to(edit self, end: Size, owner: Owner) {
  require end >= @end
  claim @end == end and @item_sizes.size == old @item_sizes.size

  span = Span { start: @end, end, owner }
  if span.size() == 0 { return }
  match owner {
    :item(item) => @item_sizes[item] += span.size()
    :padding => @padding += span.size()
    :unexplained => @unexplained += span.size()
    :metadata(_) => @metadata += span.size()
  }

  @spans.push(span)
  @end = end
}

test "each charge starts where the last one ended" {
  var ledger = Ledger.new(2)
  ledger.charge_up_to(4, :item(1))
  ledger.charge_up_to(4, :unexplained)
  ledger.charge_up_to(6, :padding)
  ledger.charge_up_to(9, :item(1))
  expect ledger.spans == [
    Span { start: 0, end: 4, owner: :item(1) },
    Span { start: 4, end: 6, owner: :padding },
    Span { start: 6, end: 9, owner: :item(1) },
  ]
  expect ledger.item_sizes == [0, 7] and ledger.padding == 2 and ledger.unexplained == 0
}
