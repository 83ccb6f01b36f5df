// The record of who owns each byte of a file. Bytes are charged in order from the first, so there's
// no way to skip one or to charge it twice.

import ./image { Part }

pub type Owner =
  | item(u32)  // A function, a constant or a table, by its number.
  | padding
  | unexplained
  | metadata(Part)  // The header or one of the linker's tables, which don't go into flash.

pub data Span { start: Size, end: Size, owner: Owner }

pub fn Span.size(self) -> Int { @end - @start }

pub type Ledger {
  pub readonly spans: List<Span> = [],
  pub readonly end: Size = 0,  // The bytes before this one have been charged.
  pub readonly item_sizes: List<Int>,
  pub readonly padding: Int = 0,
  pub readonly unexplained: Int = 0,
  pub readonly metadata: Int = 0,
}

pub fn Ledger.new(item_count: Size) -> Ledger { Ledger { item_sizes: List.filled(item_count, 0) } }

// Charges the owner for every byte before `end` that hasn't been charged yet, if there are any.
pub fn Ledger.charge_up_to(edit self, end: Size, owner: Owner) {
  require end >= @end

  span = Span { start: @end, end, owner }
  if span.size() == 0 { return }
  match owner {
    :item(item) => @item_sizes[item] += span.size()
    :padding => @padding += span.size()
    :unexplained => @unexplained += span.size()
    :metadata(_) => @metadata += span.size()
  }

  @spans.push(span)
  @end = end
}
