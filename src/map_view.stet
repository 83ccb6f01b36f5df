// The map command, which lists the whole file from its first byte to its last.

import ./attribution { Attribution }
import ./wording { SizeColumn }

pub fn write<E>(attribution: Attribution, print: fn(Str) fails E) fails E {
  sizes = SizeColumn.new(attribution.header.file_size)
  print("offset    address   {sizes.heading("size")}  owner")
  for span in attribution.ledger.spans {
    address =
      attribution.header.address_of(span.start).map(found => found.hex(8)) else "-".pad_end(8)
    owner = match span.owner {
      :item(item) => "{attribution.symbol_of(item).kind.name} {wording.item(attribution, item)}"
      :padding => "padding"
      :unexplained => "unexplained"
      :metadata(part) => "metadata: {part.title}"
    }

    print("{span.start.hex(8)}  {address}  {sizes.cell(span.size())}  {owner}")
  }
}
