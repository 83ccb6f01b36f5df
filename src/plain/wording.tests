// How names and numbers look, in all the commands.

import printf
import ./attribution { Attribution }

// Names come from the image, so they could hold anything, such as a terminal's escape codes.
pub fn name(bytes: [u8]) -> Text {
  if bytes.is_empty() { "(no name)" } else { printf.replace_control_chars(bytes.utf8_lossy()) }
}

// Returns a caption such as "memcpy +1 alias  [runtime.c]".
pub fn item(attribution: Attribution, number: Int) -> Text {
  symbol = attribution.symbol_of(number)
  alias_count = Int(attribution.untangled.items[number].alias_count)
  aliases = if alias_count == 0 { "" } else { " +{alias_count.with_noun("alias", "aliases")}" }
  "{name(symbol.name)}{aliases}  [{name(attribution.image.modules[symbol.module])}]"
}

// Returns the same with its kind, as in "table     font  [screen.c]".
pub fn item_with_kind(attribution: Attribution, number: Int) -> Text {
  "{attribution.symbol_of(number).kind.name.pad_end(8)}  {item(attribution, number)}"
}

// Returns the caption of the row that stands for those that were left out.
pub fn more(count: Int) -> Text { "and {count.with_commas()} more" }

// Returns a percentage to the nearest tenth, in six characters.
pub fn share(part: Int, whole: Int) -> Text {
  if whole == 0 { return "     -" }
  tenths = (part * 2000 + whole) / (2 * whole)
  "{tenths / 10}.{tenths % 10}%".pad_start(6)
}

// A column of byte counts, which is wide enough for the whole file's.
pub type SizeColumn { width: Int }

pub fn SizeColumn.new(file_size: Size) -> SizeColumn {
  SizeColumn { width: max(file_size.with_commas().size, "unreachable".size) }
}

pub fn SizeColumn.heading(self, title: Str) -> Text { title.pad_start(@width) }
pub fn SizeColumn.blank(self) -> Text { " ".repeat(@width) }
pub fn SizeColumn.cell(self, size: Int) -> Text { size.with_commas().pad_start(@width) }
