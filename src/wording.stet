// How names and numbers look, in all the commands.

import printf

// Names come from the image, so they could hold anything, such as a terminal's escape codes.
pub fn name(bytes: [u8]) -> Text {
  if bytes.is_empty() { "(no name)" } else { printf.replace_control_chars(bytes.utf8_lossy()) }
}

// Returns what follows an item's name, as in "memcpy +1 alias".
pub fn aliases(count: Int) -> Text {
  if count == 0 { "" } else { " +{count.with_noun("alias", "aliases")}" }
}

// These two marks follow an item's module.
pub fn unreachable(is_dead: Bool) -> Str {
  if is_dead { "  (unreachable)" } else { "" }
}

pub fn overlapped(is_overlapped: Bool) -> Str {
  if is_overlapped { "  (overlapped)" } else { "" }
}

// Returns the caption of the row that stands for those that were left out.
pub fn more(count: Int) -> Text { "and {count.with_commas()} more" }

// Returns a percentage to the nearest tenth, in six characters.
pub fn percentage(part: Int, whole: Int) -> Text {
  if whole == 0 { return "     -" }
  tenths = (part * 2000 + whole) / (2 * whole)
  "{tenths / 10}.{tenths % 10}%".pad_start(6)
}

// A column of byte counts, which is wide enough for the whole file's.
pub type SizeColumn { pub readonly width: Size }

pub fn SizeColumn.new(file_size: Size) -> SizeColumn {
  SizeColumn { width: max(file_size.with_commas().size, "unreachable".size) }
}

pub fn SizeColumn.heading(self, title: Str) -> Text { title.pad_start(@width) }
pub fn SizeColumn.blank(self) -> Text { " ".repeat(@width) }
pub fn SizeColumn.cell(self, size: Int) -> Text { size.with_commas().pad_start(@width) }

expect name("") == "(no name)"
expect name([0x1b, 'c', '\n', 0xff]) == "\u{fffd}c\u{fffd}\u{fffd}"

test percentage {
  0, 0    => "     -"
  2, 3    => " 66.7%"
  1, 2001 => "  0.0%"
  7, 7    => "100.0%"
}
