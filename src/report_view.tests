import ./linker { Linker }
import ./tangles

fn report(file: [u8], top: Int, order: Order) -> Text {
  var text = ""
  Report.read(tangles.open(file), top, order).write(line => text.add("{line}\n"))
  text
}

// Returns the first number of each row of the section that begins with `title`, if there is one.
fn first_column(text: Str, title: Str) -> List<Int> {
  section = text.split_text("\n\n").first_where(part => part.starts_with(title)) else return []
  section.lines().filter_map(line => (try line.words().first()).replace(",", "").to_int())
}

type Top = Int where 1 <= it <= 25

test "the printed sizes add up to the file's length" (seed: Int, top: Top, order: Order) {
  file = tangles.tangle(seed)
  text = report(file, top, order)
  kinds = first_column(text, "The file")
  expect kinds.sum() == file.size
  expect first_column(text, "Items").sum() == kinds[..3].sum()
  expect first_column(text, "Modules").sum() == kinds[..3].sum()
  expect first_column(text, "Unexplained").sum() == kinds[4]
}

test "an image with nothing in it has only a summary" {
  text = report(Linker.new().finish(), 5, :retained)
  expect first_column(text, "The file") == [0, 0, 0, 0, 0, 56] and not text.contains("\n\n")
}

test "bytes after the last part are listed as unexplained" {
  expect report(Linker.new().finish() + [7], 5, :retained).ends_with("""
    Unexplained: 1 byte that nothing accounts for.
              1  at offset 00000038, outside the flash

    """)
}
