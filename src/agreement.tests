// The program has to print just what its plain version does, and refuse an image in the same words.

import ./image
import ./linker { Definition, Linker }
import ./map_view { Listing }
import ./plain/commands as plain
import ./plain/image as plain_image
import ./reader { Reader }
import ./report_view { Report }
import ./report_rows { Order }
import ./sample
import ./tangles
import ./tree_view { Drawing }

type Command =
  | report(top: Int, order: Order)
  | folders(top: Int, order: Order, depth: Int)
  | tree(top: Int, depth: Int)
  | map

locked type Page { bytes: List<u8> = [] }

port Printed {
  add(bytes: [u8])
  text() -> Text
}

Page is Printed {
  fn add(edit self, bytes: [u8]) { @bytes.extend(bytes) }
  fn text(self) -> Text { @bytes.utf8() else panic("a map is UTF-8") }
}

fn listed(reader: Reader) -> Text {
  with Printed = Page {} {
    Listing.read(reader).write(lines => Printed.add(lines))
    Printed.text()
  }
}

fn output(file: [u8], command: Command, batch_size: Size) -> Text {
  var text = ""
  reader = Reader.open(:memory(file), batch_size)
  match command {
    :report(top, order) => Report.read(reader, top, order).write(line => text.add("{line}\n"))
    :folders(top, order, depth) =>
      Report.read(reader, top, order, depth).write(line => text.add("{line}\n"))
    :tree(top, depth) => Drawing.read(reader, top, depth).write(line => text.add("{line}\n"))
    :map => return listed(reader)
  }

  text
}

fn plain_output(file: [u8], command: Command) -> Text {
  match command {
    :report(top, order) => plain.report(file, top, order is :size)
    :folders(top, order, depth) => plain.report(file, top, order is :size, depth)
    :tree(top, depth) => plain.tree(file, top, depth)
    :map => plain.map(file)
  } catch plain_image.Damaged(damage) {
    damage.text()
  }
}

fn expect_agreement(file: [u8], top: Int) {
  for command in [Command.report(top, :retained), :report(top, :size), :tree(top, top), :map] {
    expected = plain_output(file, command)
    for batch_size in [2, 32, 1 << 13] {
      found = output(file, command, batch_size) catch image.Damaged(damage) { damage.text() }
      expect found == expected
    }
  }
}

test "on the samples" {
  top = each(1, 15, Int.max_value())
  expect_agreement(sample.thermostat(), top)
  expect_agreement(sample.synthetic(600), top)
}

test "on small tangles" (seed: Int, top: u8) {
  expect_agreement(tangles.tangle(seed), Int(top % 24) + 1)
}

test "on programs" (seed: Int, symbol_count: u8, is_cut_short: Bool) {
  expect_agreement(tangles.program(seed, symbol_count), if is_cut_short { 3 } else { 1000 })
}

type Few = Int where 1 <= it <= 4

test "on modules in folders, with and without --folders" (
  seed: Int,
  is_tangle: Bool,
  top: Few,
  depth: Few,
) {
  file = tangles.in_folders(tangles.any_image(seed, is_tangle), seed)
  for order in Order.all {
    for command in [Command.report(top, order), :folders(top, order, depth)] {
      expect output(file, command, 4) == plain_output(file, command)
    }
  }
}

test "on images whose parts are in any order" (seed: Int, is_empty: Bool) {
  file = if is_empty { Linker.new().finish() } else { tangles.tangle(seed) }
  expect_agreement(tangles.rearranged(file, seed), 100)
}

test "on images with several damaged bytes" (seed: Int, damage: [(u16, u8); 3]) {
  var file = tangles.tangle(seed)
  for (position, byte) in damage { file[Int(position) % file.size] = byte }
  expect_agreement(file, 5)
}

test "on names so long that a window's lines can't all be held" {
  var linker = Linker.new()
  _ = linker.add_module("m".repeat(65_535))
  _ = linker.place(Definition { name: "f".repeat(65_535) }, 100)
  for i in 0..40 { _ = linker.define(Definition { name: "t" }, 2 * i + 1, 1) }
  file = linker.finish()
  expect output(file, :map, 1 << 13) == plain_output(file, :map)
}

// Only a graph with thousands of edges has a hub with most of them below it.
test "on larger programs" {
  file = tangles.program(each(0..8), 3000)
  for command in [Command.report(1000, :retained), :tree(3, 2), :tree(3000, 40), :map] {
    expect output(file, command, 256) == plain_output(file, command)
  }
}
