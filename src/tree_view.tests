import ./linker { Definition, Linker }
import ./tangles

// Draws a program in which each function calls the next.
fn draw_chain(length: Size) -> List<Text> {
  var linker = Linker.new(), lines = List<Text>()
  _ = linker.add_module("a.c")
  chain = List.filled_by(length, i => linker.place(Definition { name: "f{i}" }, 2))
  if chain.first() is some(first) { linker.add_entry_point(first) }
  for i in 1..length { linker.refer(chain[i - 1], chain[i]) }
  file = linker.finish()
  Drawing.read(tangles.open(file), 1, 1000).write(line => lines.push(line))
  lines
}

test "a program with no entry point has only the root" {
  expect draw_chain(0)[1..] == ["                       0  entry points"]
}

test "a long chain stops moving to the right" {
  lines = draw_chain(100)
  indent = " ".repeat(3 * 31)
  expect lines[33] == "          2          138  {indent}└─ f31  [a.c]"
  expect lines[34] == "          2          136  {indent}(depth 33) └─ f32  [a.c]"
  expect lines[101..] == ["          2            2  {indent}(depth 100) └─ f99  [a.c]"]
}
