import ./source { Source }

test "a line's numbers are written as any others are" (
  start: u32,
  address: u32,
  size: u32,
  shift: u8,
) {
  small = Int(size) >> (shift % 32)
  width = max(small.with_commas().size, 11 + shift / 32)
  var lines = Lines.new(0, start, width)
  lines.add_gap(address, small, false)
  offset = Int(start) + address
  expect lines.finish()
    == "{offset.hex(8)}  {Int(address).hex(8)}  {small.with_commas().pad_start(width)}  padding\n".bytes
}

test "a name is written as any other is" (size: u8, position: u8, byte: u8, after: u8) {
  var bytes = List.filled(Int(size) + after, u8('x'))
  if position < bytes.size { bytes[position] = byte }
  var lines = Lines.new(1000, 0, 11)
  lines.add_name(Name { start: 0, size }, Source.memory(bytes).whole(0, bytes.size))
  expect lines.finish() == wording.name(bytes[..size]).bytes
}

test "a size that fills its column leaves the address whole" {
  var lines = Lines.new(0, 0, 13)
  lines.add_gap(0, 1_000_000_000, true)
  expect lines.finish() == "00000000  00000000  1,000,000,000  unexplained\n".bytes
}
