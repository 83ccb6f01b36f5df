// A counting sort, which puts items in order of their groups, and otherwise keeps their order.

// Calls `put(i, place)` for each item, and returns where each group starts, and then the total.
pub inline fn sort<T: Plain>(
  items: [T],
  group_count: Size,
  group_of: fn(T) -> Int,
  put: fn(Int, u32),
) -> List<u32> {
  var bounds = List.filled(group_count + 1, u32(0))
  for item in items { bounds[group_of(item)] += 1 }
  add_up(edit bounds)
  for i, item in reverse items { put(i, take_place(edit bounds[group_of(item)])) }
  bounds
}

// Turns the sizes of some groups into where each one ends.
pub inline fn add_up(edit sizes: [u32]) {
  var total = u32(0)
  for edit size in sizes {
    total += size
    size = total
  }
}

// A group is filled from its end, so once it's full, its bound says where it starts.
pub inline fn take_place(edit bound: u32) -> u32 {
  bound -= 1
  bound
}

test "it's a stable sort" (items: List<u8>) {
  var sorted = List.filled(items.size, u8(0))
  bounds = sort(items, 4, item => item % 4, (i, place) => { sorted[place] = items[i] })
  expect sorted == items.sorted_by(item => item % 4)
  for group, start in bounds { expect start == items.count(item => item % 4 < group) }
}
