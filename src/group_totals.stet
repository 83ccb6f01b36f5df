// The totals of each group of modules, which is a folder or just one module.
part of profile

// Which of a group's items a size counts.
type Subset = all | unshared_leaves | unreachable

// Returns the total size of some of a group's items, of those before some number.
spec fn Profile.group_bytes(self, groups: Groups, group: Int, subset: Subset, end: Int) -> Int {
  range_list(0, end).sum(item => @size_in(groups, group, subset, item))
}

// Returns an item's size if it's one of those, or else 0.
spec fn Profile.size_in(self, groups: Groups, group: Int, subset: Subset, item: Int) -> Int {
  is_member = match subset {
    :all => @is_in(groups, group, item)
    :unshared_leaves => @is_unshared_in(groups, group, item) and @tree.positions[item] == leaf
    :unreachable => @is_in(groups, group, item) and @tree.positions[item] == absent
  }

  if is_member { @untangled.items[item].size } else { 0 }
}

spec fn Profile.is_in(self, groups: Groups, group: Int, item: Int) -> Bool {
  0 <= item < @untangled.items.size and groups.has(group, @untangled.items[item].module)
}

spec fn Profile.is_unshared_in(self, groups: Groups, group: Int, item: Int) -> Bool {
  @is_in(groups, group, item) and not is_shared_item(@layout.symbols, item)
}

// Whether any one of a group's unshared items is above an item.
spec fn Profile.is_below_group(self, groups: Groups, group: Int, item: Int) -> Bool {
  any above in 0..@untangled.items.size {
    @is_unshared_in(groups, group, above) and @tree.is_above(above, item)
  }
}

pub spec fn Profile.bytes_below_group(self, groups: Groups, group: Int) -> Int {
  range_list(0, @untangled.items.size).sum(item => {
    if @is_below_group(groups, group, item) { size_of(@untangled.items, item) } else { 0 }
  })
}

pub spec fn Profile.are_groups(self, groups: Groups, rows: [GroupRow]) -> Bool {
  rows.size == groups.all.size and every number, row in rows {
    row.group == number
      and row.size == @group_bytes(groups, number, :all, @untangled.items.size)
      and row.unreachable == @group_bytes(groups, number, :unreachable, @untangled.items.size)
      and row.retained == @bytes_below_group(groups, number)
  }
}

// Returns the totals of each group. It retains whatever any one of its items that isn't shared
// does, counted once. Adding up what its modules retain would count some bytes twice.
pub fn Profile.group_totals(self, groups: Groups, shared: [Bool]) -> List<GroupRow> {
  proved require are_shared(@layout.symbols, shared)
  claim @are_groups(groups, result)
  claim result.sum(row => row.size) == @untangled.items.sum(item => Int(item.size))

  sizes = @group_sizes(groups, shared)
  retained = @group_retained(groups, sizes, shared)
  List.filled_by(sizes.size, group => GroupRow {
    group,
    size: sizes[group].all,
    retained: retained[group],
    unreachable: sizes[group].unreachable,
  })
}

// The size of each subset of a group's items. The tree doesn't list its leaves, so what those
// retain is added up here.
data Sizes { all: u32 = 0, unshared_leaves: u32 = 0, unreachable: u32 = 0 }

inline fn Sizes.plus(self, other: Sizes) -> Sizes {
  Sizes {
    all: @all + other.all,
    unshared_leaves: @unshared_leaves + other.unshared_leaves,
    unreachable: @unreachable + other.unreachable,
  }
}

// Whether `sizes` has each group's, counting only the items in a range.
spec fn Profile.are_sizes(self, groups: Groups, sizes: [Sizes], first: Int, end: Int) -> Bool {
  0 <= first <= end <= @untangled.items.size
    and sizes.size == groups.all.size
    and sizes.sum(one => Int(one.all))
      == @untangled.items[..end].sum(item => Int(item.size))
        - @untangled.items[..first].sum(item => Int(item.size))
    and every group, one in sizes {
      one.all == @group_bytes(groups, group, :all, end) - @group_bytes(groups, group, :all, first)
        and one.unshared_leaves
          == @group_bytes(groups, group, :unshared_leaves, end)
            - @group_bytes(groups, group, :unshared_leaves, first)
        and one.unreachable
          == @group_bytes(groups, group, :unreachable, end)
            - @group_bytes(groups, group, :unreachable, first)
    }
}

// The items are divided among the cores in this many parts. Each part needs sizes for every group,
// so there are few.
const part_count = 4

fn Profile.group_sizes(self, groups: Groups, shared: [Bool]) -> List<Sizes> {
  proved require are_shared(@layout.symbols, shared)
  claim @are_sizes(groups, result, 0, @untangled.items.size)

  bounds: List<Size> =
    List.filled_by(part_count + 1, part => @untangled.items.size * part / part_count)
  parts = parallel.filled_by(
    part_count,
    part => @sizes_between(groups, shared, bounds[part], bounds[part + 1]),
  )
  var sizes = copy parts[0]
  for part in 1..part_count {
    invariant @are_sizes(groups, sizes, 0, bounds[part])

    add_sizes(edit sizes, parts[part])
  }

  sizes
}

fn Profile.sizes_between(
  self,
  groups: Groups,
  shared: [Bool],
  first: Size,
  end: Size,
) -> List<Sizes> {
  require first <= end <= @untangled.items.size
  proved require are_shared(@layout.symbols, shared)
  claim @are_sizes(groups, result, first, end)

  items = @untangled.items[..]
  var sizes = List.filled(groups.all.size, Sizes {})
  for i in first..end {
    invariant @are_sizes(groups, sizes, first, i)

    // Leaves and other items come in no pattern, so a branch would often be mispredicted. `&` has
    // none.
    is_unshared_leaf = @tree.is_leaf(i) & (not shared[i])
    (group, size) = (groups.numbers[items[i].module], items[i].size)
    sizes[group] = sizes[group].plus(Sizes {
      all: size,
      unshared_leaves: if is_unshared_leaf { size } else { 0 },
      unreachable: if @tree.is_reached(i) { 0 } else { size },
    })
  }

  sizes
}

fn add_sizes(edit sizes: [Sizes], more: [Sizes]) {
  require sizes.size == more.size
  claim every group, one in sizes {
    one.all == Int((old sizes)[group].all) + more[group].all
      and one.unshared_leaves
        == Int((old sizes)[group].unshared_leaves) + more[group].unshared_leaves
      and one.unreachable == Int((old sizes)[group].unreachable) + more[group].unreachable
  }

  claim sizes.sum(one => Int(one.all))
    == (old sizes).sum(one => Int(one.all)) + more.sum(one => Int(one.all))

  for group, added in more { sizes[group] = sizes[group].plus(added) }
}

fn Profile.group_retained(self, groups: Groups, sizes: [Sizes], shared: [Bool]) -> List<Int> {
  proved require are_shared(@layout.symbols, shared)
  proved require every group, one in sizes {
    one.unshared_leaves == @group_bytes(groups, group, :unshared_leaves, @untangled.items.size)
  }

  claim result.size == sizes.size
    and every group, bytes in result { bytes == @bytes_below_group(groups, group) }

  items = @untangled.items[..]
  var totals = sizes.map(one => Int(one.unshared_leaves))
  var counted_up_to = List.filled(sizes.size, u32(0))
  listed = parallel.map(
    @tree.nodes[1..],
    node => (groups.numbers[items[node].module], @retention.retained[node], shared[node]),
  )

  for i, (group, retained, is_shared) in listed {
    invariant every number, total in totals {
      total == @bytes_counted(groups, number, i + 1, items.size)
    }

    invariant every number, end in counted_up_to { @is_counted_up_to(groups, number, i + 1, end) }

    position = i + 1

    // An item that's below an unshared one of the same group has been counted with that one.
    if is_shared or position < counted_up_to[group] { continue }

    proof adds_subtree(self, groups, group, position, counted_up_to[group], items.size)
    totals[group] += retained
    if @tree.dominates_hub(position) { totals[group] -= sizes[group].unshared_leaves }
    counted_up_to[group] = @tree.ends[position]
  }

  prove every group, total in totals { total == @bytes_below_group(groups, group) } by {
    all_is_counted(self, groups, group)
  }

  totals
}

// Whether an item is a group's unshared leaf, or is below one of its unshared items before some
// position.
spec fn Profile.is_counted(self, groups: Groups, group: Int, position: Int, item: Int) -> Bool {
  (@is_unshared_in(groups, group, item) and @tree.positions[item] == leaf)
    or any top in 1..min(position, @tree.nodes.size) {
      @is_unshared_in(groups, group, @tree.nodes[top]) and @tree.is_above(@tree.nodes[top], item)
    }
}

spec fn Profile.bytes_counted(self, groups: Groups, group: Int, position: Int, count: Int) -> Int {
  if count <= 0 { return 0 }
  @bytes_counted(groups, group, position, count - 1)
    + if @is_counted(groups, group, position, count - 1) {
      size_of(@untangled.items, count - 1)
    } else {
      0
    }
}

// Whether `end` is the furthest that a subtree goes, of a group's unshared items before some
// position.
spec fn Profile.is_counted_up_to(
  self,
  groups: Groups,
  group: Int,
  position: Int,
  end: Int,
) -> Bool {
  position <= @tree.nodes.size
    and (every top in 1..position {
      not @is_unshared_in(groups, group, @tree.nodes[top]) or @tree.ends[top] <= end
    })
    and (end == 0 or any top in 1..position {
      @is_unshared_in(groups, group, @tree.nodes[top]) and @tree.ends[top] == end
    })
}

proof fn adds_subtree(
  profile: Profile,
  groups: Groups,
  group: Int,
  position: Int,
  end: Int,
  count: Int,
) {
  require count >= 0,
    0 < position < profile.tree.nodes.size,
    profile.is_counted_up_to(groups, group, position, end)
  require end <= position, profile.is_unshared_in(groups, group, profile.tree.nodes[position])
  claim profile.bytes_counted(groups, group, position + 1, count)
    == profile.bytes_counted(groups, group, position, count)
      + range_list(0, count)
        .sum(item => if profile.tree.is_above(profile.tree.nodes[position], item) {
          size_of(profile.untangled.items, item)
        } else {
          0
        })
      - if position <= profile.tree.hub < profile.tree.ends[position] {
        profile.group_bytes(groups, group, :unshared_leaves, count)
      } else {
        0
      }

  decreases count

  if count > 0 {
    adds_subtree(profile, groups, group, position, end, count - 1)
    (item, is_below) = (count - 1, profile.tree.is_above(profile.tree.nodes[position], count - 1))
    prove profile.is_counted(groups, group, position + 1, item)
      == (is_below or profile.is_counted(groups, group, position, item))
    prove (is_below and profile.is_counted(groups, group, position, item))
      == (position <= profile.tree.hub < profile.tree.ends[position]
        and profile.is_unshared_in(groups, group, item)
        and profile.tree.positions[item] == leaf)
  }
}

proof fn all_is_counted(profile: Profile, groups: Groups, group: Int) {
  claim profile.bytes_counted(groups, group, profile.tree.nodes.size, profile.untangled.items.size)
    == profile.bytes_below_group(groups, group)
}

// Rule 7, from the user's side. Removing a group's modules takes their unshared items with them. If
// a path gets to another module's symbol without those, the group retains no byte of that symbol.
// The item at `position` is the symbol's own, or any further in.
pub proof fn needed_bytes_are_not_promised(
  profile: Profile,
  header: Header,
  file: [u8],
  groups: Groups,
  group: Int,
  path: [u32],
  needed: Symbol,
  position: Int,
  address: Int,
) {
  require profile.is_sound(header, file), is_path(header, profile.layout.symbols, file, path)
  require every node in path { not profile.is_unshared_in(groups, group, node) }
  require profile.layout.symbols.has(needed),
    not groups.has(group, needed.module),
    covers(needed, address)
  require is_item(profile.layout.symbols, position),
    covers(profile.layout.symbols[position], address),
    ownership.shares_bytes(needed, profile.layout.symbols[position])
  require path[path.size - 1] == items_before(profile.layout.symbols, position)
  require path.size <= (1 << 40) + position  // A list can't be any longer than 2^48.
  claim not profile.is_below_group(groups, group, item_at(profile.layout.symbols, address))
  decreases profile.layout.symbols.size - position

  symbols = profile.layout.symbols
  if range_list(0, symbols.size).find_where(
    next => next > position and is_item(symbols, next) and covers(symbols[next], address)
  ) is some(inner) {
    ownership.numbers_rise(symbols, inner, symbols.size)
    item = u32(items_before(symbols, inner))
    prove ownership.are_neighbors(symbols, position, inner, address)
    prove ownership.shares_bytes(needed, symbols[inner])
    ownership.is_known_by_number(symbols, inner)
    prove profile.untangled.items[item].is_numbered(symbols, item)
    prove profile.untangled.items[item].module == symbols[inner].module
    prove not profile.is_unshared_in(groups, group, item)
    needed_bytes_are_not_promised(
      profile,
      header,
      file,
      groups,
      group,
      path + [item],
      needed,
      inner,
      address,
    )
  }
}
