// The totals of each group of modules, which is a folder or just one module.
part of profile

// Returns the total size of a group's items before some number, or of just the unshared leaves or
// the unreachable ones, if `mark` says which.
spec fn Profile.group_bytes(self, groups: Groups, group: Int, mark: u32?, end: Int) -> Int {
  range_list(0, end).sum(item => @group_share(groups, group, mark, item))
}

spec fn Profile.group_share(self, groups: Groups, group: Int, mark: u32?, item: Int) -> Int {
  is_member = if mark == leaf {
    @is_unshared_in(groups, group, item)
  } else {
    @is_in(groups, group, item)
  }

  if is_member and (mark is none or @tree.positions[item] == mark) {
    @untangled.items[item].size
  } else {
    0
  }
}

spec fn Profile.is_in(self, groups: Groups, group: Int, item: Int) -> Bool {
  0 <= item < @untangled.items.size and groups.has(group, @untangled.items[item].module)
}

spec fn Profile.is_unshared_in(self, groups: Groups, group: Int, item: Int) -> Bool {
  @is_in(groups, group, item) and not is_shared_item(@layout.symbols, item)
}

// Whether any one of a group's unshared items is above an item.
spec fn Profile.is_below_group(self, groups: Groups, group: Int, item: Int) -> Bool {
  any above in 0..@untangled.items.size {
    @is_unshared_in(groups, group, above) and @tree.is_above(above, item)
  }
}

pub spec fn Profile.bytes_below_group(self, groups: Groups, group: Int) -> Int {
  range_list(0, @untangled.items.size).sum(item => {
    if @is_below_group(groups, group, item) { size_of(@untangled.items, item) } else { 0 }
  })
}

pub spec fn Profile.are_groups(self, groups: Groups, rows: [GroupRow]) -> Bool {
  rows.size == groups.all.size and every number, row in rows {
    row.group == number
      and row.size == @group_bytes(groups, number, none, @untangled.items.size)
      and row.unreachable == @group_bytes(groups, number, absent, @untangled.items.size)
      and row.retained == @bytes_below_group(groups, number)
  }
}

// Returns the totals of each group. It retains whatever any one of its items that isn't shared
// does, counted once. Adding up what its modules retain would count some bytes twice.
pub fn Profile.group_totals(self, groups: Groups, shared: [Bool]) -> List<GroupRow> {
  proved require are_shared(@layout.symbols, shared)
  claim @are_groups(groups, result)
  claim result.sum(row => row.size) == @untangled.items.sum(item => Int(item.size))

  shares = @group_shares(groups, shared)
  retained = @group_retained(groups, shares, shared)
  List.filled_by(shares.size, number => {
    [others, leaves, unreachable] = shares[number]
    GroupRow {
      group: number,
      size: Int(others) + leaves + unreachable,
      retained: retained[number],
      unreachable,
    }
  })
}

// The sizes of a group's other reachable items, its unshared leaves and its unreachable items.
type Share = [u32; 3]

spec fn total_of(share: Share) -> Int { Int(share[0]) + share[1] + share[2] }

// Whether some shares are those of the items in a range.
spec fn Profile.are_shares(self, groups: Groups, shares: [Share], first: Int, end: Int) -> Bool {
  0 <= first <= end <= @untangled.items.size
    and shares.size == groups.all.size
    and shares.sum(share => total_of(share))
      == @untangled.items[..end].sum(item => Int(item.size))
        - @untangled.items[..first].sum(item => Int(item.size))
    and every group, share in shares {
      total_of(share)
          == @group_bytes(groups, group, none, end) - @group_bytes(groups, group, none, first)
        and share[1]
          == @group_bytes(groups, group, leaf, end) - @group_bytes(groups, group, leaf, first)
        and share[2]
          == @group_bytes(groups, group, absent, end) - @group_bytes(groups, group, absent, first)
    }
}

fn Profile.group_shares(self, groups: Groups, shared: [Bool]) -> List<Share> {
  proved require are_shared(@layout.symbols, shared)
  claim @are_shares(groups, result, 0, @untangled.items.size)

  bounds: List<Size> = List.filled_by(5, part => @untangled.items.size * part / 4)
  parts =
    parallel.filled_by(4, part => @shares_between(groups, shared, bounds[part], bounds[part + 1]))
  var shares = copy parts[0]
  for part in 1..4 {
    invariant @are_shares(groups, shares, 0, bounds[part])

    prove @are_shares(groups, parts[part], bounds[part], bounds[part + 1])
    add_shares(edit shares, parts[part])
  }

  shares
}

fn Profile.shares_between(
  self,
  groups: Groups,
  shared: [Bool],
  first: Size,
  end: Size,
) -> List<Share> {
  require first <= end <= @untangled.items.size
  proved require are_shared(@layout.symbols, shared)
  claim @are_shares(groups, result, first, end)

  items = @untangled.items[..]
  var shares = List.filled(groups.all.size, [u32(0); 3])
  for i in first..end {
    invariant @are_shares(groups, shares, first, i)

    shares[groups.numbers[items[i].module]][
      Int(@tree.is_leaf(i) & (not shared[i])) + 2 * Int(not @tree.is_reached(i))
    ] += items[i].size
  }

  shares
}

fn add_shares(edit shares: [Share], more: [Share]) {
  require shares.size == more.size
  claim every group, share in shares {
    every k in 0..3 { share[k] == Int((old shares)[group][k]) + more[group][k] }
  }

  claim shares.sum(share => total_of(share))
    == (old shares).sum(share => total_of(share)) + more.sum(share => total_of(share))

  for group, added in more {
    share = shares[group]
    shares[group] = [share[0] + added[0], share[1] + added[1], share[2] + added[2]]
  }
}

fn Profile.group_retained(self, groups: Groups, shares: [Share], shared: [Bool]) -> List<Int> {
  proved require are_shared(@layout.symbols, shared)
  proved require every group, share in shares {
    share[1] == @group_bytes(groups, group, leaf, @untangled.items.size)
  }

  claim result.size == shares.size
    and every group, bytes in result { bytes == @bytes_below_group(groups, group) }

  items = @untangled.items[..]
  var totals = shares.map(share => Int(share[1]))
  var counted_up_to = List.filled(shares.size, u32(0))
  listed = parallel.map(
    @tree.nodes[1..],
    node => (groups.numbers[items[node].module], @retention.retained[node], shared[node]),
  )

  for i, (group, retained, is_shared) in listed {
    invariant every number, total in totals {
      total == @bytes_counted(groups, number, i + 1, items.size)
    }

    invariant every number, end in counted_up_to { @is_counted_up_to(groups, number, i + 1, end) }

    position = i + 1

    // An item that's below an unshared one of the same group has been counted with that one.
    if is_shared or position < counted_up_to[group] { continue }

    proof adds_subtree(self, groups, group, position, counted_up_to[group], items.size)
    totals[group] += retained
    if @tree.dominates_hub(position) { totals[group] -= shares[group][1] }
    counted_up_to[group] = @tree.ends[position]
  }

  prove every group, total in totals { total == @bytes_below_group(groups, group) } by {
    all_is_counted(self, groups, group)
  }

  totals
}

// Whether an item is a group's unshared leaf, or is below one of its unshared items before some
// position.
spec fn Profile.is_counted(self, groups: Groups, group: Int, position: Int, item: Int) -> Bool {
  (@is_unshared_in(groups, group, item) and @tree.positions[item] == leaf)
    or any top in 1..min(position, @tree.nodes.size) {
      @is_unshared_in(groups, group, @tree.nodes[top]) and @tree.is_above(@tree.nodes[top], item)
    }
}

spec fn Profile.bytes_counted(self, groups: Groups, group: Int, position: Int, count: Int) -> Int {
  if count <= 0 { return 0 }
  @bytes_counted(groups, group, position, count - 1)
    + if @is_counted(groups, group, position, count - 1) {
      size_of(@untangled.items, count - 1)
    } else {
      0
    }
}

// Whether `end` is the furthest that a subtree goes, of a group's unshared items before some
// position.
spec fn Profile.is_counted_up_to(
  self,
  groups: Groups,
  group: Int,
  position: Int,
  end: Int,
) -> Bool {
  position <= @tree.nodes.size
    and (every top in 1..position {
      not @is_unshared_in(groups, group, @tree.nodes[top]) or @tree.ends[top] <= end
    })
    and (end == 0 or any top in 1..position {
      @is_unshared_in(groups, group, @tree.nodes[top]) and @tree.ends[top] == end
    })
}

proof fn adds_subtree(
  profile: Profile,
  groups: Groups,
  group: Int,
  position: Int,
  end: Int,
  count: Int,
) {
  require count >= 0,
    0 < position < profile.tree.nodes.size,
    profile.is_counted_up_to(groups, group, position, end)
  require end <= position, profile.is_unshared_in(groups, group, profile.tree.nodes[position])
  claim profile.bytes_counted(groups, group, position + 1, count)
    == profile.bytes_counted(groups, group, position, count)
      + range_list(0, count)
        .sum(item => if profile.tree.is_above(profile.tree.nodes[position], item) {
          size_of(profile.untangled.items, item)
        } else {
          0
        })
      - if position <= profile.tree.hub < profile.tree.ends[position] {
        profile.group_bytes(groups, group, leaf, count)
      } else {
        0
      }

  decreases count

  if count > 0 {
    adds_subtree(profile, groups, group, position, end, count - 1)
    (item, is_below) = (count - 1, profile.tree.is_above(profile.tree.nodes[position], count - 1))
    prove profile.is_counted(groups, group, position + 1, item)
      == (is_below or profile.is_counted(groups, group, position, item))
    prove (is_below and profile.is_counted(groups, group, position, item))
      == (position <= profile.tree.hub < profile.tree.ends[position]
        and profile.is_unshared_in(groups, group, item)
        and profile.tree.positions[item] == leaf)
  }
}

proof fn all_is_counted(profile: Profile, groups: Groups, group: Int) {
  claim profile.bytes_counted(groups, group, profile.tree.nodes.size, profile.untangled.items.size)
    == profile.bytes_below_group(groups, group)
}

// Rule 7, from the user's side. Removing a group's modules takes their unshared items with them. If
// a path gets to another module's symbol without those, the group retains no byte of that symbol.
// The item at `position` is the symbol's own, or any further in.
pub proof fn needed_bytes_are_not_promised(
  profile: Profile,
  header: Header,
  file: [u8],
  groups: Groups,
  group: Int,
  path: [u32],
  needed: Symbol,
  position: Int,
  address: Int,
) {
  require profile.is_sound(header, file), is_path(header, profile.layout.symbols, file, path)
  require every node in path { not profile.is_unshared_in(groups, group, node) }
  require profile.layout.symbols.has(needed),
    not groups.has(group, needed.module),
    covers(needed, address)
  require is_item(profile.layout.symbols, position),
    covers(profile.layout.symbols[position], address),
    ownership.shares_bytes(needed, profile.layout.symbols[position])
  require path[path.size - 1] == items_before(profile.layout.symbols, position)
  require path.size <= (1 << 40) + position  // A list can't be any longer than 2^48.
  claim not profile.is_below_group(groups, group, item_at(profile.layout.symbols, address))
  decreases profile.layout.symbols.size - position

  symbols = profile.layout.symbols
  if range_list(0, symbols.size).find_where(
    next => next > position and is_item(symbols, next) and covers(symbols[next], address)
  ) is some(inner) {
    ownership.numbers_rise(symbols, inner, symbols.size)
    item = u32(items_before(symbols, inner))
    prove ownership.are_neighbors(symbols, position, inner, address)
    prove ownership.shares_bytes(needed, symbols[inner])
    ownership.is_known_by_number(symbols, inner)
    prove profile.untangled.items[item].is_numbered(symbols, item)
    prove profile.untangled.items[item].module == symbols[inner].module
    prove not profile.is_unshared_in(groups, group, item)
    needed_bytes_are_not_promised(
      profile,
      header,
      file,
      groups,
      group,
      path + [item],
      needed,
      inner,
      address,
    )
  }
}
