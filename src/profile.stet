// Follows an image's references, to find how much would vanish with each item and each module.

import parallel
import ./dominators { Tree }
import ./image { Name }
import ./layout { Layout }
import ./needs
import ./reader { Reader }
import ./untangle { Untangled }

// The tree's nodes are the items, by their numbers, under a root that stands for the entry points.
pub type Profile {
  pub readonly modules: List<Name>,
  pub readonly untangled: Untangled,
  pub readonly tree: Tree,
  pub readonly retained: List<u32>,  // For each node.
  pub readonly leaves: Tally,
  pub readonly unreachable: Tally,  // This leaves out the items that own no bytes.
}

// A number of items, and their total size.
pub data Tally { count: Int = 0, size: Int = 0 }

pub fn Tally.plus(self, other: Tally) -> Tally {
  Tally { count: @count + other.count, size: @size + other.size }
}

// What a row of a ranking has. The item or the module is known by its number.
pub data Totals { number: Int, size: Int = 0, retained: Int = 0, unreachable: Int = 0 }

// This takes the layout so as to free it before the graph is built.
pub fn Profile.read(reader: Reader, take modules: List<Name>, take layout: Layout) -> Profile {
  untangled = untangle.untangle(layout)
  root = u32(untangled.items.size)
  tree = dominators.build(needs.read_graph(reader, untangled, layout), root)
  items = untangled.items[..]

  // A leaf retains just itself.
  var retained = List.filled(items.size + 1, u32(0))
  bounds = List.filled_by(17, part => items.size * part / 16)
  tallies = parallel.map_parts(edit retained, bounds, (part, edit own) => {
    var leaves = Tally {}, unreachable = Tally {}
    for i, edit size in own {
      node = bounds[part] + i
      size = if tree.is_leaf(node) { items[node].size } else { 0 }
      lost = if tree.is_reached(node) { 0 } else { items[node].size }
      leaves = leaves.plus(Tally { count: Int(tree.is_leaf(node)), size })
      unreachable = unreachable.plus(Tally { count: Int(lost > 0), size: lost })
    }

    (leaves, unreachable)
  })

  var leaves = Tally {}, unreachable = Tally {}
  for tally in tallies {
    (leaves, unreachable) = (leaves.plus(tally.0), unreachable.plus(tally.1))
  }

  var sizes = parallel.map(tree.nodes, node => if node == root { 0 } else { items[node].size })
  sizes[tree.hub] += u32(leaves.size)
  for position, size in tree.retained_sizes(sizes) { retained[tree.nodes[position]] = u32(size) }
  Profile { modules, untangled, tree, retained, leaves, unreachable }
}

pub fn Profile.root(self) -> u32 { @tree.nodes[0] }

// Returns the size of all the items.
pub fn Profile.total(self) -> Int { @retained[@root()] + @unreachable.size }

pub inline fn Profile.unreachable_size(self, item: Int) -> u32 {
  @untangled.items[item].size * u32(Int(not @tree.is_reached(item)))
}

pub fn Profile.item(self, number: Int) -> Totals {
  size = @untangled.items[number].size
  Totals { number, size, retained: @retained[number], unreachable: @unreachable_size(number) }
}

// Returns how many other items one dominates.
pub fn Profile.count_below(self, item: u32) -> Int {
  position = @tree.position_of(item) else return 0
  Int(@tree.ends[position])
    - position
    - 1
    + if @tree.dominates_hub(position) { @leaves.count } else { 0 }
}

// Returns the totals of each module. It retains whatever any one of its items does, counted once.
pub fn Profile.module_totals(self) -> List<Totals> {
  items = @untangled.items[..]

  // The sizes of each module's listed items, its leaves and its unreachable items.
  shares = parallel.fold(
    items.size,
    4,
    List.filled(@modules.size, [u32(0); 3]),
    (edit sums, i) => {
      sums[items[i].module][
        Int(@tree.is_leaf(i)) + 2 * Int(not @tree.is_reached(i))
      ] += items[i].size
    },
    (edit sums, take more) => for module, edit sum in sums {
      for k in 0..3 { sum[k] += more[module][k] }
    },
  )

  var modules = List.filled_by(shares.size, number => {
    [listed, leaves, unreachable] = shares[number]
    Totals { number, size: listed + leaves + unreachable, retained: leaves, unreachable }
  })

  // An item that's below another of the same module has been counted with that one.
  var counted_up_to = List.filled(modules.size, u32(0))
  listed = parallel.map(@tree.nodes[1..], node => (items[node].module, @retained[node]))
  for i, (module, retained) in listed {
    position = i + 1
    if position < counted_up_to[module] { continue }
    modules[module].retained += retained
    if @tree.dominates_hub(position) { modules[module].retained -= shares[module][1] }
    counted_up_to[module] = @tree.ends[position]
  }

  modules
}
