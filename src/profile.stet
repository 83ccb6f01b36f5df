// Follows an image's references, to find how much would vanish with each item and each module.

import parallel
import ./digraph { Batch, Builder, Graph, Shape }
import ./dominators { Tree }
import ./image { Name }
import ./layout { Layout }
import ./owners { Owners }
import ./reader { Reader }
import ./untangle { Item, Untangled }

// The tree's nodes are the items, by their numbers, under a root that stands for the entry points.
pub type Profile {
  pub readonly modules: List<Name>,
  pub readonly untangled: Untangled,
  pub readonly tree: Tree,
  pub readonly retained: List<Int>,  // For each position in the tree.
}

// What a row of a ranking has. The item or the module is known by its number.
pub data Totals { number: Int, size: Int = 0, retained: Int = 0, unreachable: Int = 0 }

// This takes the layout so as to free it before the graph is built.
pub fn Profile.read(reader: Reader, take modules: List<Name>, take layout: Layout) -> Profile {
  untangled = untangle.untangle(layout)
  root = u32(untangled.items.size)
  tree = dominators.build(read_graph(reader, untangled, layout, root), root)
  retained = tree.retained_sizes(untangled.items.map(item => Int(item.size)) + [0])
  Profile { modules, untangled, tree, retained }
}

fn read_graph(reader: Reader, untangled: Untangled, take layout: Layout, root: u32) -> Graph {
  // A symbol with no item is a label in bytes that no item owns. An edge to the root keeps nothing.
  symbol_count = reader.header.count(:symbols)
  (owners, item_of_symbol) = parallel.both_complete(
    () => Owners.new(layout),
    () => untangled.item_of_each_symbol(symbol_count, root),
  )
  _ = take layout

  shape = Shape.new(Int(root) + 1, symbol_count)
  var builder = reader.fold_references(
    16 * shape.block_count(),
    Builder.new(shape, reader.header.count(:references)),
    // Bytes with no symbol may be in use for all we know, so they count as an entry point.
    records => Batch.new(
      shape,
      owners.of_sites(records, root),
      i => image.reference_at(records, i).target,
    ),
    (edit so_far, take batch) => so_far.add(batch),
  )

  entry_points = reader.entry_points()
  builder.add(Batch.new(shape, entry_points.map(_ => root), i => entry_points[i]))
  links = untangled.containments
  builder.add(Batch.new(shape, links.map(link => link.item), i => links[i].symbol))
  builder.finish(item_of_symbol)
}

// Returns the totals of each item, in order of address.
pub fn Profile.items(self) -> List<Totals> {
  sizes = @untangled.items.map(item => Int(item.size))
  List.filled_by(sizes.size, number => {
    if @tree.position_of(number) is some(position) {
      Totals { number, size: sizes[number], retained: @retained[position] }
    } else {
      Totals { number, size: sizes[number], unreachable: sizes[number] }
    }
  })
}

// Returns the totals of each module. It retains whatever any one of its items does, counted once.
pub fn Profile.module_totals(self) -> List<Totals> {
  var modules = List.filled_by(@modules.size, number => Totals { number })
  for item, Item { module: number, size, .. } in @untangled.items {
    edit module = modules[number]
    module.size += size
    if not @tree.is_reached(item) { module.unreachable += size }
  }

  // An item that's below another of the same module has been counted with that one.
  var counted_up_to = List.filled(modules.size, u32(0))
  for position in 1..@tree.nodes.size {
    module = @untangled.items[@tree.nodes[position]].module
    if position < counted_up_to[module] { continue }
    modules[module].retained += @retained[position]
    counted_up_to[module] = @tree.ends[position]
  }

  modules
}
