// Follows an image's references, to find how much would vanish with each item and each module.

import ./attribution { Attribution }
import ./digraph { Batch, Builder, Graph, Shape }
import ./dominators { Tree }
import ./image
import ./owners { Owners }
import ./reader { Reader }

// The tree's nodes are the items, by their numbers, under a root that stands for the entry points.
pub type Profile {
  pub readonly attribution: Attribution,
  pub readonly tree: Tree,
  pub readonly retained: List<Int>,  // For each position in the tree.
}

// What a row of a ranking has. The item or the module is known by its number.
pub data Totals { number: Int, size: Int = 0, retained: Int = 0, unreachable: Int = 0 }

pub fn Profile.new(reader: Reader) -> Profile {
  attributed = attribution.attribute(reader)
  root = u32(attributed.untangled.items.size)
  tree = dominators.build(graph_of(reader, attributed, root), root)
  retained = tree.retained_sizes(attributed.untangled.sizes + [0])
  Profile { attribution: attributed, tree, retained }
}

fn graph_of(reader: Reader, attributed: Attribution, root: u32) -> Graph {
  untangled = attributed.untangled
  owners = Owners.new(attributed.layout)
  shape = Shape.new(Int(root) + 1, reader.header.count(:symbols))
  var builder = reader.fold_references(
    16 * shape.block_count(),
    Builder.new(shape, reader.header.count(:references)),
    records => {
      // Bytes with no symbol may be in use for all we know, so they count as an entry point.
      sources = owners.of_sites(records, root)
      Batch.new(shape, sources, i => image.reference_at(records, i).target)
    },
    (edit so_far, take batch) => so_far.add(batch),
  )

  entry_points = reader.entry_points()
  builder.add(Batch.new(shape, entry_points.map(_ => root), i => entry_points[i]))
  links = untangled.containments
  builder.add(
    Batch.new(shape, links.map(link => link.from), i => untangled.items[links[i].to].symbol)
  )

  // A symbol with no item is a label in bytes that no item owns. An edge to the root keeps nothing.
  builder.finish(untangled.item_of_symbol.map(item => item else root))
}

// Returns the totals of each item, in order of address.
pub fn Profile.items(self) -> List<Totals> {
  sizes = @attribution.untangled.sizes
  List.filled_by(sizes.size, number => {
    if @tree.position_of(number) is some(position) {
      Totals { number, size: sizes[number], retained: @retained[position] }
    } else {
      Totals { number, size: sizes[number], unreachable: sizes[number] }
    }
  })
}

// Returns the totals of each module. It retains whatever any one of its items does, counted once.
pub fn Profile.modules(self) -> List<Totals> {
  var modules = List.filled_by(@attribution.modules.size, number => Totals { number })
  for item, size in @attribution.untangled.sizes {
    edit module = modules[@attribution.symbol_of(item).module]
    module.size += size
    if not @tree.is_reached(item) { module.unreachable += size }
  }

  // An item that's below another of the same module has been counted with that one.
  var counted_up_to = List.filled(modules.size, u32(0))
  for position in 1..@tree.nodes.size {
    module = @attribution.symbol_of(@tree.nodes[position]).module
    if position < counted_up_to[module] { continue }
    modules[module].retained += @retained[position]
    counted_up_to[module] = @tree.ends[position]
  }

  modules
}
