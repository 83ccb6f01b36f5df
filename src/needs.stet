// Turns an image's references, entry points and overlaps into a graph. Its nodes are the items, by
// their numbers, and then a root that stands for the entry points.

import cores
import parallel
import ./digraph { Batch, Builder, Graph, Shape }
import ./image { Header, Symbol, word }
import ./layout { Layout, are_listed }
import ./owners { Owners, owner_or }
import ./ownership { are_neighbors, are_numbered, is_item, item_of, items_before }
import ./reader { Reader }
import ./relations
import ./untangle { Untangled }

pub spec fn root_of(symbols: [Symbol]) -> Int { items_before(symbols, symbols.size) }

// Whether one node needs another. Bytes with no symbol may be in use for all we know, so a
// reference from them counts as an entry point.
pub spec fn needs(header: Header, symbols: [Symbol], file: [u8], from: Int, to: Int) -> Bool {
  opaque
  to >= 0
    and ((any symbol in symbols {
      item_of(symbols, symbol) == to and refers(header, symbols, file, from, symbol.number)
    }) or contains(symbols, from, to))
}

spec fn refers(header: Header, symbols: [Symbol], file: [u8], from: Int, target: Int) -> Bool {
  (any number in 0..header.count(:references) {
    source_of(header, symbols, file, number) == from and target_of(header, file, number) == target
  })
    or (from == root_of(symbols) and any number in 0..header.count(:entry_points) {
      word(header.bytes_of(:entry_points, file), 4 * number) == target
    })
}

spec fn source_of(header: Header, symbols: [Symbol], file: [u8], reference: Int) -> Int {
  owner_or(symbols, word(header.bytes_of(:references, file), 8 * reference), root_of(symbols))
}

spec fn target_of(header: Header, file: [u8], reference: Int) -> Int {
  word(header.bytes_of(:references, file), 8 * reference + 4)
}

pub spec fn contains(symbols: [Symbol], from: Int, to: Int) -> Bool {
  any inner in 0..symbols.size {
    any outer in 0..inner {
      items_before(symbols, outer) == from
        and items_before(symbols, inner) == to
        and any address: Int { are_neighbors(symbols, outer, inner, address) }
    }
  }
}

// This takes the layout so as to free it before the graph is built.
pub fn read_graph(reader: Reader, untangled: Untangled, take layout: Layout) -> Graph {
  proved require untangled.describes(layout)
  claim if succeeds { result.shape.node_count == untangled.items.size + 1 }
  claim every file: List<u8> {
    if succeeds and reader.holds(file) { reader.header.has_valid_links(file) }
  }

  // No edge is dropped.
  claim every file: List<u8> {
    if succeeds and reader.holds(file) and are_listed(reader.header, file, (old layout).symbols) {
      has_needs(reader.header, (old layout).symbols, file, result)
    }
  }

  // A symbol with no item is a label in bytes that no item owns. An edge to the root keeps nothing.
  (symbol_count, root) = (reader.header.count(:symbols), u32(untangled.items.size))
  laid_out: ProofOnly<Layout> = proof_only(layout)
  (owners, item_of_symbol) = parallel.both_complete(
    () => Owners.new(layout),
    () => untangled.item_of_each_symbol(laid_out, symbol_count, root),
  )
  _ = take layout

  shape = Shape.new(Int(root) + 1, symbol_count)
  var builder = read_references(reader, owners, shape, root)
  entry_points = read_entry_points(reader, shape, root)
  links = untangled.relations.containments
  overlaps = Batch.new(shape, links.map(link => link.item), links.map(link => link.symbol))
  builder.add(entry_points)
  builder.add(overlaps)
  spec built = builder
  graph = builder.finish(item_of_symbol)
  prove every file: List<u8> {
    if reader.holds(file) and are_listed(reader.header, file, owners.symbols) {
      has_needs(reader.header, owners.symbols, file, graph)
    }
  } by {
    prove every link in links {
      if link.symbol < symbol_count { built.has_edge(link.item, link.symbol) }
    }

    prove every number in 0..reader.header.count(:entry_points) {
      built.has_edge(root, word(reader.header.bytes_of(:entry_points, file), 4 * number))
    }

    prove every number in 0..reader.header.count(:references) {
      built.has_edge(
        source_of(reader.header, owners.symbols, file, number),
        target_of(reader.header, file, number),
      )
    }

    no_need_is_dropped(reader.header, owners.symbols, file, links, built, item_of_symbol, graph)
  }

  graph
}

pub spec fn has_needs(header: Header, symbols: [Symbol], file: [u8], graph: Graph) -> Bool {
  opaque
  every from: u32 {
    every to: u32 {
      if needs(header, symbols, file, from, to) { graph.has_edge(from, to) }
    }
  }
}

// Whether a batch has the edge of each reference with a number in some range.
spec fn has_references(
  header: Header,
  symbols: [Symbol],
  file: [u8],
  batch: Batch,
  first: Int,
  count: Int,
) -> Bool {
  opaque
  header.are_valid(file, :references, first, count)
    and every number in first..min(first + count, header.count(:references)) {
      batch.has_edge(source_of(header, symbols, file, number), target_of(header, file, number))
    }
}

fn read_references(reader: Reader, owners: Owners, shape: Shape, root: u32) -> Builder {
  proved require root == root_of(owners.symbols)
    and shape.target_count == reader.header.count(:symbols)
  claim if succeeds { result.shape == shape }
  claim every file: List<u8> {
    if succeeds and reader.holds(file) { reader.header.has_valid(file, :references) }
  }

  claim every file: List<u8> {
    if succeeds and reader.holds(file) {
      every number in 0..reader.header.count(:references) {
        any batch in result.batches {
          batch.has_edge(
            source_of(reader.header, owners.symbols, file, number),
            target_of(reader.header, file, number),
          )
        }
      }
    }
  }

  size = max(reader.reference_batch_size(), 16 * shape.block_count())
  starts = reader.batch_starts(:references, size)
  builder = cores.fold(
    starts,
    :in_order,
    Builder.new(shape, reader.header.count(:references)),
    first => read_batch(reader, owners, shape, root, first, size),
    (edit so_far, take batch) => so_far.add(batch),
  )

  prove every file: List<u8> {
    if reader.holds(file) {
      every i, batch in builder.batches {
        has_references(reader.header, owners.symbols, file, batch, starts[i], size)
      }
    }
  }

  builder
}

fn read_batch(
  reader: Reader,
  owners: Owners,
  shape: Shape,
  root: u32,
  first: Size,
  count: Size,
) -> Batch {
  claim every file: List<u8> {
    if succeeds
        and reader.holds(file)
        and root == root_of(owners.symbols)
        and shape.target_count == reader.header.count(:symbols) {
      has_references(reader.header, owners.symbols, file, result, first, count)
    }
  }

  records = reader.references(first, count)
  sources = owners.of_sites(records, root)
  targets = image.reference_targets(records)
  Batch.new(shape, sources, targets)
}

fn read_entry_points(reader: Reader, shape: Shape, root: u32) -> Batch {
  proved require shape.target_count == reader.header.count(:symbols)
  claim every file: List<u8> {
    if succeeds and reader.holds(file) { reader.header.has_valid(file, :entry_points) }
  }

  claim every file: List<u8> {
    if succeeds and reader.holds(file) {
      every number in 0..reader.header.count(:entry_points) {
        result.has_edge(root, word(reader.header.bytes_of(:entry_points, file), 4 * number))
      }
    }
  }

  entry_points = reader.entry_points()
  Batch.new(shape, entry_points.map(_ => root), entry_points)
}

proof fn no_need_is_dropped(
  header: Header,
  symbols: [Symbol],
  file: [u8],
  links: [relations.Link],
  built: Builder,
  nodes: [u32],
  graph: Graph,
) {
  require ownership.is_sorted(symbols),
    are_listed(header, file, symbols),
    nodes.size == header.count(:symbols)
  require graph.shape.node_count == root_of(symbols) + 1
  require relations.has_containments(symbols, 0, symbols.size, links)
  require every link in links {
    if link.symbol < nodes.size { built.has_edge(link.item, link.symbol) }
  }

  require every number in 0..header.count(:entry_points) {
    built.has_edge(root_of(symbols), word(header.bytes_of(:entry_points, file), 4 * number))
  }

  require every number in 0..header.count(:references) {
    built.has_edge(source_of(header, symbols, file, number), target_of(header, file, number))
  }

  require if are_numbered(symbols, nodes.size) { untangle.are_nodes(symbols, nodes) }
  require built.is_kept_in(graph, nodes)
  claim has_needs(header, symbols, file, graph)

  prove every a in symbols {
    every b in symbols { a.number < nodes.size and (a.number != b.number or a == b) }
  }

  prove every symbol in symbols { item_of(symbols, symbol) < root_of(symbols) } by {
    ownership.stands_for_an_item(symbols, symbol)
  }

  prove every position in 0..symbols.size {
    if is_item(symbols, position) {
      item_of(symbols, symbols[position]) == items_before(symbols, position)
    }
  }

  prove every from: u32 {
    every to: u32 {
      if contains(symbols, from, to) { graph.has_edge(from, to) }
    }
  }
}
