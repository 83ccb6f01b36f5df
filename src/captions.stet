// What a row prints to name its item or its symbol, as in "memcpy +1 alias  [runtime.c]". A list
// shows few rows, so only their names are read from the file.

import ./image { Kind, Name }
import ./reader { Reader }
import ./source { Excerpt }
import ./untangle { Untangled }
import ./wording

// The captions of some items, or of some symbols. Each is found by its item's or symbol's number.
pub type Captions {
  all: List<Caption>,
  // For each number that was read, its place in `all`. A Map would make a full listing a fifth
  // slower.
  places: List<u32>,
  names: Excerpt,
}

data Caption { number: u32, name: Name, module: Name, kind: Kind, alias_count: u32 }

// The symbol that names something, and how many aliases that has.
pub data Named { symbol: u32, alias_count: u32 = 0 }

pub fn Named.item(untangled: Untangled, item: u32) -> Named {
  Named { symbol: untangled.items[item].symbol, alias_count: u32(untangled.alias_count(item)) }
}

// `modules` has every module's name. Any `other_names` are read too, for `name` to give.
pub fn Captions.read(
  reader: Reader,
  modules: [Name],
  numbers: [u32],
  named: fn(u32) -> Named,
  other_names: [Name] = [],
) -> Captions {
  all_named = numbers.map(number => named(number))
  symbols = reader.symbols_numbered(all_named.map(one => one.symbol))
  all = List.filled_by(numbers.size, place => Caption {
    number: numbers[place],
    name: symbols[place].name(),
    module: modules[symbols[place].module],
    kind: symbols[place].kind,
    alias_count: all_named[place].alias_count,
  })

  var places = List.filled(Int(numbers.max() else 0) + 1, u32(0))
  for place, number in numbers { places[number] = u32(place) }

  var wanted = copy other_names
  for caption in all { wanted.extend([caption.name, caption.module]) }
  Captions { all, places, names: reader.some_names(wanted) }
}

// Returns the caption for one of the numbers that were read.
pub fn Captions.text(self, number: u32) -> Text { @spell(@find(number)) }

// Returns the same with its kind, as in "table     font  [screen.c]".
pub fn Captions.with_kind(self, number: u32) -> Text {
  caption = @find(number)
  "{caption.kind.name.pad_end(8)}  {@spell(caption)}"
}

const prefetch_distance = 8

fn Captions.find(self, number: u32) -> Caption {
  place = Int(@places[number])

  // Rows mostly come in the order that they were read. A long listing would otherwise wait for
  // memory twice in each.
  if @all.get(place + prefetch_distance) is some(later) {
    @places.prefetch(later.number)
    @names.prefetch(later.name.start)
  }

  caption = @all[place]
  if caption.number != number { panic("a listed row's caption was read") }
  caption
}

fn Captions.spell(self, caption: Caption) -> Text {
  "{@name(caption.name)}{wording.aliases(caption.alias_count)}  [{@name(caption.module)}]"
}

pub fn Captions.name(self, name: Name) -> Text { wording.name(@names.bytes(name.start, name.size)) }
