// Images to try the tool on, since Wren has no compiler. Their code is all zeros.

import random
import ./image { Kind, Reference }
import ./linker { Definition, Linker, Placed }

// Each symbol's module, kind, name and size, and the names that it refers to.
const thermostat_rows: [(Str, Kind, Str, Size, Str)] = [
  ("startup.c", :table, "vectors", 128, "reset timer_tick"),
  ("startup.c", :function, "reset", 86, "copy_bytes main"),
  ("main.c", :function, "main", 412, "read_sensor regulate draw_screen log_status"),
  ("main.c", :function, "timer_tick", 58, "read_sensor"),
  ("main.c", :function, "regulate", 634, "schedule divide"),
  ("main.c", :constant, "schedule", 336, ""),
  ("sensor.c", :function, "read_sensor", 270, "thermistor_curve divide"),
  ("sensor.c", :table, "thermistor_curve", 1024, ""),
  ("sensor.c", :function, "self_test", 1190, "read_sensor test_pattern"),
  ("sensor.c", :constant, "test_pattern", 512, ""),
  ("screen.c", :function, "draw_screen", 918, "draw_text heating_label memcpy"),
  ("screen.c", :function, "draw_text", 346, "font"),
  ("screen.c", :table, "font", 3040, ""),
  ("log.c", :function, "log_status", 94, "printf status_format"),
  ("log.c", :constant, "status_format", 23, ""),
  ("printf.c", :function, "printf", 1822, "format_float divide memcpy"),
  ("printf.c", :function, "format_float", 2406, "float_multiply float_divide powers_of_ten"),
  ("printf.c", :table, "powers_of_ten", 696, ""),
  ("runtime.c", :function, "float_multiply", 610, ""),
  ("runtime.c", :function, "float_divide", 874, "divide"),
  ("runtime.c", :function, "divide", 142, ""),
  ("runtime.c", :function, "memcpy", 66, ""),
]

// A thermostat's firmware, in which one line of logging brings in floating-point arithmetic.
pub fn thermostat() -> List<u8> {
  var linker = Linker.new(), modules = Map<Text, u32>(), placed = Map<Text, Placed>()
  for (file, kind, name, size, _) in thermostat_rows {
    module = modules.get_or_insert_by(file, () => linker.add_module(file))
    placed[name] = linker.place(Definition { name, kind, module, alignment_bits: 2 }, size)
  }

  // These share bytes with other symbols: a jump table, the end of a string, and an alias.
  for (file, kind, name, host, offset, size) in [
    ("printf.c", Kind.table, "printf.cases", "printf", 1200, 184),
    ("screen.c", :constant, "heating_label", "status_format", 15, 8),
    ("runtime.c", :function, "copy_bytes", "memcpy", 0, 66),
  ] {
    definition = Definition { name, kind, module: modules[file] }
    placed[name] = linker.define(definition, placed[host].address + offset, size)
  }

  for (_, _, name, _, targets) in thermostat_rows {
    for target in targets.words() { linker.refer(placed[name], placed[target]) }
  }

  linker.add_entry_point(placed["vectors"])
  linker.flash.grow_by(300, 0x5a)  // A vendor's blob, which came without a symbol.
  linker.finish()
}

// This many are sure to fit in a file with 32-bit offsets.
pub type SymbolCount = Int where 1 <= it <= 10_000_000

const symbols_per_module = 200

// A made-up program of any size, which is the same each time.
pub fn synthetic(count: SymbolCount) -> List<u8> {
  var rng = random.new(1), linker = Linker.new(), module = u32(0), placed = List<Placed>()
  for number in 0..count {
    if number % symbols_per_module == 0 {
      module = linker.add_module("module_{number / symbols_per_module}.c")
    }

    kind = if rng.chance(0.8) {
      Kind.function
    } else if rng.chance(0.7) {
      :constant
    } else {
      :table
    }

    name = "{kind.name}_{number}"
    symbol = if placed.last() is some(host) and rng.chance(0.05) {
      skipped = rng.below(host.size)
      linker.define(Definition { name, kind, module }, host.address + skipped, host.size - skipped)
    } else {
      linker.place(Definition { name, kind, module, alignment_bits: 2 }, 4 + rng.below(120))
    }

    // Nearly every symbol is used by one that's a little earlier.
    if number > 0 and rng.chance(0.99) {
      refer(edit linker, edit rng, placed[number - 1 - rng.below(min(number, 500))], number)
    }

    // It also uses a few helpers that are near the start of its module, or of the program.
    for _ in 0..rng.below(6) {
      first = if rng.chance(0.5) { 0 } else { number - number % symbols_per_module }
      refer(edit linker, edit rng, symbol, first + rng.below((number - first) / 8 + 1))
    }

    placed.push(symbol)
  }

  linker.add_entry_point(placed[0])
  linker.finish()
}

// Adds a reference from any byte of a symbol.
fn refer(edit linker: Linker, edit rng: random.Rng, from: Placed, target: Int) {
  site = from.address + u32(rng.below(from.size))
  linker.add_reference(Reference { site, target: u32(target) })
}
