"""Writes the image that the tool is tuned on: python3 bench/make_load.py OUT [VARIANT...]

It has about 110 MB: 500,000 symbols in no order, 10,000 modules and 3 million references. Each
variant changes something that differs among real programs, so that no code is fitted to one shape.

  sorted     The references are in order of address, and aren't shuffled.
  scattered  A module's items are spread all over the flash.
  layered    A module only calls those after it, apart from the runtime.
  private    A third of the items have one user, and other modules only call a module's first five.
  one-main   Everything is reached through one function, a few calls below the entry point.
"""
import random
import struct
import sys

SYMBOLS, MODULES, REFERENCES, GAPS, RUNTIME = 500_000, 10_000, 3_000_000, 1000, 300
ITEMS = SYMBOLS - SYMBOLS // 20
out, *variants = sys.argv[1:]
rng = random.Random(1)

# Lay out the items. A symbol is (kind, alignment bits, module, address, size).
module_of = [item * MODULES // ITEMS for item in range(ITEMS)]
places = list(range(ITEMS))
if "scattered" in variants:
    rng.shuffle(places)
after_gap = set(rng.sample(range(ITEMS), GAPS))
flash, symbols = bytearray(), [None] * ITEMS
for item in places:
    if item in after_gap:
        flash += rng.randbytes(rng.randint(8, 40))
    bits, size = rng.randint(1, 3), 8 + int(rng.gammavariate(2, 52))
    flash += b"\xff" * (-len(flash) % (1 << bits))
    symbols[item] = (rng.choices(range(3), (16, 3, 1))[0], bits, module_of[item], len(flash), size)
    flash += rng.randbytes(size)

# Add the aliases, the labels and the tables inside other items.
names_of = [[item] for item in range(ITEMS)]
while len(symbols) < SYMBOLS:
    host = rng.randrange(ITEMS)
    kind, bits, module, address, size = symbols[host]
    inside = rng.randrange(1, size - 1)
    names_of[host].append(len(symbols))
    symbols.append(rng.choice([
        (kind, bits, module, address, size),
        (kind, 0, module, address + inside, 0),
        (2, 0, module, address + inside, rng.randint(1, size - inside)),
    ]))

is_live = [item < RUNTIME or rng.random() < 0.8 for item in range(ITEMS)]
live = [item for item in range(ITEMS) if is_live[item]]
has_one_user = ["private" in variants and rng.random() < 1 / 3 for _ in range(ITEMS)]
members, live_members, shared = ([[] for _ in range(MODULES)] for _ in range(3))
references = []


def refer(source, target):
    _, _, _, address, size = symbols[source]
    references.append((address + rng.randrange(size), rng.choice(names_of[target])))


# Each live item is used by an earlier one, which is in its own module if there is one.
for position, item in enumerate(live):
    earlier = live_members[module_of[item]]
    if position > 0:
        refer(rng.choice(earlier) if earlier else live[rng.randrange(position)], item)
    if not earlier or not has_one_user[item]:
        shared[module_of[item]].append(item)
    earlier.append(item)
for item in range(ITEMS):
    members[module_of[item]].append(item)

while len(references) < REFERENCES:
    source, chance = rng.randrange(ITEMS), rng.random()
    module = module_of[source]
    if chance < 0.72:
        refer(source, rng.choice((shared if is_live[source] else members)[module]))
    elif chance < 0.86:
        callee = shared[rng.randrange(module if "layered" in variants else 0, MODULES)]
        refer(source, rng.choice(callee[:5] if "private" in variants else callee))
    else:
        refer(source, int(RUNTIME * rng.random() ** 2))

entry_points = [0] + rng.sample(live, 40)
if "one-main" in variants:
    first, second = [item for item in range(ITEMS) if not is_live[item]][:2]
    own = [range(symbols[item][3], symbols[item][3] + symbols[item][4]) for item in (first, second)]
    references = [(site, to) for site, to in references if not any(site in span for span in own)]
    refer(first, second)
    refer(second, 0)
    entry_points = [first]

rng.shuffle(references)
if "sorted" in variants:
    references.sort()
order = rng.sample(range(SYMBOLS), SYMBOLS)
number_of = {symbol: number for number, symbol in enumerate(order)}
names = bytearray()


def add_name(text):
    names.extend(text.encode())
    return struct.pack("<IH", len(names) - len(text), len(text))


def symbol_record(symbol):
    name = f"function_{symbol}_{rng.randbytes(30).hex()}"[:rng.randint(30, 60)]
    return add_name(name) + struct.pack("<BBIII", *symbols[symbol])


parts = [
    flash,
    b"".join(map(symbol_record, order)),
    b"".join(add_name(f"src/part_{module // 100}/module_{module}.c") for module in range(MODULES)),
    b"".join(struct.pack("<II", site, number_of[target]) for site, target in references),
    b"".join(struct.pack("<I", number_of[entry]) for entry in entry_points),
    names,
]
header, offset = b"WREN" + struct.pack("<I", 1), 56
for part in parts:
    header += struct.pack("<II", offset, len(part))
    offset += len(part)
with open(out, "wb") as file:
    file.write(header + b"".join(parts))
