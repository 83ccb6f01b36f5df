# The Wren image format, version 1

Wren is an invented 32-bit microcontroller. It runs its program straight from flash, which starts at
address 0. An image holds the contents of the flash, and the linker's tables that describe it. Every
number is unsigned and little-endian.

## Header

| Offset | Bytes | Field |
|-|-|-|
| 0 | 4 | `WREN` |
| 4 | 4 | version, which is 1 |
| 8 | 8 | where the **flash** is |
| 16 | 8 | where the **symbols** are |
| 24 | 8 | where the **modules** are |
| 32 | 8 | where the **references** are |
| 40 | 8 | where the **entry points** are |
| 48 | 8 | where the **names** are |

Each place is a 4-byte offset in the file, and then a 4-byte length in bytes. The parts may come in
any order, may be empty, and may have other bytes between or after them. Each has to lie inside the
file, and none may share a byte with another or with the header. A table holds a whole number of
records, which are numbered from 0 and needn't be sorted.

## Records

A **name** is 6 bytes: a 4-byte offset into the names, and a 2-byte length. Its text should be UTF-8.
Names needn't be unique.

A **module**, such as a source file, is just a name.

A **symbol** is 20 bytes:

| Offset | Bytes | Field |
|-|-|-|
| 0 | 6 | name |
| 6 | 1 | kind: 0 for a function, 1 for a constant, 2 for a table |
| 7 | 1 | alignment as a power of two, from 0 to 31 |
| 8 | 4 | the number of its module |
| 12 | 4 | address, a multiple of the alignment |
| 16 | 4 | size |

A symbol has to lie inside the flash. Symbols may overlap in any way. One of size 0 is a *label*,
which only names an address, and may be at the very end of the flash.

A **reference** is 8 bytes: the address in flash of the instruction or pointer that makes it, and
then the number of the symbol that it refers to. The linker lists every one. Where code walks from
one label to another, the linker lists a reference from that code to each symbol between them.

An **entry point** is 4 bytes: the number of a symbol that the hardware uses, such as the vector table.

## Padding

The linker fills the gap before an aligned symbol with `0xFF`, which is what erased flash holds.
