// The rows of the report's rankings of items and of modules.

import ./ranking { Row }

// What those two are ranked by.
pub type Order = retained | size

pub data ItemRow {
  item: u32,
  size: u32,
  retained: u32,
  is_dead: Bool,        // Whether no entry point leads to it. It may own no bytes.
  is_overlapped: Bool,  // Whether a reachable item overlaps it from outside.
}

pub ItemRow is Row {
  fn amount(self) -> Int { @size }
}

pub fn ItemRow.unreachable(self) -> u32 {
  if @is_dead { @size } else { 0 }
}

pub fn ItemRow.key(self, order: Order) -> Int {
  match order {
    :retained => @retained
    :size => @size
  }
}

// A folder, or a module that isn't in one.
pub data GroupRow { group: Int, size: Int, retained: Int, unreachable: Int }

pub GroupRow is Row {
  fn amount(self) -> Int { @size }
}

pub fn GroupRow.key(self, order: Order) -> Int {
  match order {
    :retained => @retained
    :size => @size
  }
}
