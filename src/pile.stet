// The items that cover an address, with the one that starts last on top, or of those the shortest.
//
// An item that a later one outlasts will never own another byte, or be next to a new item, so it's
// dropped from the pile at once. What's left is a stack whose top always ends first.

import ./layout { Layout, Open, is_pile, position_of, rests_on }
import ./ownership { all_end_by }

// This is at the bottom of every pile, and ends after any address.
const nobody = Open { end: 1 << 40, item: 0, position: 0 }

// A window's own part of the pile is above what was carried into it.
pub type Pile { pub readonly top: Open, below: List<Open>, carried: u32? }

pub inline fn Pile.is_empty(self) -> Bool { @top.end == nobody.end }

// Returns the position of the top item, or -1 if there's none.
pub spec fn Pile.height(self) -> Int {
  if @is_empty() { -1 } else { @top.position }
}

spec fn Pile.floor(self, layout: Layout, level: Int) -> Int {
  if 0 < level <= @below.size {
    @below[level - 1].position
  } else {
    position_of(layout.carried, @carried)
  }
}

pub spec fn Pile.is_valid(self, layout: Layout) -> Bool {
  is_pile(layout.carried, @carried)
    and (every level, open in @below { rests_on(layout.symbols, open, @floor(layout, level)) })
    and if @is_empty() {
      @below.is_empty() and @carried is none
    } else {
      rests_on(layout.symbols, @top, @floor(layout, @below.size))
    }
}

// Returns the pile where a window starts.
pub inline fn Pile.at(layout: Layout, window: Size) -> Pile {
  claim result.is_valid(layout)
  claim result.height() == position_of(layout.carried, layout.windows[window].carried)

  top = layout.windows[window].carried else return Pile { top: nobody, below: [], carried: none }
  Pile { top: layout.carried[top].open, below: [], carried: layout.carried[top].below }
}

pub inline fn Pile.pop(edit self, layout: Layout) {
  proved require @is_valid(layout) and not @is_empty()
  claim @is_valid(layout) and rests_on(layout.symbols, old @top, @height())

  if @below.pop() is some(open) {
    @top = open
  } else if @carried is some(next) {
    (@top, @carried) = (layout.carried[next].open, layout.carried[next].below)
  } else {
    @top = nobody
  }
}

// Pops the items that end at or before an address. Those above the top, up to the position `next`,
// have to have ended by then too.
pub inline fn Pile.drop_ending_by(edit self, layout: Layout, address: Size, next: ProofOnly<Int>) {
  require address < nobody.end
  proved require @is_valid(layout) and all_end_by(layout.symbols, @height() + 1, next, address)
  claim @is_valid(layout) and all_end_by(layout.symbols, @height() + 1, next, address)
  claim @height() <= (old self).height() and @top.end > address

  while @top.end <= address { @pop(layout) }
}

// The items that `open` outlasts have to have been popped.
pub inline fn Pile.push(edit self, layout: ProofOnly<Layout>, open: Open) {
  proved require @is_valid(layout) and rests_on(layout.symbols, open, @height())
  claim @is_valid(layout) and @top == open and @height() == open.position

  if not @is_empty() { @below.push(@top) }
  @top = open
}
