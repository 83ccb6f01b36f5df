// The tree command, which draws the dominator tree with the largest branches first.

import ./captions { Captions, Named }
import ./layout { Layout }
import ./profile { Profile }
import ./ranks { number_of, rank }
import ./reader { Reader }
import ./retention { Retention, Tally }
import ./wording { SizeColumn }

// A deeper line gives its depth as a number. Otherwise a long chain of calls would take the square
// of its length to draw.
const max_drawn_depth = 32

type Subject = item(number: u32) | rest(count: Int, retained: Int)
data Line { subject: Subject, depth: Int, is_last: Bool, parent: ProofOnly<u32> }

// Whether an item's line hangs from a node that's above it in the tree.
spec fn Line.is_right(self, profile: Profile) -> Bool {
  @subject is not :item(item) or profile.tree.is_above(@parent, item)
}

pub type Drawing {
  file_size: Size,
  profile: Profile,
  max_depth: Int,
  lines: List<Line>,
  captions: Captions,
}
  claim every line in @lines { line.is_right(@profile) }

pub fn Drawing.read(reader: Reader, top: Int, max_depth: Int) -> Drawing {
  // A damaged image is refused.
  claim every file: List<u8> {
    if succeeds and reader.holds(file) { reader.header.has_valid_tables(file) }
  }

  // It's about the file's own symbols, and keeps rules 2 and 3 for them.
  claim every file: List<u8> {
    if succeeds and reader.holds(file) {
      result.profile.layout.is_of(reader.header, file)
        and result.profile.is_sound(reader.header, file)
    }
  }

  profile = Profile.read(reader, reader.modules(), Layout.read(reader))

  // Lines wait on a stack, since the tree may be too deep to recurse.
  var lines = List<Line>(), waiting = List<Line>(), items = List<u32>()
  push_children(edit waiting, profile, profile.root(), 1, top)
  while waiting.pop() is some(line) {
    invariant every one in lines + waiting { one.is_right(profile) }

    lines.push(line)
    :item(item) = line.subject else continue
    items.push(item)
    if line.depth < max_depth {
      push_children(edit waiting, profile, item, line.depth + 1, top)
    }
  }

  captions =
    Captions.read(reader, profile.modules, items, item => Named.item(profile.untangled, item))
  Drawing { file_size: reader.header.file_size, profile, max_depth, lines, captions }
}

pub fn Drawing.write<E>(self, print: fn(Str) fails E) fails E {
  (items, retained) = (@profile.untangled.items[..], @profile.retention.retained[..])
  sizes = SizeColumn.new(@file_size)
  print("{sizes.heading("size")}  {sizes.heading("retained")}")
  print("{sizes.blank()}  {sizes.cell(retained[@profile.root()])}  entry points")

  var guides = List<Str>()
  for Line { subject, depth, is_last, .. } in @lines {
    guides.truncate(depth - 1)
    branch = draw_branch(guides, depth, is_last)
    match subject {
      :rest(count, bytes) => {
        print("{sizes.blank()}  {sizes.cell(bytes)}  {branch}{wording.more(count)}")
      }
      :item(item) => {
        size = sizes.cell(items[item].size)
        below = @profile.count_below(item)
        note = if depth == @max_depth and below > 0 {
          "  ({below.with_commas()} below)"
        } else {
          ""
        }

        (name, mark) = (@captions.text(item), wording.overlapped(@profile.is_overlapped(item)))
        print("{size}  {sizes.cell(retained[item])}  {branch}{name}{mark}{note}")
        guides.push(if is_last { "   " } else { "│  " })
      }
    }
  }
}

// Pushes them in reverse, so that the largest is popped first. Ties go by address.
fn push_children(edit waiting: List<Line>, profile: Profile, node: u32, depth: Int, top: Int) {
  claim (old waiting).is_prefix_of(waiting)
  claim every line in waiting[old waiting.size..] {
    line.parent == node and line.depth == depth and line.is_right(profile)
  }

  tree = profile.tree
  Retention { retained, leaves, .. } = profile.retention
  position = tree.position_of(node) else return
  children = tree.children(position)
  var all = Tally { count: children.size, size: children.sum(child => Int(retained[child])) }
  var shown = ranks.best(children.size, top, i => rank(retained[children[i]], children[i]))
  if position == tree.hub {
    all = all.plus(leaves)
    best_leaves = ranks.best(retained.size, top, i => if tree.is_leaf(i) {
      rank(retained[i], u32(i))
    } else {
      ranks.unranked
    })

    shown = ranks.best_of_all([shown, best_leaves], top)
  }

  if all.count > top {
    bytes = all.size - shown.sum(found => Int(retained[number_of(found)]))
    waiting.push(Line {
      subject: :rest(all.count - top, bytes),
      depth,
      is_last: true,
      parent: proof_only(node),
    })
  }

  for i, found in reverse shown {
    waiting.push(Line {
      subject: :item(number_of(found)),
      depth,
      is_last: i == all.count - 1,
      parent: proof_only(node),
    })
  }
}

fn draw_branch(guides: [Str], depth: Int, is_last: Bool) -> Text {
  var branch = ""
  for guide in guides.first_items(max_drawn_depth - 1) { branch.add(guide) }
  if depth > max_drawn_depth { branch.add("(depth {depth}) ") }
  branch.add(if is_last { "└─ " } else { "├─ " })
  branch
}
