// The tree command, which draws the dominator tree with the largest branches first.

import ./labels { Labels }
import ./layout { Layout }
import ./profile { Profile }
import ./reader { Reader }
import ./wording { SizeColumn }

// A deeper line gives its depth as a number. Otherwise a long chain of calls would take the square
// of its length to draw.
const max_drawn_depth = 32

type Subject = item(position: u32) | rest(count: Int, retained: Int)
data Line { subject: Subject, depth: Int, is_last: Bool }

pub type Drawing {
  file_size: Size,
  profile: Profile,
  max_depth: Int,
  lines: List<Line>,
  labels: Labels,
}

pub fn Drawing.read(reader: Reader, top: Int, max_depth: Int) -> Drawing {
  profile = Profile.read(reader, reader.modules(), Layout.read(reader))

  // Lines wait on a stack, since the tree may be too deep to recurse.
  var lines = List<Line>(), waiting = List<Line>(), items = List<u32>()
  push_children(edit waiting, profile, 0, 1, top)
  while waiting.pop() is some(line) {
    lines.push(line)
    :item(position) = line.subject else continue
    items.push(profile.tree.nodes[position])
    if line.depth < max_depth {
      push_children(edit waiting, profile, position, line.depth + 1, top)
    }
  }

  labels = Labels.read(reader, profile, items, [])
  Drawing { file_size: reader.header.file_size, profile, max_depth, lines, labels }
}

pub fn Drawing.write<E>(self, print: fn(Str) fails E) fails E {
  Profile { untangled, tree, retained, .. } = @profile
  sizes = SizeColumn.new(@file_size)
  print("{sizes.heading("size")}  {sizes.heading("retained")}")
  print("{sizes.blank()}  {sizes.cell(retained[0])}  entry points")

  var guides = List<Str>(), items_drawn = 0
  for Line { subject, depth, is_last } in @lines {
    guides.truncate(depth - 1)
    branch = draw_branch(guides, depth, is_last)
    match subject {
      :rest(count, bytes) => {
        print("{sizes.blank()}  {sizes.cell(bytes)}  {branch}{wording.more(count)}")
      }
      :item(position) => {
        size = sizes.cell(untangled.items[tree.nodes[position]].size)
        below = Int(tree.ends[position]) - position - 1
        note = if depth == @max_depth and below > 0 {
          "  ({below.with_commas()} below)"
        } else {
          ""
        }

        print("{size}  {sizes.cell(retained[position])}  {branch}{@labels.item(items_drawn)}{note}")
        items_drawn += 1
        guides.push(if is_last { "   " } else { "│  " })
      }
    }
  }
}

// Pushes them in reverse, so that the largest is popped first. Ties go by address.
fn push_children(edit waiting: List<Line>, profile: Profile, position: Int, depth: Int, top: Int) {
  var children = profile.tree.children(position)
  children.sort_by(child => (-profile.retained[child], profile.tree.nodes[child]))
  if children.size > top {
    bytes = children[top..].sum(child => profile.retained[child])
    waiting.push(Line { subject: :rest(children.size - top, bytes), depth, is_last: true })
  }

  for i, child in reverse children.first_items(top) {
    waiting.push(Line { subject: :item(child), depth, is_last: i == children.size - 1 })
  }
}

fn draw_branch(guides: [Str], depth: Int, is_last: Bool) -> Text {
  var branch = ""
  for guide in guides.first_items(max_drawn_depth - 1) { branch.add(guide) }
  if depth > max_drawn_depth { branch.add("(depth {depth}) ") }
  branch.add(if is_last { "└─ " } else { "├─ " })
  branch
}
