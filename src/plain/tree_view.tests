// The tree command, which draws the dominator tree with the largest branches first.

import ./profile { Profile }
import ./wording { SizeColumn }

// A deeper line gives its depth as a number. Otherwise a long chain of calls would take the square
// of its length to draw.
const max_drawn_depth = 32

type Subject = item(position: u32) | rest(count: Int, retained: Int)

// A line that's yet to be printed. They wait on a stack, since the tree may be too deep to recurse.
data Line { subject: Subject, depth: Int, is_last: Bool }

pub fn write<E>(profile: Profile, top: Int, max_depth: Int, print: fn(Str) fails E) fails E {
  Profile { attribution, tree, retained } = profile
  sizes = SizeColumn.new(attribution.image.file_size)
  print("{sizes.heading("size")}  {sizes.heading("retained")}")
  print("{sizes.blank()}  {sizes.cell(retained[0])}  entry points")

  var waiting = List<Line>(), guides = List<Str>()
  push_children(edit waiting, profile, 0, 1, top)
  while waiting.pop() is some(Line { subject, depth, is_last }) {
    guides.truncate(depth - 1)
    branch = draw_branch(guides, depth, is_last)
    match subject {
      :rest(count, bytes) => {
        print("{sizes.blank()}  {sizes.cell(bytes)}  {branch}{wording.more(count)}")
      }
      :item(position) => {
        item = tree.nodes[position]
        size = sizes.cell(attribution.ledger.item_sizes[item])
        below = Int(tree.ends[position]) - position - 1
        note = if depth == max_depth and below > 0 { "  ({below.with_commas()} below)" } else { "" }
        name = "{wording.item(attribution, item)}{profile.overlap_mark(item)}"
        print("{size}  {sizes.cell(retained[position])}  {branch}{name}{note}")
        if depth < max_depth {
          guides.push(if is_last { "   " } else { "│  " })
          push_children(edit waiting, profile, position, depth + 1, top)
        }
      }
    }
  }
}

// Pushes them in reverse, so that the largest is popped first. Ties go by address.
fn push_children(edit waiting: List<Line>, profile: Profile, position: Int, depth: Int, top: Int) {
  var children = profile.tree.children(position)
  children.sort_by(child => (-profile.retained[child], profile.tree.nodes[child]))
  if children.size > top {
    bytes = children[top..].sum(child => profile.retained[child])
    waiting.push(Line { subject: :rest(children.size - top, bytes), depth, is_last: true })
  }

  for i, child in reverse children.first_items(top) {
    waiting.push(Line { subject: :item(child), depth, is_last: i == children.size - 1 })
  }
}

fn draw_branch(guides: [Str], depth: Int, is_last: Bool) -> Text {
  var branch = ""
  for guide in guides.first_items(max_drawn_depth - 1) { branch.add(guide) }
  if depth > max_drawn_depth { branch.add("(depth {depth}) ") }
  branch.add(if is_last { "└─ " } else { "├─ " })
  branch
}
