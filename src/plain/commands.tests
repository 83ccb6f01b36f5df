// What each command prints, by the plain version of the program in this folder. It's the program as
// it was before it was tuned, without its claims. To change an answer, change it here first.

import ./attribution
import ./map_view
import ./profile { Profile }
import ./report_view
import ./tree_view

pub fn report(file: [u8], top: Int, by_size: Bool, depth: Int? = none) -> Text {
  var text = ""
  order = if by_size { report_view.Order.size } else { :retained }
  profile = Profile.new(attribution.attribute(file))
  report_view.write(profile, top, order, depth, line => text.add("{line}\n"))
  text
}

pub fn tree(file: [u8], top: Int, depth: Int) -> Text {
  var text = ""
  tree_view.write(
    Profile.new(attribution.attribute(file)),
    top,
    depth,
    line => text.add("{line}\n"),
  )
  text
}

pub fn map(file: [u8]) -> Text {
  var text = ""
  map_view.write(attribution.attribute(file), line => text.add("{line}\n"))
  text
}
