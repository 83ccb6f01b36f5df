// What report, tree and map print, by the plain version of the program in this folder. It isn't
// tuned and has no claims, and it asks the model about folders, shared items and overlaps. To
// change an answer, change it here first.

import ./attribution
import ./map_view
import ./profile { Profile }
import ./report_view
import ./tree_view

pub fn report(file: [u8], top: Int, by_size: Bool, depth: Int? = none) -> Text {
  var text = ""
  order = if by_size { report_view.Order.size } else { :retained }
  profile = Profile.new(attribution.attribute(file))
  report_view.write(profile, top, order, depth, line => text.add("{line}\n"))
  text
}

pub fn tree(file: [u8], top: Int, depth: Int) -> Text {
  var text = ""
  tree_view.write(
    Profile.new(attribution.attribute(file)),
    top,
    depth,
    line => text.add("{line}\n"),
  )
  text
}

pub fn map(file: [u8]) -> Text {
  var text = ""
  map_view.write(attribution.attribute(file), line => text.add("{line}\n"))
  text
}
