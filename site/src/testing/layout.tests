// Checks that the parts of the page can be read, in a window of any size.
import shading { vec2 }
import test_tabs { BoundingBox, BrowserTab, css }
import ../page/lens { Lens }

pub fn is_inside(box: BoundingBox, frame: BoundingBox) -> Bool {
  frame.x <= box.x <= frame.x + frame.width - box.width
    and frame.y <= box.y <= frame.y + frame.height - box.height
}

// Each is wholly on the screen, clear of the others, and wide enough for its words.
pub fn check_shown(tab: BrowserTab, selector: Str) -> List<BoundingBox> {
  (screen, boxes) = (tab.bounding_box(css("html")), tab.bounding_boxes(css(selector)))
  expect not tab.overflows_horizontally(css(selector))
  for k, box in boxes {
    expect is_inside(box, screen) and not boxes[..k].any(other => other.overlaps(box))
  }

  boxes
}

// The title and every figure are whole, tall enough to read, inside the bar and clear of each
// other. `extra_figures` is how many counts of eggs and of sleepers there should be.
pub fn check_top_bar(tab: BrowserTab, extra_figures: Int = 0) {
  bar = tab.bounding_box(css(".masthead"))
  expect not tab.overflows_horizontally(css("html, .standings li"))
  lines = check_shown(tab, "h1, .standings strong, .standings small")
  parts = check_shown(tab, ".called, .awake, .honey")
  expect lines.size == 9 + extra_figures and parts.size == 8
  expect (lines + parts).all(box => is_inside(box, bar) and box.height >= 13.0)

  // In a narrow window the parts of a line are columns, beside the other figures. In a wide one
  // they're words, whose boxes stand a pixel above their line.
  if tab.texts(css(".called")).is_empty() {
    _ = check_shown(tab, "h1, .standings strong, .awake, .honey, .eggs, .asleep")
  }
}

// A lens of the test's own, for a canvas of this size.
pub fn lens_for(width: F32, height: F32) -> Lens {
  var lens = Lens()
  lens.resize(vec2(width, height))
  lens
}
