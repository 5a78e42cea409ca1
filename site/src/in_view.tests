// Helpers for the tests of what's in view, in a browser window of some size.
import test_tabs { BoundingBox, BrowserTab, css }
import ./helpers { open_page }

pub data WindowSize { width: Int, height: Int }

pub const tiny_phone = WindowSize { width: 320, height: 568 }
pub const short_phone = WindowSize { width: 390, height: 664 }
pub const tall_phone = WindowSize { width: 390, height: 800 }
pub const sideways_phone = WindowSize { width: 844, height: 390 }

// The ring doesn't swing here, so it can be measured at once.
pub fn open_in(size: WindowSize) -> BrowserTab {
  tab = open_page()
  tab.resize(size.width, size.height)
  tab.set_reduced_motion(true)
  tab
}

pub fn is_inside(box: BoundingBox, frame: BoundingBox) -> Bool {
  box.x >= frame.x
    and box.y >= frame.y
    and box.x + box.width <= frame.x + frame.width
    and box.y + box.height <= frame.y + frame.height
}

// Each target is wholly on the screen, isn't cut off by the box that it's in, and has none of the
// others over it.
pub fn expect_in_view(
  tab: BrowserTab,
  size: WindowSize,
  targets: [Str],
  frames: List<Text> = [".stage", ".turn"],
) {
  expect tab.count(css(".front")) == 1 and tab.count(css("footer button")) == 2
  expect not tab.overflows_horizontally(css("html"))
  screen = BoundingBox { x: 0.0, y: 0.0, width: F64(size.width), height: F64(size.height) }
  selector = ":is({targets.join(", ")})"
  boxes = tab.bounding_boxes(css(selector))
  for i, box in boxes {
    expect is_inside(box, screen)
    expect not boxes[..i].any(other => other.overlaps(box))
  }

  for frame in frames {
    within = css("{frame} {selector}")
    edges = tab.bounding_box(css(frame))
    expect tab.bounding_boxes(within).all(box => is_inside(box, edges))
  }
}

pub fn expect_ending_in_view(tab: BrowserTab, size: WindowSize, way_out: Str = "Open it again") {
  expect tab.texts(css(".turn button")) == ["Print the ring", "Copy link", way_out]
  expect not tab.overflows_horizontally(css(".turn"))
  expect_in_view(tab, size, [".front", ".turn h2", ".epilogue", ".turn button", "footer button"])
}

// The comic's speech is 24 units high in a panel of 400, so 200 pixels gives it a size of 12.
pub fn expect_turn_in_view(tab: BrowserTab, size: WindowSize) {
  expect_in_view(tab, size, [".front", ".choice", ".allowance", ".cat", "footer button"])
  expect tab.bounding_box(css(".front")).width >= 200.0
  expect tab.bounding_boxes(css(".choice")).count(box => box.height >= 44.0) == 3
  expect tab.bounding_boxes(css(".choice .words")).all(box => box.height >= 19.0)
}

// What any window of at least 700 by 600 has to show. The front panel is 208 pixels wide at 390 by
// 664, and the half twist is in the paper that passes behind it.
pub fn expect_window_shows_all(tab: BrowserTab, size: WindowSize) {
  expect_in_view(tab, size, [".front", ".narration", ".said", ".choice", ".cat", "footer button"])
  expect not tab.overflows_horizontally(css(".turn, .choice"))
  (front, stage) = (tab.bounding_box(css(".front")), tab.bounding_box(css(".stage")))
  expect front.width >= 208.0
  twist = tab.bounding_boxes(css(".slice"))
    .filter(slice => slice.y < front.y - 1.0 and front.x <= slice.x <= front.x + front.width)
  expect twist.size > 10 and twist.all(slice => slice.y >= 0.0 and is_inside(slice, stage))
}

// Checks that a box shows the first thing in it, and then reads on to its end.
pub fn read_from_start(tab: BrowserTab, box: Str, first: Str) {
  expect is_inside(tab.bounding_boxes(css("{box} {first}"))[0], tab.bounding_box(css(box)))
  tab.scroll_by(css(box), 0.0, 2000.0)
}
