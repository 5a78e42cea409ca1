// What a phone has to show at once.
import test_tabs { BoundingBox, BrowserTab, css, wait }
import ./helpers { open_page, play_lap }

with test_tabs

data Phone { width: Int, height: Int }

const short = Phone { width: 390, height: 664 }
const tall = Phone { width: 390, height: 800 }

fn open_on(phone: Phone) -> BrowserTab {
  tab = open_page()
  tab.resize(phone.width, phone.height)
  tab
}

fn is_inside(box: BoundingBox, frame: BoundingBox) -> Bool {
  box.x >= frame.x
    and box.y >= frame.y
    and box.x + box.width <= frame.x + frame.width
    and box.y + box.height <= frame.y + frame.height
}

// Each target is wholly on the screen, isn't cut off by the box that it's in, and has none of the
// others over it.
fn expect_in_view(tab: BrowserTab, phone: Phone, targets: [Str]) {
  wait(1500ms)
  expect not tab.overflows_horizontally(css("html"))
  screen = BoundingBox { x: 0.0, y: 0.0, width: F64(phone.width), height: F64(phone.height) }
  boxes = targets.flat_map(target => tab.bounding_boxes(css(target)))
  for i, box in boxes {
    expect is_inside(box, screen)
    expect not boxes[..i].any(other => other.overlaps(box))
  }

  for frame in [".stage", ".turn"] {
    within = css("{frame} :is({targets.join(", ")})")
    edges = tab.bounding_box(css(frame))
    expect tab.bounding_boxes(within).all(box => is_inside(box, edges))
  }
}

fn expect_ending_in_view(tab: BrowserTab, phone: Phone) {
  expect tab.texts(css(".turn button")) == ["Print the ring", "Open it again"]
  expect_in_view(tab, phone, [".front", ".turn h2", ".epilogue", ".turn button", "footer button"])
}

test "going round twice unchanged shows the ending without scrolling" {
  set_time_limit(180s)
  phone = each(short, tall)
  tab = open_on(phone)
  for _ in 0..2 { play_lap(tab) }
  expect tab.texts(css(".turn h2")) == ["Cracked through"]
  expect_ending_in_view(tab, phone)
}
