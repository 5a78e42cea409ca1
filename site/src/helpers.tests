import json
import test_tabs { BrowserTab, css, open_blank_tab, open_tab, wait }
import ./rules/code { code_of }
import ./rules/samples { about_to_close }
import ./rules/script { Script }
import ./rules/tale { Tale }
import ./story/lines { Line }

pub fn open_page() -> BrowserTab {
  tab = open_tab("/")
  tab.set_frame_rate(4)
  tab
}

// The page takes this up as it would another tab's play.
pub fn show(tab: BrowserTab, tale: Tale) { tab.store(:local, "tale", json.encode(tale)) }

pub fn go_forward(tab: BrowserTab, times: Int, by_key: Bool = false) {
  for _ in 0..times {
    if by_key { tab.press("right") } else { tab.click(css(".onward")) }
  }
}

// A line's button in the conversation.
pub fn listed(line: Line) -> Text {
  css(".conversation li:nth-child({line.beat + 1}) button", showing: line.words)
}

// Reads the panel in front, once the ring has come to rest.
fn front_text(tab: BrowserTab, selector: Str) -> Text {
  wait(1500ms)
  tab.texts(css(".front {selector}")).join(" ")
}

pub fn balloon(tab: BrowserTab) -> Text { front_text(tab, ".speech") }

pub fn thought(tab: BrowserTab) -> Text { front_text(tab, ".thought text") }

// What a screen reader is told of the ring, whenever that changes.
pub fn told(tab: BrowserTab) -> Text {
  tab.texts(css(".stage [aria-live=polite][aria-atomic=true]:not([aria-hidden] *)")).join(" ")
}

pub fn place(tab: BrowserTab) -> Text { tab.texts(css(".desk header :is(h2, p)")).join(". ") }

// Goes round one lap from its start, and picks each of these lines as its beat comes up.
pub fn play_lap(tab: BrowserTab, lines: [Line] = []) {
  for beat in 0..10 {
    for line in lines {
      if line.beat == beat { tab.click(line.words) }
    }

    go_forward(tab, 1)
  }
}

pub fn start_over(tab: BrowserTab) {
  tab.click("Start over")
  tab.click("Forget it all")
}

// Takes the last step of a tale that closes on these lines.
pub fn close_ring(tab: BrowserTab, script: Script) {
  show(tab, about_to_close(script))
  tab.click("Close the ring")
}

// Opens the shelf, and reads its count and then each group's title and its rings' laps.
pub fn shelved(tab: BrowserTab) -> List<Text> {
  tab.click("Shelf")
  texts = tab.texts(css(".cabinet :is(.found, h3, h4)"))
  tab.click("Close")
  texts
}

pub fn link_to(script: Script) -> Text { "/?ring={code_of(script)}" }

// Reads the shelf's first ring.
pub fn read_from_shelf(tab: BrowserTab) {
  tab.click("Shelf")
  tab.click(css("section.bay:not(section.bay ~ *) .pot:first-child button", text: "Read"))
}

// A point on the screen.
pub data Spot { x: F64, y: F64 }

pub fn open_with_touch(width: Int, height: Int) -> BrowserTab {
  tab = open_blank_tab()
  tab.add_touch_screen()
  tab.visit("/")
  tab.resize(width, height)
  tab.set_frame_rate(4)
  tab.set_reduced_motion(true)
  tab
}

pub fn scrolled(tab: BrowserTab) -> F64 { -tab.bounding_box(css("body")).y }

pub fn finger_down_at(tab: BrowserTab, spot: Spot) {
  tab.finger_down(css("body"), spot.x, spot.y + scrolled(tab))
}

pub fn finger_move_to(tab: BrowserTab, spot: Spot) {
  tab.finger_move(css("body"), spot.x, spot.y + scrolled(tab))
}

pub fn tap_at(tab: BrowserTab, spot: Spot) {
  finger_down_at(tab, spot)
  tab.finger_up()
}
