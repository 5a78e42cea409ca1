// What the page's tests share. Their rings and tales are in rules/samples.tests.
import json
import test_tabs { BrowserTab, css, open_blank_tab, open_tab, wait }
import ./rules/code { code_of }
import ./rules/samples { about_to_close }
import ./rules/script { Script }
import ./rules/tale { Tale }
import ./story/lines { Line }

pub fn open_page() -> BrowserTab {
  tab = open_tab("/")
  tab.set_frame_rate(4)
  tab
}

pub fn open_with_touch(width: Int, height: Int) -> BrowserTab {
  tab = open_blank_tab()
  tab.add_touch_screen()
  tab.visit("/")
  tab.resize(width, height)
  tab.set_frame_rate(4)
  tab.set_reduced_motion(true)
  tab
}

// The page takes this up as it would another tab's play.
pub fn show(tab: BrowserTab, tale: Tale) { tab.store(:local, "tale", json.encode(tale)) }

pub const damaged_text = "not a tale"
pub const new_tale_notice = "Your saved tale couldn’t be read, so a new one has begun."

// A tab that has been asleep doesn't hear of it.
pub fn damage_tale(tab: BrowserTab, is_heard: Bool = true) {
  tab.store(:local, "tale", damaged_text, is_heard: is_heard)
}

pub fn load_damaged_tale(tab: BrowserTab, is_heard: Bool = true) {
  damage_tale(tab, is_heard: is_heard)
  tab.reload()
}

pub fn go_forward(tab: BrowserTab, times: Int, by_key: Bool = false) {
  for _ in 0..times {
    if by_key { tab.press("right") } else { tab.click(css(".onward")) }
  }
}

// A line's button in the conversation.
pub fn listed(line: Line) -> Text {
  css(".conversation li:nth-child({line.beat + 1}) button", showing: line.words)
}

fn text_of(tab: BrowserTab, selector: Str) -> Text { tab.texts(css(selector)).join(" ") }

// Reads the panel in front, once the ring has come to rest.
fn front_text(tab: BrowserTab, selector: Str) -> Text {
  wait(1500ms)
  text_of(tab, ".front {selector}")
}

pub fn balloon(tab: BrowserTab) -> Text { front_text(tab, ".speech") }

pub fn thought(tab: BrowserTab) -> Text { front_text(tab, ".thought text") }

// What a screen reader is told of the ring, whenever that changes.
pub fn told(tab: BrowserTab) -> Text {
  text_of(tab, ".stage [aria-live=polite][aria-atomic=true]:not([aria-hidden] *)")
}

// The next four each read one part of the desk, and give "" if it isn't there.

// Such as "You are Berit, the potter", or a closed ring's ending.
pub fn heading(tab: BrowserTab) -> Text { text_of(tab, ".desk h2") }

// Such as "Lap 1, panel 2 of 10", or "Closed after 2 laps".
pub fn place(tab: BrowserTab) -> Text { text_of(tab, ".place, .laps") }

pub fn picked(tab: BrowserTab) -> Text { text_of(tab, ".choice[aria-pressed=true] .words") }

// What the button for going on reads.
pub fn way_on(tab: BrowserTab) -> Text { text_of(tab, ".onward") }

// Goes round one lap from its start, and picks each of these lines as its beat comes up.
pub fn play_lap(tab: BrowserTab, lines: [Line] = []) {
  for beat in 0..10 {
    for line in lines {
      if line.beat == beat { tab.click(line.words) }
    }

    go_forward(tab, 1)
  }
}

pub fn start_over(tab: BrowserTab) {
  tab.click("Start over")
  tab.click("Forget it all")
}

// Takes the last step of a tale that closes on these lines.
pub fn close_ring(tab: BrowserTab, script: Script) {
  show(tab, about_to_close(script))
  tab.click("Close the ring")
}

// Opens the shelf, and reads its count and then each group's title and its rings' laps.
pub fn shelved(tab: BrowserTab) -> List<Text> {
  tab.click("Shelf")
  texts = tab.texts(css(".cabinet :is(.found, h3, h4)"))
  tab.click("Close")
  texts
}

pub fn link_to(script: Script) -> Text { "/?ring={code_of(script)}" }

// Reads the shelf's first ring.
pub fn read_from_shelf(tab: BrowserTab) {
  tab.click("Shelf")
  tab.click(css("section.bay:not(section.bay ~ *) .pot:first-child button", text: "Read"))
}

// A point on the screen.
pub data Spot { x: F64, y: F64 }

pub fn scrolled(tab: BrowserTab) -> F64 { -tab.bounding_box(css("body")).y }

pub fn finger_down_at(tab: BrowserTab, spot: Spot) {
  tab.finger_down(css("body"), spot.x, spot.y + scrolled(tab))
}

pub fn finger_move_to(tab: BrowserTab, spot: Spot) {
  tab.finger_move(css("body"), spot.x, spot.y + scrolled(tab))
}

pub fn tap_at(tab: BrowserTab, spot: Spot) {
  finger_down_at(tab, spot)
  tab.finger_up()
}
