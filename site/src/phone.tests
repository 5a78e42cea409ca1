// What a phone or a small window has to show at once.
import test_tabs { BoundingBox, BrowserTab, css, wait }
import ./helpers {
  Spot, balloon, close_ring, go_forward, link_to, listed, load_damaged_tale, new_tale_notice,
  open_sized, open_with_touch, picked, place, play_lap, read_from_shelf, show, tap_at,
}
import ./rules/ending { Ending }
import ./rules/samples { about_to_close, after_panels, closed_on, ring_for }
import ./rules/script { Script }
import ./rules/tale { Tale, with_all_heard }
import ./story/lines { Line, beat_count }

with test_tabs

data Phone { width: Int, height: Int }

const tiny = Phone { width: 320, height: 568 }
const short = Phone { width: 390, height: 664 }
const tall = Phone { width: 390, height: 800 }
const sideways = Phone { width: 844, height: 390 }

fn open_in(phone: Phone) -> BrowserTab { open_sized(phone.width, phone.height) }

fn is_inside(box: BoundingBox, frame: BoundingBox) -> Bool {
  box.x >= frame.x
    and box.y >= frame.y
    and box.x + box.width <= frame.x + frame.width
    and box.y + box.height <= frame.y + frame.height
}

// Each target is wholly on the screen, isn't cut off by the box that it's in, and has none of the
// others over it.
fn expect_in_view(
  tab: BrowserTab,
  phone: Phone,
  targets: [Str],
  frames: List<Text> = [".stage", ".turn"],
) {
  expect tab.count(css(".front")) == 1 and tab.count(css("footer button")) == 2
  expect not tab.overflows_horizontally(css("html"))
  screen = BoundingBox { x: 0.0, y: 0.0, width: F64(phone.width), height: F64(phone.height) }
  selector = ":is({targets.join(", ")})"
  boxes = tab.bounding_boxes(css(selector))
  for i, box in boxes {
    expect is_inside(box, screen)
    expect not boxes[..i].any(other => other.overlaps(box))
  }

  for frame in frames {
    within = css("{frame} {selector}")
    edges = tab.bounding_box(css(frame))
    expect tab.bounding_boxes(within).all(box => is_inside(box, edges))
  }
}

fn expect_ending_in_view(tab: BrowserTab, phone: Phone, way_out: Str = "Open it again") {
  expect tab.texts(css(".turn button")) == ["Print the ring", "Copy link", way_out]
  expect not tab.overflows_horizontally(css(".turn"))
  expect_in_view(tab, phone, [".front", ".turn h2", ".epilogue", ".turn button", "footer button"])
}

test "going round twice unchanged shows the ending without scrolling" {
  set_time_limit(180s)
  phone = each(short, tall)
  tab = open_in(phone)
  for _ in 0..2 { play_lap(tab) }
  expect tab.texts(css(".turn h2")) == ["Cracked through"]
  expect_ending_in_view(tab, phone)
}

test "every ending is in view when the ring closes, even if the page had been scrolled" {
  set_time_limit(240s)
  phone = each(short, tall, sideways)
  tab = open_in(phone)
  for ending in Ending.all {
    for scrolled in [0.0, 900.0] {
      show(tab, about_to_close(ring_for(ending)))
      tab.scroll_by(css(".stage"), 0.0, scrolled)
      expect (tab.bounding_box(css(".stage")).y < 0.0) == (scrolled > 0.0)
      tab.press("right")
      expect tab.texts(css(".turn h2, .epilogue")) == [ending.title, ending.epilogue()]
      expect_ending_in_view(tab, phone)
    }
  }
}

// The comic's speech is 24 units high in a panel of 400, so 200 pixels gives it a size of 12.
fn expect_turn_in_view(tab: BrowserTab, phone: Phone) {
  expect_in_view(tab, phone, [".front", ".choice", ".allowance", ".cat", "footer button"])
  expect tab.bounding_box(css(".front")).width >= 200.0
  expect tab.bounding_boxes(css(".choice")).count(box => box.height >= 44.0) == 3
  expect tab.bounding_boxes(css(".choice .words")).all(box => box.height >= 19.0)
}

test "the panel, the choices, Back and Next are in view together on the first two laps" {
  set_time_limit(180s)
  phone = each(sideways, short)
  tab = open_in(phone)
  go_forward(tab, 1)
  expect_turn_in_view(tab, phone)
  go_forward(tab, 11)
  expect_turn_in_view(tab, phone)
}

// Each turn of the first four laps. From the third, there's also each turn at its fullest: with
// every choice marked, and the changes spent on the last three lines, so that the cat has the most
// to say.
fn every_kind_of_turn() -> List<Tale> {
  var tale = Tale(), turns = List<Tale>()
  while tale.lap() < 4 {
    turns.push(tale)
    if tale.lap() >= 2 and tale.is_at_seam() {
      var spent = with_all_heard(tale)
      for _ in 0..beat_count {
        for line in [Line.your_blue, :take_it, :only_clay, :not_worry, :ask_me, :kiln] {
          spent.say(line)
        }

        turns.push(spent)
        spent.step_back()
      }
    }

    tale.step_on()
    tale.reopen()
  }

  turns.filter(turn => turn.is_speaking())
}

test "every kind of turn fits, and so does the cat's answer" {
  set_time_limit(1200s)
  phone = each(sideways, short)
  tab = open_in(phone)
  for turn in every_kind_of_turn() {
    show(tab, turn)
    expect place(tab) == "Lap {turn.lap() + 1}, panel {turn.beat + 1} of 10"
    expect_turn_in_view(tab, phone)
    if turn.lap() >= 2 and tab.count(css(".cat q")) == 0 {
      tab.click("Ask the cat")
      expect_turn_in_view(tab, phone)
    }
  }
}

test "How to play opens at its first rule" {
  set_time_limit(120s)
  tab = open_in(sideways)
  tab.click("How to play")
  expect is_inside(tab.bounding_boxes(css("dialog li"))[0], tab.bounding_box(css("dialog[open]")))
}

test "a turn opens at the line that it answers, though the last one had to be scrolled" {
  set_time_limit(120s)
  tab = open_in(tiny)
  tab.scroll_by(css(".turn"), 0.0, 200.0)
  tab.click("Next")
  expect is_inside(tab.bounding_box(css(".said")), tab.bounding_box(css(".turn")))
}

// Checks that a box shows the first thing in it, and then reads on to its end.
fn read_from_start(tab: BrowserTab, box: Str, first: Str) {
  expect is_inside(tab.bounding_boxes(css("{box} {first}"))[0], tab.bounding_box(css(box)))
  tab.scroll_by(css(box), 0.0, 2000.0)
}

test "every turn and dialog opens at its start, however far the last was scrolled" {
  set_time_limit(300s)
  tab = open_in(each(tiny, short, sideways))
  for key in List.filled(9, "right") + ["left"] + List.filled(12, "right") {
    read_from_start(tab, ".turn", ".said")
    tab.press(key)
  }

  read_from_start(tab, ".turn", ".laps")
  for button in ["How to play", "Shelf", "Start over", "Print the ring", "How to play", "Shelf"] {
    tab.click(button)
    read_from_start(tab, "dialog[open]", "h2")
    tab.press("escape")
  }

  tab.click("Open it again")
  read_from_start(tab, ".turn", ".said")
}

// The widths are on each side of those at which the layout changes.
test "the ending comes into view in a window of any width, from anywhere on the page" {
  set_time_limit(300s)
  window = Phone { width: each(699, 700, 703, 704, 959, 960, 1400), height: each(520, 720, 768) }
  tab = open_in(window)
  for (ending, scrolled) in [(Ending.whole, 0.0), (:cracked, 300.0), (:truce, 900.0)] {
    show(tab, about_to_close(ring_for(ending)))
    tab.scroll_by(css(".stage"), 0.0, scrolled)
    tab.press("right")
    expect tab.texts(css(".turn h2")) == [ending.title]
    targets = [".turn h2", ".epilogue", ".turn button", "footer button"]
    expect_in_view(tab, window, targets, frames: [".turn"])
  }
}

test "a new tale shows its panel, the narrator and Next in half a screen" {
  set_time_limit(120s)
  window = Phone { width: 900, height: 600 }
  tab = open_in(window)
  expect balloon(tab) == "I’ve packed my things."
  expect tab.has_text(css(".narration"), "After seven years")
  expect_in_view(tab, window, [".front", ".narration", "footer button"], frames: [".stage"])
}

test "half a screen shows the panel, the choices, Back and Next, with or without the cat's answer" {
  set_time_limit(300s)
  (width, height) = each((700, 600), (720, 790), (768, 730), (900, 600), (950, 900), (1280, 600))
  window = Phone { width, height }
  tab = open_in(window)
  play_lap(tab, [:nobody_asked])
  tab.click("I could take a later boat.")
  expect_turn_in_view(tab, window)
  go_forward(tab, 13)
  expect place(tab) == "Lap 3, panel 4 of 10"
  expect_turn_in_view(tab, window)
  tab.click("Ask the cat")
  expect_turn_in_view(tab, window)
}

// What any window of at least 700 by 600 has to show. The front panel is 208 pixels wide at 390 by
// 664, and the half twist is in the paper that passes behind it.
fn expect_window_shows_all(tab: BrowserTab, window: Phone) {
  expect_in_view(tab, window, [".front", ".narration", ".said", ".choice", ".cat", "footer button"])
  expect not tab.overflows_horizontally(css(".turn, .choice"))
  (front, stage) = (tab.bounding_box(css(".front")), tab.bounding_box(css(".stage")))
  expect front.width >= 208.0
  twist = tab.bounding_boxes(css(".slice"))
    .filter(slice => slice.y < front.y - 1.0 and front.x <= slice.x <= front.x + front.width)
  expect twist.size > 10 and twist.all(slice => slice.y >= 0.0 and is_inside(slice, stage))
}

// The sizes are the least, a large one, and those on each side of where the layout changes.
test "every window from 700 by 600 shows the panel, the twist, the choices, Back and Next" {
  set_time_limit(600s)
  width = each(700, 830, 959, 960, 1280, 2560)
  tab = open_in(Phone { width, height: 600 })
  for height in [600, 703, 704, 767, 768, 900, 1440] {
    tab.resize(width, height)

    // The narrator says most at the start of the first two laps, and the desk when the cat answers.
    for tale in [
      Tale(),
      after_panels(10),
      every_kind_of_turn().last() else panic("there are some"),
    ] {
      show(tab, tale)
      expect_window_shows_all(tab, Phone { width, height })
    }

    tab.click("Ask the cat")
    expect_window_shows_all(tab, Phone { width, height })
  }
}

test "every kind of turn fits the smallest window of each layout" {
  set_time_limit(1200s)
  (width, height) = each((700, 600), (700, 768), (960, 600), (960, 704))
  window = Phone { width, height }
  tab = open_in(window)
  for turn in every_kind_of_turn() {
    show(tab, turn)
    if turn.lap() >= 2 and tab.count(css(".cat q")) == 0 { tab.click("Ask the cat") }
    expect_window_shows_all(tab, window)
  }
}

test "the notice of an unreadable tale is in view, even if the page had been scrolled" {
  set_time_limit(120s)
  (width, height) = each((320, 568), (390, 664), (844, 390), (700, 600), (700, 768), (1280, 600))
  window = Phone { width, height }
  tab = open_in(window)
  for scrolled in [0.0, 900.0] {
    show(tab, Tale())
    tab.scroll_by(css(".stage"), 0.0, scrolled)
    load_damaged_tale(tab, is_heard: false)
    expect balloon(tab) == "I’ve packed my things."
    expect tab.texts(css(".set-aside")) == [new_tale_notice]
      and place(tab) == "Lap 1, panel 1 of 10"
    targets = [".set-aside", ".front", "footer button"]
    expect_in_view(tab, window, targets, frames: [".stage", ".narrator"])
  }
}

test "every ending is in view when its ring is read, and so is the question before a gift" {
  set_time_limit(300s)
  phone =
    each(short, sideways, Phone { width: 700, height: 600 }, Phone { width: 960, height: 704 })
  tab = open_in(phone)
  for ending in Ending.all {
    tab.visit(link_to(ring_for(ending)))
    boxes = tab.bounding_boxes(css(".doorstep :is(h2, button)"))
    expect boxes.count(box => box.y >= 0.0 and box.y + box.height <= F64(phone.height)) == 3
    tab.click("Read it")
    expect tab.texts(css(".turn h2, .epilogue")) == [ending.title, ending.epilogue()]
    expect_ending_in_view(tab, phone, way_out: "Back to my tale")
  }
}

test "the shelf fits a phone, and neither it nor a copied link hides the ending" {
  set_time_limit(120s)
  phone = each(short, sideways)
  tab = open_in(phone)
  close_ring(tab, ring_for(:whole))
  tab.click("Shelf")
  expect not tab.overflows_horizontally(css(".cabinet"))
  tab.scroll_by(css(".cabinet"), 0.0, 2000.0)
  expect is_inside(tab.bounding_box("Close"), tab.bounding_box(css(".cabinet")))
  tab.click("Close")
  read_from_shelf(tab)
  expect_ending_in_view(tab, phone, way_out: "Back to my tale")
  tab.click("Copy link")
  expect_in_view(tab, phone, [".toast", ".masthead button", ".front", ".desk"], frames: [".stage"])
}

test "only a phone has the cue that more lies below, and it covers nothing" {
  set_time_limit(120s)
  phone = each(tiny, short, tall, sideways)
  tab = open_in(phone)
  for panels in [0, 1, 20] {
    show(tab, after_panels(panels))
    expect tab.texts(css(".below")) == ["Conversation and histories below"]
    expect_in_view(tab, phone, [".below", "footer button", ".masthead > *"], frames: [])
  }

  expect tab.bounding_box(css("h1")).height < 35.0
  read_from_shelf(tab)
  expect tab.is_visible(css(".below"))
  tab.resize(700, 600)
  expect not tab.is_visible(css(".below"))
}

fn press_from_below(tab: BrowserTab, line: Line) {
  tab.scroll_by(css(".stage"), 0.0, 700.0)
  expect tab.bounding_box(css(".stage")).y < 0.0
  tab.click(listed(line))
  expect balloon(tab) == line.words
}

test "pressing a line brings its turn into view, even if you were at that panel already" {
  set_time_limit(300s)
  (width, height) = each((390, 664), (844, 390), (700, 600), (700, 768), (960, 600), (1280, 720))
  window = Phone { width, height }
  tab = open_in(window)
  show(tab, after_panels(15))
  for line in [Line.packed, :packed, :ferry, :ferry] {
    press_from_below(tab, line)
    expect_turn_in_view(tab, window)
    if height >= 600 and width >= 700 { expect_window_shows_all(tab, window) }
  }
}

test "pressing a line twice over on a phone shows its turn, and so does a later tap" {
  set_time_limit(120s)
  tab = open_with_touch(short.width, short.height)
  tab.set_reduced_motion(false)
  go_forward(tab, 9)
  for taps in [2, 1] {
    tab.scroll_by(css(".stage"), 0.0, 650.0)
    box = tab.bounding_box(listed(:give_it))
    for _ in 0..taps {
      tap_at(tab, Spot { x: box.x + 20.0, y: box.y + 20.0 })
      wait(150ms)
    }

    expect balloon(tab) == "Give it here."
    expect (place(tab), picked(tab)) == ("Lap 1, panel 6 of 10", "Give it here.")
    expect_turn_in_view(tab, short)
  }
}

test "pressing a line of a ring that's closed or read brings its panel and ending into view" {
  set_time_limit(300s)
  phone = each(short, sideways, Phone { width: 960, height: 704 })
  tab = open_in(phone)
  show(tab, closed_on(Script.opening()))
  press_from_below(tab, :go_on)
  expect_ending_in_view(tab, phone)
  read_from_shelf(tab)
  press_from_below(tab, :go_on)
  expect_ending_in_view(tab, phone, way_out: "Back to my tale")
}

test "pressing the line that you're at opens its turn at the start again" {
  set_time_limit(120s)
  tab = open_in(tiny)
  tab.scroll_by(css(".turn"), 0.0, 200.0)
  expect not is_inside(tab.bounding_boxes(css(".said"))[0], tab.bounding_box(css(".turn")))
  press_from_below(tab, :packed)
  read_from_start(tab, ".turn", ".said")
}
