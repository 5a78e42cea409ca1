// Going to a panel by pressing its line in the conversation.
import json
import test_tabs { BrowserTab, css }
import ../helpers {
  balloon, close_ring, damaged_text, go_forward, heading, listed, load_damaged_tale, open_page,
  picked, place, play_lap, read_from_shelf, show, start_over, thought, way_on,
}
import ../in_view {
  WindowSize, expect_ending_in_view, expect_turn_in_view, expect_window_shows_all, is_inside,
  open_in, read_from_start, short_phone, sideways_phone, tiny_phone,
}
import ../rules/samples { after_panels, closed_on, cracked_ring, truce_ring }
import ../story/lines { Line }

with test_tabs

test "a line takes you to its panel, earlier or later, and a reload keeps the place" {
  tab = open_page()
  go_forward(tab, 7)
  tab.click(listed(:managed))
  for _ in 0..2 {
    expect (heading(tab), place(tab)) == ("You are Berit, the potter", "Lap 1, panel 2 of 10")
    expect tab.texts(css(".choice .words"))
      == ["Nobody asked you to.", "I managed before you came.", "That’s just like you."]
    expect picked(tab) == "I managed before you came."
    expect balloon(tab) == "I managed before you came."
    tab.reload()
  }

  tab.click(listed(:know_by_now))
  expect place(tab) == "Lap 1, panel 8 of 10"
}

test "a line can be reached by Tab and pressed by a key, and spends no change" {
  tab = open_page()
  go_forward(tab, 19)
  for _ in 0..3 { tab.press("tab") }
  expect tab.is_focused(listed(:owe))
  tab.press(each("enter", "space"))
  expect place(tab) == "Lap 2, panel 3 of 10"
  expect tab.is_focused(css(".desk"))
  tab.press("2")
  tab.click(listed(:packed))
  expect place(tab) == "Lap 2, panel 1 of 10"
  tab.click(listed(:own_mind))
  expect place(tab) == "Lap 2, panel 3 of 10" and picked(tab) == "I make up my own mind."
  expect tab.is_visible("You can change 2 more lines on this lap.")
}

test "the arrows work straight after a line is pressed, on any ring" {
  tab = open_page()
  screen = each("open", "closed", "read")
  if screen != "open" { close_ring(tab, cracked_ring) }
  if screen == "read" { read_from_shelf(tab) }
  tab.click(listed(:give_it))
  expect tab.is_focused(css(".desk"))
  for key in ["right", "right", "left"] { tab.press(key) }
  expect balloon(tab) == "Your hand is shaking."
}

test "the tenth line doesn't end the lap, and a lap that's skipped still counts" {
  tab = open_page()
  for _ in 0..2 { play_lap(tab) }
  tab.click("Open it again")
  for _ in 0..2 {
    tab.click(listed(:go_on))
    expect (place(tab), way_on(tab)) == ("Lap 3, panel 10 of 10", "Become Jun")
  }

  tab.click("Become Jun")
  tab.click(listed(:go_on))
  expect place(tab) == "Lap 4, panel 10 of 10"
  tab.click("Close the ring")
  expect (place(tab), heading(tab)) == ("Closed after 4 laps", "Cracked through")
}

test "the lines that you go past are heard, and the rest stay hidden" {
  tab = open_page()
  tab.click(listed(:give_it))
  tab.reload()
  expect place(tab) == "Lap 1, panel 6 of 10"
  expect tab.texts(css(".conversation li:has(.hurt) .words"))
    == ["I’ve packed my things.", "I owe you everything.", "I made you this bowl."]
  expect tab.count(css("defs .thought")) == 3 and tab.count(css(".of-apprentice .unknown")) == 3
}

test "on a closed ring a line shows its thought, and Back goes on from there" {
  tab = open_page()
  close_ring(tab, truce_ring)
  saved = tab.stored(:local, "tale")
  tab.click(listed(:it_will_do))
  expect balloon(tab) == "It’ll do."
  expect thought(tab) == "It’ll do. It isn’t going in the bucket. It’ll do!"
  tab.click(listed(:ferry))
  expect thought(tab) == "So it is. Four minutes late, as usual."
  for _ in 0..2 { tab.click("Back") }
  expect balloon(tab) == "Your hand is shaking."
  expect thought(tab)
    == "He hopes it’s from feeling. It matters so much to him. Well, it is, partly."
  expect tab.is_visible("Closed after 4 laps") and tab.stored(:local, "tale") == saved
}

test "every line of a closed ring shows its thought, whichever side it closed on or was turned to" {
  tab = open_page()
  script = each(cracked_ring, cracked_ring.saying(:cold))
  show(tab, closed_on(script))
  for exchange in script.exchanges() {
    for _ in 0..exchange.line.beat { tab.press("left") }
    tab.click(listed(exchange.line))
    expect (balloon(tab), thought(tab)) == (exchange.line.words, exchange.reading().thought)
    expect tab.count(css(".room.side-{exchange.listener().name}")) == 1
  }
}

test "a line of a ring that's read shows its thought, and leaves the tale alone" {
  tab = open_page()
  close_ring(tab, truce_ring)
  start_over(tab)
  go_forward(tab, 3)
  read_from_shelf(tab)
  tab.click(listed(:cold))
  expect thought(tab) == "She has thought about me out there, after I’m out of sight."
  tab.click("Next")
  expect balloon(tab) == "I’ve packed my things." and tab.count(css(".room.side-potter")) == 1
  tab.click("Back to my tale")
  expect place(tab) == "Lap 1, panel 4 of 10"
  expect tab.count(css(".of-apprentice .unknown")) == 3
}

test "a line that's pressed in a tab that has fallen behind doesn't undo another tab's play" {
  tab = open_page()
  go_forward(tab, 1)
  (panels, shown) = each((12, "Lap 2, panel 6 of 10"), (20, "Closed after 2 laps"))
  tab.store(:local, "tale", json.encode(after_panels(panels)), is_heard: false)
  tab.click(listed(:give_it))
  expect place(tab) == shown
}

test "the notice of an unreadable tale outlasts the first line, but no other" {
  tab = open_page()
  load_damaged_tale(tab)
  tab.click(listed(:packed))
  expect tab.count(css(".set-aside")) == 1
  tab.click(listed(:owe))
  expect tab.count(css(".set-aside")) == 0 and tab.stored(:local, "tale.unread") == damaged_text
}

fn press_from_below(tab: BrowserTab, line: Line) {
  tab.scroll_by(css(".stage"), 0.0, 700.0)
  expect tab.bounding_box(css(".stage")).y < 0.0
  tab.click(listed(line))
  expect balloon(tab) == line.words
}

test "pressing a line brings its turn into view, even if you were at that panel already" {
  set_time_limit(300s)
  (width, height) = each((390, 664), (844, 390), (700, 600), (700, 768), (960, 600), (1280, 720))
  size = WindowSize { width, height }
  tab = open_in(size)
  show(tab, after_panels(15))
  for line in [Line.packed, :packed, :ferry, :ferry] {
    press_from_below(tab, line)
    expect_turn_in_view(tab, size)
    if height >= 600 and width >= 700 { expect_window_shows_all(tab, size) }
  }
}

test "pressing a line of a ring that's closed or read brings its panel and ending into view" {
  set_time_limit(300s)
  size = each(short_phone, sideways_phone, WindowSize { width: 960, height: 704 })
  tab = open_in(size)
  show(tab, closed_on(cracked_ring))
  press_from_below(tab, :go_on)
  expect_ending_in_view(tab, size)
  read_from_shelf(tab)
  press_from_below(tab, :go_on)
  expect_ending_in_view(tab, size, way_out: "Back to my tale")
}

test "pressing the line that you're at opens its turn at the start again" {
  set_time_limit(120s)
  tab = open_in(tiny_phone)
  tab.scroll_by(css(".turn"), 0.0, 200.0)
  expect not is_inside(tab.bounding_boxes(css(".said"))[0], tab.bounding_box(css(".turn")))
  press_from_below(tab, :packed)
  read_from_start(tab, ".turn", ".said")
}
