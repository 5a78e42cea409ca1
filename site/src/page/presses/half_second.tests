// The half second after a press that changes what's under the pointer. The page answers at once in
// these tests, so test/double_press.mjs tries one that's late.
import json
import random
import test_tabs { BoundingBox, BrowserTab, css, wait }
import ../../helpers {
  Spot, balloon, close_ring, finger_down_at, finger_move_to, go_forward, link_to, listed,
  open_with_touch, picked, place, scrolled, show, tap_at, told,
}
import ../../in_view { expect_turn_in_view, short_phone }
import ../../rules/samples { after_panels, closed_on, cracked_ring, truce_ring, whole_ring }
import ../../story/lines { Line }
import ../copy_link { Copier, Refusing }

with test_tabs, Copier = Refusing {}

type Hand = finger | mouse

fn is_at(box: BoundingBox, spot: Spot) -> Bool {
  box.x < spot.x < box.x + box.width and box.y < spot.y < box.y + box.height
}

// Scrolls until the line is over the target's place on the first screen, and returns a spot in
// both that's as far to the line's own side as it can be.
fn put_over(tab: BrowserTab, line: Line, target: Str) -> Spot {
  (box, under) = (tab.bounding_box(listed(line)), tab.bounding_box(target))
  x = if line.beat % 2 == 0 {
    min(box.x + box.width, under.x + under.width) - 12.0
  } else {
    max(box.x, under.x) + 12.0
  }

  spot = Spot { x, y: under.y + under.height / 2.0 }
  tab.scroll_by(css(".stage"), 0.0, box.y + box.height / 2.0 - spot.y)
  expect is_at(under, spot) and is_at(tab.bounding_box(listed(line)), spot)
  spot
}

// A finger doesn't come down twice on quite the same spot.
fn press_twice(tab: BrowserTab, hand: Hand, line: Line, spot: Spot) {
  match hand {
    :finger => {
      tap_at(tab, spot)
      wait(200ms)
      tap_at(tab, Spot { ..spot, x: spot.x + 8.0 })
    }
    :mouse => {
      box = tab.bounding_box(listed(line))
      tab.point_at(listed(line), spot.x - box.x, spot.y - box.y)
      tab.double_click(listed(line))
    }
  }

  wait(1s)
}

test "a double click or tap on a line is one press, wherever its second half lands" {
  set_time_limit(300s)
  hand = each(Hand.all)
  tab = open_with_touch(390, 664)
  for (line, target) in [
    (Line.give_it, css(".stage")),
    (Line.made_this, css(".stage")),
    (Line.give_it, css(".said q")),
    (Line.give_it, css(".choice", showing: "Take it with you.")),
    (Line.give_it, css("footer button", text: "Back")),
    (Line.go_on, css(".onward")),
    (Line.ferry, css(".masthead button:last-child")),
  ] {
    tale = after_panels(line.beat)
    show(tab, tale)
    press_twice(tab, hand, line, put_over(tab, line, target))
    expect (target, tab.stored(:local, "tale")) == (target, json.encode(tale))
    expect tab.count(css("dialog")) == 0 and scrolled(tab) == 0.0
    expect tab.is_focused(css(".desk"))
  }
}

test "the second half doesn't press another line, in a window that's tall enough to show one" {
  set_time_limit(120s)
  tab = open_with_touch(1280, 1200)
  spot = put_over(tab, :give_it, listed(:cheap))
  press_twice(tab, each(Hand.all), :give_it, spot)
  expect place(tab) == "Lap 1, panel 6 of 10"
}

test "the second half doesn't turn, open or leave a ring that's closed or read" {
  set_time_limit(300s)
  (hand, is_read) = (each(Hand.all), each(false, true))
  tab = open_with_touch(390, 664)
  show(tab, closed_on(cracked_ring))
  if is_read { tab.visit(link_to(cracked_ring)) }
  address = tab.address()
  for target in [css(".stage"), css(".offers > button:last-child"), css(".onward")] {
    press_twice(tab, hand, :made_this, put_over(tab, :made_this, target))
    expect balloon(tab) == "I made you this bowl." and tab.address() == address
    expect tab.stored(:local, "tale") == json.encode(closed_on(cracked_ring))
  }
}

test "after a line's press, keys, scrolling and one click work at once, and a tap in half a second" {
  set_time_limit(120s)
  tab = open_with_touch(390, 664)
  tap_at(tab, put_over(tab, :give_it, css(".stage")))
  tab.press("2")
  expect picked(tab) == "It’ll do."
  tab.tap("Next")
  expect place(tab) == "Lap 1, panel 6 of 10"
  tab.press_in("Next", "enter")
  tab.click("Next")
  expect place(tab) == "Lap 1, panel 8 of 10"
  wait(500ms)
  tap_at(tab, Spot { x: 370.0, y: 200.0 })
  expect place(tab) == "Lap 1, panel 9 of 10"

  tab.click(listed(:ferry))
  finger_down_at(tab, Spot { x: 340.0, y: 550.0 })
  finger_move_to(tab, Spot { x: 340.0, y: 300.0 })
  expect scrolled(tab) > 200.0
}

fn middle_of(box: BoundingBox) -> Spot {
  Spot { x: box.x + box.width / 2.0, y: box.y + box.height / 2.0 }
}

fn double_tap_line(tab: BrowserTab, line: Line, spot: Spot) {
  tab.scroll_by(css(".stage"), 0.0, middle_of(tab.bounding_box(listed(line))).y - spot.y)
  tap_at(tab, spot)
  wait(150ms)
  tap_at(tab, Spot { ..spot, x: spot.x + 30.0 })
}

test "a double tap on a line picks no other if the finger moves, but a later tap does" {
  set_time_limit(120s)
  tab = open_with_touch(390, 664)
  show(tab, after_panels(9))
  double_tap_line(tab, :give_it, Spot { x: 115.0, y: 555.0 })
  expect (place(tab), picked(tab)) == ("Lap 1, panel 6 of 10", "Give it here.")
  wait(1s)
  tap_at(tab, Spot { x: 145.0, y: 555.0 })
  expect (place(tab), picked(tab)) == ("Lap 1, panel 6 of 10", "Take it with you.")
}

test "a double tap on the last line doesn't close the ring if the finger moves" {
  set_time_limit(120s)
  tab = open_with_touch(390, 664)
  show(tab, after_panels(13))
  double_tap_line(tab, :go_on, Spot { x: 145.0, y: 625.0 })
  expect (place(tab), picked(tab)) == ("Lap 2, panel 10 of 10", "")
    and tab.stored(:local, "shelf") is none
}

test "a double click on either answer to Start over is only that answer" {
  set_time_limit(120s)
  (panels, answer, shown, after_key) = each(
    (19, "Cancel", "Lap 2, panel 10 of 10", "Closed after 2 laps"),
    (9, "Forget it all", "Lap 1, panel 1 of 10", "Lap 1, panel 2 of 10"),
  )

  tab = open_with_touch(1280, 800)
  show(tab, after_panels(panels))
  tab.click("Start over")
  tab.double_click(answer)
  expect (place(tab), picked(tab)) == (shown, "") and tab.stored(:local, "shelf") is none
  tab.press("right")
  expect place(tab) == after_key
}

test "a double tap or click on the shelf's Close doesn't end the lap" {
  set_time_limit(120s)
  (hand, width, height) = each((Hand.finger, 390, 664), (Hand.mouse, 800, 1000))
  tab = open_with_touch(width, height)
  show(tab, after_panels(9))
  tab.click("Shelf")
  match hand {
    :finger => {
      spot = middle_of(tab.bounding_box("Close"))
      tab.tap("Close")
      wait(150ms)
      tap_at(tab, spot)
    }
    :mouse => tab.double_click("Close")
  }

  expect (place(tab), picked(tab)) == ("Lap 1, panel 10 of 10", "Go on, then.")
}

test "a double tap on a line shows its turn on a phone, and so does a later tap" {
  set_time_limit(120s)
  tab = open_with_touch(short_phone.width, short_phone.height)
  tab.set_reduced_motion(false)
  go_forward(tab, 9)
  for taps in [2, 1] {
    tab.scroll_by(css(".stage"), 0.0, 650.0)
    box = tab.bounding_box(listed(:give_it))
    for _ in 0..taps {
      tap_at(tab, Spot { x: box.x + 20.0, y: box.y + 20.0 })
      wait(150ms)
    }

    expect balloon(tab) == "Give it here."
    expect (place(tab), picked(tab)) == ("Lap 1, panel 6 of 10", "Give it here.")
    expect_turn_in_view(tab, short_phone)
  }
}

// Each of these buttons makes way for something that would change the tale: the ring's right side,
// a choice or Open it again.
test "a double click or tap on the way back doesn't land on the tale" {
  set_time_limit(180s)
  (button, tale, width) = each(
    ("Play first", after_panels(1), 1366),
    ("Play first", after_panels(1), 390),
    ("Back to my tale", after_panels(1), 390),
    ("Back to my tale", closed_on(whole_ring), 390),
  )

  is_touch = each(true, false)
  tab = open_with_touch(width, 664)
  tab.set_reduced_motion(false)
  show(tab, tale)
  tab.visit(link_to(truce_ring))
  if button != "Play first" { tab.click("Read it") }
  box = tab.bounding_box(button)
  spot = Spot { x: box.x + box.width / 2.0, y: box.y + 4.0 }
  if is_touch {
    for _ in 0..2 {
      tap_at(tab, spot)
      wait(150ms)
    }
  } else {
    tab.double_click(button)
  }

  expect tab.address() == "/" and tab.stored(:local, "tale") == json.encode(tale)
  wait(500ms)
  tab.tap(if tale.is_closed { "Open it again" } else { "Next" })
  expect tab.stored(:local, "tale") != json.encode(tale)
}

// The next four try every press that starts the half second against all that a second half could
// land on.

type Screen = open | closed | gift | broken_link

// The last of the presses is the one that's tried. The rest lead up to it.
data Way { screen: Screen, presses: List<Text> }

fn in_dialog(label: Str) -> Text { css("dialog button", text: label) }

fn ways() -> List<Way> {
  [
    Way { screen: :open, presses: [listed(:go_on)] },
    Way { screen: :closed, presses: [listed(:ferry)] },
    Way { screen: :gift, presses: ["Read it", listed(whole_ring.lines[3])] },
    Way { screen: :gift, presses: ["Read it", "Back to my tale"] },
    Way { screen: :gift, presses: ["Play first"] },
    Way { screen: :broken_link, presses: ["Back to my tale"] },
    Way { screen: :open, presses: ["Start over", "Cancel"] },
    Way { screen: :open, presses: ["Start over", "Forget it all"] },
    Way { screen: :open, presses: ["How to play", "Back to the ring"] },
    Way { screen: :open, presses: ["Shelf", "Close"] },
    Way { screen: :open, presses: ["Shelf", "Read"] },
    Way { screen: :open, presses: ["Shelf", "Remove", "Cancel"] },
    Way { screen: :open, presses: ["Shelf", "Remove", "Remove it"] },
    Way { screen: :open, presses: ["Shelf", in_dialog("Copy link"), "Done"] },
    Way { screen: :closed, presses: ["Copy link", "Done"] },
    Way { screen: :closed, presses: ["Print the ring", "Done"] },
  ]
}

// The open tale is on its last panel, and the shelf has one ring.
fn open_screen(screen: Screen) -> BrowserTab {
  tab = open_with_touch(390, 664)
  close_ring(tab, truce_ring)
  if screen != :closed { show(tab, after_panels(9)) }
  if screen == :gift { tab.visit(link_to(whole_ring)) }
  if screen == :broken_link { tab.visit("/?ring=") }
  tab
}

fn all_that_shows(tab: BrowserTab) -> List<Text?> {
  [tab.stored(:local, "tale"), tab.stored(:local, "shelf"), tab.screen()]
}

fn tap_outside_dialog(tab: BrowserTab) {
  tab.finger_down(css("dialog[open]"), -4.0, 100.0)
  tab.finger_up()
}

// Taps both sides of the ring and every button on the screen, over the next 499 ms.
fn expect_no_tap_to_count(tab: BrowserTab, seed: Int) {
  before = all_that_shows(tab)
  var rng = random.new(u32(seed))
  early = rng.below(499)
  for gap in [early, 499 - early] {
    wait(Duration.from_ms(gap))
    if tab.count(css("dialog[open]")) > 0 {
      for label in tab.texts(css("dialog button")) { tab.tap(in_dialog(label)) }
      tap_outside_dialog(tab)
    } else {
      buttons =
        tab.bounding_boxes(css("button")).map(middle_of).filter(spot => 0.0 < spot.y < 664.0)
      expect buttons.size >= 4
      for spot in [Spot { x: 30.0, y: 120.0 }, Spot { x: 360.0, y: 120.0 }] + buttons {
        tap_at(tab, spot)
        expect all_that_shows(tab) == before
      }
    }

    expect all_that_shows(tab) == before
  }

  // Those taps haven't put off the end of the half second.
  wait(1ms)
  tab.tap(if tab.count(css("dialog[open]")) > 0 { "Close" } else { "How to play" })
  expect all_that_shows(tab) != before
}

test "for half a second after a line, a way back or a dialog's button, no tap does anything" {
  set_time_limit(600s)
  number = each(0..ways().size)
  way = ways()[number]
  tab = open_screen(way.screen)
  for press in way.presses {
    wait(500ms)
    tab.tap(press)
  }

  expect_no_tap_to_count(tab, number)
}

test "the half second also follows a key, the mouse, or a tap outside a dialog" {
  set_time_limit(300s)
  number = each(0..4)
  tab = open_screen(:open)
  if number > 0 { tab.click("How to play") }
  wait(1s)
  match number {
    0 => tab.press_in(listed(:go_on), "enter")
    1 => tab.press("escape")
    2 => tab.click("Back to the ring")
    else => tap_outside_dialog(tab)
  }

  expect_no_tap_to_count(tab, number)
}

test "a double click on a line, a way back or a dialog's button does what one click does" {
  set_time_limit(600s)
  way = each(ways())
  var outcomes = List<List<Text?>>()
  for is_double in [false, true] {
    tab = open_screen(way.screen)
    tab.resize(800, 1000)
    for i, press in way.presses {
      is_last = i == way.presses.size - 1
      if is_double and is_last { tab.double_click(press) } else { tab.click(press) }
    }

    outcomes.push(all_that_shows(tab))
    tab.close()
  }

  expect outcomes[0] == outcomes[1]
}

test "a second half doesn't dismiss the notice that saving has failed" {
  set_time_limit(120s)
  tab = open_screen(:open)
  tab.set_storage_full(true)
  tab.tap(listed(:give_it))
  for (gap, notices) in [(499ms, 1), (1ms, 0)] {
    wait(gap)
    tab.tap("Dismiss")
    expect tab.count("Dismiss") == notices
  }
}

test "Read it doesn't start the half second, and a run of taps goes right round what's read" {
  set_time_limit(120s)
  tab = open_with_touch(390, 664)
  tab.visit("/?ring=2122223132")
  tab.tap("Read it")
  wait(300ms)
  tap_at(tab, Spot { x: 360.0, y: 120.0 })
  expect told(tab).starts_with("Panel 2 of 10, on Berit’s side.")
  wait(1s)
  for _ in 0..12 {
    tab.tap("Next")
    wait(250ms)
  }

  expect told(tab).starts_with("Panel 4 of 10, on Jun’s side.")
}

test "Open it again doesn't start the half second" {
  set_time_limit(120s)
  tab = open_with_touch(390, 664)
  go_forward(tab, 20, by_key: true)
  tab.tap("Open it again")
  wait(300ms)
  tap_at(tab, Spot { x: 360.0, y: 120.0 })
  expect place(tab) == "Lap 3, panel 2 of 10"
}
