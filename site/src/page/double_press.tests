// Some presses change what's under the pointer, so a second half lands on something else. The page
// answers at once in these tests, so test/double_press.mjs tries one that's late.
import json
import test_tabs { BoundingBox, BrowserTab, css, wait }
import ../helpers {
  Spot, balloon, finger_down_at, finger_move_to, go_forward, link_to, listed, open_with_touch,
  picked, place, scrolled, show, tap_at, told,
}
import ../in_view { expect_turn_in_view, short_phone }
import ../rules/samples { after_panels, closed_on, cracked_ring }
import ../story/lines { Line }

with test_tabs

type Hand = finger | mouse

fn is_at(box: BoundingBox, spot: Spot) -> Bool {
  box.x < spot.x < box.x + box.width and box.y < spot.y < box.y + box.height
}

// Scrolls until the line is over the target's place on the first screen, and returns a spot in
// both that's as far to the line's own side as it can be.
fn put_over(tab: BrowserTab, line: Line, target: Str) -> Spot {
  (box, under) = (tab.bounding_box(listed(line)), tab.bounding_box(target))
  x = if line.beat % 2 == 0 {
    min(box.x + box.width, under.x + under.width) - 12.0
  } else {
    max(box.x, under.x) + 12.0
  }

  spot = Spot { x, y: under.y + under.height / 2.0 }
  tab.scroll_by(css(".stage"), 0.0, box.y + box.height / 2.0 - spot.y)
  expect is_at(under, spot) and is_at(tab.bounding_box(listed(line)), spot)
  spot
}

// A finger doesn't come down twice on quite the same spot.
fn press_twice(tab: BrowserTab, hand: Hand, line: Line, spot: Spot) {
  match hand {
    :finger => {
      tap_at(tab, spot)
      wait(200ms)
      tap_at(tab, Spot { ..spot, x: spot.x + 8.0 })
    }
    :mouse => {
      box = tab.bounding_box(listed(line))
      tab.point_at(listed(line), spot.x - box.x, spot.y - box.y)
      tab.double_click(listed(line))
    }
  }

  wait(1s)
}

test "a double click or tap on a line is one press, wherever its second half lands" {
  set_time_limit(300s)
  hand = each(Hand.all)
  tab = open_with_touch(390, 664)
  for (line, target) in [
    (Line.give_it, css(".stage")),
    (Line.made_this, css(".stage")),
    (Line.give_it, css(".said q")),
    (Line.give_it, css(".choice", showing: "Take it with you.")),
    (Line.give_it, css("footer button", text: "Back")),
    (Line.go_on, css(".onward")),
    (Line.ferry, css(".masthead button:last-child")),
  ] {
    tale = after_panels(line.beat)
    show(tab, tale)
    press_twice(tab, hand, line, put_over(tab, line, target))
    expect (target, tab.stored(:local, "tale")) == (target, json.encode(tale))
    expect tab.count(css("dialog")) == 0 and scrolled(tab) == 0.0
    expect tab.is_focused(css(".desk"))
  }
}

test "the second half doesn't press another line, in a window that's tall enough to show one" {
  set_time_limit(120s)
  tab = open_with_touch(1280, 1200)
  spot = put_over(tab, :give_it, listed(:cheap))
  press_twice(tab, each(Hand.all), :give_it, spot)
  expect place(tab) == "Lap 1, panel 6 of 10"
}

test "the second half doesn't turn, open or leave a ring that's closed or read" {
  set_time_limit(300s)
  (hand, is_read) = (each(Hand.all), each(false, true))
  tab = open_with_touch(390, 664)
  show(tab, closed_on(cracked_ring))
  if is_read { tab.visit(link_to(cracked_ring)) }
  address = tab.address()
  for target in [css(".stage"), css(".offers > button:last-child"), css(".onward")] {
    press_twice(tab, hand, :made_this, put_over(tab, :made_this, target))
    expect balloon(tab) == "I made you this bowl." and tab.address() == address
    expect tab.stored(:local, "tale") == json.encode(closed_on(cracked_ring))
  }
}

test "after a line's press, keys, scrolling and one click work at once, and a tap in half a second" {
  set_time_limit(120s)
  tab = open_with_touch(390, 664)
  tap_at(tab, put_over(tab, :give_it, css(".stage")))
  tab.press("2")
  expect picked(tab) == "It’ll do."
  tab.tap("Next")
  expect place(tab) == "Lap 1, panel 6 of 10"
  tab.press_in("Next", "enter")
  tab.click("Next")
  expect place(tab) == "Lap 1, panel 8 of 10"
  wait(500ms)
  tap_at(tab, Spot { x: 370.0, y: 200.0 })
  expect place(tab) == "Lap 1, panel 9 of 10"

  tab.click(listed(:ferry))
  finger_down_at(tab, Spot { x: 340.0, y: 550.0 })
  finger_move_to(tab, Spot { x: 340.0, y: 300.0 })
  expect scrolled(tab) > 200.0
}

test "a line's press doesn't keep a run of taps on Next from stopping at the end of the lap" {
  set_time_limit(120s)
  tab = open_with_touch(390, 664)
  tap_at(tab, put_over(tab, :ferry, css(".stage")))
  for _ in 0..2 {
    wait(300ms)
    tab.tap(css(".onward"))
  }

  expect place(tab) == "Lap 1, panel 10 of 10"
}

fn middle_of(box: BoundingBox) -> Spot {
  Spot { x: box.x + box.width / 2.0, y: box.y + box.height / 2.0 }
}

fn double_tap_line(tab: BrowserTab, line: Line, spot: Spot) {
  tab.scroll_by(css(".stage"), 0.0, middle_of(tab.bounding_box(listed(line))).y - spot.y)
  tap_at(tab, spot)
  wait(150ms)
  tap_at(tab, Spot { ..spot, x: spot.x + 30.0 })
}

test "a double tap on a line picks no other if the finger moves, but a later tap does" {
  set_time_limit(120s)
  tab = open_with_touch(390, 664)
  show(tab, after_panels(9))
  double_tap_line(tab, :give_it, Spot { x: 115.0, y: 555.0 })
  expect (place(tab), picked(tab)) == ("Lap 1, panel 6 of 10", "Give it here.")
  wait(1s)
  tap_at(tab, Spot { x: 145.0, y: 555.0 })
  expect (place(tab), picked(tab)) == ("Lap 1, panel 6 of 10", "Take it with you.")
}

test "a double tap on the last line doesn't close the ring if the finger moves" {
  set_time_limit(120s)
  tab = open_with_touch(390, 664)
  show(tab, after_panels(13))
  double_tap_line(tab, :go_on, Spot { x: 145.0, y: 625.0 })
  expect (place(tab), picked(tab)) == ("Lap 2, panel 10 of 10", "")
    and tab.stored(:local, "shelf") is none
}

test "a double click on either answer to Start over is only that answer" {
  set_time_limit(120s)
  (panels, answer, shown, after_key) = each(
    (19, "Cancel", "Lap 2, panel 10 of 10", "Closed after 2 laps"),
    (9, "Forget it all", "Lap 1, panel 1 of 10", "Lap 1, panel 2 of 10"),
  )

  tab = open_with_touch(1280, 800)
  show(tab, after_panels(panels))
  tab.click("Start over")
  tab.double_click(answer)
  expect (place(tab), picked(tab)) == (shown, "") and tab.stored(:local, "shelf") is none
  tab.press("right")
  expect place(tab) == after_key
}

test "a double tap or click on the shelf's Close doesn't end the lap" {
  set_time_limit(120s)
  (hand, width, height) = each((Hand.finger, 390, 664), (Hand.mouse, 800, 1000))
  tab = open_with_touch(width, height)
  show(tab, after_panels(9))
  tab.click("Shelf")
  match hand {
    :finger => {
      spot = middle_of(tab.bounding_box("Close"))
      tab.tap("Close")
      wait(150ms)
      tap_at(tab, spot)
    }
    :mouse => tab.double_click("Close")
  }

  expect (place(tab), picked(tab)) == ("Lap 1, panel 10 of 10", "Go on, then.")
}

test "Read it doesn't start the half second, and a run of taps goes right round what's read" {
  set_time_limit(120s)
  tab = open_with_touch(390, 664)
  tab.visit("/?ring=2122223132")
  tab.tap("Read it")
  wait(300ms)
  tap_at(tab, Spot { x: 360.0, y: 120.0 })
  expect told(tab).starts_with("Panel 2 of 10, on Berit’s side.")
  wait(1s)
  for _ in 0..12 {
    tab.tap("Next")
    wait(250ms)
  }

  expect told(tab).starts_with("Panel 4 of 10, on Jun’s side.")
}

test "Open it again doesn't start the half second" {
  set_time_limit(120s)
  tab = open_with_touch(390, 664)
  go_forward(tab, 20, by_key: true)
  tab.tap("Open it again")
  wait(300ms)
  tap_at(tab, Spot { x: 360.0, y: 120.0 })
  expect place(tab) == "Lap 3, panel 2 of 10"
}

test "pressing a line twice over on a phone shows its turn, and so does a later tap" {
  set_time_limit(120s)
  tab = open_with_touch(short_phone.width, short_phone.height)
  tab.set_reduced_motion(false)
  go_forward(tab, 9)
  for taps in [2, 1] {
    tab.scroll_by(css(".stage"), 0.0, 650.0)
    box = tab.bounding_box(listed(:give_it))
    for _ in 0..taps {
      tap_at(tab, Spot { x: box.x + 20.0, y: box.y + 20.0 })
      wait(150ms)
    }

    expect balloon(tab) == "Give it here."
    expect (place(tab), picked(tab)) == ("Lap 1, panel 6 of 10", "Give it here.")
    expect_turn_in_view(tab, short_phone)
  }
}
