import json
import test_tabs { BrowserTab, css, wait }
import ../helpers { balloon, go_forward, heading, open_page, open_with_touch, place, show }
import ../rules/samples { after_panels }
import ../rules/tale { Tale }

with test_tabs

fn pull_and_hold(tab: BrowserTab, distance: F64) {
  tab.point_at(css(".stand"), 420.0, 300.0)
  tab.pointer_down()
  tab.point_at(css(".stand"), 420.0 + distance / 2.0, 300.0)
  tab.point_at(css(".stand"), 420.0 + distance, 300.0)
}

fn pull_by(tab: BrowserTab, distance: F64) {
  pull_and_hold(tab, distance)
  tab.pointer_up()
}

test "a pull turns the ring by one panel at most, and a short one springs back" {
  set_time_limit(120s)
  tab = open_page()
  pull_by(tab, 300.0)
  expect balloon(tab) == "I’ve packed my things."
  pull_by(tab, -410.0)
  expect balloon(tab) == "I managed before you came."
  pull_by(tab, -30.0)
  expect balloon(tab) == "I managed before you came."
  pull_by(tab, 150.0)
  expect balloon(tab) == "I’ve packed my things."
}

test "a tap beside the front panel goes to that neighbor" {
  set_time_limit(120s)
  tab = open_page()
  for (x, words) in [(700.0, "I managed"), (420.0, "I managed"), (120.0, "I’ve packed")] {
    tab.point_at(css(".stand"), x, 300.0)
    tab.pointer_down()
    tab.pointer_up()
    expect balloon(tab).starts_with(words)
  }
}

test "a pull that the browser interrupts is let go" {
  set_time_limit(120s)
  tab = open_with_touch(1280, 800)
  tab.set_reduced_motion(false)
  tab.finger_down(css(".stand"), 500.0, 300.0)
  tab.finger_move(css(".stand"), 300.0, 300.0)
  expect tab.count(css(".front")) == 0
  tab.cancel_touch()
  expect balloon(tab) == "I’ve packed my things."
}

test "a right click beside the last panel doesn't end the lap" {
  set_time_limit(120s)
  tab = open_page()
  go_forward(tab, 9)
  tab.point_at(css(".stand"), 700.0, 300.0)
  tab.right_click(css(".stand"))
  expect (heading(tab), place(tab)) == ("You are Berit, the potter", "Lap 1, panel 10 of 10")
}

test "quick pulls each go on by a panel, though the ring hasn't come to rest" {
  set_time_limit(120s)
  tab = open_page()
  for _ in 0..4 { pull_by(tab, -90.0) }
  expect (heading(tab), place(tab)) == ("You are Berit, the potter", "Lap 1, panel 5 of 10")
}

test "letting go doesn't play the laps that another tab has just forgotten" {
  set_time_limit(120s)
  tab = open_page()
  go_forward(tab, 19)
  expect balloon(tab) == "Go on, then."
  pull_and_hold(tab, -30.0)
  show(tab, Tale())
  tab.pointer_up()
  expect (heading(tab), place(tab)) == ("You are Berit, the potter", "Lap 1, panel 1 of 10")
}

fn saved_tale(tab: BrowserTab) -> Tale {
  json.decode<Tale>(tab.stored(:local, "tale") else panic("it has been saved"))
}

// A panel is about 310 pixels wide, and a tale that's never changed closes after 20 panels.
test "a pull goes one panel its own way or none, however the tale moves before or during it" {
  set_time_limit(600s)
  (distance, panels) = each((-410.0, 1), (-90.0, 1), (-30.0, 0), (30.0, 0), (90.0, -1), (410.0, -1))
  tab = open_page()
  for (from, to) in [(4, 5), (5, 4), (9, 6), (2, 19), (17, 1), (20, 3)] {
    for moves_first in [true, false] {
      show(tab, after_panels(from))
      wait(1500ms)
      if moves_first { show(tab, after_panels(to)) }
      pull_and_hold(tab, distance)
      if not moves_first { show(tab, after_panels(to)) }
      tab.pointer_up()

      var expected = after_panels(to)
      if panels > 0 { expected.step_on() }
      if panels < 0 { expected.step_back() }
      expect saved_tale(tab) == expected
      expect balloon(tab) == expected.exchange().line.words
    }
  }
}

test "a closed ring goes as far as it's pulled" {
  set_time_limit(120s)
  tab = open_page()
  show(tab, after_panels(20))
  expect balloon(tab) == "I’ve packed my things."
  pull_by(tab, -410.0)
  expect balloon(tab) == "I owe you everything."
  pull_by(tab, 760.0)
  expect balloon(tab) == "Go on, then."
}
