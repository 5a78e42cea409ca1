// A run of quick taps stops at the end of a lap, and so do a double click and a held key.
import random
import test_tabs { BrowserTab, css, wait }
import ../../helpers {
  balloon, close_ring, go_forward, heading, listed, open_page, open_with_touch, place,
  read_from_shelf, show, way_on,
}
import ../../rules/samples { after_panels, truce_ring }

with test_tabs

type Tap = ring_by_finger | ring_by_mouse | next_by_finger

fn click_ring(tab: BrowserTab, x: F64) {
  tab.point_at(css(".stand"), x, 300.0)
  tab.pointer_down()
  tab.pointer_up()
}

fn tap_once(tab: BrowserTab, tap: Tap) {
  match tap {
    :ring_by_finger => {
      tab.finger_down(css(".stand"), 700.0, 300.0)
      tab.finger_up()
    }
    :ring_by_mouse => click_ring(tab, 620.0)
    :next_by_finger => tab.tap(css(".onward"))
  }
}

fn tap_often(tab: BrowserTab, tap: Tap, times: Int, gap: Duration) {
  for _ in 0..times {
    tap_once(tab, tap)
    wait(gap)
  }
}

test "quick taps wait at the end of each lap for a pause, and turn a closed ring freely" {
  set_time_limit(300s)
  tap = each(Tap.all)
  tab = open_with_touch(1280, 800)
  tap_often(tab, tap, 25, 200ms)
  expect (place(tab), way_on(tab)) == ("Lap 1, panel 10 of 10", "Become Jun")
  wait(1s)
  expect (place(tab), way_on(tab)) == ("Lap 1, panel 10 of 10", "Become Jun")
  tap_often(tab, tap, 1, 200ms)
  expect (place(tab), way_on(tab)) == ("Lap 2, panel 1 of 10", "Next")

  tap_often(tab, tap, 14, 200ms)
  expect (place(tab), way_on(tab)) == ("Lap 2, panel 10 of 10", "Close the ring")
  wait(1s)
  tap_often(tab, tap, 1, 200ms)
  expect tab.texts(css(".turn h2")) == ["Cracked through"]
  tap_often(tab, tap, 3, 200ms)
  expect balloon(tab) == "They’re getting you cheap."
}

test "unhurried taps go on into the next lap" {
  set_time_limit(120s)
  tab = open_with_touch(1280, 800)
  tap_often(tab, each(Tap.all), 14, 600ms)
  expect (place(tab), way_on(tab)) == ("Lap 2, panel 5 of 10", "Next")
}

// Every way to travel, and a tap that goes nowhere.
type Input = tap(Tap) | next_by_mouse | next_by_enter | arrow | pull | ring_front | ring_left

fn give(tab: BrowserTab, input: Input) {
  match input {
    :tap(tap) => tap_once(tab, tap)
    :next_by_mouse => tab.click(css(".onward"))
    :next_by_enter => tab.press_in(css(".onward"), "enter")
    :arrow => tab.press("right")
    :pull => {
      tab.point_at(css(".stand"), 700.0, 300.0)
      tab.pointer_down()
      tab.point_at(css(".stand"), 600.0, 300.0)
      tab.pointer_up()
    }
    :ring_front => click_ring(tab, 420.0)
    :ring_left => click_ring(tab, 120.0)
  }
}

const taps: List<Input> = Tap.all.map(tap => Input.tap(tap))
const ways_on: List<Input> = taps + [:next_by_mouse, :next_by_enter, :arrow, :pull]

test "of any two ways on, the second ends the lap unless both are taps, under 400 ms apart" {
  set_time_limit(300s)
  first = each(ways_on)
  tab = open_with_touch(1280, 800)
  for second in ways_on {
    for gap in [399ms, 400ms] {
      show(tab, after_panels(8))
      wait(1s)
      give(tab, first)
      wait(gap)
      give(tab, second)
      is_stopped = taps.has(first) and taps.has(second) and gap < 400ms
      expect place(tab) == if is_stopped { "Lap 1, panel 10 of 10" } else { "Lap 2, panel 1 of 10" }
    }
  }
}

// These are drawn by hand, since a generated list is seldom long enough to wait at the seam.
test "no run of quick taps ends a lap, however they're mixed, and each moves a panel until then" {
  set_time_limit(300s)
  start = each(0, 8, 10, 17)
  var rng = random.new(u32(start)), panel = start % 10 + 1
  tab = open_with_touch(1280, 800)
  show(tab, after_panels(start))
  for _ in 0..30 {
    give(tab, taps[rng.below(taps.size)])
    panel = min(panel + 1, 10)
    expect place(tab) == "Lap {start / 10 + 1}, panel {panel} of 10"

    // A stray tap elsewhere on the ring doesn't break the run.
    stray = rng.below(8)
    if stray == 0 { give(tab, :ring_front) }
    if stray == 1 {
      give(tab, :ring_left)
      panel -= 1
    }

    wait(Duration.from_ms(rng.below(400)))
  }
}

test "a run that begins too soon after a line's press still waits at the end of the lap" {
  set_time_limit(120s)
  tap = each(Tap.all)
  tab = open_with_touch(1280, 800)
  tab.click(listed(:go_on))
  tap_often(tab, tap, 4, 300ms)
  expect (place(tab), way_on(tab)) == ("Lap 1, panel 10 of 10", "Become Jun")
  wait(100ms)
  tap_once(tab, tap)
  expect (place(tab), way_on(tab)) == ("Lap 2, panel 1 of 10", "Next")
}

test "a tap on a ring that's read is no part of a run on the tale" {
  set_time_limit(120s)
  tap = each(Tap.all)
  tab = open_with_touch(1280, 800)
  close_ring(tab, truce_ring)
  show(tab, after_panels(9))
  read_from_shelf(tab)
  wait(1s)
  tap_once(tab, tap)
  tab.back()

  // Stet itself would drop a tap on the tale's Next, which is another button in the same place.
  tap_once(tab, :ring_by_finger)
  expect (place(tab), way_on(tab)) == ("Lap 2, panel 1 of 10", "Next")
}

test "a run on Next whose first tap is ignored after a line's press goes on, but only to panel 10" {
  set_time_limit(120s)
  tab = open_with_touch(390, 664)
  tab.tap(listed(:ferry))

  // The first is in the half second, the second goes on, and the third would end the lap.
  for panel in [9, 10, 10] {
    wait(300ms)
    tab.tap(css(".onward"))
    expect place(tab) == "Lap 1, panel {panel} of 10"
  }
}

test "a double click on Next stops at the end of the lap" {
  set_time_limit(120s)
  tab = open_page()
  go_forward(tab, 8)
  tab.double_click("Next")
  expect (heading(tab), place(tab)) == ("You are Berit, the potter", "Lap 1, panel 10 of 10")
}

test "a held arrow stops at the end of the lap" {
  tab = open_page()
  tab.key_down("right")
  for _ in 0..15 { tab.key_repeat("right") }
  tab.key_up("right")
  expect (heading(tab), place(tab)) == ("You are Berit, the potter", "Lap 1, panel 10 of 10")
  tab.press("right")
  expect (heading(tab), place(tab)) == ("You are Jun, the apprentice", "Lap 2, panel 1 of 10")
}
