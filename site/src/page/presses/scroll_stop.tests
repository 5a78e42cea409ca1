// A touch that may be stopping a scroll leaves the ring alone. The page doesn't glide in these
// tests, so test/glide.mjs tries that.
import json
import random
import test_tabs { BrowserTab, css, wait }
import ../../helpers {
  Spot, finger_down_at, finger_move_to, open_with_touch, place, scrolled, show, tap_at,
}
import ../../rules/samples { after_panels }

with test_tabs

const right_side = Spot { x: 345.0, y: 120.0 }
const left_side = Spot { x: 30.0, y: 120.0 }

// On a busy machine Chromium loses part of a swipe, so one that falls short is made again.
fn flick_back_up(tab: BrowserTab) {
  for _ in 0..3 {
    tab.scroll_by(css(".stage"), 0.0, 280.0 - scrolled(tab))
    finger_down_at(tab, Spot { x: 340.0, y: 300.0 })
    finger_move_to(tab, Spot { x: 340.0, y: 550.0 })
    tab.finger_up()
    if scrolled(tab) < 100.0 { break }
  }

  expect scrolled(tab) < 100.0
}

test "touching the ring just after a flick doesn't end the lap or go back, but a later tap does" {
  set_time_limit(120s)
  tab = open_with_touch(390, 664)
  show(tab, after_panels(9))
  flick_back_up(tab)
  wait(60ms)
  tap_at(tab, each(right_side, left_side))
  expect place(tab) == "Lap 1, panel 10 of 10"
  wait(1s)
  tap_at(tab, right_side)
  expect place(tab) == "Lap 2, panel 1 of 10"
}

// Turns of the wheel stand in for the glide, which can go on long after the finger has lifted.
fn glide(tab: BrowserTab, steps: Int) {
  for _ in 0..steps {
    wait(200ms)
    tab.scroll_by(css(".stage"), 0.0, -4.0)
  }
}

test "however the touch that stops a scroll lands, stays or slides, the tale is as it was" {
  set_time_limit(300s)
  panels = each(4, 9, 19)
  var rng = random.new(u32(panels))
  tab = open_with_touch(390, 664)
  show(tab, after_panels(panels))
  for slide in [0.0, 120.0] {
    for (side, inward) in [(left_side, 1.0), (right_side, -1.0)] {
      flick_back_up(tab)
      glide(tab, rng.below(5))
      wait(Duration.from_ms(rng.below(500)))
      spot = Spot { ..side, y: F64(80 + rng.below(100)) }
      finger_down_at(tab, spot)
      wait(Duration.from_ms(rng.below(900)))
      if slide != 0.0 {
        finger_move_to(tab, Spot { ..spot, x: spot.x + slide * inward })
      }

      tab.finger_up()
      expect tab.stored(:local, "tale") == json.encode(after_panels(panels))
    }
  }
}

test "keys and the mouse don't wait for a scroll, and a finger only waits for a finger's" {
  set_time_limit(120s)
  tab = open_with_touch(390, 664)
  flick_back_up(tab)
  tab.press("right")
  tab.point_at(css(".stand"), right_side.x, 200.0)
  tab.pointer_down()
  tab.pointer_up()
  expect place(tab) == "Lap 1, panel 3 of 10"

  wait(500ms)
  tap_at(tab, right_side)
  glide(tab, 1)
  tap_at(tab, right_side)
  expect place(tab) == "Lap 1, panel 5 of 10"
}
