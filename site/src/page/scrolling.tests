// A touch that may be stopping a scroll leaves the ring alone. The page doesn't glide in these
// tests, so test/glide.mjs tries that.
import test_tabs { BrowserTab, css, wait }
import ../helpers { Spot, finger_down_at, finger_move_to, open_with_touch, scrolled, show, tap_at }
import ../rules/tale { after_panels }

with test_tabs

const right_side = Spot { x: 345.0, y: 120.0 }
const left_side = Spot { x: 30.0, y: 120.0 }

fn flick_back_up(tab: BrowserTab) {
  tab.scroll_by(css(".stage"), 0.0, 280.0 - scrolled(tab))
  finger_down_at(tab, Spot { x: 340.0, y: 300.0 })
  finger_move_to(tab, Spot { x: 340.0, y: 550.0 })
  tab.finger_up()
  expect scrolled(tab) < 100.0
}

test "touching the ring just after a flick doesn't end the lap or go back, but a later tap does" {
  set_time_limit(120s)
  tab = open_with_touch(390, 664)
  show(tab, after_panels(9))
  flick_back_up(tab)
  wait(60ms)
  tap_at(tab, each(right_side, left_side))
  expect tab.texts(css(".place")) == ["Lap 1, panel 10 of 10"]
  wait(1s)
  tap_at(tab, right_side)
  expect tab.texts(css(".place")) == ["Lap 2, panel 1 of 10"]
}
