// A run of quick taps stops at the end of a lap.
import test_tabs { BrowserTab, css, open_blank_tab, wait }
import ../helpers { balloon }

with test_tabs

type Tap = ring_by_finger | ring_by_mouse | next_by_finger

fn open_with_touch() -> BrowserTab {
  tab = open_blank_tab()
  tab.add_touch_screen()
  tab.visit("/")
  tab.set_frame_rate(4)
  tab.set_reduced_motion(true)
  tab
}

fn click_ring(tab: BrowserTab, x: F64) {
  tab.point_at(css(".stand"), x, 300.0)
  tab.pointer_down()
  tab.pointer_up()
}

fn tap_once(tab: BrowserTab, tap: Tap) {
  match tap {
    :ring_by_finger => {
      tab.finger_down(css(".stand"), 700.0, 300.0)
      tab.finger_up()
    }
    :ring_by_mouse => click_ring(tab, 620.0)
    :next_by_finger => tab.tap(css(".onward"))
  }
}

fn tap_often(tab: BrowserTab, tap: Tap, times: Int, gap: Duration) {
  for _ in 0..times {
    tap_once(tab, tap)
    wait(gap)
  }
}

fn place_and_button(tab: BrowserTab) -> List<Text> { tab.texts(css(".place, .onward")) }

test "quick taps wait at the end of each lap for a pause, and turn a closed ring freely" {
  set_time_limit(300s)
  tap = each(Tap.all)
  tab = open_with_touch()
  tap_often(tab, tap, 25, 200ms)
  expect place_and_button(tab) == ["Lap 1, panel 10 of 10", "Become Jun"]
  wait(1s)
  expect place_and_button(tab) == ["Lap 1, panel 10 of 10", "Become Jun"]
  tap_often(tab, tap, 1, 200ms)
  expect place_and_button(tab) == ["Lap 2, panel 1 of 10", "Next"]

  tap_often(tab, tap, 14, 200ms)
  expect place_and_button(tab) == ["Lap 2, panel 10 of 10", "Close the ring"]
  wait(1s)
  tap_often(tab, tap, 1, 200ms)
  expect tab.texts(css(".turn h2")) == ["Cracked through"]
  tap_often(tab, tap, 3, 200ms)
  expect balloon(tab) == "They’re getting you cheap."
}

test "unhurried taps go on into the next lap" {
  set_time_limit(120s)
  tab = open_with_touch()
  tap_often(tab, each(Tap.all), 14, 600ms)
  expect place_and_button(tab) == ["Lap 2, panel 5 of 10", "Next"]
}
