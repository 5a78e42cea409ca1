// The page scrolls to the ending as the ring closes, and each turn and dialog opens at its start.
import test_tabs { css }
import ./helpers { show }
import ./in_view {
  WindowSize, expect_ending_in_view, expect_in_view, is_inside, open_in, read_from_start,
  short_phone, sideways_phone, tall_phone, tiny_phone,
}
import ./rules/ending { Ending }
import ./rules/samples { about_to_close, ring_for }

with test_tabs

test "every ending is in view when the ring closes, even if the page had been scrolled" {
  set_time_limit(240s)
  size = each(short_phone, tall_phone, sideways_phone)
  tab = open_in(size)
  for ending in Ending.all {
    for scrolled in [0.0, 900.0] {
      show(tab, about_to_close(ring_for(ending)))
      tab.scroll_by(css(".stage"), 0.0, scrolled)
      expect (tab.bounding_box(css(".stage")).y < 0.0) == (scrolled > 0.0)
      tab.press("right")
      expect tab.texts(css(".turn h2, .epilogue")) == [ending.title, ending.epilogue()]
      expect_ending_in_view(tab, size)
    }
  }
}

// The widths are on each side of those at which the layout changes.
test "the ending comes into view in a window of any width, from anywhere on the page" {
  set_time_limit(300s)
  size = WindowSize { width: each(699, 700, 703, 704, 959, 960, 1400), height: each(520, 720, 768) }
  tab = open_in(size)
  for (ending, scrolled) in [(Ending.whole, 0.0), (:cracked, 300.0), (:truce, 900.0)] {
    show(tab, about_to_close(ring_for(ending)))
    tab.scroll_by(css(".stage"), 0.0, scrolled)
    tab.press("right")
    expect tab.texts(css(".turn h2")) == [ending.title]
    targets = [".turn h2", ".epilogue", ".turn button", "footer button"]
    expect_in_view(tab, size, targets, frames: [".turn"])
  }
}

test "How to play opens at its first rule" {
  set_time_limit(120s)
  tab = open_in(sideways_phone)
  tab.click("How to play")
  expect is_inside(tab.bounding_boxes(css("dialog li"))[0], tab.bounding_box(css("dialog[open]")))
}

test "a turn opens at the line that it answers, though the last one had to be scrolled" {
  set_time_limit(120s)
  tab = open_in(tiny_phone)
  tab.scroll_by(css(".turn"), 0.0, 200.0)
  tab.click("Next")
  expect is_inside(tab.bounding_box(css(".said")), tab.bounding_box(css(".turn")))
}

test "every turn and dialog opens at its start, however far the last was scrolled" {
  set_time_limit(300s)
  tab = open_in(each(tiny_phone, short_phone, sideways_phone))
  for key in List.filled(9, "right") + ["left"] + List.filled(12, "right") {
    read_from_start(tab, ".turn", ".said")
    tab.press(key)
  }

  read_from_start(tab, ".turn", ".laps")
  for button in ["How to play", "Shelf", "Start over", "Print the ring", "How to play", "Shelf"] {
    tab.click(button)
    read_from_start(tab, "dialog[open]", "h2")
    tab.press("escape")
  }

  tab.click("Open it again")
  read_from_start(tab, ".turn", ".said")
}
