import test_tabs { css, open_tab, wait }
import ./helpers { balloon, open_page, place, go_forward, thought }

with test_tabs

test "the tale opens on Berit's side, with what she makes of Jun's first line" {
  tab = open_page()
  expect place(tab) == "You are Berit, the potter. Lap 1, panel 1 of 10"
  expect balloon(tab) == "I’ve packed my things."
  expect thought(tab)
    == "He was only waiting to be told. He can’t get out of this shed fast enough."
  expect tab.count(css(".front .side-potter [data-memory=jug]")) == 1
  expect tab.count(css(".front .potter[data-look=hurt]")) == 1
  expect tab.is_disabled("Back")
}

test "a line shows nothing from the front, and what it touched from behind" {
  tab = open_page()
  tab.click("Next")
  expect balloon(tab) == "I managed before you came." and thought(tab) == ""
  expect tab.count(css("#face-apprentice-1 .thought")) == 0
  go_forward(tab, 8)
  tab.click("Become Jun")
  expect place(tab) == "You are Jun, the apprentice. Lap 2, panel 1 of 10"
  expect tab.is_disabled("Back")
  tab.click("Next")
  expect balloon(tab) == "I managed before you came."
  expect thought(tab) == "Seven years, and I won’t even leave a thumbprint."
  expect tab.count(css(".front .side-apprentice [data-memory=quay]")) == 1
  expect tab.count(css("#face-apprentice-1 .thought")) == 1
  expect tab.count(css("#face-potter-1 .thought")) == 0
}

test "the ring settles on the right panel, though it's hurried and sent back" {
  tab = open_tab("/")
  tab.set_frame_rate(10)
  go_forward(tab, 3)
  wait(300ms)
  expect tab.count(css(".front")) == 0
  tab.click("Back")
  wait(1s)
  expect balloon(tab) == "I owe you everything."
}

test "the ring doesn't swing for someone who has asked for less motion" {
  set_time_limit(120s)
  tab = open_tab("/")
  tab.set_reduced_motion(true)
  tab.click("Next")
  expect tab.texts(css(".front .speech")) == ["I managed before", "you came."]
}

test "a phone shows the panel, all three choices and the way on, without scrolling" {
  set_time_limit(120s)
  tab = open_page()
  tab.resize(390, 800)
  go_forward(tab, 12)
  expect balloon(tab) == "I owe you everything."
  expect not tab.overflows_horizontally(css("html"))
  onward = tab.bounding_box("Next")
  expect tab.bounding_box(css(".front")).y > 0.0 and onward.y + onward.height <= 800.0
  expect tab.bounding_boxes(css(".choice")).count(box => box.y + box.height <= onward.y) == 3
}

test "no amount of clicking about breaks the page" {
  set_time_limit(120s)
  open_page().run_random_steps(80)
}

test "the slices beside the front show its neighbors, and the room takes the front's color" {
  tab = open_page()
  go_forward(tab, 10)
  expect balloon(tab) == "I’ve packed my things."
  expect tab.count(css(".room.side-apprentice")) == 1

  // Jun's first panel is in front. Berit's last is on its left, and his second is on its right.
  for face in ["potter-9", "apprentice-0", "apprentice-1"] {
    expect tab.count(css(".slice use[href='#face-{face}']")) == 8
  }
}
