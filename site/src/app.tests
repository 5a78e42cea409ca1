import test_tabs { css, open_tab, wait }
import ./helpers { balloon, go_forward, heading, open_page, place, show, thought }
import ./rules/tale { Tale }

with test_tabs

test "the tale opens on Berit's side, with what she makes of Jun's first line" {
  tab = open_page()
  expect (heading(tab), place(tab)) == ("You are Berit, the potter", "Lap 1, panel 1 of 10")
  expect balloon(tab) == "I’ve packed my things."
  expect thought(tab)
    == "He was only waiting to be told. He can’t get out of this shed fast enough."
  expect tab.count(css(".front .side-potter [data-memory=jug]")) == 1
  expect tab.count(css(".front .potter[data-look=hurt]")) == 1
  expect tab.is_disabled("Back")
}

test "a line shows nothing from the front, and what it touched from behind" {
  tab = open_page()
  tab.click("Next")
  expect balloon(tab) == "I managed before you came." and thought(tab) == ""
  expect tab.count(css("#face-apprentice-1 .thought")) == 0
  go_forward(tab, 8)
  tab.click("Become Jun")
  expect (heading(tab), place(tab)) == ("You are Jun, the apprentice", "Lap 2, panel 1 of 10")
  expect tab.is_disabled("Back")
  tab.click("Next")
  expect balloon(tab) == "I managed before you came."
  expect thought(tab) == "Seven years, and I won’t even leave a thumbprint."
  expect tab.count(css(".front .side-apprentice [data-memory=quay]")) == 1
  expect tab.count(css("#face-apprentice-1 .thought")) == 1
  expect tab.count(css("#face-potter-1 .thought")) == 0
}

test "the ring settles on the right panel, though it's hurried and sent back" {
  tab = open_tab("/")
  tab.set_frame_rate(10)
  go_forward(tab, 3)
  wait(300ms)
  expect tab.count(css(".front")) == 0
  tab.click("Back")
  wait(1s)
  expect balloon(tab) == "I owe you everything."
}

test "the ring doesn't swing for someone who has asked for less motion" {
  set_time_limit(120s)
  tab = open_tab("/")
  tab.set_reduced_motion(true)
  tab.click("Next")
  expect tab.texts(css(".front .speech")) == ["I managed before", "you came."]
}

test "no amount of clicking about breaks the page" {
  set_time_limit(120s)
  open_page().run_random_steps(80)
}

test "the slices beside the front show its neighbors, and the room takes the front's color" {
  tab = open_page()
  go_forward(tab, 10)
  expect balloon(tab) == "I’ve packed my things."
  expect tab.count(css(".room.side-apprentice")) == 1

  // Jun's first panel is in front. Berit's last is on its left, and his second is on its right.
  for face in ["potter-9", "apprentice-0", "apprentice-1"] {
    expect tab.count(css(".slice use[href='#face-{face}']")) == 8
  }
}

// It's tried on a turn where every control would do something, and on a closed ring.
test "a right click does nothing, on any control or any part of the ring" {
  set_time_limit(240s)
  var tale = Tale()
  for _ in 0..each(12, 20) { tale.step_on() }
  tab = open_page()
  tab.set_reduced_motion(true)
  show(tab, tale)
  before = (tab.screen(), balloon(tab))
  for label in tab.texts(css("button:not(.choice), .choice .words")) {
    tab.right_click(label)
    expect (tab.screen(), balloon(tab)) == before
  }

  for x in [120.0, 420.0, 700.0] {
    tab.point_at(css(".stand"), x, 300.0)
    tab.right_click(css(".stand"))
    expect (tab.screen(), balloon(tab)) == before
  }
}

test "the first game in README.md goes as it's told there" {
  tab = open_page()
  expect heading(tab) == "You are Berit, the potter" and balloon(tab) == "I’ve packed my things."
  for button in ["Next", "That’s just like you.", "Next"] { tab.click(button) }
  expect balloon(tab) == "I owe you everything."
  expect tab.texts(css(".gist, .touched h3")) == ["This is good.", "It eases: the blue jug"]
  for button in List.filled(7, "Next") + ["Become Jun", "Next"] { tab.click(button) }
  expect heading(tab) == "You are Jun, the apprentice" and balloon(tab) == "That’s just like you."
  expect tab.texts(css(".gist, .touched h3")) == ["Something is owed.", "It hurts: the letter"]
}
