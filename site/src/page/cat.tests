import test_tabs { css }
import ../helpers { go_forward, open_page, play_lap }

test "the cat answers from the third lap, and only for the turn on which she's asked"
    with test_tabs {
  set_time_limit(120s)
  tab = open_page()
  play_lap(tab, [:cold, :not_slept])
  expect not tab.is_visible("Ask the cat")
  play_lap(tab, [:later_boat, :thanks, :nobody_makes])
  play_lap(tab)
  go_forward(tab, 6)
  expect tab.is_visible("Ask the cat")
  tab.click("Ask the cat")
  expect tab.texts(css(".cat q")) == ["It’s only clay."]
  go_forward(tab, 2)
  expect tab.count(css(".cat q")) == 0
}
