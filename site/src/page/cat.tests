import test_tabs { css }
import ../helpers { go_forward, open_page, play_lap }

with test_tabs

test "the cat answers from the third lap, and only for the turn on which she's asked" {
  set_time_limit(120s)
  tab = open_page()
  play_lap(tab, [:cold, :not_slept])
  expect not tab.is_visible("Ask the cat")
  play_lap(tab, [:later_boat, :thanks, :nobody_makes])
  play_lap(tab)
  go_forward(tab, 6)
  expect tab.is_visible("Ask the cat")
  tab.click("Ask the cat")
  expect tab.texts(css(".cat q")) == ["It’s only clay."]
  go_forward(tab, 2)
  expect tab.count(css(".cat q")) == 0
}

test "a stuck player who does as she says gets the best ending, and asking changes nothing" {
  set_time_limit(240s)
  tab = open_page()
  play_lap(tab, [:not_slept, :cold])
  play_lap(tab)
  for _ in 0..80 {
    if tab.is_visible("Ask the cat") {
      saved = tab.stored(:local, "tale")
      tab.click("Ask the cat")
      expect saved is not none and tab.stored(:local, "tale") == saved
      words = tab.texts(css(".cat q"))[0]
      if tab.is_enabled(words) { tab.click(words) }
      expect tab.texts(css(".cat q")) == [words]
    }

    if tab.is_visible("Open it again") { break }
    go_forward(tab, 1)
  }

  expect tab.texts(css(".desk h2")) == ["One side, after all"]
}
