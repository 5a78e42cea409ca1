import test_tabs { BrowserTab, css }
import ../helpers { balloon, go_forward, heading, open_page, place, play_lap, thought }

with test_tabs

test "the ring closes only when both sides have gone round unchanged" {
  set_time_limit(120s)
  tab = open_page()
  play_lap(tab)
  expect tab.is_visible("Berit went round unchanged. If you do too, this lap closes the ring.")
  go_forward(tab, 8)
  tab.click("Ask me to stay.")
  expect tab.has_text(css(".closing"), "when both sides go round unchanged")
  tab.click("Next")
  tab.click("Become Berit")
  go_forward(tab, 9)
  tab.click("Become Jun")
  go_forward(tab, 9)
  tab.click("Close the ring")
  expect (place(tab), heading(tab)) == ("Closed after 4 laps", "Cracked through")
  expect tab.count(css(".choice")) == 0 and tab.count(css(".desk header .fine")) == 2
}

test "the quarrel can be mended from both sides, and the narrator keeps count" {
  set_time_limit(120s)
  tab = open_page()
  play_lap(tab, [:cold, :not_slept])
  play_lap(tab, [:later_boat, :thanks, :nobody_makes])

  // Of the lines that are known, only Jun's about her hand, and her answer to it, still hurt.
  expect tab.has_text(css(".narration"), "2 lines still hurt.")
  play_lap(tab)
  go_forward(tab, 6)
  tab.click("It’s only clay.")
  expect tab.is_visible("Nothing that you’ve heard hurts, but 2 lines have yet to land.")
  go_forward(tab, 4)
  play_lap(tab)
  expect tab.is_visible("Nothing hurts now. This is a conversation that both can live with.")
  play_lap(tab)
  expect (place(tab), heading(tab)) == ("Closed after 6 laps", "One side, after all")
}

test "an ending that hurts only Berit says so, and can be reopened and mended" {
  set_time_limit(120s)
  tab = open_page()
  play_lap(tab, [:nobody_asked, :nothing_left, :it_will_do, :not_worry, :cold])
  play_lap(tab, [:own_mind, :nobody_makes])
  play_lap(tab)
  play_lap(tab)
  expect heading(tab) == "One-sided, against Berit"
  expect tab.count(css(".desk header .fine")) == 1

  tab.click("Open it again")
  play_lap(tab)
  play_lap(tab, [:made_this])
  play_lap(tab)
  play_lap(tab)
  expect (place(tab), heading(tab)) == ("Closed after 8 laps", "It holds water")
  expect tab.count(css(".desk header .fine")) == 0
}

test "a closed ring turns freely both ways, and opens again where it closed" {
  set_time_limit(120s)
  tab = open_page()
  for _ in 0..2 { play_lap(tab) }
  tab.click("Back")
  expect balloon(tab) == "Go on, then."
    and thought(tab) == "She won’t even wait to see the boat leave."
  go_forward(tab, 10)
  expect balloon(tab) == "Go on, then." and thought(tab) == ""
  tab.click("Open it again")
  expect (heading(tab), place(tab)) == ("You are Berit, the potter", "Lap 3, panel 1 of 10")
  expect balloon(tab) == "I’ve packed my things."
}

test "a closed tale is told that it could go another way, and a ring that's read isn't" {
  tab = open_page()
  turn_freely = "Turn it as far as you like, either way."
  go_forward(tab, 20, by_key: true)
  expect tab.texts(css(".turn h2, .epilogue ~ p"))
    == ["Cracked through", "It could still go another way."]
  expect tab.texts(css(".narrator p"))
    == ["The ring is closed. It has only one side, and no last panel.", turn_freely]

  tab.visit("/?ring=2213213231")
  expect tab.count(css(".epilogue ~ *")) == 1 and tab.count(css(".epilogue + .offers")) == 1
  expect tab.texts(css(".narrator p"))
    == ["You’re reading a closed ring. Your tale can wait.", turn_freely]
}

// Goes round one lap by the keys, and presses these on the panels that they stand at.
fn key_lap(tab: BrowserTab, keys: Str) {
  for key in keys.chars {
    if key != '-' { tab.press("{key}") }
    tab.press("right")
  }
}

test "of the two livable endings, only the lesser says that there's a better" {
  (first_lap, second_lap, shown) = each(
    (
      "-1-2-2-1-2",
      "--2-------",
      "It holds water / There’s also a way round that eases all six memories.",
    ),
    ("-1-2-3-3-2", "--2-1-1---", "One side, after all"),
  )

  tab = open_page()
  for keys in [first_lap, second_lap] { key_lap(tab, keys) }
  go_forward(tab, 20, by_key: true)
  expect tab.texts(css(".turn h2, .epilogue ~ p")).join(" / ") == shown
}
