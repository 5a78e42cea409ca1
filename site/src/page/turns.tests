import test_tabs { css }
import ../helpers { balloon, go_forward, open_page, play_lap }

with test_tabs

test "your line changes what the other's next words mean" {
  tab = open_page()
  tab.click("Next")
  tab.click("That’s just like you.")
  expect balloon(tab) == "That’s just like you."
  expect tab.texts(css(".choice[aria-pressed=true]")) == ["That’s just like you."]
  tab.click("Next")
  expect tab.texts(css(".said q")) == ["That’s just like you.", "I owe you everything."]
  expect tab.texts(css(".gist, .touched h3")) == ["This is good.", "It eases: the blue jug"]

  tab.click("Back")
  tab.click("Nobody asked you to.")
  tab.click("Next")
  expect balloon(tab) == "I owe you everything."
  expect tab.texts(css(".gist, .touched h3")) == ["Something is owed.", "It hurts: the ledger"]
  expect tab.has_text(css(".touched.hurt"), "nineteen years")
}

test "each side repeats, word for word, what you last gave it" {
  set_time_limit(120s)
  tab = open_page()
  play_lap(tab, [:like_you, :your_age, :take_it, :not_slept, :kiln])
  play_lap(tab, [:wood, :ask_me])
  play_lap(tab, [:cold])
  var words = List<Text>()
  for _ in 0..10 {
    words.push(balloon(tab))
    go_forward(tab, 1)
  }

  expect words == [
    "I’ve split enough wood for winter.", "That’s just like you.", "I owe you everything.",
    "I was your age once.", "I made you this bowl.", "Take it with you.", "Your hand is shaking.",
    "I haven’t slept.", "Ask me to stay.", "It’ll be cold on the water.",
  ]
}

test "the fourth change of a lap has to wait until another is put back" {
  tab = open_page()
  play_lap(tab)
  expect tab.is_visible("You can change 3 more lines on this lap.")
  for words in [
    "I could take a later boat.",
    "I make up my own mind.",
    "I still can’t get your blue.",
  ] {
    tab.click(words)
    go_forward(tab, 2)
  }

  expect tab.is_disabled("It’s only clay.") and tab.is_enabled("Your hand is shaking.")
  expect tab.has_text(css(".allowance"), "No changes left")
  for _ in 0..2 { tab.click("Back") }
  tab.click(css(".choice:has(.as-before)"))
  expect balloon(tab) == "I made you this bowl."
  go_forward(tab, 2)
  expect tab.is_enabled("It’s only clay.")
  expect tab.is_visible("You can change 1 more line on this lap.")
}

test "a choice tells only what you've heard it do after the same line" {
  set_time_limit(120s)
  tab = open_page()
  play_lap(tab, [:nobody_asked])
  expect tab.texts(css(".choice .effect"))
    == ["Not yet heard from her side", "Hurts Berit: the blue jug", "Not yet heard from her side"]
  play_lap(tab)
  tab.click("Next")
  expect tab.texts(css(".choice .effect"))
    == ["Eases Jun: the quay", "Not yet heard from his side", "Not yet heard from his side"]

  // What “I’ve packed my things” did after “Go on, then” says nothing of it after another line.
  go_forward(tab, 8)
  tab.click("It’ll be cold on the water.")
  tab.click("Become Jun")
  expect tab.texts(css(".choice .effect")) == List.filled(3, Text("Not yet heard from her side"))
}
