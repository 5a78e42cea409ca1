import test_tabs { css }
import ../helpers { go_forward, listed, open_page, play_lap }

with test_tabs

test "a history stays private until a line touches it" {
  tab = open_page()
  expect tab.texts(css(".history h3")) == ["The blue jug sore"]
  play_lap(tab, [:nobody_asked, :nothing_left, :take_it])
  expect tab.count(css(".of-apprentice .unknown")) == 3
  expect not tab.screen().contains("label on his coat")
  go_forward(tab, 1)
  expect tab.texts(css(".of-apprentice h3")) == ["The quay eased"]
  expect tab.screen().contains("label on his coat")

  // The next line hurts the same memory, which outweighs the comfort.
  go_forward(tab, 2)
  expect tab.texts(css(".of-apprentice h3")) == ["The quay sore"]
}

test "a memory that's known stays on the page when nothing touches it any more" {
  tab = open_page()
  go_forward(tab, 1)
  tab.click("That’s just like you.")
  go_forward(tab, 1)
  tab.click("Back")
  tab.click("Nobody asked you to.")
  go_forward(tab, 1)
  tab.click("Back")
  tab.click("I managed before you came.")
  expect tab.texts(css(".history h3")) == ["The ledger untouched", "The blue jug sore"]
}

test "the conversation lists each line with what it's known to do" {
  tab = open_page()
  play_lap(tab, [:your_age])
  go_forward(tab, 2)
  tab.click("I make up my own mind.")
  go_forward(tab, 1)
  expect tab.texts(css(".conversation [aria-current=true] .words")) == ["I was your age once."]
  expect tab.texts(css(".conversation .words"))[1..4]
    == ["I managed before you came.", "I make up my own mind.", "I was your age once."]
  expect tab.texts(css(".conversation .effect")) == [
    "Hurts Berit: the blue jug",
    "Hurts Jun: the quay",
    "Not yet heard from her side",
    "Passes Jun by",
    "Hurts Berit: the hand",
    "Not yet heard from his side",
    "Hurts Berit: the hand",
    "Not yet heard from his side",
    "Hurts Berit: the blue jug",
    "Not yet heard from his side",
  ]
}

test "an unknown memory says why, which differs in a tale and on a ring that's read" {
  tab = open_page()
  expect tab.texts(css(".history .unknown p"))
    == List.filled(2, Text("Nothing has touched this yet while you were Berit."))
      + List.filled(3, Text("Nothing has touched this yet while you were Jun."))
  tab.visit("/?ring=2122223132")
  tab.click("Read it")
  expect tab.texts(css(".history .unknown p")) == ["No line of this ring touches this."]
  expect not tab.screen().contains("Nothing has touched this yet")
}

test "the line that you're at is marked as the current one, until the ring closes" {
  tab = open_page()
  current = css(".conversation [aria-current=true] .words")
  tab.click(listed(:give_it))
  expect tab.texts(current) == ["Give it here."]
  go_forward(tab, 15, by_key: true)
  expect tab.is_visible("Closed after 2 laps") and tab.count(current) == 0
}
