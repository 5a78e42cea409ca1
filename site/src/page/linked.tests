import test_tabs { BrowserTab, css, open_tab }
import ../helpers {
  close_ring, damage_tale, damaged_text, heading, link_to, new_tale_notice, open_page, place,
  read_from_shelf, shelved, show, start_over,
}
import ../rules/ending { Ending }
import ../rules/samples { after_panels, closed_on, cracked_ring, truce_ring, whole_ring }

with test_tabs

const question = "This ring gives away what they never say."

test "a link that doesn't have one line for each panel says so, and leaves the tale alone" {
  tab = open_page()
  show(tab, after_panels(14))
  saved = tab.stored(:local, "tale")
  whole = link_to(whole_ring)
  tab.visit(
    each(
      Text(whole.first_bytes(whole.size - 1)),
      "{whole}1",
      "{whole}x",
      "{whole}%20",
      "/?ring=nonsense",
      "/?ring=",
      "/?ring",
      "/?ring=%E0%A4%A",
    )
  )

  expect tab.is_visible("This link doesn’t hold a ring.") and tab.count(css(".ring")) == 0
  for key in ["1", "right"] { tab.press(key) }
  tab.click("Back to my tale")
  expect place(tab) == "Lap 2, panel 5 of 10" and tab.stored(:local, "tale") == saved
}

// The page has nothing but these, whether hidden or not, so it has nothing to give away.
fn expect_question_alone(tab: BrowserTab) {
  words = css("h1, h2, h3, p, li, text, button")
  expect tab.count(words) == 6
  expect tab.texts(words) == [
    "The One-Sided Quarrel",
    "How to play",
    question,
    "Someone has sent you a finished conversation. You could find your own before you look.",
    "Read it",
    "Play first",
  ]

  expect tab.count(css(".ring, .desk, .record, dialog")) == 0
  expect tab.title() == "The One-Sided Quarrel"
}

test "a gift asks first each time, and never goes on the shelf" {
  tab = open_tab(link_to(whole_ring))
  expect_question_alone(tab)
  tab.click("Read it")
  expect tab.texts(css(".laps, .desk h2, .epilogue"))
    == ["A gift", "One side, after all", Ending.whole.epilogue()]
  expect tab.count(css(".history .eased")) == 6 and shelved(tab) == ["Endings found: 0 of 5"]

  tab.reload()
  expect_question_alone(tab)
  tab.click("Play first")
  expect place(tab) == "Lap 1, panel 1 of 10"
  expect tab.texts(css(".history h3")) == ["The blue jug sore"]
  expect shelved(tab) == ["Endings found: 0 of 5"] and tab.stored_keys(:local).is_empty()
}

test "a gift asks again when Back or Forward comes to it, even from an open dialog" {
  tab = open_page()
  close_ring(tab, truce_ring)
  tab.visit(link_to(whole_ring))
  tab.click("Read it")
  if each(true, false) { tab.click("Back to my tale") } else { read_from_shelf(tab) }
  tab.click(each("Shelf", "Print the ring"))
  tab.back()
  expect_question_alone(tab)
}

test "a gift asks again when the browser brings back the page that it kept" {
  tab = open_tab(link_to(whole_ring))
  tab.click("Read it")
  tab.fire_event(css("body"), "pagehide")
  expect_question_alone(tab)
}

test "a link opens at once only if all ten of its lines are one ring's on the shelf" {
  tab = open_page()
  close_ring(tab, cracked_ring)
  start_over(tab)
  tab.visit(link_to(cracked_ring))
  expect heading(tab) == "Cracked through" and not tab.is_visible(question)
  tab.visit(link_to(cracked_ring.saying(each(:wood, :cold))))
  expect_question_alone(tab)
}

test "a link to the ring of a tale that closed before there was a shelf opens at once" {
  tab = open_page()
  show(tab, closed_on(truce_ring))
  tab.visit(link_to(truce_ring))
  expect (place(tab), heading(tab)) == ("Closed after 4 laps", "It holds water")
}

test "a ring that's removed while it's being read stays open, and is a gift from then on" {
  tab = open_page()
  close_ring(tab, truce_ring)
  start_over(tab)
  read_from_shelf(tab)
  for button in ["Shelf", "Remove", "Remove it", "Close"] { tab.click(button) }
  expect heading(tab) == "It holds water"
  tab.reload()
  expect_question_alone(tab)
}

test "opening a link leaves an unreadable tale for the tale's own screen to tell of" {
  tab = open_page()
  damage_tale(tab)
  tab.visit(link_to(whole_ring))
  tab.click("Read it")
  tab.click("Next")
  expect tab.stored(:local, "tale") == damaged_text and tab.count(css(".set-aside")) == 0
  tab.click("Back to my tale")
  expect tab.is_visible(new_tale_notice)
}
