// What a screen reader is told as the ring turns.
import test_tabs { css }
import ../helpers {
  balloon, go_forward, link_to, listed, open_page, read_from_shelf, show, thought, told,
}
import ../rules/samples { closed_on, cracked_ring, truce_ring }

with test_tabs

test "a gift tells of each panel that it turns to, with the thought if that side has one" {
  tab = open_page()
  tab.visit(link_to(truce_ring))
  tab.click("Read it")
  tab.click(listed(:ferry))
  expect told(tab)
    == "Panel 9 of 10, on Berit’s side. Jun says: That’s the ferry. Berit thinks: So it is. Four minutes late, as usual."
  tab.click("Back")
  expect told(tab) == "Panel 8 of 10, on Berit’s side. Berit says: That’s not your worry."
}

test "so does a tale, once it has closed" {
  tab = open_page()
  go_forward(tab, 19)
  expect told(tab) == ""
  go_forward(tab, 1)
  tab.click(listed(:give_it))
  expect told(tab)
    == "Panel 6 of 10, on Jun’s side. Berit says: Give it here. Jun thinks: I know those words. Next comes the bucket."
}

test "all the way round, a screen reader gets each line and thought that's drawn, and no other" {
  set_time_limit(120s)

  // The second closes on Jun's side.
  (script, key) = each((truce_ring, "right"), (cracked_ring.saying(:cold), "left"))
  tab = open_page()
  show(tab, closed_on(script))
  if each(false, true) { read_from_shelf(tab) }
  var tellings = Set<Text>()
  for _ in 0..20 {
    tab.press(key)
    (said, thinking) = (told(tab), thought(tab))
    tellings.add(said)
    expect said.contains(balloon(tab)) and said.ends_with(thinking)
    expect said.contains("thinks") == (thinking != "")
    expect said.contains("Jun’s side") == (tab.count(css(".front .side-apprentice")) == 1)
  }

  // Each turn changes the text, or nothing would be read out.
  expect tellings.size == 20
}

test "a ring that closed on Jun's side starts there, but is read from Berit's" {
  tab = open_page()
  go_forward(tab, 9, by_key: true)
  tab.press("2")
  go_forward(tab, 21, by_key: true)
  first = "Panel 1 of 10, on Jun’s side. Jun says: I’ve packed my things."
  expect told(tab) == first
  tab.press("left")
  expect told(tab) == "Panel 10 of 10, on Berit’s side. Berit says: It’ll be cold on the water."
  tab.reload()
  expect told(tab) == first

  tab.visit("/?ring=2213213232")
  tab.press("left")
  expect told(tab)
    == "Panel 10 of 10, on Jun’s side. Berit says: It’ll be cold on the water. Jun thinks: She has thought about me out there, after I’m out of sight."
}

test "in an open tale, the desk tells of a thought on your turns to listen, and on no other" {
  tab = open_page()
  spoken = css(".turn[aria-live=polite] .sr-only")
  expect tab.texts(spoken)
    == ["You think: He was only waiting to be told. He can’t get out of this shed fast enough."]
  tab.press("right")
  expect tab.count(spoken) == 0 and not tab.has_text(css(".desk"), "You think")
}
