// What a screen reader is told as a closed ring turns.
import test_tabs { css }
import ../helpers { go_forward, link_to, listed, open_page, told }
import ../rules/shelf { ring_c }

with test_tabs

test "a gift tells of each panel that it turns to, with the thought if that side has one" {
  tab = open_page()
  tab.visit(link_to(ring_c))
  tab.click("Read it")
  tab.click(listed(:ferry))
  expect told(tab)
    == "Panel 9 of 10, on Berit’s side. Jun says: That’s the ferry. Berit thinks: So it is. Four minutes late, as usual."
  tab.click("Back")
  expect told(tab) == "Panel 8 of 10, on Berit’s side. Berit says: That’s not your worry."
}

test "so does a tale, once it has closed" {
  tab = open_page()
  go_forward(tab, 19)
  expect told(tab) == ""
  go_forward(tab, 1)
  tab.click(listed(:give_it))
  expect told(tab)
    == "Panel 6 of 10, on Jun’s side. Berit says: Give it here. Jun thinks: I know those words. Next comes the bucket."
}
