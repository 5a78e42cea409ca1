import test_tabs { css }
import ../helpers { link_to, open_page, place, show }
import ../rules/shelf { ring_b }
import ../rules/tale { after_panels }

with test_tabs

test "a link that doesn't have one line for each panel says so, and leaves the tale alone" {
  tab = open_page()
  show(tab, after_panels(14))
  saved = tab.stored(:local, "tale")
  whole = link_to(ring_b)
  tab.visit(
    each(
      Text(whole.first_bytes(whole.size - 1)),
      "{whole}1",
      "{whole}x",
      "{whole}%20",
      "/?ring=nonsense",
      "/?ring=",
      "/?ring",
      "/?ring=%E0%A4%A",
    )
  )

  expect tab.is_visible("This link doesn’t hold a ring.") and tab.count(css(".ring")) == 0
  for key in ["1", "right"] { tab.press(key) }
  tab.click("Back to my tale")
  expect place(tab).ends_with("Lap 2, panel 5 of 10") and tab.stored(:local, "tale") == saved
}
