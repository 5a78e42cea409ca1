import test_tabs { css }
import ../helpers { balloon, heading, open_page, place }

with test_tabs

test "the arrows travel, and the numbers pick a line only on your own turn" {
  tab = open_page()
  tab.press("1")
  expect balloon(tab) == "I’ve packed my things."
  tab.press("right")
  tab.press("3")
  expect balloon(tab) == "That’s just like you."
  tab.press("left")
  expect balloon(tab) == "I’ve packed my things."
}

test "the keys leave the ring alone while the help is open" {
  tab = open_page()
  tab.click("How to play")
  expect tab.count(css("dialog li")) == 5
  expect tab.has_text(css("dialog"), "on your shelf")
    and tab.has_text(css("dialog"), "copy its link")
  expect tab.has_text(css("dialog"), "Press a line in the conversation")
  tab.press("right")
  tab.click("Back to the ring")
  expect (heading(tab), place(tab)) == ("You are Berit, the potter", "Lap 1, panel 1 of 10")
}

test "the keys still work when the button that had the focus has gone or is disabled" {
  tab = open_page()
  tab.click("Next")
  tab.click("Back")
  tab.press("right")
  tab.click("Nobody asked you to.")
  tab.press("right")
  tab.press("right")
  expect (heading(tab), place(tab)) == ("You are Berit, the potter", "Lap 1, panel 4 of 10")
}
