import json
import test_tabs { css }
import ../helpers { balloon, open_page, place, play_lap, go_forward, show }

with test_tabs

const first_panel = "You are Berit, the potter. Lap 1, panel 1 of 10"

test "a reload keeps your place, your lines and the changes that you've used" {
  tab = open_page()
  play_lap(tab, [:kiln])
  tab.click("I could take a later boat.")
  tab.reload()
  expect place(tab) == "You are Jun, the apprentice. Lap 2, panel 1 of 10"
  expect balloon(tab) == "I could take a later boat."
  expect tab.texts(css(".said q")) == ["Who’s going to light the kiln?"]
  expect tab.is_visible("You can change 2 more lines on this lap.")
}

test "two tabs play one tale" {
  (first, second) = (open_page(), open_page())
  go_forward(first, 1)
  second.click("Nobody asked you to.")
  expect balloon(first) == "Nobody asked you to."
  go_forward(second, 1)
  go_forward(first, 1)
  expect place(second) == "You are Berit, the potter. Lap 1, panel 4 of 10"
}

test "a saved tale that's damaged, or that breaks a rule, is set aside" {
  var begun = Tale()
  begun.step_on()
  honest = json.encode(begun)
  tab = open_page()
  tab.store(:local, "tale", honest)
  tab.reload()
  expect place(tab) != first_panel

  forged = each(
    "not a tale",
    honest.replace(`"is_closed":false`, `"is_closed":true`),
    honest.replace(`"script":{"lines":["packed"`, `"script":{"lines":["wood"`),
    honest.replace(`"beat":1`, `"beat":10`),
    honest.replace(`"managed",`, ""),
    honest.replace(`"opened_on":0`, `"opened_on":1000`),
    honest.replace(`"heard":[`, `"heard":[{"before":"packed","line":"managed"},`),
  )

  tab.store(:local, "tale", forged)
  tab.reload()
  expect place(tab) == first_panel
}

test "starting over asks first, and then forgets everything" {
  tab = open_page()
  play_lap(tab, [:kiln])
  tab.click("Start over")
  tab.click("Cancel")
  expect place(tab) == "You are Jun, the apprentice. Lap 2, panel 1 of 10"
  tab.click("Start over")
  tab.click("Forget it all")
  expect place(tab) == first_panel
  expect tab.texts(css(".said q")) == ["Go on, then.", "I’ve packed my things."]
  expect tab.count(css("defs .thought")) == 1
}

test "the tale can still be played when nothing can be saved" {
  tab = open_page()
  tab.set_storage_full(true)
  go_forward(tab, 2)
  expect place(tab) == "You are Berit, the potter. Lap 1, panel 3 of 10"
}

// These are all the things that a tab shows of a tale but doesn't save.
test "nothing is left over from a tale that another tab has replaced" {
  set_time_limit(120s)
  (laps, button) = each((2, "Print the ring"), (2, "Next"), (3, "Ask the cat"))
  var played = Tale()
  for _ in 0..laps * beat_count {
    played.reopen()
    played.step_on()
  }

  tab = open_page()
  show(tab, played)
  fresh = (balloon(tab), tab.screen())
  tab.click(button)
  expect (balloon(tab), tab.screen()) != fresh
  show(tab, Tale())
  show(tab, played)
  expect (balloon(tab), tab.screen()) == fresh
}
