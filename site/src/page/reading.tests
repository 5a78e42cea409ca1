import test_tabs { BrowserTab, css }
import ../helpers {
  balloon, close_ring, go_forward, heading, link_to, listed, open_page, picked, place, play_lap,
  read_from_shelf, show, start_over, thought,
}
import ../rules/ending { Ending }
import ../rules/samples { after_panels, closed_on, cracked_ring, truce_ring, whole_ring }

with test_tabs

fn reading_truce() -> BrowserTab {
  tab = open_page()
  close_ring(tab, truce_ring)
  show(tab, after_panels(14))
  read_from_shelf(tab)
  tab
}

test "a ring from the shelf shows all that it holds, and leaves the tale where it was" {
  set_time_limit(120s)
  tab = open_page()
  play_lap(tab, [:nobody_asked, :nothing_left, :it_will_do, :not_worry, :cold])
  play_lap(tab, [:own_mind])
  for _ in 0..2 { play_lap(tab) }
  start_over(tab)
  go_forward(tab, 3)
  tab.click("I was your age once.")
  saved = tab.stored(:local, "tale")

  read_from_shelf(tab)
  expect balloon(tab) == "I’ve packed my things."
  expect thought(tab) == "The good coat too, I hope. He never packs the good coat."
  expect tab.texts(css(".laps, .desk h2, .epilogue"))
    == ["Closed after 4 laps", "It holds water", Ending.truce.epilogue()]
  expect tab.texts(css(".history h3")) == [
    "The ledger eased", "The hand eased", "The quay eased", "The bucket eased", "The letter eased",
  ]

  expect not tab.screen().contains("jug") and tab.count(css("defs .thought")) == 10
  for key in ["1", "2", "3"] { tab.press(key) }
  go_forward(tab, 11)
  expect balloon(tab) == "Nobody asked you to." and tab.count(css(".room.side-apprentice")) == 1
  expect thought(tab) == "Nobody asked me to pack. That’s the nearest I’ve ever had to “stay”."

  tab.click("Print the ring")
  expect tab.texts(css(".cut-out > .lettering text"))[0] == "The One-Sided Quarrel: It holds water"
  expect tab.texts(css(".cut-out .side-potter .speech")).join(" ")
    == truce_ring.lines.map(line => line.words).join(" ")
  tab.click("Done")

  tab.click("Back to my tale")
  expect place(tab) == "Lap 1, panel 4 of 10" and balloon(tab) == "I was your age once."
  expect picked(tab) == "I was your age once."
  expect tab.count(css(".of-apprentice .unknown")) == 3 and tab.stored(:local, "tale") == saved
}

test "reading offers nothing that plays, whatever the tale is doing" {
  tab = reading_truce()
  show(tab, each(after_panels(14), after_panels(19), closed_on(cracked_ring)))
  saved = tab.stored(:local, "tale")
  expect tab.texts(css("button:not(.conversation *)"))
    == ["Shelf", "How to play", "Print the ring", "Copy link", "Back to my tale", "Back", "Next"]
  for key in ["1", "2", "3", "right", "right", "left"] { tab.press(key) }
  expect balloon(tab) == "Nobody asked you to." and tab.stored(:local, "tale") == saved
  expect tab.count(css(".conversation button")) == 10
  for line in truce_ring.lines {
    tab.click(listed(line))
    expect balloon(tab) == line.words and tab.stored(:local, "tale") == saved
  }
}

test "a ring that's read turns freely both ways, and another tab's play doesn't move it" {
  tab = reading_truce()
  tab.click("Back")
  expect balloon(tab) == "It’ll be cold on the water." and tab.count(css(".front .thought")) == 1
  show(tab, after_panels(15))
  expect balloon(tab) == "It’ll be cold on the water."
  tab.key_down("right")
  for _ in 0..22 { tab.key_repeat("right") }
  tab.key_up("right")
  expect balloon(tab) == "I make up my own mind." and tab.count(css(".room.side-potter")) == 1
}

test "a ring that's read can be pulled round by several panels, and tapped on either side" {
  set_time_limit(120s)
  tab = reading_truce()
  saved = tab.stored(:local, "tale")
  for (from, to, words) in [
    (700.0, 200.0, "I make up my own mind."),
    (700.0, 700.0, "I’ve nothing left to teach you."),
    (120.0, 120.0, "I make up my own mind."),
    (400.0, 550.0, "Nobody asked you to."),
  ] {
    tab.point_at(css(".stand"), from, 300.0)
    tab.pointer_down()
    for x in [(from + to) / 2.0, to] { tab.point_at(css(".stand"), x, 300.0) }
    tab.pointer_up()
    expect balloon(tab) == words
  }

  expect tab.stored(:local, "tale") == saved
}

test "a reload stays on the ring, and the browser's Back leaves it" {
  tab = reading_truce()
  expect tab.address() == link_to(truce_ring) and tab.is_focused(css(".desk"))
  if each(true, false) { tab.reload() }
  expect heading(tab) == "It holds water"
  tab.back()
  expect tab.address() == "/" and place(tab) == "Lap 2, panel 5 of 10"
  tab.press("right")
  expect place(tab) == "Lap 2, panel 6 of 10"
}

test "each reading starts on Berit's first panel, even of the ring that's open already" {
  tab = open_page()

  // This one closes on Jun's side.
  close_ring(tab, cracked_ring.saying(:cold))
  go_forward(tab, 3)
  for _ in 0..2 {
    read_from_shelf(tab)
    expect tab.count(css("dialog")) == 0 and tab.count(css(".front .side-potter")) == 1
    expect balloon(tab) == "I’ve packed my things."
    go_forward(tab, 12)
  }

  tab.back()
  expect tab.is_visible("Open it again")
}

test "one ring can be read after another" {
  tab = reading_truce()
  show(tab, closed_on(whole_ring))
  go_forward(tab, 4)
  read_from_shelf(tab)
  expect heading(tab) == "One side, after all"
  expect balloon(tab) == "I’ve packed my things."
  tab.back()
  expect heading(tab) == "It holds water"
}

test "a tale that can't be saved is still there after a ring is read" {
  tab = open_page()
  close_ring(tab, truce_ring)
  start_over(tab)
  tab.set_storage_full(true)
  go_forward(tab, 3)
  read_from_shelf(tab)
  tab.click("Back to my tale")
  expect place(tab) == "Lap 1, panel 4 of 10"
}

test "a closed tale stays where it was turned to while a ring is read" {
  tab = open_page()
  close_ring(tab, truce_ring)
  go_forward(tab, 3)
  read_from_shelf(tab)
  go_forward(tab, 5)
  tab.click("Back to my tale")
  expect balloon(tab) == "I’ve nothing left to teach you."
}
