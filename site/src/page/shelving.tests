import json
import test_tabs { BrowserTab, css, open_blank_tab }
import ../helpers {
  close_ring, damage_tale, go_forward, heading, load_damaged_tale, new_tale_notice, open_page,
  place, play_lap, shelved, show, start_over,
}
import ../rules/ending { Ending }
import ../rules/samples {
  about_to_close, after_panels, closed_on, cracked_ring, ring_for, truce_ring, whole_ring,
}

with test_tabs

const only_cracked: List<Text> = ["Endings found: 1 of 5", "Cracked through", "Closed after 2 laps"]
const only_truce: List<Text> = ["Endings found: 1 of 5", "It holds water", "Closed after 4 laps"]

fn go_round_twice(tab: BrowserTab) {
  for _ in 0..2 { play_lap(tab) }
}

test "the shelf starts with five blank places, and keeps rings through starting over and a reload" {
  set_time_limit(120s)
  tab = open_page()
  tab.click("Shelf")
  expect tab.is_visible("Endings found: 0 of 5") and tab.count(css(".vacant")) == 5
  for ending in Ending.all {
    expect not tab.screen().contains(ending.title) and not tab.screen().contains(ending.epilogue())
  }

  tab.click("Close")
  go_round_twice(tab)
  tab.click("Start over")
  expect tab.has_text(css("dialog"), "Your shelf stays.")
  tab.click("Forget it all")
  play_lap(tab, [:nobody_asked, :nothing_left, :take_it, :not_slept, :cold])
  play_lap(tab, [:own_mind, :your_blue, :are_you_sure])
  go_round_twice(tab)
  start_over(tab)
  tab.reload()
  expect shelved(tab) == [
    "Endings found: 2 of 5",
    "One side, after all",
    "Closed after 4 laps",
    "Cracked through",
    "Closed after 2 laps",
  ]

  tab.click("Shelf")
  expect tab.count(css(".vacant")) == 3
  expect tab.texts(css(".pot .words"))
    == (whole_ring.lines + cracked_ring.lines).map(line => Text(line.words))
}

test "the same lines are shelved once, with their fewest laps, and the newest ring comes first" {
  set_time_limit(120s)
  tab = open_page()
  go_round_twice(tab)
  tab.click("Open it again")
  go_round_twice(tab)
  expect shelved(tab) == only_cracked

  tab.click("Open it again")
  play_lap(tab, [:cold])
  go_round_twice(tab)
  expect shelved(tab)
    == ["Endings found: 1 of 5", "Cracked through", "Closed after 7 laps", "Closed after 2 laps"]

  start_over(tab)
  play_lap(tab, [:cold])
  go_round_twice(tab)
  expect shelved(tab)
    == ["Endings found: 1 of 5", "Cracked through", "Closed after 3 laps", "Closed after 2 laps"]
}

test "the groups go from the best ending to the worst, and each has its epilogue and its bowl" {
  set_time_limit(120s)
  tab = open_page()
  for ending in [Ending.truce, :cracked, :potter_pays, :whole, :apprentice_pays] {
    close_ring(tab, ring_for(ending))
  }

  tab.click("Shelf")
  expect tab.is_visible("Endings found: 5 of 5") and tab.count(css(".vacant")) == 0
  expect tab.texts(css(".bay h3")) == [
    "One side, after all",
    "It holds water",
    "One-sided, against Berit",
    "One-sided, against Jun",
    "Cracked through",
  ]

  expect tab.texts(css(".plaque p"))[1] == Ending.truce.epilogue()
  expect List.filled_by(5, i => tab.count(css(".bay:nth-child({i + 1}) .fine"))) == [0, 0, 1, 1, 2]
  expect tab.count(css(".pot .whole")) == 1 and tab.count(css(".bay:first-child .whole")) == 1
}

test "a tale that closed before there was a shelf is shelved, whatever happens to it first" {
  tab = open_blank_tab()
  tab.store(:local, "tale", json.encode(closed_on(truce_ring)))
  tab.visit("/")
  expect heading(tab) == "It holds water"
  match each(0..4) {
    0 => expect shelved(tab) == only_truce
    1 => tab.click("Open it again")
    2 => start_over(tab)
    else => damage_tale(tab)
  }

  tab.reload()
  expect shelved(tab) == only_truce
}

test "a ring is shelved though the tab that closed it saved only the tale" {
  tab = open_page()
  show(tab, closed_on(truce_ring))
  expect shelved(tab) == only_truce
  if each(true, false) { tab.click("Open it again") } else { start_over(tab) }
  tab.reload()
  expect shelved(tab) == only_truce
}

test "the shelf outlasts an unreadable tale" {
  tab = open_page()
  close_ring(tab, cracked_ring)
  if each(true, false) { show(tab, after_panels(14)) }
  load_damaged_tale(tab, is_heard: false)
  expect tab.is_visible(new_tale_notice)
  expect place(tab) == "Lap 1, panel 1 of 10" and shelved(tab) == only_cracked
}

test "a ring that there was no room to save is on the shelf, and is saved when there is" {
  tab = open_page()
  show(tab, about_to_close(cracked_ring))
  tab.set_storage_full(true)
  tab.click("Close the ring")
  expect shelved(tab) == only_cracked
  tab.set_storage_full(false)
  if each(true, false) { tab.click("Open it again") } else { start_over(tab) }
  tab.reload()
  expect shelved(tab) == only_cracked
}

test "a tab that has missed another's ring doesn't save over it" {
  tab = open_page()
  close_ring(tab, cracked_ring)
  with_cracked = tab.stored(:local, "shelf")
  tab.store(:local, "shelf", none)
  show(tab, about_to_close(truce_ring))
  tab.store(:local, "shelf", with_cracked, is_heard: false)
  tab.click("Close the ring")
  expect shelved(tab)[0] == "Endings found: 2 of 5"
}

test "tabs share the shelf, and a ring is removed after a question, unless the tale is closed on it" {
  set_time_limit(120s)
  (first, second) = (open_page(), open_page())
  second.click("Shelf")
  go_round_twice(first)
  expect second.texts(css(".pot h4")) == ["Closed after 2 laps"] and second.is_disabled("Remove")

  start_over(first)
  second.click("Remove")
  second.click("Cancel")
  expect second.count(css(".pot")) == 1 and shelved(first) == only_cracked

  second.click("Remove")
  second.click("Remove it")
  expect second.is_visible("Endings found: 0 of 5") and shelved(first) == ["Endings found: 0 of 5"]
  for tab in [first, second] {
    tab.reload()
    expect shelved(tab) == ["Endings found: 0 of 5"]
  }
}

test "removing takes off that ring alone, and the keys still leave the tale alone" {
  tab = open_page()
  for ring in [cracked_ring, whole_ring, truce_ring] { close_ring(tab, ring) }
  tab.click("Open it again")
  tab.click("Shelf")
  tab.click(css(".bay:first-child button", text: "Remove"))
  tab.click("Remove it")
  tab.press("right")
  tab.click("Close")
  expect shelved(tab) == ["Endings found: 2 of 5"] + only_truce[1..] + only_cracked[1..]
  expect place(tab) == "Lap 5, panel 1 of 10"
}

test "a ring stays if another tab closes the tale on it while the question is open" {
  tab = open_page()
  close_ring(tab, cracked_ring)
  start_over(tab)
  tab.click("Shelf")
  tab.click("Remove")
  tab.store(:local, "tale", json.encode(closed_on(cracked_ring)), is_heard: each(true, false))
  tab.click("Remove it")
  show(tab, after_panels(1))
  tab.reload()
  expect shelved(tab) == only_cracked
}

test "a tab that slept through a removal doesn't bring the ring back" {
  tab = open_page()
  close_ring(tab, cracked_ring)
  tab.store(:local, "tale", json.encode(after_panels(1)), is_heard: false)
  tab.store(:local, "shelf", none, is_heard: false)
  if each(true, false) { tab.click("Open it again") } else { start_over(tab) }
  tab.reload()
  expect shelved(tab) == ["Endings found: 0 of 5"]
}

fn says_damaged(tab: BrowserTab) -> Bool {
  tab.click("Shelf")
  says_so = tab.has_text(css(".cabinet"), "Your saved shelf couldn’t be read")
  tab.click("Close")
  says_so
}

test "a damaged shelf is set aside and says so, and the tale goes on" {
  tab = open_page()
  close_ring(tab, cracked_ring)
  show(tab, after_panels(14))
  expect not says_damaged(tab)
  honest = tab.stored(:local, "shelf") else panic("it has a ring")
  damaged = each("not a shelf", "", `{}`, honest.first_bytes(60), honest.replace("owe", "wood"))
  tab.store(:local, "shelf", damaged, is_heard: false)
  tab.reload()
  expect place(tab) == "Lap 2, panel 5 of 10" and tab.count(css(".set-aside")) == 0
  expect says_damaged(tab) and shelved(tab) == ["Endings found: 0 of 5"]
  tab.reload()
  expect says_damaged(tab) and tab.stored(:local, "shelf.unread") == damaged

  go_forward(tab, 6)
  tab.reload()
  expect not says_damaged(tab) and shelved(tab) == only_cracked
  expect tab.stored(:local, "shelf.unread") == damaged
}

test "the shelf says that it was damaged, though a ring was shelved before anyone looked" {
  tab = open_page()
  if each(true, false) { show(tab, closed_on(cracked_ring)) }
  tab.store(:local, "shelf", "not a shelf", is_heard: false)
  if each(true, false) { tab.reload() }
  close_ring(tab, cracked_ring)
  close_ring(tab, truce_ring)
  tab.reload()
  expect says_damaged(tab) and shelved(tab)[0] == "Endings found: 2 of 5"
  expect tab.stored(:local, "shelf.unread") == "not a shelf"
}

// This is the text that the first build with a shelf saved, so it doesn't follow a change to Shelf.
test "a shelf that's already saved still opens" {
  parts = [
    `{"shelf":{"rings":[{"script":{"lines":["packed","managed","owe","cheap","made_this",`,
    `"give_it","shaking","know_by_now","ferry","go_on"]},"laps":2}]},"notice":"absent"}`,
  ]

  tab = open_page()
  tab.store(:local, "shelf", parts.join(""))
  tab.reload()
  expect shelved(tab) == only_cracked and not says_damaged(tab)
}

test "a tab that's open when the shelf is damaged saves the rings that it knew" {
  tab = open_page()
  close_ring(tab, cracked_ring)
  start_over(tab)
  tab.store(:local, "shelf", "not a shelf")
  expect says_damaged(tab) and shelved(tab) == only_cracked
  tab.reload()
  expect shelved(tab) == only_cracked and tab.stored(:local, "shelf.unread") == "not a shelf"
}
