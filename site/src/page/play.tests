import json
import random
import test_tabs { BrowserTab, css }
import ../helpers {
  balloon, damage_tale, damaged_text, go_forward, heading, listed, load_damaged_tale,
  new_tale_notice, open_page, place, play_lap, show,
}
import ../rules/samples { after_panels }

with test_tabs

fn is_at_first_panel(tab: BrowserTab) -> Bool {
  (heading(tab), place(tab)) == ("You are Berit, the potter", "Lap 1, panel 1 of 10")
}

test "a reload keeps your place, your lines and the changes that you've used" {
  tab = open_page()
  play_lap(tab, [:kiln])
  tab.click("I could take a later boat.")
  tab.reload()
  expect (heading(tab), place(tab)) == ("You are Jun, the apprentice", "Lap 2, panel 1 of 10")
  expect balloon(tab) == "I could take a later boat."
  expect tab.texts(css(".said q")) == ["Who’s going to light the kiln?"]
  expect tab.is_visible("You can change 2 more lines on this lap.")
}

test "two tabs play one tale" {
  (first, second) = (open_page(), open_page())
  go_forward(first, 1)
  second.click("Nobody asked you to.")
  expect balloon(first) == "Nobody asked you to."
  go_forward(second, 1)
  go_forward(first, 1)
  expect (heading(second), place(second)) == ("You are Berit, the potter", "Lap 1, panel 4 of 10")
}

test "a saved tale that's damaged, or that breaks a rule, is set aside" {
  var begun = Tale()
  begun.step_on()
  honest = json.encode(begun)
  tab = open_page()
  tab.store(:local, "tale", honest)
  tab.reload()
  expect not is_at_first_panel(tab) and not tab.is_visible(new_tale_notice)

  forged = each(
    damaged_text,
    honest.replace(`"is_closed":false`, `"is_closed":true`),
    honest.replace(`"script":{"lines":["packed"`, `"script":{"lines":["wood"`),
    honest.replace(`"beat":1`, `"beat":10`),
    honest.replace(`"managed",`, ""),
    honest.replace(`"opened_on":0`, `"opened_on":1000`),
    honest.replace(`"heard":[`, `"heard":[{"before":"packed","line":"managed"},`),
  )

  tab.store(:local, "tale", forged)
  tab.reload()
  expect is_at_first_panel(tab) and tab.is_visible(new_tale_notice)
}

fn open_unreadable() -> BrowserTab {
  tab = open_page()
  load_damaged_tale(tab)
  expect tab.is_visible(new_tale_notice)
  tab
}

test "the notice goes for good when you leave the first panel, and the old text is kept" {
  tab = open_unreadable()
  tab.click("Next")
  expect not tab.is_visible(new_tale_notice)
  tab.click("Back")
  expect is_at_first_panel(tab) and not tab.is_visible(new_tale_notice)
  tab.reload()
  expect is_at_first_panel(tab) and not tab.is_visible(new_tale_notice)
  expect tab.stored(:local, "tale.unread") == damaged_text
}

test "the notice outlasts a key that goes nowhere, but not Next, even if nothing can be saved" {
  tab = open_unreadable()
  tab.set_storage_full(each(false, true))
  for key in ["left", "1"] {
    tab.press(key)
    expect tab.is_visible(new_tale_notice)
  }

  for key in ["right", "left"] {
    tab.press(key)
    expect not tab.is_visible(new_tale_notice)
  }
}

test "there's no notice on a first visit, after a reload or after starting over" {
  tab = open_page()
  expect not tab.is_visible(new_tale_notice)
  play_lap(tab, [:kiln])
  play_lap(tab)
  tab.reload()
  expect place(tab) == "Lap 3, panel 1 of 10" and not tab.is_visible(new_tale_notice)
  tab.click("Start over")
  tab.click("Forget it all")
  expect is_at_first_panel(tab) and not tab.is_visible(new_tale_notice)
}

test "starting over takes the notice away" {
  tab = open_unreadable()
  helpers.start_over(tab)
  expect not tab.is_visible(new_tale_notice) and tab.stored(:local, "tale.unread") == damaged_text
  tab.reload()
  expect is_at_first_panel(tab) and not tab.is_visible(new_tale_notice)
}

test "the notice comes to each tab as it loads, and goes from them all at a step" {
  (first, second) = (open_page(), open_page())
  go_forward(first, each(0, 2))
  damage_tale(first)
  for tab in [first, second] {
    expect not tab.is_visible(new_tale_notice)
    tab.reload()
  }

  expect first.is_visible(new_tale_notice) and second.is_visible(new_tale_notice)
  go_forward(second, 1)
  expect not first.is_visible(new_tale_notice) and not second.is_visible(new_tale_notice)
}

test "starting over asks first, and then forgets everything" {
  tab = open_page()
  play_lap(tab, [:kiln])
  tab.click("Start over")
  tab.click("Cancel")
  expect (heading(tab), place(tab)) == ("You are Jun, the apprentice", "Lap 2, panel 1 of 10")
  tab.click("Start over")
  tab.click("Forget it all")
  expect is_at_first_panel(tab)
  expect tab.texts(css(".said q")) == ["Go on, then.", "I’ve packed my things."]
  expect tab.count(css("defs .thought")) == 1
}

test "the tale can still be played when nothing can be saved" {
  tab = open_page()
  tab.set_storage_full(true)
  go_forward(tab, 2)
  expect (heading(tab), place(tab)) == ("You are Berit, the potter", "Lap 1, panel 3 of 10")
}

// These are all the things that a tab shows of a tale but doesn't save.
test "nothing is left over from a tale that another tab has replaced" {
  set_time_limit(120s)
  (laps, button) = each((2, "Print the ring"), (2, "Next"), (3, "Ask the cat"))
  var played = Tale()
  for _ in 0..laps * beat_count {
    played.reopen()
    played.step_on()
  }

  tab = open_page()
  show(tab, played)
  fresh = (balloon(tab), tab.screen())
  tab.click(button)
  expect (balloon(tab), tab.screen()) != fresh
  show(tab, Tale())
  show(tab, played)
  expect (balloon(tab), tab.screen()) == fresh
}

// This is the text that an earlier build saved, so it doesn't follow a change to Tale.
test "a tale that's already saved opens in the same place, and isn't called unreadable" {
  rest = `"owe","cheap","made_this","give_it","shaking","know_by_now","ferry","go_on"]}`
  parts = [
    `{"drafts":[{"lines":["packed","managed",`,
    rest,
    `,{"lines":["packed","nobody_asked",`,
    rest,
    `],"script":{"lines":["later_boat","nobody_asked",`,
    rest,
    `,"beat":1,"is_closed":false,"opened_on":0,"heard":[`,
    `{"before":"go_on","line":"packed"},{"before":"nobody_asked","line":"owe"},`,
    `{"before":"cheap","line":"made_this"},{"before":"give_it","line":"shaking"},`,
    `{"before":"know_by_now","line":"ferry"},{"before":"later_boat","line":"nobody_asked"}]}`,
  ]

  tab = open_page()
  tab.store(:local, "tale", parts.join(""))
  tab.reload()
  expect (heading(tab), place(tab)) == ("You are Jun, the apprentice", "Lap 2, panel 2 of 10")
  expect tab.texts(css(".said q")) == ["I could take a later boat.", "Nobody asked you to."]
  expect not tab.is_visible(new_tale_notice)
}

test "a tab whose saved tale is damaged carries on with no notice, and saves at its next move" {
  tab = open_page()
  go_forward(tab, 14)
  damage_tale(tab)
  expect place(tab) == "Lap 2, panel 5 of 10" and not tab.is_visible(new_tale_notice)
  go_forward(tab, 1)
  tab.reload()
  expect place(tab) == "Lap 2, panel 6 of 10" and not tab.is_visible(new_tale_notice)
  expect tab.stored(:local, "tale.unread") == damaged_text

  load_damaged_tale(tab)
  expect is_at_first_panel(tab) and tab.is_visible(new_tale_notice)
}

type Happening = damage | unheard_damage | other_tale | on | back | load | start_again

// These are drawn by hand, since a generated list seldom damages a tale twice.
test "the notice shows only while the tale is one that a load has begun in place of a damaged one" {
  set_time_limit(120s)
  var rng = random.new(u32(each(0..6))), model = Tale(), is_damaged = false, has_begun = false
  tab = open_page()
  for _ in 0..40 {
    happening = Happening.all[rng.below(Happening.all.size)]
    before = copy model
    match happening {
      :damage | :unheard_damage => {
        damage_tale(tab, is_heard: happening == :damage)
        is_damaged = true
      }
      :other_tale => {
        model = after_panels(rng.below(2) * 4)
        show(tab, model)
      }
      :on => {
        tab.press("right")
        model.step_on()
      }
      :back => {
        tab.press("left")
        model.step_back()
      }
      :load => {
        tab.reload()
        if is_damaged { (model, has_begun) = (Tale(), true) }
      }
      :start_again => {
        helpers.start_over(tab)
        model = Tale()
      }
    }

    if happening is :other_tale | :start_again or (happening is :on | :back and model != before) {
      (is_damaged, has_begun) = (false, false)
      expect json.decode<Tale>(tab.stored(:local, "tale") else json.encode(Tale())) == model
    }

    expect place(tab) == "Lap {model.lap() + 1}, panel {model.beat + 1} of 10"
    expect (happening, tab.is_visible(new_tale_notice)) == (happening, has_begun)
  }
}

test "each kind of move saves the tale that the tab had in place of the damaged one" {
  (panels, button) = each(
    (14, css("button", text: "Back")),
    (14, css(".choice:first-of-type")),
    (14, listed(:ferry)),
    (19, css(".onward")),
    (20, css("button", text: "Open it again")),
  )

  tab = open_page()
  show(tab, after_panels(panels))
  tab.click(button)
  expected = tab.stored(:local, "tale")
  show(tab, after_panels(panels))
  damage_tale(tab, is_heard: each(true, false))
  tab.click(button)
  expect tab.stored(:local, "tale") == expected and not tab.is_visible(new_tale_notice)
}

test "a tale that's damaged while a link is open is still there afterward, with no notice" {
  tab = open_page()
  panels = each(0, 14)
  go_forward(tab, panels)
  tab.visit("/?ring=")
  damage_tale(tab)
  tab.click("Back to my tale")
  expect place(tab).ends_with("panel {panels % 10 + 1} of 10")
    and not tab.is_visible(new_tale_notice)
}
