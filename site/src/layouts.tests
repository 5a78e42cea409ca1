// What has to be in view at once, on a phone and in larger windows. site/layouts.css has the
// layouts.
import test_tabs { css }
import ./helpers {
  balloon, close_ring, go_forward, link_to, load_damaged_tale, new_tale_notice, place, play_lap,
  read_from_shelf, show,
}
import ./in_view {
  WindowSize, expect_ending_in_view, expect_in_view, expect_turn_in_view, expect_window_shows_all,
  is_inside, open_in, short_phone, sideways_phone, tall_phone, tiny_phone,
}
import ./rules/ending { Ending }
import ./rules/samples { after_panels, ring_for }
import ./rules/tale { Tale, with_all_heard }
import ./story/lines { Line, beat_count }

with test_tabs

test "going round twice unchanged shows the ending without scrolling" {
  set_time_limit(180s)
  size = each(short_phone, tall_phone, WindowSize { width: 900, height: 600 })
  tab = open_in(size)
  for _ in 0..2 { play_lap(tab) }
  expect tab.texts(css(".turn h2")) == ["Cracked through"]
  expect_ending_in_view(tab, size)
}

test "the panel, the choices, Back and Next are in view together on the first two laps" {
  set_time_limit(180s)
  size = each(sideways_phone, short_phone, tall_phone)
  tab = open_in(size)
  for (panels, words) in [(1, "I managed before you came."), (11, "I owe you everything.")] {
    go_forward(tab, panels)
    expect balloon(tab) == words
    expect_turn_in_view(tab, size)
    onward = tab.bounding_box("Next")
    expect tab.bounding_box(css(".front")).y > 0.0
    expect tab.bounding_boxes(css(".choice")).all(box => box.y + box.height <= onward.y)
  }
}

// Each turn of the first four laps. From the third, there's also each turn at its fullest: with
// every choice marked, and the changes spent on the last three lines, so that the cat has the most
// to say.
fn every_kind_of_turn() -> List<Tale> {
  var tale = Tale(), turns = List<Tale>()
  while tale.lap() < 4 {
    turns.push(tale)
    if tale.lap() >= 2 and tale.is_at_seam() {
      var spent = with_all_heard(tale)
      for _ in 0..beat_count {
        for line in [Line.your_blue, :take_it, :only_clay, :not_worry, :ask_me, :kiln] {
          spent.say(line)
        }

        turns.push(spent)
        spent.step_back()
      }
    }

    tale.step_on()
    tale.reopen()
  }

  turns.filter(turn => turn.is_speaking())
}

test "every kind of turn fits, and so does the cat's answer" {
  set_time_limit(1200s)
  size = each(sideways_phone, short_phone)
  tab = open_in(size)
  for turn in every_kind_of_turn() {
    show(tab, turn)
    expect place(tab) == "Lap {turn.lap() + 1}, panel {turn.beat + 1} of 10"
    expect_turn_in_view(tab, size)
    if turn.lap() >= 2 and tab.count(css(".cat q")) == 0 {
      tab.click("Ask the cat")
      expect_turn_in_view(tab, size)
    }
  }
}

test "a new tale shows its panel, the narrator and Next in half a screen" {
  set_time_limit(120s)
  size = WindowSize { width: 900, height: 600 }
  tab = open_in(size)
  expect balloon(tab) == "I’ve packed my things."
  expect tab.has_text(css(".narration"), "After seven years")
  expect_in_view(tab, size, [".front", ".narration", "footer button"], frames: [".stage"])
}

test "half a screen shows the panel, the choices, Back and Next, with or without the cat's answer" {
  set_time_limit(300s)
  (width, height) = each((700, 600), (720, 790), (768, 730), (900, 600), (950, 900), (1280, 600))
  size = WindowSize { width, height }
  tab = open_in(size)
  play_lap(tab, [:nobody_asked])
  tab.click("I could take a later boat.")
  expect_turn_in_view(tab, size)
  go_forward(tab, 13)
  expect place(tab) == "Lap 3, panel 4 of 10"
  expect_turn_in_view(tab, size)
  tab.click("Ask the cat")
  expect_turn_in_view(tab, size)
}

// The sizes are the least, a large one, and those on each side of where the layout changes.
test "every window from 700 by 600 shows the panel, the twist, the choices, Back and Next" {
  set_time_limit(600s)
  width = each(700, 830, 959, 960, 1280, 2560)
  tab = open_in(WindowSize { width, height: 600 })
  for height in [600, 703, 704, 767, 768, 900, 1440] {
    tab.resize(width, height)

    // The narrator says most at the start of the first two laps, and the desk when the cat answers.
    for tale in [
      Tale(),
      after_panels(10),
      every_kind_of_turn().last() else panic("there are some"),
    ] {
      show(tab, tale)
      expect_window_shows_all(tab, WindowSize { width, height })
    }

    tab.click("Ask the cat")
    expect_window_shows_all(tab, WindowSize { width, height })
  }
}

test "every kind of turn fits the smallest window of each layout" {
  set_time_limit(1200s)
  (width, height) = each((700, 600), (700, 768), (960, 600), (960, 704))
  size = WindowSize { width, height }
  tab = open_in(size)
  for turn in every_kind_of_turn() {
    show(tab, turn)
    if turn.lap() >= 2 and tab.count(css(".cat q")) == 0 { tab.click("Ask the cat") }
    expect_window_shows_all(tab, size)
  }
}

test "the notice of an unreadable tale is in view, even if the page had been scrolled" {
  set_time_limit(120s)
  (width, height) = each((320, 568), (390, 664), (844, 390), (700, 600), (700, 768), (1280, 600))
  size = WindowSize { width, height }
  tab = open_in(size)
  for scrolled in [0.0, 900.0] {
    show(tab, Tale())
    tab.scroll_by(css(".stage"), 0.0, scrolled)
    load_damaged_tale(tab, is_heard: false)
    expect balloon(tab) == "I’ve packed my things."
    expect tab.texts(css(".set-aside")) == [new_tale_notice]
      and place(tab) == "Lap 1, panel 1 of 10"
    targets = [".set-aside", ".front", "footer button"]
    expect_in_view(tab, size, targets, frames: [".stage", ".narrator"])
  }
}

test "every ending is in view when its ring is read, and so is the question before a gift" {
  set_time_limit(300s)
  size = each(
    short_phone,
    sideways_phone,
    WindowSize { width: 700, height: 600 },
    WindowSize { width: 960, height: 704 },
  )
  tab = open_in(size)
  for ending in Ending.all {
    tab.visit(link_to(ring_for(ending)))
    boxes = tab.bounding_boxes(css(".doorstep :is(h2, button)"))
    expect boxes.count(box => box.y >= 0.0 and box.y + box.height <= F64(size.height)) == 3
    tab.click("Read it")
    expect tab.texts(css(".turn h2, .epilogue")) == [ending.title, ending.epilogue()]
    expect_ending_in_view(tab, size, way_out: "Back to my tale")
  }
}

test "the shelf fits a phone, and neither it nor a copied link hides the ending" {
  set_time_limit(120s)
  size = each(short_phone, sideways_phone)
  tab = open_in(size)
  close_ring(tab, ring_for(:whole))
  tab.click("Shelf")
  expect not tab.overflows_horizontally(css(".cabinet"))
  tab.scroll_by(css(".cabinet"), 0.0, 2000.0)
  expect is_inside(tab.bounding_box("Close"), tab.bounding_box(css(".cabinet")))
  tab.click("Close")
  read_from_shelf(tab)
  expect_ending_in_view(tab, size, way_out: "Back to my tale")
  tab.click("Copy link")
  expect_in_view(tab, size, [".toast", ".masthead button", ".front", ".desk"], frames: [".stage"])
}

test "only a phone has the cue that more lies below, and it covers nothing" {
  set_time_limit(120s)
  size = each(tiny_phone, short_phone, tall_phone, sideways_phone)
  tab = open_in(size)
  for panels in [0, 1, 20] {
    show(tab, after_panels(panels))
    expect tab.texts(css(".below")) == ["Conversation and histories below"]
    expect_in_view(tab, size, [".below", "footer button", ".masthead > *"], frames: [])
  }

  expect tab.bounding_box(css("h1")).height < 35.0
  read_from_shelf(tab)
  expect tab.is_visible(css(".below"))
  tab.resize(700, 600)
  expect not tab.is_visible(css(".below"))
}
