import test_tabs { BrowserTab, css }
import ../helpers { open_page, play_lap, show }
import ../rules/samples { about_to_close, other_whole_ring, script_of, truce_ring }
import ../story/lines { lines_at }
import ../story/people { Role, touch }
import ../story/readings { reading }

with test_tabs

fn open_preview() -> BrowserTab {
  tab = open_page()
  play_lap(tab, [:it_will_do])
  for _ in 0..2 { play_lap(tab) }
  tab.click("Print the ring")
  tab
}

fn preview_of(script: Script) -> BrowserTab {
  tab = open_page()
  show(tab, about_to_close(script))
  tab.click("Close the ring")
  tab.click("Print the ring")
  tab
}

// The selector for the panel in a row and a column of one strip.
fn cell_at(strip: Int, row: Int, column: Int) -> Text {
  ".cut-out > g:nth-child({strip}) .cell[transform^='translate({column * 44} {row * 44})']"
}

fn printed(tab: BrowserTab, strip: Int, row: Int, column: Int) -> Text {
  tab.texts(css("{cell_at(strip, row, column)} text")).join(" ")
}

test "the fold puts what each line touched directly behind it" {
  set_time_limit(120s)
  tab = open_preview()
  expect tab.count(css(".cell")) == 20 and tab.count(css(".cell .thought")) == 10
  expect printed(tab, 1, 0, 4) == "I made you this bowl. I mention money, and out comes a payment."
  expect printed(tab, 1, 1, 4) == "I made you this bowl."
  expect printed(tab, 2, 0, 0) == "It’ll do."
  expect printed(tab, 2, 1, 0) == "It’ll do. It’ll do. It isn’t going in the bucket. It’ll do!"
  expect printed(tab, 2, 0, 4) == "Go on, then."
}

test "the best ending's sheet reads right, through all twenty panels" {
  set_time_limit(120s)
  tab = preview_of(other_whole_ring)
  var round = List<Text>()
  for row in 0..2 {
    for beat in 0..10 { round.push(printed(tab, beat / 5 + 1, row, beat % 5)) }
  }

  expect round == [
    "I could take a later boat. It’ll be no warmer at four. We are discussing the weather.",
    "I managed before you came.",
    "At the tile works they say thank you. Two hundred people there, and it’s my thanks he’s fishing for.",
    "They’re getting you cheap.",
    "Nobody makes bowls like this now. Cheap is what they do there. He knows the difference.",
    "Give it here.",
    "It’s only clay. If I drop it, I drop it. Nobody here is writing it down.",
    "I haven’t slept.",
    "That’s the ferry. He heard me, and he’s still going. Good. I haven’t trapped him.",
    "It’ll be cold on the water.",
    "I could take a later boat.",
    "I managed before you came. Catch your boat, she means. I’m not robbing her of anything.",
    "At the tile works they say thank you.",
    "They’re getting you cheap. She thinks I’m worth more than thanks. She has a figure in mind!",
    "Nobody makes bowls like this now.",
    "Give it here. She wants something of mine to hold when I’ve gone.",
    "It’s only clay.",
    "I haven’t slept. She sat up with the kiln all night, so that my last pot wouldn’t crack.",
    "That’s the ferry.",
    "It’ll be cold on the water. She has thought about me out there, after I’m out of sight.",
  ]
}

// Nine conversations, one for each pair of choices, have all ninety exchanges between them.
test "every exchange is printed in its place, with what it touched on its listener's side alone" {
  set_time_limit(120s)
  choices = [each(0..3), each(0..3)]
  lines = List.filled_by(10, beat => lines_at(beat)[choices[beat % 2]])
  tab = preview_of(script_of(lines))
  expect tab.count(css(".cell")) == 20 and tab.count(css(".cell .thought")) == 10
  for beat, line in lines {
    taken = reading(lines[(beat + 9) % 10], line) else panic("they're neighbors")
    for row, side in [Role.potter, :apprentice] {
      panel = "{cell_at(beat / 5 + 1, row, beat % 5)} .panel.side-{side.name}"
      expect tab.texts(css("{panel} .speech")).join(" ") == line.words
      if beat % 2 != row {
        expect tab.count(css("{panel} :is(.thought, [data-look=hurt], [data-look=eased])")) == 0
        continue
      }

      (look, picture) = match touch(side, taken.meaning) {
        :hurts(memory) => ("hurt", "[data-memory={memory.name}]")
        :eases(memory) => ("eased", "[data-memory={memory.name}]")
        :passes => ("plain", "")
      }

      expect tab.texts(css("{panel} .thought.{look} text")).join(" ") == taken.thought
      expect tab.count(css("{panel} .{side.name}[data-look={look}]")) == 1
      expect tab.count(css("{panel} .keepsake{picture}")) == Int(not picture.is_empty())
    }
  }
}

test "the sheet is titled with its own ending" {
  set_time_limit(120s)
  (script, title) = each(
    (Script.opening(), "Cracked through"),
    (other_whole_ring.saying(:will_write), "One-sided, against Berit"),
    (other_whole_ring.saying(:go_on), "One-sided, against Jun"),
    (truce_ring, "It holds water"),
    (other_whole_ring, "One side, after all"),
  )

  expect preview_of(script).texts(css(".cut-out > .lettering text"))[0]
    == "The One-Sided Quarrel: {title}"
}

fn millimeters(pixels: F64) -> F64 { pixels * 25.4 / 96.0 }

test "on paper the panels fill both strips, and each fold runs between the two sides" {
  set_time_limit(180s)
  tab = preview_of(Script.opening())
  tab.set_printing(true)
  sheet = tab.bounding_box(css(".cut-out"))
  outlines = tab.bounding_boxes(css(".cut:not([stroke-dasharray])"))
  folds = tab.bounding_boxes(css(".cut[stroke-dasharray]"))
  expect outlines.size == 2 and outlines[0].y + outlines[0].height < outlines[1].y
  for i, outline in outlines {
    expect outline.x >= sheet.x and outline.x + outline.width <= sheet.x + sheet.width
    expect outline.y >= sheet.y and outline.y + outline.height <= sheet.y + sheet.height
    expect millimeters(outline.height).is_near(88.0, 0.5)
    expect millimeters(folds[i].y - outline.y).is_near(44.0, 0.5)
    expect millimeters(folds[i].width).is_near(220.0, 0.5)
    for row in 0..2 {
      for column in 0..5 {
        paper = tab.bounding_box(css("{cell_at(i + 1, row, column)} .panel > .paper"))
        expect millimeters(paper.x - outline.x).is_near(F64(column * 44), 0.5)
        expect millimeters(paper.y - outline.y).is_near(F64(row * 44), 0.5)
        expect millimeters(paper.width).is_near(44.0, 0.5)
          and millimeters(paper.height).is_near(44.0, 0.5)
      }
    }
  }
}

test "the printer gets the sheet alone, at its true size" {
  set_time_limit(180s)
  tab = open_preview()
  expect tab.is_visible(css(".desk h2", text: "Cracked through")) and tab.is_visible("Print")
  tab.set_printing(true)
  expect not tab.is_visible(css(".desk h2", text: "Cracked through"))
    and not tab.is_visible("Print")
  sheet = tab.bounding_box(css(".cut-out"))
  expect (sheet.width * 25.4 / 96.0).is_near(258.0, 0.5)
    and (sheet.height * 25.4 / 96.0).is_near(186.0, 0.5)
}

test "a sheet that another tab took away doesn't come back over the next ending" {
  set_time_limit(120s)
  tab = preview_of(Script.opening())
  expect tab.is_visible("Make the ring")
  show(tab, about_to_close(other_whole_ring))
  tab.click("Close the ring")
  expect not tab.is_visible("Make the ring")
}
