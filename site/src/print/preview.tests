import test_tabs { BrowserTab, css }
import ../helpers { open_page, play_lap }

with test_tabs

fn open_preview() -> BrowserTab {
  tab = open_page()
  play_lap(tab, [:it_will_do])
  for _ in 0..2 { play_lap(tab) }
  tab.click("Print the ring")
  tab
}

// The text of the panel in a row and a column of one strip.
fn printed(tab: BrowserTab, strip: Int, row: Int, column: Int) -> Text {
  cell = ".cell[transform^='translate({column * 44} {row * 44})']"
  tab.texts(css(".cut-out > g:nth-child({strip}) {cell} text")).join(" ")
}

test "the fold puts what each line touched directly behind it" {
  set_time_limit(120s)
  tab = open_preview()
  expect tab.count(css(".cell")) == 20 and tab.count(css(".cell .thought")) == 10
  expect printed(tab, 1, 0, 4) == "I made you this bowl. I mention money, and out comes a payment."
  expect printed(tab, 1, 1, 4) == "I made you this bowl."
  expect printed(tab, 2, 0, 0) == "It’ll do."
  expect printed(tab, 2, 1, 0) == "It’ll do. It’ll do. It isn’t going in the bucket. It’ll do!"
  expect printed(tab, 2, 0, 4) == "Go on, then."
}

test "the printer gets the sheet alone, at its true size" {
  set_time_limit(180s)
  tab = open_preview()
  expect tab.is_visible(css(".desk h2", text: "Cracked through")) and tab.is_visible("Print")
  tab.set_printing(true)
  expect not tab.is_visible(css(".desk h2", text: "Cracked through"))
    and not tab.is_visible("Print")
  sheet = tab.bounding_box(css(".cut-out"))
  expect (sheet.width * 25.4 / 96.0).is_near(258.0, 0.5)
    and (sheet.height * 25.4 / 96.0).is_near(186.0, 0.5)
}
