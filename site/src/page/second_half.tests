// Every press that starts the half second, against everything that a second half could land on.
import random
import test_tabs { BrowserTab, css, wait }
import ../helpers { Spot, close_ring, link_to, listed, open_with_touch, show, tap_at }
import ../rules/samples { after_panels, truce_ring, whole_ring }
import ./copy_link { Copier, Refusing }

with test_tabs, Copier = Refusing {}

type Screen = open | closed | gift | broken_link

// The last of the presses is the one that's tried. The rest lead up to it.
data Way { screen: Screen, presses: List<Text> }

fn in_dialog(label: Str) -> Text { css("dialog button", text: label) }

fn ways() -> List<Way> {
  [
    Way { screen: :open, presses: [listed(:go_on)] },
    Way { screen: :closed, presses: [listed(:ferry)] },
    Way { screen: :gift, presses: ["Read it", listed(whole_ring.lines[3])] },
    Way { screen: :gift, presses: ["Read it", "Back to my tale"] },
    Way { screen: :gift, presses: ["Play first"] },
    Way { screen: :broken_link, presses: ["Back to my tale"] },
    Way { screen: :open, presses: ["Start over", "Cancel"] },
    Way { screen: :open, presses: ["Start over", "Forget it all"] },
    Way { screen: :open, presses: ["How to play", "Back to the ring"] },
    Way { screen: :open, presses: ["Shelf", "Close"] },
    Way { screen: :open, presses: ["Shelf", "Read"] },
    Way { screen: :open, presses: ["Shelf", "Remove", "Cancel"] },
    Way { screen: :open, presses: ["Shelf", "Remove", "Remove it"] },
    Way { screen: :open, presses: ["Shelf", in_dialog("Copy link"), "Done"] },
    Way { screen: :closed, presses: ["Copy link", "Done"] },
    Way { screen: :closed, presses: ["Print the ring", "Done"] },
  ]
}

// The open tale is on its last panel, and the shelf has one ring.
fn open_screen(screen: Screen) -> BrowserTab {
  tab = open_with_touch(390, 664)
  close_ring(tab, truce_ring)
  if screen != :closed { show(tab, after_panels(9)) }
  if screen == :gift { tab.visit(link_to(whole_ring)) }
  if screen == :broken_link { tab.visit("/?ring=") }
  tab
}

fn all_that_shows(tab: BrowserTab) -> List<Text?> {
  [tab.stored(:local, "tale"), tab.stored(:local, "shelf"), tab.screen()]
}

fn tap_outside_dialog(tab: BrowserTab) {
  tab.finger_down(css("dialog[open]"), -4.0, 100.0)
  tab.finger_up()
}

// Taps both sides of the ring and every button on the screen, over the next 499 ms.
fn expect_no_tap_to_count(tab: BrowserTab, seed: Int) {
  before = all_that_shows(tab)
  var rng = random.new(u32(seed))
  early = rng.below(499)
  for gap in [early, 499 - early] {
    wait(Duration.from_ms(gap))
    if tab.count(css("dialog[open]")) > 0 {
      for label in tab.texts(css("dialog button")) { tab.tap(in_dialog(label)) }
      tap_outside_dialog(tab)
    } else {
      buttons = tab.bounding_boxes(css("button"))
        .map(box => Spot { x: box.x + box.width / 2.0, y: box.y + box.height / 2.0 })
        .filter(spot => 0.0 < spot.y < 664.0)
      expect buttons.size >= 4
      for spot in [Spot { x: 30.0, y: 120.0 }, Spot { x: 360.0, y: 120.0 }] + buttons {
        tap_at(tab, spot)
        expect all_that_shows(tab) == before
      }
    }

    expect all_that_shows(tab) == before
  }

  // Those taps haven't put off the end of the half second.
  wait(1ms)
  tab.tap(if tab.count(css("dialog[open]")) > 0 { "Close" } else { "How to play" })
  expect all_that_shows(tab) != before
}

test "for half a second after a line, a way back or a dialog's button, no tap does anything" {
  set_time_limit(600s)
  number = each(0..ways().size)
  way = ways()[number]
  tab = open_screen(way.screen)
  for press in way.presses {
    wait(500ms)
    tab.tap(press)
  }

  expect_no_tap_to_count(tab, number)
}

test "the half second also follows a key, the mouse, or a tap outside a dialog" {
  set_time_limit(300s)
  number = each(0..4)
  tab = open_screen(:open)
  if number > 0 { tab.click("How to play") }
  wait(1s)
  match number {
    0 => tab.press_in(listed(:go_on), "enter")
    1 => tab.press("escape")
    2 => tab.click("Back to the ring")
    else => tap_outside_dialog(tab)
  }

  expect_no_tap_to_count(tab, number)
}

test "a double click on any of them does what one click does" {
  set_time_limit(600s)
  way = each(ways())
  var outcomes = List<List<Text?>>()
  for is_double in [false, true] {
    tab = open_screen(way.screen)
    tab.resize(800, 1000)
    for i, press in way.presses {
      is_last = i == way.presses.size - 1
      if is_double and is_last { tab.double_click(press) } else { tab.click(press) }
    }

    outcomes.push(all_that_shows(tab))
    tab.close()
  }

  expect outcomes[0] == outcomes[1]
}

test "a second half doesn't dismiss the notice that saving has failed" {
  set_time_limit(120s)
  tab = open_screen(:open)
  tab.set_storage_full(true)
  tab.tap(listed(:give_it))
  for (gap, notices) in [(499ms, 1), (1ms, 0)] {
    wait(gap)
    tab.tap("Dismiss")
    expect tab.count("Dismiss") == notices
  }
}
