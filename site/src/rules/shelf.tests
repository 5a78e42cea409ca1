import json
import ./ending { script_for, script_of, truce_lines }
import ./tale { about_to_close, after_panels, play_lap }

// The three rings that the tests of the shelf and of links have in common.
pub const ring_a = Script.opening()

pub const ring_b = script_of([
  :nobody_asked, :own_mind, :nothing_left, :your_blue, :take_it, :are_you_sure, :not_slept, :cold,
])

pub const ring_c = script_of(truce_lines)

pub fn closed_on(script: Script) -> Tale {
  var tale = about_to_close(script)
  tale.step_on()
  tale
}

pub fn shelf_of(scripts: [Script]) -> Shelf {
  var shelf = Shelf()
  for script in scripts { shelf.keep(closed_on(script)) }
  shelf
}

test "a tale that's still open leaves nothing on the shelf" {
  var shelf = Shelf()
  shelf.keep(after_panels(each(0, 10, 19)))
  expect shelf.rings.is_empty() and shelf.endings_found() == 0
}

test "the same lines are kept once, in their place, with their fewest laps" {
  var slow = closed_on(ring_a)
  slow.reopen()
  for _ in 0..2 { play_lap(edit slow) }
  cold = ring_a.saying(:cold)

  var shelf = Shelf()
  shelf.keep(slow)
  shelf.keep(closed_on(cold))
  expect shelf.group(:cracked) == [Kept { script: cold, laps: 3 }, Kept { script: ring_a, laps: 4 }]
  for tale in [closed_on(ring_a), slow] {
    shelf.keep(tale)
    expect shelf.group(:cracked)
      == [Kept { script: cold, laps: 3 }, Kept { script: ring_a, laps: 2 }]
  }
}

test "endings are counted by the groups that have a ring" {
  expect shelf_of([ring_a, ring_a.saying(:cold)]).endings_found() == 1
  expect shelf_of([ring_a, ring_b, ring_c]).endings_found() == 3
  expect shelf_of(Ending.all.map(script_for)).endings_found() == 5
}

test "a ring can be removed unless the tale is closed on it" {
  var shelf = shelf_of([ring_a, ring_b, ring_c])
  shelf.remove(ring_b, closed_on(ring_b))
  expect shelf.has(ring_b)
  shelf.remove(ring_b, each(about_to_close(ring_b), closed_on(ring_c)))
  expect shelf.rings.map(ring => ring.script) == [ring_a, ring_c]
}

test "a shelf reads back as it was saved, and not if it breaks a rule" {
  shelf = shelf_of([ring_a, ring_a.saying(:cold)])
  honest = json.encode(shelf)
  expect json.try_decode<Shelf>(honest) == shelf
  forged = each(
    honest.replace("cold", "go_on"),
    honest.replace(`"laps":2`, `"laps":1`),
    honest.replace(`"managed",`, ""),
  )

  expect json.try_decode<Shelf>(forged) is none
}
