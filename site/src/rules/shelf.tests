import json
import ./samples {
  about_to_close, after_panels, closed_on, cracked_ring, play_lap, ring_for, truce_ring, whole_ring,
}

fn shelf_of(scripts: [Script]) -> Shelf {
  var shelf = Shelf()
  for script in scripts { shelf.keep(closed_on(script)) }
  shelf
}

test "a tale that's still open leaves nothing on the shelf" {
  var shelf = Shelf()
  shelf.keep(after_panels(each(0, 10, 19)))
  expect shelf.rings.is_empty() and shelf.endings_found() == 0
}

test "the same lines are kept once, in their place, with their fewest laps" {
  var slow = closed_on(cracked_ring)
  slow.reopen()
  for _ in 0..2 { play_lap(edit slow) }
  cold = cracked_ring.saying(:cold)

  var shelf = Shelf()
  shelf.keep(slow)
  shelf.keep(closed_on(cold))
  expect shelf.group(:cracked)
    == [Kept { script: cold, laps: 3 }, Kept { script: cracked_ring, laps: 4 }]
  for tale in [closed_on(cracked_ring), slow] {
    shelf.keep(tale)
    expect shelf.group(:cracked)
      == [Kept { script: cold, laps: 3 }, Kept { script: cracked_ring, laps: 2 }]
  }
}

test "endings are counted by the groups that have a ring" {
  expect shelf_of([cracked_ring, cracked_ring.saying(:cold)]).endings_found() == 1
  expect shelf_of([cracked_ring, whole_ring, truce_ring]).endings_found() == 3
  expect shelf_of(Ending.all.map(ring_for)).endings_found() == 5
}

test "a ring can be removed unless the tale is closed on it" {
  var shelf = shelf_of([cracked_ring, whole_ring, truce_ring])
  shelf.remove(whole_ring, closed_on(whole_ring))
  expect shelf.has(whole_ring)
  shelf.remove(whole_ring, each(about_to_close(whole_ring), closed_on(truce_ring)))
  expect shelf.rings.map(ring => ring.script) == [cracked_ring, truce_ring]
}

test "a shelf reads back as it was saved, and not if it breaks a rule" {
  shelf = shelf_of([cracked_ring, cracked_ring.saying(:cold)])
  honest = json.encode(shelf)
  expect json.try_decode<Shelf>(honest) == shelf
  forged = each(
    honest.replace("cold", "go_on"),
    honest.replace(`"laps":2`, `"laps":1`),
    honest.replace(`"managed",`, ""),
  )

  expect json.try_decode<Shelf>(forged) is none
}
