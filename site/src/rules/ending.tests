import ../story/lines { lines_at }
import ./samples { other_whole_ring, truce_ring }

test "each ending can be reached" {
  expect ending_of(Script.opening()) == :cracked
  expect ending_of(truce_ring) == :truce
  expect ending_of(other_whole_ring) == :whole
}

test "a one-sided ending names the one who is hurt" {
  // Jun hears the first as being sent away, and Berit hears the second as pity.
  expect ending_of(other_whole_ring.saying(:go_on)) == :apprentice_pays
  expect ending_of(other_whole_ring.saying(:will_write)) == :potter_pays
}

test "neither of them can mend the quarrel alone" {
  first_beat = each(0, 1)
  var scripts: List<Script> = [Script.opening()]
  for beat in first_beat..10 by 2 {
    scripts = scripts.flat_map(script => lines_at(beat).map(line => script.saying(line)))
  }

  expect scripts.size == 243 and scripts.all(script => not ending_of(script).is_livable)
}
