import ../story/lines { beat_before, lines_at }

fn ways_to_hear(line: Line) -> List<Exchange> {
  lines_at(beat_before(line.beat)).map(before => Exchange { before, line })
}

test "the same words land three ways after three different lines" {
  expect Exchange { before: :later_boat, line: :nobody_asked }.effect() == :hurts(:quay)
  expect Exchange { before: :packed, line: :nobody_asked }.effect() == :eases(:quay)
  expect Exchange { before: :wood, line: :nobody_asked }.effect() == :eases(:letter)
}

test "the same meaning lands differently on the two histories" {
  to_berit = Exchange { before: :not_slept, line: :will_write }
  to_jun = Exchange { before: :ferry, line: :cold }
  expect to_berit.reading().meaning == :care and to_jun.reading().meaning == :care
  expect to_berit.effect() == :hurts(:hand) and to_jun.effect() == :eases(:quay)
}

test "no line is always safe, and none always hurts" {
  ways = ways_to_hear(each(Line.all))
  expect ways.any(way => way.hurts()) and ways.any(way => not way.hurts())
}

test "each of the ninety exchanges has a thought of its own" {
  thoughts = Line.all.flat_map(ways_to_hear).map(way => way.reading().thought)
  expect Set.of(thoughts).size == 90
}
