import ../story/lines { Line }
import ../story/readings { reading }

test "every line fits in two rows of a balloon" {
  expect rows_of(each(Line.all).words, speech_width).size <= 2
}

test "every thought fits in three rows of a caption" {
  found = reading(each(Line.all), each(Line.all)) else return
  expect rows_of(found.thought, thought_width).size <= 3
}
