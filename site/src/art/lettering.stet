// SVG doesn't wrap text, so the comic's words are broken into rows here.

// Breaks text into as few rows as will fit the width, and makes them about equally long.
pub fn rows_of(text: Str, width: Int) -> List<Text> {
  var rows = filled_rows(text, width)
  for narrower in reverse 1..width {
    tighter = filled_rows(text, narrower)
    if tighter.size > rows.size { break }
    rows = tighter
  }

  rows
}

fn filled_rows(text: Str, width: Int) -> List<Text> {
  var rows = List<Text>(), row = ""
  for word in text.words() {
    if row.is_empty() {
      row = word
    } else if row.char_count() + 1 + word.char_count() <= width {
      row.add(" {word}")
    } else {
      rows.push(row)
      row = word
    }
  }

  rows + [row]
}

expect rows_of("It’ll do.", 9) == ["It’ll do."]
expect rows_of("I managed before you came.", 22) == ["I managed before", "you came."]

test "breaking text into rows loses no word" (words: List<u16>, width: u8) {
  text = words.map(word => "{word}").join(" ")
  expect rows_of(text, width).join(" ") == text
}
