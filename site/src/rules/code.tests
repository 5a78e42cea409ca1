import ../story/lines { lines_at }

// These have all thirty lines between them. They're written out, since links are out of our hands.
test "links that have been given away keep their lines" {
  (code, names) = each(
    (
      "1111111111",
      "later_boat nobody_asked owe your_age your_blue give_it are_you_sure not_worry will_write go_on",
    ),
    (
      "2222222222",
      "packed managed own_mind nothing_left made_this it_will_do only_clay know_by_now ask_me cold",
    ),
    ("3333333333", "wood like_you thanks cheap nobody_makes take_it shaking not_slept ferry kiln"),
    ("2213213231", "packed managed owe cheap made_this give_it shaking know_by_now ferry go_on"),
  )

  script = try script_in(code)
  expect script.lines.map(line => line.name).join(" ") == names and code_of(script) == code
}

test "every ring reads back from its code, which is the keys that pick its lines" {
  set_time_limit(120s)
  for number in 0..3.pow(beat_count) {
    choices = List.filled_by(beat_count, beat => number / 3.pow(beat) % 3)
    code = choices.map(choice => "{choice + 1}").join("")
    script = try script_in(code)
    expect script.lines == List.filled_by(beat_count, beat => lines_at(beat)[choices[beat]])
    expect code_of(script) == code
  }
}

test "anything but one digit from 1 to 3 for each panel holds no ring" {
  expect script_in(
    each(
      "",
      "221321323",
      "22132132311",
      "nonsense",
      "0213213231",
      "2213213234",
      " 213213231",
      "+213213231",
      "2213213231 ",
      "22132132é",
      "２213213231",
    )
  ) is none
}
