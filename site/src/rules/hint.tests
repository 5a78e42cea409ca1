import ./tale { Tale, play_lap }

// These were counted apart from this code, by trying all 59,049 conversations.
test "38 conversations can be lived with, and 13 of those ease every memory" {
  expect gentle_scripts().count(script => ending_of(script).is_livable) == 38
  expect whole_rings.size == 13
}

test "every line is part of some conversation that both can live with" {
  livable = gentle_scripts().filter(script => ending_of(script).is_livable)
  expect Line.all.all(line => livable.any(script => script.lines.has(line)))
}

// Gets the script into a muddle, and then takes the cat's advice at every turn.
fn follow_cat(muddle: [Line], laps: Int) -> Tale {
  var tale = Tale()
  for _ in 0..4 {
    play_lap(edit tale, muddle)
    tale.reopen()
  }

  for _ in 0..laps * beat_count {
    tale.say(hint_at(tale.beat, tale.script))
    tale.step_on()

    // The muddle's last lap may have been unchanged, and then one more closes the tale early.
    if ending_of(tale.script) != :whole { tale.reopen() }
  }

  tale
}

test "from any muddle, following the cat closes a whole ring within six laps" (muddle: List<Line>) {
  tale = follow_cat(muddle, 6)
  expect tale.is_closed and ending_of(tale.script) == :whole
}

test "the cat can help when only Jun has anything to change" {
  expect ending_of(follow_cat([:take_it, :kiln, :nothing_left, :nobody_asked], 6).script) == :whole
}
