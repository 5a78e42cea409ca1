import ./tale { Tale, play_lap }

// These were counted apart from this code, by trying all 59,049 conversations.
test "38 conversations can be lived with, and 13 of those ease every memory" {
  expect gentle_scripts().count(script => ending_of(script).is_livable) == 38
  expect whole_rings.size == 13
}

test "every line is part of some conversation that both can live with" {
  livable = gentle_scripts().filter(script => ending_of(script).is_livable)
  expect Line.all.all(line => livable.any(script => script.lines.has(line)))
}

// Gets the script into a muddle, and then takes the cat's advice at every turn.
fn follow_cat(muddle: [Line], laps: Int) -> Tale {
  var tale = Tale()
  for _ in 0..4 {
    play_lap(edit tale, muddle)
    tale.reopen()
  }

  for _ in 0..laps * beat_count {
    tale.say(hint_at(tale.beat, tale.script))
    tale.step_on()

    // The muddle's last lap may have been unchanged, and then one more closes the tale early.
    if ending_of(tale.script) != :whole { tale.reopen() }
  }

  tale
}

test "from any muddle, following the cat closes a whole ring within six laps" (muddle: List<Line>) {
  tale = follow_cat(muddle, 6)
  expect tale.is_closed and ending_of(tale.script) == :whole
}

test "the cat can help when only Jun has anything to change" {
  expect ending_of(follow_cat([:take_it, :kiln, :nothing_left, :nobody_asked], 6).script) == :whole
}

// Takes her advice at every turn, until the ring closes or `last_lap`, counted from one, is over.
fn follow_until(edit tale: Tale, last_lap: Int) {
  while not tale.is_closed and tale.lap() < last_lap {
    if tale.is_speaking() { tale.say(hint_at(tale.beat, tale.script)) }
    tale.step_on()
  }
}

fn has_best_ending(tale: Tale) -> Bool { tale.is_closed and ending_of(tale.script) == :whole }

// Berit has nothing left to mend, and Jun has just gone round unchanged.
fn stuck_on_lap_three() -> Tale {
  var tale = Tale()
  play_lap(edit tale, [:not_slept, :cold])
  play_lap(edit tale)
  tale
}

test "she keeps the ring open when only the other side has lines to mend" {
  var tale = stuck_on_lap_three()
  follow_until(edit tale, 3)
  expect not tale.is_closed
  follow_until(edit tale, 10)
  expect has_best_ending(tale)
}

test "she keeps the ring open on Jun's lap too" {
  var tale = Tale()
  play_lap(edit tale, [:nobody_asked, :your_age, :not_slept, :cold])
  play_lap(edit tale, [:own_mind, :your_blue, :are_you_sure])
  play_lap(edit tale)
  follow_until(edit tale, 11)
  expect has_best_ending(tale)
}

test "she can first be asked at the last panel, whichever line has been picked there" {
  var tale = stuck_on_lap_three()
  for _ in 0..9 { tale.step_on() }
  tale.say(each(Line.cold, Line.go_on, Line.kiln))
  follow_until(edit tale, 10)
  expect has_best_ending(tale)
}

test "a player who never asks her can still close the ring badly" {
  var tale = stuck_on_lap_three()
  play_lap(edit tale)
  expect tale.is_closed and tale.lap() == 3 and ending_of(tale.script) == :cracked
}
