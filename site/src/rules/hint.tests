import ./samples { play_lap }

// These were counted apart from this code, by trying all 59,049 conversations.
test "38 conversations can be lived with, and 13 of those ease every memory" {
  expect gentle_scripts().count(script => ending_of(script).is_livable) == 38
  expect whole_rings.size == 13
}

test "every line is part of some conversation that both can live with" {
  livable = gentle_scripts().filter(script => ending_of(script).is_livable)
  expect Line.all.all(line => livable.any(script => script.lines.has(line)))
}

// Takes her advice at every turn, until the ring closes or `last_lap`, counted from one, is over.
fn follow_until(edit tale: Tale, last_lap: Int) {
  while not tale.is_closed and tale.lap() < last_lap {
    if tale.is_speaking() { tale.say(hint_for(tale)) }
    tale.step_on()
  }
}

fn has_best_ending(tale: Tale) -> Bool { tale.is_closed and ending_of(tale.script) == :whole }

// Gets the script into a muddle, and then takes the cat's advice at every turn.
fn follow_cat(muddle: [Line], laps: Int) -> Tale {
  var tale = Tale()
  for _ in 0..4 {
    play_lap(edit tale, muddle)
    tale.reopen()
  }

  follow_until(edit tale, tale.lap() + laps)
  tale
}

test "from any muddle, following the cat closes a whole ring within six laps" (muddle: List<Line>) {
  expect has_best_ending(follow_cat(muddle, 6))
}

test "the cat can help when only Jun has anything to change" {
  expect has_best_ending(follow_cat([:take_it, :kiln, :nothing_left, :nobody_asked], 6))
}

pub type RingNumber = Int where 0 <= it < 13

// A script that's a whole ring but for some slips, and the lines that are tried on the next lap.
pub data Muddle { near: RingNumber, slips: List<Line>, tries: List<Line> }

// Turns on which she could first be asked: on both sides, after changed and unchanged laps and
// after a reopening, and at each panel, whether the player has come on to it or gone back to it.
pub fn turns_in(muddle: Muddle) -> List<Tale> {
  var script = copy whole_rings[muddle.near]
  for line in muddle.slips { script = script.saying(line) }

  var tale = Tale(), turns = List<Tale>()
  for lap in 0..7 {
    if lap >= 2 {
      turns.extend(turns_of_lap(tale, []) + turns_of_lap(tale, muddle.tries))
    }

    play_lap(edit tale, script.lines)
    tale.reopen()
  }

  turns
}

fn turns_of_lap(start: Tale, tries: [Line]) -> List<Tale> {
  var tale = copy start, turns = List<Tale>()
  for beat in 0..beat_count {
    for line in tries { tale.say(line) }
    turns.push(tale)
    if beat < beat_count - 1 { tale.step_on() }
  }

  while tale.beat > 0 and tale.changes() > 0 {
    tale.step_back()
    turns.push(tale)
  }

  turns.filter(turn => turn.is_speaking())
}

test "from any turn, the first ending that she leads to is the best, within eight laps" (
  muddle: Muddle,
) {
  for turn in turns_in(muddle) {
    var tale = copy turn
    follow_until(edit tale, turn.lap() + 8)
    expect has_best_ending(tale)

    // The player that the proof is about plays the same way.
    expect follow_her_from(turn) == tale
  }
}

// Berit has nothing left to mend, and Jun has just gone round unchanged.
fn stuck_on_lap_three() -> Tale {
  var tale = Tale()
  play_lap(edit tale, [:not_slept, :cold])
  play_lap(edit tale)
  tale
}

test "she keeps the ring open when only the other side has lines to mend" {
  var tale = stuck_on_lap_three()
  follow_until(edit tale, 3)
  expect not tale.is_closed
  follow_until(edit tale, 10)
  expect has_best_ending(tale)
}

test "she keeps the ring open on Jun's lap too" {
  var tale = Tale()
  play_lap(edit tale, [:nobody_asked, :your_age, :not_slept, :cold])
  play_lap(edit tale, [:own_mind, :your_blue, :are_you_sure])
  play_lap(edit tale)
  follow_until(edit tale, 11)
  expect has_best_ending(tale)
}

test "she can first be asked at the last panel, whichever line has been picked there" {
  var tale = stuck_on_lap_three()
  for _ in 0..9 { tale.step_on() }
  tale.say(each(Line.cold, Line.go_on, Line.kiln))
  follow_until(edit tale, 10)
  expect has_best_ending(tale)
}

test "a player who never asks her can still close the ring badly" {
  var tale = stuck_on_lap_three()
  play_lap(edit tale)
  expect tale.is_closed and tale.lap() == 3 and ending_of(tale.script) == :cracked
}
