// The rings and tales that the tests share. Each ring is named for its ending.
// One more, with_all_heard, has to be in tale.tests, since no other file can put a Tale together.
import ../story/lines { Line, beat_count }
import ./ending { Ending }
import ./script { Script }
import ./tale { Tale }

// The opening quarrel, with these lines in their places.
pub fn script_of(lines: [Line]) -> Script {
  var script = Script.opening()
  for line in lines { script = script.saying(line) }
  script
}

// "Cracked through"
pub const cracked_ring = Script.opening()

// "It holds water"
pub const truce_ring = script_of([
  :packed, :nobody_asked, :own_mind, :nothing_left, :made_this, :it_will_do, :shaking, :not_worry,
  :ferry, :cold,
])

// Two ways to "One side, after all"
pub const whole_ring = script_of([
  :nobody_asked, :own_mind, :nothing_left, :your_blue, :take_it, :are_you_sure, :not_slept, :cold,
])

pub const other_whole_ring = script_of([
  :later_boat, :managed, :thanks, :cheap, :nobody_makes, :give_it, :only_clay, :not_slept, :ferry,
  :cold,
])

pub fn ring_for(ending: Ending) -> Script {
  match ending {
    :cracked => cracked_ring
    :potter_pays => other_whole_ring.saying(:will_write)
    :apprentice_pays => other_whole_ring.saying(:go_on)
    :truce => truce_ring
    :whole => other_whole_ring
  }
}

// Plays one lap from its start, and tries to say each of these lines as its beat comes up.
pub fn play_lap(edit tale: Tale, lines: [Line] = []) {
  for beat in 0..beat_count {
    for line in lines {
      if line.beat == beat { tale.say(line) }
    }

    tale.step_on()
  }
}

pub fn after_panels(count: Int) -> Tale {
  var tale = Tale()
  for _ in 0..count { tale.step_on() }
  tale
}

pub fn about_to_close(script: Script) -> Tale {
  var tale = Tale()
  while not (tale.is_at_seam() and tale.is_closing()) {
    tale.step_on()
    for line in script.lines { tale.say(line) }
  }

  tale
}

pub fn closed_on(script: Script) -> Tale {
  var tale = about_to_close(script)
  tale.step_on()
  tale
}
