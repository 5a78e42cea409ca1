// The tale that's being played.
import ../rules/tale { Tale, role_on }
import ../story/lines { Line, beat_count }

pub var tale = Tale()

// A closed ring can be turned freely, which is no part of the tale.
var browsed = 0

// How many panels have gone by.
pub live position = @tale.lap() * beat_count + (if @tale.is_closed { @browsed } else { @tale.beat })

// The side of the paper that's in front.
pub live side = role_on(@position.floor_div(beat_count))

pub live can_step_back = @tale.is_closed or @tale.beat > 0

pub fn step_on() {
  if @tale.is_closed { @browsed += 1 } else { @tale.step_on() }
}

pub fn step_back() {
  if @tale.is_closed { @browsed -= 1 } else { @tale.step_back() }
}

pub fn say(line: Line) { @tale.say(line) }

pub fn reopen() {
  @browsed = 0
  @tale.reopen()
}
