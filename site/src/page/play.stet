// The tale that's being played, which the browser keeps between visits.
import storage
import ../rules/tale { Tale, role_on }
import ../story/lines { Line, beat_count }

live saved = storage.slot("tale", Tale(), on.outside_change: @browsed = 0)
pub live tale = @saved.value

// A closed ring can be turned freely, which is no part of the tale.
var browsed = 0

// How many panels have gone by.
pub live position = @tale.lap() * beat_count + (if @tale.is_closed { @browsed } else { @tale.beat })

// The side of the paper that's in front.
pub live side = role_on(@position.floor_div(beat_count))

pub live can_step_back = @tale.is_closed or @tale.beat > 0

// There's no way back over the seam, so a held key or the second half of a double click stops
// there.
pub fn step_on(is_repeat: Bool = false) {
  if is_repeat and @tale.is_at_seam() { return }
  if @tale.is_closed { @browsed += 1 } else { @saved.change(it => it.step_on()) }
}

pub fn step_back() {
  if @tale.is_closed { @browsed -= 1 } else { @saved.change(it => it.step_back()) }
}

pub fn say(line: Line) { @saved.change(it => it.say(line)) }

pub fn reopen() {
  @browsed = 0
  @saved.change(it => it.reopen())
}

pub fn start_over() {
  @browsed = 0
  @saved.set(Tale())
}
