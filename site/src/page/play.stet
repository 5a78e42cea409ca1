// The tale that's being played, which the browser keeps between visits.
import storage
import ../rules/tale { Tale }
import ../story/lines { Beat, Line, beat_count }
import ./shelving
import ./travel { Travel, closed_ring }

live saved = storage.slot("tale", Tale(), on.outside_change: @closed.reset())
pub live tale = @saved.value

// A new tale stands in for one that can't be read as the page loads. A tab that's open already
// carries on with the tale that it has.
pub var has_begun_anew = @saved.is_unreadable

// The new tale takes the old one's place at the first step, even if the step can't be saved.
task take_its_place {
  run while not @saved.is_unreadable or @saved.has_failed

  @has_begun_anew = false
}

live closed = closed_ring(@tale.lap() * beat_count)

pub live position = if @tale.is_closed {
  @closed.position
} else {
  @tale.lap() * beat_count + @tale.beat
}

pub fn travel(way: Travel) {
  if @tale.is_closed { return @closed.turn(way) }
  match way {
    // There's no way back over the seam, so a repeat stops there.
    :onward(is_repeat) => if not (is_repeat and @tale.is_at_seam()) { step_on() }
    :back => step_back()
    :to_line(beat) => go_to(beat)
  }
}

fn step_on() {
  @saved.change(it => it.step_on())
  shelving.keep(@tale)
}

fn step_back() { @saved.change(it => it.step_back()) }

fn go_to(beat: Beat) { @saved.change(it => it.go_to(beat)) }

pub fn say(line: Line) { @saved.change(it => it.say(line)) }

// A tab that has been asleep may not have heard of another's moves.
pub fn newest_tale() -> Tale {
  @saved.read_again()
  @tale
}

pub fn reopen() {
  @closed.reset()
  shelving.keep(newest_tale())
  @saved.change(it => it.reopen())
}

pub fn start_over() {
  @closed.reset()
  last = newest_tale()

  // The slot only saves a tale that has changed, so it takes a step to set the old text aside.
  if @saved.is_unreadable and last == Tale() { @saved.change(it => it.step_on()) }
  @saved.set(Tale())

  // If there was no room to save its ring, there may be now.
  shelving.keep(last)
}
