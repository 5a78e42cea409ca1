// The tale that's being played, which the browser keeps between visits.
import storage
import ../rules/tale { Tale, position_of_thought, role_on }
import ../story/lines { Beat, Line, beat_count }
import ./shelving

// A forward tap that comes sooner than this after the one before is part of a run.
const pause_ms = 400.0

live saved = storage.slot("tale", Tale(), on.outside_change: @browsed = 0)
pub live tale = @saved.value

// A new tale stands in for one that can't be read as the page loads. A tab that's open already
// carries on with the tale that it has.
pub var has_begun_anew = @saved.is_unreadable

// The new tale takes the old one's place at the first step, even if the step can't be saved.
task take_its_place {
  run while not @saved.is_unreadable or @saved.has_failed

  @has_begun_anew = false
}

// A closed ring can be turned freely, which is no part of the tale.
var browsed = 0

// How many panels have gone by.
pub live position = @tale.lap() * beat_count + (if @tale.is_closed { @browsed } else { @tale.beat })

// The side of the paper that's in front.
pub live side = role_on(@position.floor_div(beat_count))

pub live can_step_back = @tale.is_closed or @tale.beat > 0

var last_tap_ms: F64? = none

// There's no way back over the seam, so a held key, a run of taps or the second half of a double
// click stops there.
pub fn step_on(is_repeat: Bool = false) {
  if is_repeat and @tale.is_at_seam() { return }
  if @tale.is_closed {
    @browsed += 1
  } else {
    @saved.change(it => it.step_on())
    shelving.keep(@tale)
  }
}

// A tap that's stopped still counts, so a run waits at the seam until the player pauses. It goes by
// when the tap was made, since a busy page may hear of it late.
pub fn tap_on(event: PointerEvent) {
  is_in_run = @last_tap_ms is some(last) and event.time_stamp - last < pause_ms
  count_tap(event)
  step_on(is_repeat: is_in_run)
}

// So does one that's ignored for coming too soon after another press or a scroll.
pub fn count_tap(event: PointerEvent) { @last_tap_ms = event.time_stamp }

pub fn step_back() {
  if @tale.is_closed { @browsed -= 1 } else { @saved.change(it => it.step_back()) }
}

pub fn go_to(beat: Beat) {
  if @tale.is_closed {
    @browsed = position_of_thought(beat) - @tale.lap() * beat_count
  } else {
    @saved.change(it => it.go_to(beat))
  }
}

pub fn say(line: Line) { @saved.change(it => it.say(line)) }

// A tab that has been asleep may not have heard of another's moves.
pub fn newest_tale() -> Tale {
  @saved.read_again()
  @tale
}

pub fn reopen() {
  @browsed = 0
  shelving.keep(newest_tale())
  @saved.change(it => it.reopen())
}

pub fn start_over() {
  @browsed = 0
  last = newest_tale()

  // The slot only saves a tale that has changed, so it takes a step to set the old text aside.
  if @saved.is_unreadable and last == Tale() { @saved.change(it => it.step_on()) }
  @saved.set(Tale())

  // If there was no room to save its ring, there may be now.
  shelving.keep(last)
}
