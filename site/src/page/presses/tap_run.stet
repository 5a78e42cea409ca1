// The rule of a run of taps. A forward tap that comes soon after the one before is a repeat, like a
// held key, and play.travel never lets a repeat end a lap.

const pause_ms = 400.0

var last_ms: F64? = none

// Adds a forward tap to the run, and says whether it's a repeat. A tap that does nothing is added
// too, so a run waits at the end of the lap until the player pauses. This goes by when the tap was
// made, since a busy page may hear of it late.
pub fn add(event: PointerEvent) -> Bool {
  is_repeat = @last_ms is some(last) and event.time_stamp - last < pause_ms
  @last_ms = event.time_stamp
  is_repeat
}
