// The rule of a touch that stops a scroll, which mustn't turn the ring. Nothing marks that touch,
// so this goes by how lately a finger has moved the page. The ring can't wait for a click as a
// button does, since Chromium makes none after a pull.
import browser
import ./pointer

const rest_ms = 500.0

// A tap may stray by this many pixels.
const slack = 15.0

var landed = (0.0, 0.0)

// Whether the last touch was a scroll. The page's own scrolls don't glide, so they don't count.
var is_by_finger = false
var moved_ms: F64? = none

task listen {
  window.on_scroll(_ => if @is_by_finger { note_move() }, capture: true)
}

pub fn land(event: PointerEvent) { @landed = (event.client_x, event.client_y) }

// The browser cancels a touch that it takes for a scroll.
pub fn cancel() {
  @is_by_finger = true
  note_move()
}

// A busy page isn't told that, and only hears that the finger lifted higher or lower.
pub fn lift(event: PointerEvent) {
  (across, down) = (event.client_x - @landed.0, event.client_y - @landed.1)
  @is_by_finger = pointer.is_finger and down.abs() > max(across.abs(), slack)
  if @is_by_finger { note_move() }
}

// Scrolls are heard once a frame, so this runs until a whole frame has gone by without one. On a
// busy page that can outlast `rest_ms`.
action note_move() {
  restart if running

  @moved_ms = window.performance.now()
  for _ in 0..2 { _ = await Window.next_frame() }
}

// Whether this press, which has just landed, may be stopping a scroll.
pub fn covers(event: PointerEvent) -> Bool {
  is_soon = @moved_ms is some(moved) and event.time_stamp - moved < rest_ms
  pointer.is_finger and (is_soon or note_move.running)
}
