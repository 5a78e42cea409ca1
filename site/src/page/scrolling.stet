// Nothing marks the touch that stops a scroll, so the ring goes by how lately a finger has moved
// the page. It can't wait for a click as a button does, since Chromium makes none after a pull.
import browser

const rest_ms = 500.0

// A tap may stray by this many pixels.
const slack = 15.0

var landed = (0.0, 0.0)

// Whether the last touch was a scroll. The page's own scrolls don't glide, so they don't count.
var is_by_finger = false
var moved_ms: F64? = none

task listen {
  window.on_pointerdown(event => @landed = (event.client_x, event.client_y), capture: true)
  window.on_pointerup(event => end_touch(is_scroll: is_flick(event)), capture: true)
  window.on_pointercancel(_ => end_touch(is_scroll: true), capture: true)
  window.on_scroll(_ => if @is_by_finger { note_move() }, capture: true)
}

// A busy page gets no pointercancel for a flick, and only hears that it lifted higher or lower.
fn is_flick(lift: browser.PointerEvent) -> Bool {
  (across, down) = (lift.client_x - @landed.0, lift.client_y - @landed.1)
  lift.pointer_type != "mouse" and down.abs() > max(across.abs(), slack)
}

fn end_touch(is_scroll: Bool = false) {
  @is_by_finger = is_scroll
  if is_scroll { note_move() }
}

// Scrolls are heard once a frame, so this runs until a whole frame has gone by without one. On a
// busy page that can outlast `rest_ms`.
action note_move() {
  restart if running

  @moved_ms = window.performance.now()
  for _ in 0..2 { _ = await Window.next_frame() }
}

pub fn may_be_stopped_by(event: PointerEvent) -> Bool {
  is_soon = @moved_ms is some(moved) and event.time_stamp - moved < rest_ms
  (event.touch or event.pen) and (is_soon or note_move.running)
}
