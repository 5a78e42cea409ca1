// The rule of the half second. Some presses change what's under the pointer, so the second half of
// a double click or tap could make a move. For half a second after one, that click is dropped
// before any button can hear it. This goes by when the presses were made, since a busy page hears
// of them late.
import browser
import ./pointer

const half_second_ms = 500.0

// When the latest press ended, and the latest that started the half second.
var pressed_ms = 0.0
var started_ms: F64? = none

// When the pointer came down for the next click.
var landed_ms: F64? = none

// Starts the half second from the press that's being answered. That's a press on a line of the
// conversation, on a way back to the tale, or on anything that closes a dialog.
pub fn start() { @started_ms = @pressed_ms }

// Whether this event's press began in the half second.
pub fn covers(event: PointerEvent) -> Bool { covers_press_at(event.time_stamp) }

fn covers_press_at(time: F64) -> Bool {
  @started_ms is some(first) and (@landed_ms else time) - first < half_second_ms
}

// A tap's mousedown and mouseup come with its click, after it lifts.
pub fn land(event: PointerEvent) { @landed_ms = event.time_stamp }

pub fn press(event: PointerEvent) {
  // On a busy page, a later tap may have landed already.
  @landed_ms = min(@landed_ms else event.time_stamp, event.time_stamp)

  // It would otherwise select a word, or take the focus.
  if is_second_half(event.click_count) { event.prevent_default() }
}

pub fn release(event: PointerEvent) { @pressed_ms = event.time_stamp }

// No view hears a key in a dialog, or a press on the notice that saving has failed, so those
// count from when the page hears them.
task listen {
  window.on_keydown(_ => @pressed_ms = window.performance.now(), capture: true)
  window.on_pointerdown(_ => @landed_ms = none, capture: true)
  window.on_click(event => {
    if is_second_half(event.detail) {
      event.prevent_default()
      event.stop_immediate_propagation()
    }

    @landed_ms = none
  }, capture: true)
}

// Not every browser counts a finger's taps in a row, so any tap may be one.
pub fn is_second_half(click_count: Int) -> Bool {
  (click_count > 1 or pointer.is_tap(click_count)) and covers_press_at(window.performance.now())
}
