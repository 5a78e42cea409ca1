// Some presses change what's under the pointer, so the second half of a double click or tap could
// make a move. For half a second after one, that click is dropped before any button can hear it.
// This goes by when the presses were made, since a busy page hears of them late.
import browser

const double_press_ms = 500.0

// When the latest press ended, and the latest that was watched.
var pressed_ms = 0.0
var watched_ms: F64? = none

// When the pointer came down for the next click, and whether it's a finger or a pen.
var landed_ms: F64? = none
var is_tap = false

// Starts the half second from the press that's being answered.
pub fn watch() { @watched_ms = @pressed_ms }

// Whether the press that's under way at this time began in the half second.
pub fn is_too_soon(time: F64) -> Bool {
  @watched_ms is some(first) and (@landed_ms else time) - first < double_press_ms
}

// The room sends these three. A tap's mousedown and mouseup come with its click, after it lifts.
pub fn land(event: PointerEvent) { @landed_ms = event.time_stamp }

pub fn press(event: PointerEvent) {
  // On a busy page, a later tap may have landed already.
  @landed_ms = min(@landed_ms else event.time_stamp, event.time_stamp)

  // It would otherwise select a word, or take the focus.
  if is_second_half(event.click_count) { event.prevent_default() }
}

pub fn release(event: PointerEvent) { @pressed_ms = event.time_stamp }

// The room doesn't hear a key in a dialog, or a press on the notice that saving has failed, so
// those count from when the page hears them.
task listen {
  window.on_keydown(_ => @pressed_ms = window.performance.now(), capture: true)
  window.on_pointerdown(
    event => (@landed_ms, @is_tap) = (none, event.pointer_type != "mouse"),
    capture: true,
  )

  window.on_click(event => {
    if is_second_half(event.detail) {
      event.prevent_default()
      event.stop_immediate_propagation()
    }

    @landed_ms = none
  }, capture: true)
}

// A click that comes from a key has no count, and not every browser counts a finger's taps in a
// row.
pub fn is_second_half(click_count: Int) -> Bool {
  (click_count > 1 or (click_count == 1 and @is_tap)) and is_too_soon(window.performance.now())
}
