import browser

// Whether the pointer that last came down or lifted is a finger, and a pen counts as one. Not every
// browser says what made a click, so a click goes by this too.
pub var is_finger = false

// The window hears a press before any view does, wherever it is.
task listen {
  window.on_pointerdown(event => note(event), capture: true)
  window.on_pointerup(event => note(event), capture: true)
}

fn note(event: browser.PointerEvent) { @is_finger = event.pointer_type != "mouse" }

// A click that comes from a key has no count.
pub fn is_tap(click_count: Int) -> Bool { @is_finger and click_count > 0 }
