// Whether a press counts. The views report their presses here, and each rule has a file beside
// this one: tap_run.stet, half_second.stet and scroll_stop.stet.
import ../travel { Travel }
import ./half_second
import ./pointer
import ./scroll_stop
import ./tap_run

// Goes round all that's on the page, so that the rules hear every press.
pub view HearsPresses(children: view(), ...div) {
  <div
    on.pointerdown={
      scroll_stop.land(event)
      half_second.land(event)
    }
    on.pointerup={scroll_stop.lift(event)}
    on.pointercancel={scroll_stop.cancel()}
    on.mousedown={half_second.press(event)}
    on.mouseup={half_second.release(event)}
    ...
  >
    children()
  </div>
}

pub type RingPart = left | front | right

// Judges the presses on one screen's ring and Next, and sends `travel` for each that counts.
pub helper judge(is_read: Bool, on.travel: Travel) {
  // Whether the latest press on the ring can't be a tap.
  var is_barred = false

  // Returns whether this press may take hold of the ring.
  pub fn land_on_ring(event: PointerEvent) -> Bool {
    // The mouse's other buttons are the browser's. A finger or a pen counts as the main one.
    if event.button != 0 { return false }
    @is_barred = half_second.covers(event) or scroll_stop.covers(event)

    // A finger can slide without meaning to, so then only a mouse may pull.
    not (@is_barred and pointer.is_finger)
  }

  // A mouse's clicks in a row are only counted at its mousedown, when it has already taken hold.
  pub fn must_let_go(mousedown: PointerEvent) -> Bool {
    half_second.is_second_half(mousedown.click_count)
  }

  // `is_still` says that the press had hold and didn't pull. Returns whether it counts as a tap.
  pub fn lift_from_ring(event: PointerEvent, part: RingPart, is_still: Bool) -> Bool {
    is_tap = is_still and not @is_barred
    if part == :right and (is_tap or @is_barred) { tap_forward(event, counts: is_tap) }
    if part == :left and is_tap { on.travel(:back) }
    is_tap
  }

  // A tap in the half second never comes as a click.
  pub fn lift_from_next(event: PointerEvent) {
    if pointer.is_finger and half_second.covers(event) { tap_forward(event, counts: false) }
  }

  pub fn click_next(event: PointerEvent) {
    if pointer.is_tap(event.click_count) { return tap_forward(event, counts: true) }
    on.travel(:onward(is_repeat: event.click_count > 1))
  }

  // Every forward tap joins the run here, whether or not it counts. A ring that's read has no lap
  // to end, so its taps stay out.
  fn tap_forward(event: PointerEvent, counts: Bool) {
    is_repeat = not is_read and tap_run.add(event)
    if counts { on.travel(:onward(is_repeat: is_repeat)) }
  }
}
