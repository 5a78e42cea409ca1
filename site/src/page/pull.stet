// Follows a hand that pulls the ring round.
import extra/gestures
import ../ring/swing { full_turn }
import ./travel { Travel }

// The stand is this many panels high, as it is in stage.css.
const stand_height = 1.62

// A pull that's shorter than this part of a panel springs back.
const least_pull = 0.2

// Turns a distance in pixels into panels, for an event on the stand.
pub fn in_panels(pixels: F64, event: PointerEvent) -> F64 { pixels * stand_height / event.height }

// As a pull ends, it sends `release` with how far it went, and then `travel` for each panel.
pub helper pulling(is_closed: Bool, can_go_back: Bool, on.release: F64, on.travel: Travel) {
  var pointers = gestures.Pointers.new()

  // How many panels the hand has moved, while it's dragging.
  var dragged: F64? = none
  pub live is_dragging = @dragged is not none

  // Until the ring is closed, a pull goes one panel at most, so that no line is skipped.
  live reach = if is_closed { full_turn } else { 1.0 }
  live reach_back = if can_go_back { @reach } else { least_pull / 2.0 }
  pub live panels = (@dragged else 0.0).clamp(-@reach_back, @reach)

  pub fn take_hold(event: PointerEvent) { @pointers.press(event) }

  pub fn lose_hold() { @pointers = gestures.Pointers.new() }

  pub fn drag(event: PointerEvent) {
    motion = @pointers.move(event) else return
    @dragged = (@dragged else 0.0) - in_panels(motion.dx, event)
  }

  // Returns whether the pointer had hold of the ring, and stayed still.
  pub fn lift(event: PointerEvent) -> Bool { @pointers.lift(event) }

  // Carries out the pull, once no pointer has hold.
  pub fn finish() {
    if @pointers.count() > 0 { return }
    pulled = @panels
    end_drag()
    for _ in 0..(pulled.abs() - least_pull).ceil().to_int_clamped() {
      on.travel(if pulled > 0.0 { :onward(is_repeat: false) } else { :back })
    }
  }

  pub fn cancel(event: PointerEvent) {
    @pointers.cancel(event)
    end_drag()
  }

  fn end_drag() {
    on.release(@panels)
    @dragged = none
  }
}
