// The ring on its stand. It turns to keep up with the tale, and can be pulled round by hand.
import extra/gestures
import ../ring/ring { Ring }
import ../story/lines { beat_count }
import ./play

// After two laps the ring looks just as it did.
const full_turn = F64(2 * beat_count)
const turn_ms = 520.0

// The stand is this many panels high, as it is in stage.css.
const stand_height = 1.62

// A pull that's shorter than this part of a panel springs back.
const least_pull = 0.2

// The position that's drawn, which trails the tale's.
var shown = F64(play.position)
var is_dragging = false
var pointers = gestures.Pointers.new()
var taps = gestures.Taps.new()

task follow_tale {
  run while not @is_dragging
  restart on play.position

  target = F64(play.position)
  gap = (target - @shown + full_turn / 2.0).floor_mod(full_turn) - full_turn / 2.0
  @shown = target - gap
  if gap != 0.0 and not Window.matches_media("(prefers-reduced-motion: reduce)") {
    start = await Window.next_frame()
    loop {
      remaining = 1.0 - (await Window.next_frame() - start) / turn_ms
      if remaining <= 0.0 { break }
      @shown = target - gap * remaining.powi(3)
    }
  }

  @shown = target
}

// The mouse's other buttons are the browser's. A finger or a pen counts as the main one.
fn grab(event: PointerEvent) {
  if event.button == 0 { @pointers.press(event) }
}

// Until the ring is closed, a pull goes one panel at most, so that no line is skipped.
fn drag(event: PointerEvent) {
  motion = @pointers.move(event) else return
  @is_dragging = true
  reach = if play.tale.is_closed { full_turn } else { 1.0 }
  reach_back = if play.can_step_back { reach } else { least_pull / 2.0 }
  pulled = @shown - motion.dx * stand_height / event.height
  @shown = pulled.clamp(F64(play.position) - reach_back, F64(play.position) + reach)
}

fn let_go(event: PointerEvent) {
  if @pointers.lift(event) { return tap(event) }
  if not @is_dragging or @pointers.count() > 0 { return }
  pull = @shown - F64(play.position)
  for _ in 0..(pull.abs() - least_pull).ceil().to_int_clamped() {
    if pull > 0.0 { play.step_on() } else { play.step_back() }
  }

  @is_dragging = false
}

fn tap(event: PointerEvent) {
  panels_across = (event.x - event.width / 2.0) * stand_height / event.height
  is_repeat = @taps.is_double(event)
  if panels_across > 0.5 { play.step_on(is_repeat: is_repeat) }
  if panels_across < -0.5 { play.step_back() }
}

fn cancel(event: PointerEvent) {
  @pointers.cancel(event)
  @is_dragging = false
}

pub view Stage() {
  <div class="stage">
    <div
      class="stand"
      class.dragging={@is_dragging}
      on.pointerdown={grab(event)}
      on.pointermove={drag(event)}
      on.pointerup={let_go(event)}
      on.pointercancel={cancel(event)}
    >
      <Ring script={play.tale.script} heard={play.tale.heard} position={@shown}/>
    </div>
  </div>
}
