// The ring on its stand. It turns to keep up with the tale, and can be pulled round by hand.
import extra/gestures
import ../ring/ring { Ring }
import ../story/lines { beat_count }
import ./play

// After two laps the ring looks just as it did.
const full_turn = F64(2 * beat_count)
const turn_ms = 520.0

// The stand is this many panels high, as it is in stage.css.
const stand_height = 1.62

// A pull that's shorter than this part of a panel springs back.
const least_pull = 0.2

// Where the ring would be if nobody held it, which trails the tale's position.
var shown = F64(play.position)

// How many panels the hand has moved, while it's dragging.
var dragged: F64? = none
var pointers = gestures.Pointers.new()

// Until the ring is closed, a pull goes one panel at most, so that no line is skipped.
live reach = if play.tale.is_closed { full_turn } else { 1.0 }
live reach_back = if play.can_step_back { @reach } else { least_pull / 2.0 }
live pull = (@dragged else 0.0).clamp(-@reach_back, @reach)

task follow_tale {
  restart on play.position

  swing_to_tale()
}

action swing_to_tale() {
  restart if running

  target = F64(play.position)
  gap = (target - @shown + full_turn / 2.0).floor_mod(full_turn) - full_turn / 2.0
  @shown = target - gap
  if gap != 0.0 and not Window.matches_media("(prefers-reduced-motion: reduce)") {
    start = await Window.next_frame()
    loop {
      remaining = 1.0 - (await Window.next_frame() - start) / turn_ms
      if remaining <= 0.0 { break }
      @shown = target - gap * remaining.powi(3)
    }
  }

  @shown = target
}

// The mouse's other buttons are the browser's. A finger or a pen counts as the main one.
fn grab(event: PointerEvent) {
  if event.button == 0 { @pointers.press(event) }
}

fn drag(event: PointerEvent) {
  motion = @pointers.move(event) else return
  @dragged = (@dragged else 0.0) - motion.dx * stand_height / event.height
}

fn let_go(event: PointerEvent) {
  if @pointers.lift(event) { return tap(event) }
  if @pointers.count() > 0 { return }
  panels = @pull
  end_drag()
  for _ in 0..(panels.abs() - least_pull).ceil().to_int_clamped() {
    if panels > 0.0 { play.step_on() } else { play.step_back() }
  }
}

// The ring swings on from wherever the hand left it.
fn end_drag() {
  @shown += @pull
  @dragged = none
  swing_to_tale()
}

fn tap(event: PointerEvent) {
  panels_across = (event.x - event.width / 2.0) * stand_height / event.height
  if panels_across > 0.5 { play.tap_on(event) }
  if panels_across < -0.5 { play.step_back() }
}

fn cancel(event: PointerEvent) {
  @pointers.cancel(event)
  end_drag()
}

pub view Stage() {
  <div class="stage">
    <div
      class="stand"
      class.dragging={@dragged is not none}
      on.pointerdown={grab(event)}
      on.pointermove={drag(event)}
      on.pointerup={let_go(event)}
      on.pointercancel={cancel(event)}
    >
      <Ring script={play.tale.script} heard={play.tale.heard} position={@shown + @pull}/>
    </div>
  </div>
}
