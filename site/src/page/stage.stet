// The ring on its stand. It turns to keep up with its reader, and can be pulled round by hand.
import extra/gestures
import ../ring/ring { Ring }
import ../rules/hearing { Exchange }
import ../rules/position { beat_at, side_at }
import ../rules/script { Script }
import ../story/lines { beat_count, speaker_at }
import ./presses/presses { RingPart, judge }
import ./travel { Travel }

// After two laps the ring looks just as it did.
const full_turn = F64(2 * beat_count)
const turn_ms = 520.0

// The stand is this many panels high, as it is in stage.css.
const stand_height = 1.62

// A pull that's shorter than this part of a panel springs back.
const least_pull = 0.2

// The front panel is in the middle of the stand.
fn part_under(event: PointerEvent) -> RingPart {
  panels_across = (event.x - event.width / 2.0) * stand_height / event.height
  if panels_across > 0.5 { :right } else if panels_across < -0.5 { :left } else { :front }
}

// A pull sends `travel` for each panel.
pub view Stage(
  script: Script,
  heard: [Exchange],
  position: Int,
  is_closed: Bool,
  can_go_back: Bool,
  presses: judge,
  on.travel: Travel,
) {
  // Where the ring would be if nobody held it, which trails its position.
  var shown = F64(position)

  // How many panels the hand has moved, while it's dragging.
  var dragged: F64? = none
  var pointers = gestures.Pointers.new()

  // Until the ring is closed, a pull goes one panel at most, so that no line is skipped.
  live reach = if is_closed { full_turn } else { 1.0 }
  live reach_back = if can_go_back { @reach } else { least_pull / 2.0 }
  live pull = (@dragged else 0.0).clamp(-@reach_back, @reach)

  task follow_position {
    restart on position

    swing_into_place()
  }

  action swing_into_place() {
    restart if running

    target = F64(position)
    gap = (target - @shown + full_turn / 2.0).floor_mod(full_turn) - full_turn / 2.0
    @shown = target - gap
    if gap != 0.0 and not Window.matches_media("(prefers-reduced-motion: reduce)") {
      start = await Window.next_frame()
      loop {
        remaining = 1.0 - (await Window.next_frame() - start) / turn_ms
        if remaining <= 0.0 { break }
        @shown = target - gap * remaining.powi(3)
      }
    }

    @shown = target
  }

  fn drag(event: PointerEvent) {
    motion = @pointers.move(event) else return
    @dragged = (@dragged else 0.0) - motion.dx * stand_height / event.height
  }

  fn let_go(event: PointerEvent) {
    is_still = @pointers.lift(event)
    if presses.lift_from_ring(event, part_under(event), is_still) { return }
    if @pointers.count() > 0 { return }
    panels = @pull
    end_drag()
    for _ in 0..(panels.abs() - least_pull).ceil().to_int_clamped() {
      on.travel(if panels > 0.0 { :onward(is_repeat: false) } else { :back })
    }
  }

  // The ring swings on from wherever the hand left it.
  fn end_drag() {
    @shown += @pull
    @dragged = none
    swing_into_place()
  }

  fn cancel(event: PointerEvent) {
    @pointers.cancel(event)
    end_drag()
  }

  <div class="stage">
    <div
      class="stand"
      class.dragging={@dragged is not none}
      on.pointerdown={if presses.land_on_ring(event) { @pointers.press(event) }}
      on.mousedown={if presses.must_let_go(event) { @pointers = gestures.Pointers.new() }}
      on.pointermove={drag(event)}
      on.pointerup={let_go(event)}
      on.pointercancel={cancel(event)}
    >
      <Ring script={script} heard={heard} position={@shown + @pull}/>
    </div>

    // A screen reader can't see the ring. In an open tale the desk tells of each turn.
    <p class="sr-only" aria-live="polite" aria-atomic="true">
      if is_closed { {panel_in_words(script, position)} }
    </p>
  </div>
}

// Every line of a closed ring has been heard, so its listener's side always has the thought.
fn panel_in_words(script: Script, position: Int) -> Text {
  (beat, side) = (beat_at(position), side_at(position))
  exchange = script.exchange_at(beat)
  var words = "Panel {beat + 1} of {beat_count}, on {side.person}’s side. "
  words += "{speaker_at(beat).person} says: {exchange.line.words}"
  if exchange.listener() == side {
    words += " {side.person} thinks: {exchange.reading().thought}"
  }

  words
}
