// The ring on its stand. It turns to keep up with its reader, and can be pulled round by hand.
import extra/gestures
import ../ring/ring { Ring }
import ../rules/hearing { Exchange }
import ../rules/position { beat_at, side_at }
import ../rules/script { Script }
import ../story/lines { beat_count, speaker_at }
import ./double_press
import ./scrolling
import ./travel { Travel }

// After two laps the ring looks just as it did.
const full_turn = F64(2 * beat_count)
const turn_ms = 520.0

// The stand is this many panels high, as it is in stage.css.
const stand_height = 1.62

// A pull that's shorter than this part of a panel springs back.
const least_pull = 0.2

// How far the pointer is to the right of the stand's middle.
fn panels_across(event: PointerEvent) -> F64 {
  (event.x - event.width / 2.0) * stand_height / event.height
}

// A tap on the right sends `tap_on`, or `ignored_tap` if it's too soon, and a pull sends `travel`
// for each panel.
pub view Stage(
  script: Script,
  heard: [Exchange],
  position: Int,
  is_closed: Bool,
  can_go_back: Bool,
  on.travel: Travel,
  on.tap_on: PointerEvent,
  on.ignored_tap: PointerEvent,
) {
  // Where the ring would be if nobody held it, which trails its position.
  var shown = F64(position)

  // How many panels the hand has moved, while it's dragging.
  var dragged: F64? = none
  var pointers = gestures.Pointers.new()

  // Whether the latest press came too soon to be a tap, after another or after a scroll.
  var is_too_soon = false

  // Until the ring is closed, a pull goes one panel at most, so that no line is skipped.
  live reach = if is_closed { full_turn } else { 1.0 }
  live reach_back = if can_go_back { @reach } else { least_pull / 2.0 }
  live pull = (@dragged else 0.0).clamp(-@reach_back, @reach)

  task follow_position {
    restart on position

    swing_into_place()
  }

  action swing_into_place() {
    restart if running

    target = F64(position)
    gap = (target - @shown + full_turn / 2.0).floor_mod(full_turn) - full_turn / 2.0
    @shown = target - gap
    if gap != 0.0 and not Window.matches_media("(prefers-reduced-motion: reduce)") {
      start = await Window.next_frame()
      loop {
        remaining = 1.0 - (await Window.next_frame() - start) / turn_ms
        if remaining <= 0.0 { break }
        @shown = target - gap * remaining.powi(3)
      }
    }

    @shown = target
  }

  // The mouse's other buttons are the browser's. A finger or a pen counts as the main one.
  fn grab(event: PointerEvent) {
    if event.button != 0 { return }
    @is_too_soon = double_press.is_too_soon(event.time_stamp) or scrolling.may_be_stopped_by(event)

    // A finger can slide without meaning to, so then only a mouse may pull.
    if not (@is_too_soon and (event.touch or event.pen)) { @pointers.press(event) }
  }

  // A mouse's clicks in a row are only counted at its mousedown.
  fn drop_second_half(event: PointerEvent) {
    if double_press.is_second_half(event.click_count) { @pointers = gestures.Pointers.new() }
  }

  fn drag(event: PointerEvent) {
    motion = @pointers.move(event) else return
    @dragged = (@dragged else 0.0) - motion.dx * stand_height / event.height
  }

  fn let_go(event: PointerEvent) {
    if @is_too_soon and panels_across(event) > 0.5 { on.ignored_tap(event) }
    if @pointers.lift(event) and not @is_too_soon { return tap(event) }
    if @pointers.count() > 0 { return }
    panels = @pull
    end_drag()
    for _ in 0..(panels.abs() - least_pull).ceil().to_int_clamped() {
      on.travel(if panels > 0.0 { :onward(is_repeat: false) } else { :back })
    }
  }

  // The ring swings on from wherever the hand left it.
  fn end_drag() {
    @shown += @pull
    @dragged = none
    swing_into_place()
  }

  fn tap(event: PointerEvent) {
    if panels_across(event) > 0.5 { on.tap_on(event) }
    if panels_across(event) < -0.5 { on.travel(:back) }
  }

  fn cancel(event: PointerEvent) {
    @pointers.cancel(event)
    end_drag()
  }

  <div class="stage">
    <div
      class="stand"
      class.dragging={@dragged is not none}
      on.pointerdown={grab(event)}
      on.mousedown={drop_second_half(event)}
      on.pointermove={drag(event)}
      on.pointerup={let_go(event)}
      on.pointercancel={cancel(event)}
    >
      <Ring script={script} heard={heard} position={@shown + @pull}/>
    </div>

    // A screen reader can't see the ring. In an open tale the desk tells of each turn.
    <p class="sr-only" aria-live="polite" aria-atomic="true">
      if is_closed { {panel_in_words(script, position)} }
    </p>
  </div>
}

// Every line of a closed ring has been heard, so its listener's side always has the thought.
fn panel_in_words(script: Script, position: Int) -> Text {
  (beat, side) = (beat_at(position), side_at(position))
  exchange = script.exchange_at(beat)
  var words = "Panel {beat + 1} of {beat_count}, on {side.person}’s side. "
  words += "{speaker_at(beat).person} says: {exchange.line.words}"
  if exchange.listener() == side {
    words += " {side.person} thinks: {exchange.reading().thought}"
  }

  words
}
