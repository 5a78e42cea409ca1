// The ring on its stand, where it can be tapped or pulled round.
import ../ring/ring { Ring }
import ../ring/swing { swinging }
import ../rules/hearing { Exchange }
import ../rules/script { Script }
import ./presses/presses { RingPart, judge }
import ./pull { in_panels, pulling }
import ./spoken { SpokenPanel }
import ./travel { Travel }

pub view Stage(
  script: Script,
  heard: [Exchange],
  position: Int,
  is_closed: Bool,
  can_go_back: Bool,
  presses: judge,
  on.travel: Travel,
) {
  live swing = swinging(position)
  live pull =
    pulling(is_closed, can_go_back, on.release: @swing.release(value), on.travel: on.travel(value))

  fn lift(event: PointerEvent) {
    is_still = @pull.lift(event)
    is_tap = presses.lift_from_ring(event, part_under(event), is_still)
    if not is_tap { @pull.finish() }
  }

  <div class="stage">
    <div
      class="stand"
      class.dragging={@pull.is_dragging}
      on.pointerdown={if presses.land_on_ring(event) { @pull.take_hold(event) }}
      on.mousedown={if presses.must_let_go(event) { @pull.lose_hold() }}
      on.pointermove={@pull.drag(event)}
      on.pointerup={lift(event)}
      on.pointercancel={@pull.cancel(event)}
    >
      <Ring script={script} heard={heard} position={@swing.shown + @pull.panels}/>
    </div>
    <SpokenPanel script={script} position={position} is_closed={is_closed}/>
  </div>
}

// The front panel is in the middle of the stand.
fn part_under(event: PointerEvent) -> RingPart {
  across = in_panels(event.x - event.width / 2.0, event)
  if across > 0.5 { :right } else if across < -0.5 { :left } else { :front }
}
