// The ring on its stand, turning to keep up with the tale.
import ../ring/ring { Ring }
import ../story/lines { beat_count }
import ./play

// After two laps the ring looks just as it did.
const full_turn = F64(2 * beat_count)
const turn_ms = 520.0

pub view Stage() {
  var shown = F64(play.position)

  task follow_tale {
    restart on play.position

    target = F64(play.position)
    gap = (target - @shown + full_turn / 2.0).floor_mod(full_turn) - full_turn / 2.0
    if gap != 0.0 and not Window.matches_media("(prefers-reduced-motion: reduce)") {
      start = await Window.next_frame()
      loop {
        remaining = 1.0 - (await Window.next_frame() - start) / turn_ms
        if remaining <= 0.0 { break }
        @shown = target - gap * remaining.powi(3)
      }
    }

    @shown = target
  }

  <div class="stage">
    <div class="stand">
      <Ring script={play.tale.script} heard={play.tale.heard} position={@shown}/>
    </div>
  </div>
}
