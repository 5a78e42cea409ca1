// How the ring moves to keep up with its position.
import ../story/lines { beat_count }

// After two laps the ring looks just as it did.
pub const full_turn = F64(2 * beat_count)

const turn_ms = 520.0

pub helper swinging(position: Int) {
  // Where the ring would be if nobody held it, which trails its position.
  pub var shown = F64(position)

  task follow_position {
    restart on position

    swing_into_place()
  }

  // The ring swings on from wherever a hand has left it.
  pub fn release(pulled: F64) {
    @shown += pulled
    swing_into_place()
  }

  action swing_into_place() {
    restart if running

    target = F64(position)
    gap = (target - @shown + full_turn / 2.0).floor_mod(full_turn) - full_turn / 2.0
    @shown = target - gap
    if gap != 0.0 and not Window.matches_media("(prefers-reduced-motion: reduce)") {
      start = await Window.next_frame()
      loop {
        remaining = 1.0 - (await Window.next_frame() - start) / turn_ms
        if remaining <= 0.0 { break }
        @shown = target - gap * remaining.powi(3)
      }
    }

    @shown = target
  }
}
