// A position is how many panels have gone by since Berit's first. A closed ring can be turned to
// any, even one below zero.
import ../story/lines { Beat, beat_count, listener_at }
import ../story/people { Role }
import ./tale { role_on }

pub fn beat_at(position: Int) -> Beat { position.floor_mod(beat_count) }

// The side of the paper that's in front.
pub fn side_at(position: Int) -> Role { role_on(position.floor_div(beat_count)) }

// Where a closed ring has this beat's thought in front.
pub fn position_of_thought(beat: Beat) -> Int {
  claim result.floor_mod(beat_count) == beat
  claim role_on(result.floor_div(beat_count)) == listener_at(beat)

  if listener_at(beat) == role_on(0) { beat } else { beat_count + beat }
}
