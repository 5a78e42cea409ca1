// The ways to go round a ring, and what they do to one that's closed.
import ../rules/position { position_of_thought }
import ../story/lines { Beat }

// A repeat is a held key, the second half of a double click, or a tap in a run.
pub type Travel = onward(is_repeat: Bool) | back | to_line(Beat)

// A closed ring turns freely, whether it's the tale's or is being read, and that's never saved.
pub helper closed_ring(start: Int) {
  var turned_to: Int? = none
  pub live position = @turned_to else start

  pub fn turn(way: Travel) {
    @turned_to = match way {
      :onward(_) => @position + 1
      :back => @position - 1
      :to_line(beat) => position_of_thought(beat)
    }
  }

  pub fn reset() { @turned_to = none }
}
