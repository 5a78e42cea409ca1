// The cat's advice, for a player who is stuck.
import ../story/lines { Beat, Line, beat_count, lines_at }
import ./ending { ending_of }
import ./script { Script }

const whole_rings = gentle_scripts().filter(script => ending_of(script) == :whole)

// Every script in which no line after the first hurts, found a beat at a time.
fn gentle_scripts() -> List<Script> {
  var scripts = lines_at(0).map(line => Script.opening().saying(line))
  for beat in 1..beat_count {
    scripts = scripts
      .flat_map(script => lines_at(beat).map(line => script.saying(line)))
      .filter(script => not script.exchange_at(beat).hurts())
  }

  scripts
}

// This beat's line in the nearest conversation that has the best ending. Taking the advice only
// brings that conversation nearer, so the cat never changes her mind about where she's going.
pub fn hint_at(beat: Beat, script: Script) -> Line {
  nearest = whole_rings.min_by(ring => ring.changes_from(script)) else panic("there's a whole ring")
  nearest.lines[beat]
}
