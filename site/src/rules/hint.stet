// The cat's advice, for a player who is stuck.
import ../story/lines { Beat, Line, beat_count, lines_at }
import ./ending { ending_of }
import ./script { Script }
import ./tale { Tale }

const whole_rings = gentle_scripts().filter(script => ending_of(script) == :whole)

// Every script in which no line after the first hurts, found a beat at a time.
fn gentle_scripts() -> List<Script> {
  var scripts = lines_at(0).map(line => Script.opening().saying(line))
  for beat in 1..beat_count {
    scripts = scripts
      .flat_map(script => lines_at(beat).map(line => script.saying(line)))
      .filter(script => not script.exchange_at(beat).hurts())
  }

  scripts
}

// This beat's line in the nearest conversation that has the best ending. Taking the advice only
// brings that conversation nearer, so the cat never changes her mind about where she's going.
pub fn hint_at(beat: Beat, script: Script) -> Line {
  nearest = whole_rings.min_by(ring => ring.changes_from(script)) else panic("there's a whole ring")
  nearest.lines[beat]
}

spec fn after_her_advice(tale: Tale) -> Tale {
  var after = copy tale
  after.say(hint_at(tale.beat, tale.script))
  after
}

// Every lap ends with the player's last turn, and no line changes after it. So whoever takes her
// advice on that turn, whatever they did before, can't close the ring on a lesser ending.
pub proof fn she_never_closes_the_ring_badly(tale: Tale) {
  spec is_last_turn = not tale.is_closed and tale.is_speaking() and tale.beat >= beat_count - 2
  spec after = after_her_advice(tale)
  claim if is_last_turn and after.is_closing() { ending_of(after.script) == :whole }
}
