// The cat's advice, for a player who is stuck.
import ../story/lines { Line, beat_count, lines_at }
import ./ending { ending_of }
import ./script { Script }
import ./tale { Tale }

const whole_rings = gentle_scripts().filter(script => ending_of(script) == :whole)

// Every script in which no line after the first hurts, found a beat at a time.
fn gentle_scripts() -> List<Script> {
  var scripts = lines_at(0).map(line => Script.opening().saying(line))
  for beat in 1..beat_count {
    scripts = scripts
      .flat_map(script => lines_at(beat).map(line => script.saying(line)))
      .filter(script => not script.exchange_at(beat).hurts())
  }

  scripts
}

// The last two beats are the two sides' last turns, where a lap can always be kept from closing.
const last_turns = beat_count - 2

// The nearest conversation that has the best ending. Taking her advice only brings it nearer, and
// the last turns aren't counted, so not even a stopgap there changes her mind.
fn destination(script: Script) -> Script {
  whole_rings.min_by(ring => distance(script, ring)) else panic("there's a whole ring")
}

fn distance(script: Script, ring: Script) -> Int {
  script.lines.count(line => line.beat < last_turns and line != ring.lines[line.beat])
}

fn would_close_badly(tale: Tale, line: Line) -> Bool {
  var after = copy tale
  after.say(line)
  tale.beat >= last_turns and after.is_closing() and ending_of(after.script) != :whole
}

// This turn's line in her destination. If that would close the ring too soon, any other line keeps
// it open, and she has it put back on a later lap.
pub fn hint_for(tale: Tale) -> Line {
  wanted = destination(tale.script).lines[tale.beat]
  if not would_close_badly(tale, wanted) { return wanted }
  lines_at(tale.beat).first_where(line => line != wanted) else panic("a beat has three lines")
}

spec fn after_her_advice(tale: Tale) -> Tale {
  var after = copy tale
  after.say(hint_for(tale))
  after
}

// Every lap ends with the player's last turn, and no line changes after it. So whoever takes her
// advice on that turn, whatever they did before, can't close the ring on a lesser ending.
pub proof fn she_never_closes_the_ring_badly(tale: Tale) {
  spec is_last_turn = not tale.is_closed and tale.is_speaking() and tale.beat >= beat_count - 2
  spec after = after_her_advice(tale)
  claim if is_last_turn and after.is_closing() { ending_of(after.script) == :whole }
}

pub proof fn she_says_the_same_if_asked_again(tale: Tale) {
  claim if not tale.is_closed and tale.is_speaking() {
    hint_for(after_her_advice(tale)) == hint_for(tale)
  }

  she_keeps_her_destination(tale.script, hint_for(tale))
}

proof fn she_keeps_her_destination(script: Script, line: Line) {
  require line.beat >= last_turns or line == destination(script).lines[line.beat]
  claim destination(script.saying(line)) == destination(script)

  prove every ring in whole_rings {
    distance(script.saying(line), ring) + miss(script.lines[line.beat], ring)
      == distance(script, ring) + miss(line, ring)
  } by { one_line_changes_the_distance(script, line, ring) }
}

// What one line adds to the distance.
spec fn miss(line: Line, ring: Script) -> Int {
  if line.beat < last_turns and line != ring.lines[line.beat] { 1 } else { 0 }
}

proof fn one_line_changes_the_distance(script: Script, line: Line, ring: Script) {
  claim distance(script.saying(line), ring) + miss(script.lines[line.beat], ring)
    == distance(script, ring) + miss(line, ring)
}
