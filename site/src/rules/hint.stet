// The cat's advice, for a player who is stuck.
import ../story/lines { Beat, Line, beat_count, lines_at, speaker_at }
import ../story/people { Role }
import ./ending { ending_of }
import ./hearing { Exchange }
import ./script { Script }
import ./tale { Tale, allowance_on }

part hint_lemmas

const whole_rings = gentle_scripts().filter(script => ending_of(script) == :whole)

// Every script in which no line after the first hurts, found a beat at a time.
fn gentle_scripts() -> List<Script> {
  var scripts = lines_at(0).map(line => Script.opening().saying(line))
  for beat in 1..beat_count {
    scripts = scripts
      .flat_map(script => lines_at(beat).map(line => script.saying(line)))
      .filter(script => not script.exchange_at(beat).hurts())
  }

  scripts
}

// The last two beats are the two sides' last turns, where a lap can always be kept from closing.
const last_turns = beat_count - 2

// The nearest conversation that has the best ending. Taking her advice only brings it nearer, and
// the last turns aren't counted, so not even a stopgap there changes her mind.
fn destination(script: Script) -> Script {
  whole_rings.min_by(ring => distance(script, ring)) else panic("there's a whole ring")
}

fn distance(script: Script, ring: Script) -> Int {
  script.lines.count(line => line.beat < last_turns and line != ring.lines[line.beat])
}

fn would_close_badly(tale: Tale, line: Line) -> Bool {
  var after = copy tale
  after.say(line)
  tale.beat >= last_turns and after.is_closing() and ending_of(after.script) != :whole
}

// She mends each speaker's lines in order, a few to a lap. This is how many of that speaker's
// coming laps will run out of changes before they get to this beat.
fn laps_to_wait(tale: Tale, beat: Beat) -> Int {
  ring = destination(tale.script)
  unmended = tale.script.lines[..beat].filter(line => line != ring.lines[line.beat])
  unmended.count(line => speaker_at(line.beat) == speaker_at(beat)) / allowance_on(tale.lap() + 1)
}

// Whether the page marks a line as hurting, where it's offered as an answer to `before`.
pub fn is_marked_hurting(before: Line, line: Line, heard: [Exchange]) -> Bool {
  heard.any(exchange => exchange.before == before and exchange.line == line and exchange.hurts())
}

// Any other line keeps the ring open, so she prefers one that doesn't look like a mistake.
fn line_besides(wanted: Line, before: Line, heard: [Exchange]) -> Line {
  claim result != wanted and result.beat == wanted.beat

  others = lines_at(wanted.beat).filter(line => line != wanted)
  others.first_where(line => not is_marked_hurting(before, line, heard)) else others[0]
}

// This turn's line in her destination, or a stopgap where that line is no use yet.
pub fn hint_for(tale: Tale) -> Line {
  wanted = destination(tale.script).lines[tale.beat]
  if would_close_badly(tale, wanted) {
    return line_besides(wanted, tale.exchange().before, tale.heard)
  }

  // She only sits on a line that can't be picked if the player's next lap in this role gets to it.
  if tale.can_say(wanted) or laps_to_wait(tale, tale.beat) == 0 {
    wanted
  } else {
    tale.exchange().line
  }
}

// Whether she means to replace her line on a later lap.
pub fn is_stopgap(tale: Tale) -> Bool { not destination(tale.script).lines.has(hint_for(tale)) }

// Whether she'll have the line before hers changed, in a way that changes what hers does. For a
// stopgap, that has to happen before it's replaced.
pub fn will_land_differently(tale: Tale) -> Bool {
  now = Exchange { before: tale.exchange().before, line: hint_for(tale) }
  later = Exchange { ..now, before: destination(tale.script).lines[now.before.beat] }
  is_in_time = laps_to_wait(tale, now.before.beat) <= laps_to_wait(tale, tale.beat)
  later.effect() != now.effect() and (is_in_time or not is_stopgap(tale))
}

spec fn after_saying(tale: Tale, line: Line) -> Tale {
  var after = copy tale
  after.say(line)
  after
}

// Every lap ends with the player's last turn, and no line changes after it. So whoever takes her
// advice on that turn, whatever they did before, can't close the ring on a lesser ending.
pub proof fn she_never_closes_the_ring_badly(tale: Tale) {
  spec is_last_turn = not tale.is_closed and tale.is_speaking() and tale.beat >= beat_count - 2
  spec after = after_saying(tale, hint_for(tale))
  claim if is_last_turn and after.is_closing() { ending_of(after.script) == :whole }

  spec wanted = destination(tale.script).lines[tale.beat]
  if not is_last_turn { return }
  if would_close_badly(tale, wanted) {
    another_line_keeps_it_open(tale, wanted, hint_for(tale))
  } else {
    prove tale.script.saying(tale.exchange().line) == tale.script
  }
}

pub proof fn she_says_the_same_if_asked_again(tale: Tale) {
  spec after = after_saying(tale, hint_for(tale))
  claim if not tale.is_closed and tale.is_speaking() { hint_for(after) == hint_for(tale) }

  spec wanted = destination(tale.script).lines[tale.beat]
  prove tale.script.saying(tale.exchange().line) == tale.script
  if tale.is_closed or not tale.is_speaking() or after == tale { return }
  she_keeps_her_destination(tale.script, hint_for(tale))
  prove after.script.saying(wanted) == tale.script.saying(wanted)
  prove after.can_say(wanted) == tale.can_say(wanted)
  if would_close_badly(tale, wanted) { another_line_keeps_it_open(tale, wanted, hint_for(tale)) }
}

// A player who takes her advice from this turn on, wherever it can be taken, and stops at the first
// ending. The page never calls this. It's here to say what she promises.
pub fn follow_her_from(turn: Tale) -> Tale {
  require not turn.is_closed and turn.is_speaking()
  claim terminates
  claim never panics
  claim result.is_closed and ending_of(result.script) == :whole
  claim result.lap() <= turn.lap() + 8

  var tale = copy turn
  while not tale.is_closed {
    // The lemmas say what this means, and why each panel keeps it true.
    invariant is_on_course(tale, turn.lap())
    decreases (turn.lap() + 8 - tale.lap(), beat_count - tale.beat)

    spec before = tale
    if tale.is_speaking() { tale.say(hint_for(tale)) }
    spec said = tale
    tale.step_on()
    proof a_panel_keeps_the_course(before, said, tale, turn.lap())
  }

  tale
}
