// The steps behind the claims about the cat. None of this is part of the page.
part of hint

proof fn another_line_keeps_it_open(tale: Tale, wanted: Line, other: Line) {
  require not tale.is_closed and tale.is_speaking() and after_saying(tale, wanted).is_closing()
  require wanted.beat == tale.beat and other.beat == tale.beat and other != wanted
  claim tale.can_say(wanted) and not after_saying(tale, other).is_closing()
}

proof fn she_keeps_her_destination(script: Script, line: Line) {
  require line.beat >= last_turns or line == destination(script).lines[line.beat]
  claim destination(script.saying(line)) == destination(script)

  prove every ring in whole_rings {
    distance(script.saying(line), ring) + miss(script.lines[line.beat], ring)
      == distance(script, ring) + miss(line, ring)
  } by {
    one_line_changes_the_distance(script, line, ring)
  }
}

// What one line adds to the distance.
spec fn miss(line: Line, ring: Script) -> Int {
  if line.beat < last_turns and line != ring.lines[line.beat] { 1 } else { 0 }
}

proof fn one_line_changes_the_distance(script: Script, line: Line, ring: Script) {
  claim distance(script.saying(line), ring) + miss(script.lines[line.beat], ring)
    == distance(script, ring) + miss(line, ring)
}

// Why following her ends. Her destination never changes, and after the lap on which she's first
// asked, each lap mends three of its speaker's lines, or all that are left. So `laps_left` falls.

spec fn differs(a: Script, b: Script, beat: Beat) -> Int {
  if a.lines[beat] == b.lines[beat] { 0 } else { 1 }
}

// How many of one speaker's five lines differ.
spec fn apart(a: Script, b: Script, role: Role) -> Int {
  claim 0 <= result <= 5

  match role {
    :apprentice =>
      differs(a, b, 0) + differs(a, b, 2) + differs(a, b, 4) + differs(a, b, 6) + differs(a, b, 8)
    :potter =>
      differs(a, b, 1) + differs(a, b, 3) + differs(a, b, 5) + differs(a, b, 7) + differs(a, b, 9)
  }
}

spec fn laps_to_mend(lines: Int) -> Int {
  if lines == 0 { 0 } else if lines <= 3 { 1 } else { 2 }
}

// The most laps that it can take from the start of one, given how many lines each side has to mend.
spec fn laps_left(own: Int, others: Int, follows_unchanged: Bool) -> Int {
  claim 1 <= result <= 6

  (mine, theirs) = (laps_to_mend(own), laps_to_mend(others))
  if mine == 0 and follows_unchanged {
    // Either this lap closes the ring, or it's spent on a stopgap that the next but one takes back.
    if theirs == 0 { 1 } else { 3 + max(2 * theirs - 1, 2) }
  } else {
    2 + max(2 * mine - 1, 2 * theirs)
  }
}

// All that matters of a tale on one lap. `ring` is her destination.
spec data Lap { role: Role, draft: Script, script: Script, ring: Script, follows_unchanged: Bool }

spec fn lap_of(tale: Tale) -> Lap {
  Lap {
    role: tale.role(),
    draft: tale.draft(),
    script: tale.script,
    ring: destination(tale.script),
    follows_unchanged: tale.lap() > tale.opened_on and tale.drafts[tale.lap() - 1] == tale.draft(),
  }
}

spec fn laps_left_on(lap: Lap) -> Int {
  laps_left(
    apart(lap.draft, lap.ring, lap.role),
    apart(lap.draft, lap.ring, lap.role.other()),
    lap.follows_unchanged,
  )
}

spec fn changes_on(lap: Lap) -> Int { apart(lap.script, lap.draft, lap.role) }

// Each change has mended a line, and no line before `next` was passed over with a change in hand.
spec fn is_mending(lap: Lap, next: Int) -> Bool {
  apart(lap.script, lap.ring, lap.role) + changes_on(lap) == apart(lap.draft, lap.ring, lap.role)
    and (changes_on(lap) == 3 or every beat in 0..beat_count {
      beat >= next or speaker_at(beat) != lap.role or lap.script.lines[beat] == lap.ring.lines[beat]
    })
}

// The speaker had nothing to mend, and spoiled their last line so that the other gets a turn.
spec fn has_stopgap(lap: Lap, next: Int) -> Bool {
  next > (if lap.role == :potter { 9 } else { 8 })
    and lap.follows_unchanged
    and apart(lap.draft, lap.ring, lap.role) == 0
    and apart(lap.draft, lap.ring, lap.role.other()) > 0
    and changes_on(lap) == 1
    and apart(lap.script, lap.ring, lap.role) == 1
}

// Whether her advice has been taken on this lap at every beat before `next`.
spec fn is_followed(lap: Lap, next: Int) -> Bool {
  opaque
  (is_mending(lap, next) or has_stopgap(lap, next)) and every beat in 0..beat_count {
    beat < next or lap.script.lines[beat] == lap.draft.lines[beat]
  }
}

spec fn is_on_course(tale: Tale, first_lap: Int) -> Bool {
  if tale.is_closed {
    return ending_of(tale.script) == :whole and tale.lap() <= first_lap + 8
  }

  is_too_late = tale.is_at_seam() and not tale.is_speaking() and tale.is_closing()
  (not is_too_late or ending_of(tale.script) == :whole)
    and tale.lap() >= first_lap
    and (tale.lap() == first_lap
      or (is_followed(lap_of(tale), tale.beat)
        and tale.lap() + laps_left_on(lap_of(tale)) <= first_lap + 8))
}

proof fn changes_are_the_speakers(tale: Tale) {
  claim tale.changes() == apart(tale.script, tale.draft(), tale.role())
  claim apart(tale.script, tale.draft(), tale.role().other()) == 0
}

proof fn same_if_neither_is_apart(a: Script, b: Script, role: Role) {
  claim (a == b) == (apart(a, b, role) == 0 and apart(a, b, role.other()) == 0)
}

proof fn one_line_moves_them_apart(script: Script, line: Line, other: Script) {
  spec role = speaker_at(line.beat)
  claim apart(script.saying(line), other, role) + differs(script, other, line.beat)
    == apart(script, other, role) + differs(script.saying(line), other, line.beat)
}

proof fn her_advice_keeps_her_destination(tale: Tale) {
  require not tale.is_closed and tale.is_speaking()
  claim lap_of(after_saying(tale, hint_for(tale)))
    == Lap { ..lap_of(tale), script: after_saying(tale, hint_for(tale)).script }

  prove tale.script.saying(tale.exchange().line) == tale.script

  if after_saying(tale, hint_for(tale)).script != tale.script {
    she_keeps_her_destination(tale.script, hint_for(tale))
  }
}

proof fn a_lap_begins(lap: Lap) {
  require lap.script == lap.draft
  claim is_followed(lap, 0)
}

proof fn a_line_is_left(lap: Lap, beat: Beat) {
  require is_followed(lap, beat) and (speaker_at(beat) != lap.role or changes_on(lap) == 3)
  claim is_followed(lap, beat + 1)
}

proof fn a_line_is_mended(lap: Lap, beat: Beat) {
  require is_followed(lap, beat) and speaker_at(beat) == lap.role
  require changes_on(lap) < 3
  claim is_followed(Lap { ..lap, script: lap.script.saying(lap.ring.lines[beat]) }, beat + 1)

  prove is_mending(lap, beat)

  one_line_moves_them_apart(lap.script, lap.ring.lines[beat], lap.ring)
  one_line_moves_them_apart(lap.script, lap.ring.lines[beat], lap.draft)
  prove is_mending(Lap { ..lap, script: lap.script.saying(lap.ring.lines[beat]) }, beat + 1)
}

proof fn a_line_is_spoiled(lap: Lap, line: Line) {
  spec wanted = lap.ring.lines[line.beat]

  require is_followed(lap, line.beat)
    and speaker_at(line.beat) == lap.role
    and line.beat >= last_turns
  require lap.follows_unchanged
    and lap.script.saying(wanted) == lap.draft
    and lap.draft != lap.ring
    and line != wanted

  claim is_followed(Lap { ..lap, script: lap.script.saying(line) }, line.beat + 1)

  prove lap.script == lap.draft
  prove apart(lap.draft, lap.ring, lap.role) == 0
  same_if_neither_is_apart(lap.draft, lap.ring, lap.role)
  one_line_moves_them_apart(lap.script, line, lap.ring)
  one_line_moves_them_apart(lap.script, line, lap.draft)
  prove has_stopgap(Lap { ..lap, script: lap.script.saying(line) }, line.beat + 1)
}

proof fn her_advice_is_followed(tale: Tale) {
  spec lap = lap_of(tale)
  spec after = after_saying(tale, hint_for(tale))

  require not tale.is_closed
    and tale.is_speaking()
    and tale.lap() >= 1
    and is_followed(lap, tale.beat)

  claim is_followed(Lap { ..lap, script: after.script }, tale.beat + 1)

  spec wanted = lap.ring.lines[tale.beat]
  her_destination_is_whole(tale.script)
  changes_are_the_speakers(tale)
  prove tale.script.lines[tale.beat] == tale.draft().lines[tale.beat]
  prove tale.script.saying(tale.exchange().line) == tale.script
  if tale.changes() == 3 {
    a_line_is_left(lap, tale.beat)
  } else if would_close_badly(tale, wanted) {
    a_line_is_spoiled(lap, hint_for(tale))
  } else {
    prove after.script == tale.script.saying(wanted)
    a_line_is_mended(lap, tale.beat)
  }
}

spec fn next_lap(lap: Lap) -> Lap {
  Lap {
    ..lap,
    role: lap.role.other(),
    draft: lap.script,
    follows_unchanged: lap.script == lap.draft,
  }
}

proof fn a_lap_brings_the_end_nearer(lap: Lap) {
  require is_followed(lap, beat_count) and apart(lap.script, lap.draft, lap.role.other()) == 0
  require not (lap.follows_unchanged and lap.script == lap.draft)
  claim laps_left_on(next_lap(lap)) < laps_left_on(lap)

  prove apart(lap.script, lap.ring, lap.role.other())
    == apart(lap.draft, lap.ring, lap.role.other())
  prove if is_mending(lap, beat_count) {
    changes_on(lap) == 3 or apart(lap.script, lap.ring, lap.role) == 0
  }
}

// What `step_on` claims to do.
spec fn is_next_panel(said: Tale, next: Tale) -> Bool {
  next.script == said.script
    and next.opened_on == said.opened_on
    and next.is_closed == (said.is_at_seam() and said.is_closing())
    and if said.is_at_seam() {
      next.drafts == said.drafts + [said.script] and next.beat == 0
    } else {
      next.drafts == said.drafts and next.beat == said.beat + 1
    }
}

proof fn a_panel_keeps_the_course(tale: Tale, said: Tale, next: Tale, first_lap: Int) {
  require first_lap >= 0 and not tale.is_closed and is_on_course(tale, first_lap)
  require said == if tale.is_speaking() { after_saying(tale, hint_for(tale)) } else { tale }
  require is_next_panel(said, next)
  claim is_on_course(next, first_lap)

  if tale.is_speaking() {
    her_advice_keeps_her_destination(tale)
    she_never_closes_the_ring_badly(tale)
  }

  prove laps_left_on(lap_of(said)) == laps_left_on(lap_of(tale))
  if tale.lap() > first_lap {
    if tale.is_speaking() {
      her_advice_is_followed(tale)
    } else {
      a_line_is_left(lap_of(tale), tale.beat)
    }
  }

  if said.is_at_seam() and not said.is_closing() {
    prove lap_of(next) == next_lap(lap_of(said))
    a_lap_begins(lap_of(next))
    changes_are_the_speakers(said)
    if tale.lap() > first_lap { a_lap_brings_the_end_nearer(lap_of(said)) }
  }
}

proof fn her_destination_is_whole(script: Script) {
  claim ending_of(destination(script)) == :whole

  prove every i in 0..whole_rings.size { ending_of(whole_rings[i]) == :whole } by {
    a_listed_ring_is_whole(i)
  }
}

// A proof knows what's in the list, but not how it was made, so it judges each ring afresh.
proof fn a_listed_ring_is_whole(number: Int) {
  require 0 <= number < whole_rings.size

  spec ring = whole_rings[number]
  claim ending_of(ring) == :whole

  prove every beat in 0..beat_count { not ring.exchange_at(beat).hurts() }
}
