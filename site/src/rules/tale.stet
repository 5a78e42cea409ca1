// A tale is one reading of the ring, lap after lap. Its type's claims are the rules of the game, so
// no handler and no saved file can break them.
import json { Json }
import ../story/lines { Beat, Line, beat_count, listener_at, speaker_at }
import ../story/people { Role }
import ./hearing { Exchange }
import ./script { Script }

// Laps count from zero. The player is the potter first, and changes places at each lap.
pub fn role_on(lap: Int) -> Role {
  claim if lap == 0 { result == :potter }

  if lap % 2 == 0 { :potter } else { :apprentice }
}

// On the first lap the player chooses all five of their lines. After that they may change a few.
pub fn allowance_on(lap: Int) -> Int {
  claim result == if lap == 0 { beat_count / 2 } else { 3 }

  if lap == 0 { 5 } else { 3 }
}

// Whether a lap may turn one script into another.
fn is_fair(lap: Int, from: Script, to: Script) -> Bool {
  to.changes_from(from) <= allowance_on(lap)
    and to.lines.all(line => speaker_at(line.beat) == role_on(lap) or line == from.lines[line.beat])
}

// Whether the two laps before this one were both unchanged.
fn follows_two_unchanged(drafts: [Script], lap: Int) -> Bool {
  2 <= lap < drafts.size and drafts[lap - 2] == drafts[lap] and drafts[lap - 1] == drafts[lap]
}

// How many unchanged laps in a row came just before the last of these drafts.
fn unchanged_laps(drafts: [Script]) -> Int {
  last = drafts.last() else return 0
  drafts.size - 2 - (drafts.find_last_where(draft => draft != last) else -1)
}

// Whether the player has been the listener on a lap when this line stood. The line before it was
// their own, and they could have tried any of the three.
fn has_faced(drafts: [Script], line: Line) -> Bool {
  any lap, draft in drafts {
    role_on(lap) == listener_at(line.beat) and draft.lines[line.beat] == line
  }
}

// Whether all that was said to the player on a lap has been heard, as far as a beat. The first line
// came after the last as it stood then, and the rest came after the lines that the player kept.
fn has_listened(heard: [Exchange], lap: Int, from: Script, to: Script, until: Beat) -> Bool {
  every beat in 0..=until {
    listener_at(beat) != role_on(lap)
      or heard.has(if beat == 0 { from.exchange_at(beat) } else { to.exchange_at(beat) })
  }
}

pub type Tale {
  // The script as it stood when each lap began, including the present one.
  pub readonly drafts: List<Script>,
  pub readonly script: Script,
  pub readonly beat: Beat,
  pub readonly is_closed: Bool,
  // The lap on which the tale began, or was last reopened.
  pub readonly opened_on: Size = 0,
  // The exchanges that the player has been on the receiving end of.
  pub readonly heard: List<Exchange>,
}
  claim @drafts.size >= 1
  claim @drafts[0] == Script.opening()
  claim every lap in 0..@drafts.size - 1 { is_fair(lap, @drafts[lap], @drafts[lap + 1]) }
  claim is_fair(@drafts.size - 1, @drafts[@drafts.size - 1], @script)
  claim if @is_closed {
    @drafts.size >= @opened_on + 3
      and every back in 1..=3 { @drafts[@drafts.size - back] == @script }
  }
  claim if @is_closed { @beat == 0 }
  // It can only have been reopened where it had closed, and each closing uses up two unchanged
  // laps.
  claim @opened_on == 0 or follows_two_unchanged(@drafts, @opened_on)
  claim unchanged_laps(@drafts[..@opened_on + 1]) % 2 == 0
  // Since then it hasn't gone past a place where it should have closed.
  claim every lap in 0..@drafts.size {
    if lap - 2 >= @opened_on and follows_two_unchanged(@drafts, lap) {
      @is_closed and lap == @drafts.size - 1
    }
  }
  // allow(slow-guard): there are only ninety exchanges, so a longer list soon has a repeat.
  claim every i, exchange in @heard { not @heard[..i].has(exchange) }
  // The player only finds out what a line does by standing where it lands.
  claim every exchange in @heard { has_faced(@drafts, exchange.line) }
  // And they always do find out, since there's no way round but through every panel.
  claim every lap in 0..@drafts.size - 1 {
    has_listened(@heard, lap, @drafts[lap], @drafts[lap + 1], beat_count - 1)
  }
  claim has_listened(@heard, @drafts.size - 1, @drafts[@drafts.size - 1], @script, @beat)
  claim speaker_at(@beat) == role_on(@drafts.size - 1) or @heard.has(@script.exchange_at(@beat))
  // A move adds nothing to that but the exchanges that it brings the player to or on past, as their
  // listener.
  claim every method {
    every exchange in @heard {
      (old @heard).has(exchange)
        or (exchange == @script.exchange_at(exchange.line.beat)
          and exchange.listener() == @role()
          and (exchange.line.beat == @beat or old @beat < exchange.line.beat < @beat))
    }
  }
  // No move rewrites a lap that's over, or forgets what has been heard.
  claim every method {
    @drafts.starts_with(old @drafts) and @heard.starts_with(old @heard)
  }
  // Whichever move opens a closed tale, the laps before it stop counting toward the next closing.
  claim every method {
    @opened_on == if old @is_closed and not @is_closed { @drafts.size - 1 } else { old @opened_on }
  }

pub Tale is Json

pub fn Tale.new() -> Tale {
  claim result.drafts == [Script.opening()] and result.script == Script.opening()
  claim result.beat == 0 and not result.is_closed and result.opened_on == 0
  claim result.heard == [Script.opening().exchange_at(0)]

  script = Script.opening()
  Tale { drafts: [script], script, beat: 0, is_closed: false, heard: [script.exchange_at(0)] }
}

pub fn Tale.lap(self) -> Int { @drafts.size - 1 }

pub fn Tale.role(self) -> Role { role_on(@lap()) }

pub fn Tale.exchange(self) -> Exchange { @script.exchange_at(@beat) }

pub fn Tale.is_speaking(self) -> Bool { speaker_at(@beat) == @role() }

pub fn Tale.is_at_seam(self) -> Bool { @beat == beat_count - 1 }

// The script as this lap found it.
pub fn Tale.draft(self) -> Script { @drafts[@lap()] }

pub fn Tale.changes(self) -> Int { @script.changes_from(@draft()) }

pub fn Tale.changes_left(self) -> Int {
  claim result >= 0 and if @lap() >= 1 { result == 3 - @changes() }

  allowance_on(@lap()) - @changes()
}

// Laps from before a reopening don't count, or one side would never get its turn.
fn Tale.was_last_lap_unchanged(self) -> Bool {
  @lap() > @opened_on and @drafts[@lap() - 1] == @draft()
}

// Whether finishing this lap with the script as it stands would close the tale.
pub fn Tale.is_closing(self) -> Bool {
  claim result
    == (@lap() > @opened_on and every back in 0..=1 { @drafts[@lap() - back] == @script })

  @was_last_lap_unchanged() and @script == @draft()
}

pub fn Tale.can_say(self, line: Line) -> Bool {
  // On their own turn the player is never stuck: they can spend a change, and with none left they
  // can still keep the line, or pick again at a beat that they've already changed.
  spec is_own_turn = not @is_closed and speaker_at(line.beat) == @role() and line.beat == @beat
  spec is_changed = @script.lines[@beat] != @draft().lines[@beat]
  claim result
    == (is_own_turn and (@changes_left() > 0 or is_changed or line == @script.lines[@beat]))

  not @is_closed
    and @is_speaking()
    and line.beat == @beat
    and @script.saying(line).changes_from(@draft()) <= allowance_on(@lap())
}

// Does nothing if the line can't be said now.
pub fn Tale.say(edit self, line: Line) {
  claim if old @can_say(line) {
    @script == (old @script).saying(line)
  } else {
    @script == old @script
  }

  claim identical(self, Tale { ..old self, script: @script })

  if @can_say(line) { @script = @script.saying(line) }
}

pub fn Tale.step_on(edit self) {
  claim @script == old @script
  claim @is_closed == (old @is_closed or (old @is_at_seam() and old @is_closing()))
  claim if old @is_closed {
    identical(self, old self)
  } else if old @is_at_seam() {
    @drafts == old @drafts + [@script] and @beat == 0
  } else {
    @drafts == old @drafts and @beat == old @beat + 1
  }

  if @is_closed { return }
  if @is_at_seam() {
    @is_closed = @is_closing()
    @drafts.push(@script)
    @beat = 0
  } else {
    @beat += 1
  }

  listen(edit @heard, @script.exchange_at(@beat), role_on(@drafts.size - 1))
}

// A lap that's over stays over, so this stops at the seam.
pub fn Tale.step_back(edit self) {
  claim @beat == if old @is_closed { old @beat } else { max(old @beat - 1, 0) }
  claim identical(self, Tale { ..old self, beat: @beat, heard: @heard })

  if @is_closed or @beat == 0 { return }
  @beat -= 1
  listen(edit @heard, @script.exchange_at(@beat), role_on(@drafts.size - 1))
}

// Goes to any panel of this lap, through those between, so that no line goes by unheard.
pub fn Tale.go_to(edit self, beat: Beat) {
  claim @beat == if old @is_closed { old @beat } else { beat }
  claim identical(self, Tale { ..old self, beat: @beat, heard: @heard })
  claim if @beat == old @beat { identical(self, old self) }

  // It costs the player nothing, and they miss nothing that's said to them on the way.
  claim @script == old @script and @changes_left() == old @changes_left() and @lap() == old @lap()
  claim every passed: Beat {
    if old @beat < passed <= @beat and listener_at(passed) == @role() {
      @heard.has(@script.exchange_at(passed))
    }
  }

  claim terminates

  if @is_closed { return }
  while @beat < beat { @step_on() }
  while @beat > beat { @step_back() }
}

pub fn Tale.reopen(edit self) {
  claim @script == old @script and @drafts == old @drafts and not @is_closed
  claim if old @is_closed {
    identical(self, Tale { ..old self, is_closed: false, opened_on: old @lap() })
  } else {
    identical(self, old self)
  }

  if not @is_closed { return }
  (@is_closed, @opened_on) = (false, @lap())
}

fn listen(edit heard: List<Exchange>, exchange: Exchange, role: Role) {
  if exchange.listener() == role and not heard.has(exchange) { heard.push(exchange) }
}

// The other speaker's lines are the ones that stood at the end of the lap before, which was the
// player's latest lap in that role.
pub proof fn the_other_repeats_you(tale: Tale, beat: Beat) {
  claim if speaker_at(beat) != tale.role() { tale.script.lines[beat] == tale.draft().lines[beat] }
  claim tale.role().other() == role_on(tale.lap() + 1)
  claim if tale.lap() >= 1 { role_on(tale.lap() - 1) == tale.role().other() }
}

// The tale never closes on a conversation that either of them has just changed, or before each has
// had a whole lap in which to change it.
pub proof fn both_sides_consent(tale: Tale, role: Role) {
  spec lap = if role_on(tale.lap() - 1) == role { tale.lap() - 1 } else { tale.lap() - 2 }
  claim if tale.is_closed {
    lap >= tale.opened_on
      and role_on(lap) == role
      and tale.drafts[lap] == tale.script
      and tale.drafts[lap + 1] == tale.script
  }
}

// The first lap is the player's to choose, so every one of Berit's lines can be picked on it.
pub proof fn the_first_lap_is_free(tale: Tale, line: Line) {
  claim if tale.lap() == 0 and tale.is_speaking() and line.beat == tale.beat { tale.can_say(line) }
}

// The printed sheet shows what every line did, and so gives nothing away.
pub proof fn a_closed_tale_has_heard_it_all(tale: Tale, beat: Beat) {
  claim if tale.is_closed { tale.heard.has(tale.script.exchange_at(beat)) }

  if not tale.is_closed { return }

  // One of the two unchanged laps was the listener's.
  spec lap = if role_on(tale.lap() - 1) == listener_at(beat) {
    tale.lap() - 1
  } else {
    tale.lap() - 2
  }

  prove role_on(lap) == listener_at(beat)
  prove tale.drafts[lap] == tale.script and tale.drafts[lap + 1] == tale.script
  prove has_listened(tale.heard, lap, tale.drafts[lap], tale.drafts[lap + 1], beat_count - 1)
}
