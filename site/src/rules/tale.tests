import json
import ../story/lines { lines_at }
import ./samples { after_panels, play_lap }

// Twelve laps that take every beat through its other two lines, and back to where it began.
fn detour(from: Script, first_lap: Int) -> List<Script> {
  var script = copy from, drafts = List<Script>()
  for lap in 0..12 {
    own = script.lines.filter(line => speaker_at(line.beat) == role_on(first_lap + lap))
    for line in if lap % 4 < 2 { own[..3] } else { own[3..] } {
      choices = lines_at(line.beat)
      script = script.saying(choices[((choices.find(line) else panic("it's a choice")) + 1) % 3])
    }

    drafts.push(script)
  }

  drafts
}

// The same turn, for a player who made an early detour, and so has heard every line after every
// line that can come before it.
pub fn with_all_heard(tale: Tale) -> Tale {
  // A first lap that changed something has to stay first, since it may have made five changes.
  start = if tale.drafts[1] == tale.drafts[0] { 0 } else { 1 }
  laps = detour(tale.drafts[start], start)
  Tale {
    ..tale,
    drafts: tale.drafts[..start + 1] + laps + tale.drafts[start + 1..],
    opened_on: if tale.opened_on == 0 { 0 } else { tale.opened_on + laps.size },
    heard: Line.all.flat_map(
      line => Line.all
        .filter(before => line.follows(before))
        .map(before => Exchange { before, line })
    ),
  }
}

test "the second lap makes you the apprentice, facing what you chose on the first" {
  var tale = Tale()
  play_lap(edit tale, [:like_you, :your_age, :take_it, :not_slept, :kiln])
  expect tale.role() == :apprentice and tale.beat == 0
  expect tale.script.lines.filter(line => line.beat % 2 == 1)
    == [:like_you, :your_age, :take_it, :not_slept, :kiln]
}

test "you can't put words in the other's mouth" {
  var tale = Tale()
  play_lap(edit tale, [:wood, :thanks])
  play_lap(edit tale, [:like_you, :kiln])
  expect tale.script == Script.opening()
}

test "a later lap takes three changes and refuses a fourth" {
  var tale = Tale()
  play_lap(edit tale, [:kiln])
  play_lap(edit tale, [:wood, :thanks, :your_blue, :only_clay])
  expect tale.script.lines.filter(line => line.beat % 2 == 0)
    == [:wood, :thanks, :your_blue, :shaking, :ferry]
}

test "putting a line back returns its change" {
  var tale = Tale()
  play_lap(edit tale)
  tale.say(:wood)
  tale.say(:later_boat)
  expect tale.changes_left() == 2
  tale.say(:packed)
  expect tale.changes_left() == 3 and tale.is_closing()
}

test "one unchanged lap doesn't close the tale, and nor do two with a change between them" {
  var tale = Tale()
  play_lap(edit tale)
  play_lap(edit tale, [:wood])
  play_lap(edit tale)
  expect not tale.is_closed
  play_lap(edit tale)
  expect tale.is_closed
}

test "a closed tale stays as it is until it's reopened" {
  var tale = Tale()
  for _ in 0..2 { play_lap(edit tale) }
  closed = copy tale
  play_lap(edit tale, [:kiln])
  expect tale == closed
  tale.reopen()
  play_lap(edit tale, [:kiln])
  expect tale.script.lines[9] == :kiln and not tale.is_closed
}

test "after a reopening, both sides get a turn before it can close again" {
  var tale = Tale()
  for _ in 0..2 { play_lap(edit tale) }
  tale.reopen()
  play_lap(edit tale)
  expect not tale.is_closed and tale.role() == :apprentice
  play_lap(edit tale)
  expect tale.is_closed
}

test "what your line touched is only heard on the next lap" {
  var tale = Tale()
  said = Exchange { before: :packed, line: :nobody_asked }
  play_lap(edit tale, [:nobody_asked])
  expect not tale.heard.has(said)
  tale.step_on()
  expect tale.heard.has(said)
}

test "going to a later panel hears what's said to you on the way, and nothing beyond it" {
  var tale = Tale()
  tale.go_to(5)
  expect tale.beat == 5
  expect tale.heard.map(exchange => exchange.line) == [:packed, :owe, :made_this]
}

test "going back to the first panel hears it after your new last line" {
  var tale = Tale()
  tale.go_to(9)
  tale.say(:kiln)
  answer = Exchange { before: :kiln, line: :packed }
  tale.go_to(1)
  expect not tale.heard.has(answer)
  tale.go_to(0)
  expect tale.heard.has(answer)
}

test "a tale that skips to the end of each lap closes as one that's walked does" {
  var tale = Tale()
  for lap in 0..2 {
    for _ in 0..2 { tale.go_to(9) }
    expect (tale.lap(), tale.beat, tale.is_closed) == (lap, 9, false)
    tale.step_on()
  }

  tale.go_to(each(0..beat_count))
  expect tale.is_closed and tale == after_panels(20)
}

// The tale after these laps, on which nothing is changed but Berit's last line, on the first.
fn after_laps(laps: Int) -> Tale {
  var tale = Tale()
  for _ in 0..laps {
    tale.reopen()
    play_lap(edit tale, [:kiln])
  }

  tale
}

// Whether a tale can still be read once a part of its saved text has been replaced.
fn survives(tale: Tale, part: Str, forged: Str) -> Bool {
  saved = json.encode(tale)
  expect saved.contains(part) and json.try_decode<Tale>(saved) == tale
  json.try_decode<Tale>(saved.replace(part, forged)) is not none
}

test "a saved tale can't have been reopened anywhere but where it closed" {
  lap = each(1, 2, 3, 4, 1000, 72057594037927936)
  expect not survives(after_laps(each(0, 1, 2)), `"opened_on":0`, `"opened_on":` + "{lap}")
}

test "a saved tale can't have been reopened a lap late, though that lap was unchanged too" {
  expect not survives(after_laps(4), `"opened_on":3`, `"opened_on":4`)
}

test "a saved tale can't be open after two unchanged laps, unless it was reopened" {
  expect not survives(after_laps(3), `"is_closed":true`, `"is_closed":false`)
  expect not survives(after_laps(each(4, 5)), `"opened_on":3`, `"opened_on":0`)
}

test "a saved tale can't have closed in the middle of a lap" {
  expect not survives(after_laps(3), `"beat":0`, `"beat":4`)
}

test "a saved tale can't have begun with another conversation" {
  expect not survives(after_laps(each(0, 1)), `"lines":["packed"`, `"lines":["wood"`)
}

fn can_have_heard(tale: Tale, before: Line, line: Line) -> Bool {
  survives(tale, `"heard":[`, `"heard":[` + json.encode(Exchange { before, line }) + ",")
}

test "a saved tale can't have heard a line from a side that was never played" {
  expect not can_have_heard(Tale(), :packed, :managed)
  expect can_have_heard(after_laps(1), :packed, :managed)
}

test "a saved tale can't have heard a line that was never said, or list one twice" {
  expect not can_have_heard(after_laps(2), :kiln, :wood)
  expect not can_have_heard(after_laps(2), :ferry, :go_on)
  expect not can_have_heard(after_laps(2), :ferry, :kiln)
  expect can_have_heard(after_laps(2), :ask_me, :kiln)
}

test "a saved tale can't have closed without hearing each of its ten exchanges" {
  tale = after_laps(3)
  exchange = json.encode(tale.script.exchange_at(each(0..beat_count)))
  part = if json.encode(tale).contains("{exchange},") { "{exchange}," } else { ",{exchange}" }
  expect tale.is_closed and not survives(tale, part, "")
}

test "a detour leaves a tale that could have been played, at the same turn" {
  lines = [Line.like_you, :your_age, :take_it, :not_slept, :kiln][..each(0, 5)]
  var tale = Tale()
  for _ in 0..each(2..7) {
    play_lap(edit tale, lines)
    tale.reopen()
  }

  later = with_all_heard(tale)
  expect json.try_decode<Tale>(json.encode(later)) == later and later.heard.size == 90
  expect (later.role(), later.draft(), later.is_closing())
    == (tale.role(), tale.draft(), tale.is_closing())
}

type Choice = Int where 0 <= it < 3
type Move = pick(Choice) | on | back | go_to(Beat) | to_seam | reopen

// The model keeps each role's five choices, and counts the unchanged laps in a row.
test "any play agrees with a plain model" (moves: List<Move>) {
  var tale = Tale(), latest = [1, 1, 0, 2, 1, 0, 2, 1, 2, 0]
  var at_start = latest, lap = 0, beat = 0, calm_laps = 0, is_closed = false
  for move in moves.flat_map(move => if move == :to_seam {
    List.filled(9, Move.on)
  } else {
    [move]
  }) {
    match move {
      :pick(choice) => {
        tale.say(lines_at(tale.beat)[choice])
        var wanted = latest
        wanted[beat] = choice
        var changes = 0
        for i in 0..10 {
          if wanted[i] != at_start[i] { changes += 1 }
        }

        if not is_closed and beat % 2 != lap % 2 and (lap == 0 or changes <= 3) { latest = wanted }
      }
      :on | :to_seam => {
        tale.step_on()
        if not is_closed { beat += 1 }
        if beat == 10 {
          calm_laps = if latest == at_start { calm_laps + 1 } else { 0 }
          (at_start, lap, beat, is_closed) = (latest, lap + 1, 0, calm_laps >= 2)
        }
      }
      :back => {
        tale.step_back()
        beat = max(beat - 1, 0)
      }
      :go_to(panel) => {
        tale.go_to(panel)
        if not is_closed { beat = panel }
      }
      :reopen => {
        tale.reopen()
        if is_closed { (is_closed, calm_laps) = (false, 0) }
      }
    }

    expect (tale.lap(), tale.beat, tale.is_closed) == (lap, beat, is_closed)
    expect tale.script.lines.all(line => line == lines_at(line.beat)[latest[line.beat]])
    expect tale.is_speaking() or tale.heard.has(tale.exchange())
  }

  // A tale that was really played is never set aside.
  expect json.try_decode<Tale>(json.encode(tale)) == tale
}
