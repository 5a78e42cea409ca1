import test_tabs { css }
import ../helpers { go_forward, heading, open_page, play_lap }
import ../rules/hearing { Exchange }
import ../rules/hint { Muddle, turns_in }
import ../rules/samples
import ../rules/tale { with_all_heard }
import ../story/lines { Line, beat_count }

test "the cat answers from the third lap, and only for the turn on which she's asked"
    with test_tabs {
  set_time_limit(120s)
  tab = open_page()
  play_lap(tab, [:cold, :not_slept])
  expect not tab.is_visible("Ask the cat")
  play_lap(tab, [:later_boat, :thanks, :nobody_makes])
  play_lap(tab)
  go_forward(tab, 6)
  expect tab.is_visible("Ask the cat")
  tab.click("Ask the cat")
  expect tab.texts(css(".cat q")) == ["It’s only clay."]
  go_forward(tab, 2)
  expect tab.count(css(".cat q")) == 0
}

test "a stuck player who does as she says gets the best ending, and asking changes nothing"
    with test_tabs {
  set_time_limit(240s)
  tab = open_page()
  play_lap(tab, [:not_slept, :cold])
  play_lap(tab)
  for _ in 0..80 {
    if tab.is_visible("Ask the cat") {
      saved = tab.stored(:local, "tale")
      tab.click("Ask the cat")
      expect saved is not none and tab.stored(:local, "tale") == saved
      words = tab.texts(css(".cat q"))[0]
      if tab.is_enabled(words) { tab.click(words) }
      expect tab.texts(css(".cat q")) == [words]
    }

    if tab.is_visible("Open it again") { break }
    go_forward(tab, 1)
  }

  expect heading(tab) == "One side, after all"
}

test "she says that a greyed-out line is for your next lap, and then it is" with test_tabs {
  set_time_limit(240s)
  tab = open_page()
  for _ in 0..2 { play_lap(tab) }
  tab.click("Open it again")
  play_lap(tab)
  for line in [Line.later_boat, :thanks, :nobody_makes] {
    tab.click(line.words)
    go_forward(tab, 2)
  }

  tab.click("Ask the cat")
  expect tab.is_disabled("It’s only clay.")
  expect tab.texts(css(".cat p"))
    == ["She sits on It’s only clay. It’s for your next lap as Jun, so carry on."]
  go_forward(tab, 4)
  play_lap(tab, [:not_slept, :cold])
  go_forward(tab, 6)
  tab.click("Ask the cat")
  expect tab.is_enabled("It’s only clay.")
  expect tab.texts(css(".cat p"))
    == ["She sits on It’s only clay. She’s thinking a lap or two ahead."]
}

test "she says that a line that's marked as hurting will land differently" with test_tabs {
  set_time_limit(120s)
  tab = open_page()
  play_lap(tab, [:not_slept, :cold])
  play_lap(tab)
  go_forward(tab, 1)
  tab.click("Ask the cat")
  expect tab.texts(css(".choice:has(.hurt) .words")) == ["I managed before you came."]
  expect tab.texts(css(".cat p")) == [
    "She sits on I managed before you came. It will land differently once the line before it changes.",
  ]
}

fn advice(tale: Tale) -> Text { "{hint_for(tale).words} {explanation(tale)}" }

test "she doesn't promise a line for your next lap if that lap's changes won't get to it" {
  var tale = Tale()
  samples.play_lap(edit tale, [:not_slept, :cold])
  samples.play_lap(edit tale, [:later_boat, :thanks, :nobody_makes])
  samples.play_lap(edit tale)
  for line in [Line.packed, :owe, :made_this] {
    tale.say(line)
    for _ in 0..2 { tale.step_on() }
  }

  expect advice(tale) == "Your hand is shaking. It’s only for now, and you’ll change it later."
}

test "to keep the ring open, she avoids a line that's marked as hurting if she can" {
  var tale = Tale()
  for last in [Line.go_on, :cold] {
    samples.play_lap(edit tale, [:not_slept, last])
    samples.play_lap(edit tale)
  }

  for _ in 0..9 { tale.step_on() }
  only_for_now = "It’s only for now, and you’ll change it later."
  expect advice(tale) == "Who’s going to light the kiln? {only_for_now}"

  // “That’s the ferry” is going to stay, so she can't say that this will land differently.
  expect advice(with_all_heard(tale)) == "Go on, then. {only_for_now}"
}

// The tale at each panel from this one on, for a player who does as she says.
fn future_of(turn: Tale) -> List<Tale> {
  var tale = copy turn, future = List<Tale>()
  while not tale.is_closed and tale.lap() < turn.lap() + 8 {
    if tale.is_speaking() { tale.say(hint_for(tale)) }
    future.push(tale)
    tale.step_on()
  }

  future
}

fn check_explanation(turn: Tale) {
  (line, said, future) = (hint_for(turn), explanation(turn), future_of(turn))
  is_greyed = not turn.can_say(line)
  expect said.contains("next lap") == is_greyed
  if is_greyed {
    expect said.contains("for your next lap as {turn.role().person}, so carry on")
    expect future[2 * beat_count].exchange().line == line
  }

  // Her line has to be there still, or be on its way, when the line before it changes.
  now = Exchange { before: turn.exchange().before, line }
  will_differ = future
      .map(tale => tale.script.exchange_at(turn.beat))
      .first_where(later => later.before != now.before and later.line == line)
      .map(later => later.effect() != now.effect())
    else false
  is_marked = turn.heard.has(now) and now.hurts()
  expect said.contains("land differently once the line before it changes")
    == (is_marked and will_differ)

  // Any other line that's marked as hurting is one that she owns up to taking back.
  is_kept = future[future.size - 1].script.lines.has(line)
  expect said.contains("only for now") == not is_kept
  expect not is_marked or will_differ or not is_kept
}

test "whatever she says of her line comes true for a player who follows her" (muddle: Muddle) {
  set_time_limit(120s)
  for turn in turns_in(muddle) {
    check_explanation(turn)
    check_explanation(with_all_heard(turn))
  }
}
