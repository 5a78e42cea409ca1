import ../story/lines { Line, lines_at }

pub fn script_of(lines: [Line]) -> Script {
  var script = Script.opening()
  for line in lines { script = script.saying(line) }
  script
}

pub const truce_lines: List<Line> = [
  :packed, :nobody_asked, :own_mind, :nothing_left, :made_this, :it_will_do, :shaking, :not_worry,
  :ferry, :cold,
]

pub const whole_lines: List<Line> = [
  :later_boat, :managed, :thanks, :cheap, :nobody_makes, :give_it, :only_clay, :not_slept, :ferry,
  :cold,
]

pub fn script_for(ending: Ending) -> Script {
  match ending {
    :cracked => Script.opening()
    :potter_pays => script_of(whole_lines).saying(:will_write)
    :apprentice_pays => script_of(whole_lines).saying(:go_on)
    :truce => script_of(truce_lines)
    :whole => script_of(whole_lines)
  }
}

test "each ending can be reached" {
  expect ending_of(Script.opening()) == :cracked
  expect ending_of(script_of(truce_lines)) == :truce
  expect ending_of(script_of(whole_lines)) == :whole
}

test "a one-sided ending names the one who is hurt" {
  // Jun hears the first as being sent away, and Berit hears the second as pity.
  expect ending_of(script_of(whole_lines).saying(:go_on)) == :apprentice_pays
  expect ending_of(script_of(whole_lines).saying(:will_write)) == :potter_pays
}

test "neither of them can mend the quarrel alone" {
  first_beat = each(0, 1)
  var scripts: List<Script> = [Script.opening()]
  for beat in first_beat..10 by 2 {
    scripts = scripts.flat_map(script => lines_at(beat).map(line => script.saying(line)))
  }

  expect scripts.size == 243 and scripts.all(script => not ending_of(script).is_livable)
}
