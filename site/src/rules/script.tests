test "every line of the opening quarrel hurts" {
  expect Script.opening().exchanges().count(exchange => exchange.hurts()) == 10
}

test "the first line answers the last" {
  script = Script.opening().saying(:kiln)
  expect script.exchange_at(0) == Exchange { before: :kiln, line: :packed }
}

test "a beat that's changed twice is one change, and none once it's put back" {
  opening = Script.opening()
  changed = opening.saying(:wood).saying(:later_boat).saying(:cold)
  expect changed.changes_from(opening) == 2
  expect changed.saying(:packed).changes_from(opening) == 1
}
