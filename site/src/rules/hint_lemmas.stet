// The steps behind the claims about the cat. None of this is part of the page.
part of hint

proof fn another_line_keeps_it_open(tale: Tale, wanted: Line, other: Line) {
  require not tale.is_closed and tale.is_speaking() and after_saying(tale, wanted).is_closing()
  require wanted.beat == tale.beat and other.beat == tale.beat and other != wanted
  claim tale.can_say(wanted) and not after_saying(tale, other).is_closing()
}

proof fn she_keeps_her_destination(script: Script, line: Line) {
  require line.beat >= last_turns or line == destination(script).lines[line.beat]
  claim destination(script.saying(line)) == destination(script)

  prove every ring in whole_rings {
    distance(script.saying(line), ring) + miss(script.lines[line.beat], ring)
      == distance(script, ring) + miss(line, ring)
  } by {
    one_line_changes_the_distance(script, line, ring)
  }
}

// What one line adds to the distance.
spec fn miss(line: Line, ring: Script) -> Int {
  if line.beat < last_turns and line != ring.lines[line.beat] { 1 } else { 0 }
}

proof fn one_line_changes_the_distance(script: Script, line: Line, ring: Script) {
  claim distance(script.saying(line), ring) + miss(script.lines[line.beat], ring)
    == distance(script, ring) + miss(line, ring)
}
