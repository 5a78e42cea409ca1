// How a ring is written in a link: a digit for each panel, which is the key that picks its line.
// Links that have been given away depend on this, and so on the order of each beat's lines.
import ../story/lines { Line, beat_count }
import ./script { Script }

fn digit_of(line: Line) -> u8 { '1' + u8(Int(line) % 3) }

pub fn code_of(script: Script) -> Text {
  claim result.size == beat_count
  claim every beat in 0..beat_count { result[beat] == digit_of(script.lines[beat]) }

  var code = ""
  for line in script.lines { code.push(digit_of(line)) }
  code
}

pub fn script_in(code: Str) -> Script? {
  claim (result is not none)
    == (code.size == beat_count and every digit in code.bytes { '1' <= digit <= '3' })
  claim if result is some(script) {
    every beat in 0..beat_count { digit_of(script.lines[beat]) == code[beat] }
  }

  if code.size != beat_count { return none }
  var script = Script.opening()
  for beat in 0..beat_count {
    line = try Line.all.first_where(line => line.beat == beat and digit_of(line) == code[beat])
    script = script.saying(line)
  }

  script
}

// A link shows exactly the ring that it was copied from, and no other link shows that ring.
pub proof fn a_code_holds_its_ring(script: Script, code: Str) {
  claim script_in(code_of(script)) == script
  claim if script_in(code) == script { code == code_of(script) }
}
