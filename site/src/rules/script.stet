// One whole conversation: a line for each beat.
import json { Json }
import ../story/lines { Beat, Line, beat_before, beat_count }
import ./hearing { Exchange }

pub type Script { pub readonly lines: List<Line> }
  claim @lines.size == beat_count
  claim every beat in 0..beat_count { @lines[beat].beat == beat }

pub Script is Json

// The quarrel as it stands before the player comes to it. Every line of it hurts.
pub fn Script.opening() -> Script {
  Script {
    lines: [
      :packed, :managed, :owe, :cheap, :made_this, :give_it, :shaking, :know_by_now, :ferry, :go_on,
    ],
  }
}

// The same script, with this line in place of the one at its beat.
pub fn Script.saying(self, line: Line) -> Script {
  claim result.lines[line.beat] == line
  claim every beat in 0..beat_count { beat == line.beat or result.lines[beat] == @lines[beat] }

  var lines = copy @lines
  lines[line.beat] = line
  Script { lines }
}

pub fn Script.changes_from(self, earlier: Script) -> Int {
  claim result == range_list(0, beat_count).count(beat => @lines[beat] != earlier.lines[beat])

  @lines.count(line => line != earlier.lines[line.beat])
}

pub fn Script.exchange_at(self, beat: Beat) -> Exchange {
  claim result.line == @lines[beat]
  claim result.before == @lines[(beat + beat_count - 1) % beat_count]

  Exchange { before: @lines[beat_before(beat)], line: @lines[beat] }
}

pub fn Script.exchanges(self) -> List<Exchange> {
  claim result.size == beat_count
  claim every beat in 0..beat_count { result[beat] == @exchange_at(beat) }

  @lines.map(line => @exchange_at(line.beat))
}
