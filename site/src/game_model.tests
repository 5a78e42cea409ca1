// The game as README.md tells it, for the page to be compared with. It shares only the story's
// tables with the page, and nothing from rules/.
import ./story/lines { Line, lines_at }
import ./story/people { Effect, Memory, Role, touch }
import ./story/readings { Reading, reading }

const opening: List<Line> = [
  :packed, :managed, :owe, :cheap, :made_this, :give_it, :shaking, :know_by_now, :ferry, :go_on,
]

pub data Game {
  lines: List<Line> = opening,
  at_start: List<Line> = opening,
  lap: Int = 0,
  beat: Int = 0,
  // How many laps in a row have been unchanged.
  calm_laps: Int = 0,
  // How far a closed ring has been turned.
  browsed: Int = 0,
  heard: List<(Line, Line)> = [(:go_on, :packed)],
  // Each time that a ring has closed, with its laps. Removing a ring forgets all of its closings.
  closings: List<(List<Line>, Int)> = [],
}

pub fn side_on(lap: Int) -> Role { Role.all[lap.floor_mod(2)] }

// Berit hears the first line, and is the player on the first lap.
pub fn hearer_of(beat: Int) -> Role { side_on(beat) }

pub fn Game.is_closed(self) -> Bool { @calm_laps == 2 }

pub fn Game.is_speaking(self) -> Bool { not @is_closed() and hearer_of(@beat) != side_on(@lap) }

pub fn Game.before(self, beat: Int) -> Line { @lines[(beat + 9) % 10] }

pub fn Game.knows(self, line: Line) -> Bool { @heard.has((@before(line.beat), line)) }

pub fn Game.reading_of(self, line: Line) -> Reading {
  reading(@before(line.beat), line) else panic("they're neighbors")
}

fn effect_after(before: Line, line: Line) -> Effect {
  touch(hearer_of(line.beat), (reading(before, line) else panic("they're neighbors")).meaning)
}

pub fn Game.effect_of(self, line: Line) -> Effect { effect_after(@before(line.beat), line) }

pub fn Game.known_effects(self) -> List<Effect> {
  @lines.filter(line => @knows(line)).map(line => @effect_of(line))
}

pub fn Game.has_touched(self, memory: Memory) -> Bool {
  @heard.any(((before, line)) => effect_after(before, line).memory() == memory)
}

pub fn Game.changes(self) -> Int { @lines.count(line => not @at_start.has(line)) }

pub fn Game.would_close(self) -> Bool { @calm_laps == 1 and @changes() == 0 }

pub fn Game.allows(self, line: Line) -> Bool {
  var tried = copy self
  tried.lines[@beat] = line
  @is_speaking() and (@lap == 0 or tried.changes() <= 3)
}

pub fn Game.pick(edit self, choice: Int) {
  line = lines_at(@beat)[choice]
  if @allows(line) { @lines[@beat] = line }
}

pub fn Game.go_on(edit self) {
  if @is_closed() {
    @browsed += 1
  } else if @beat < 9 {
    @beat += 1
  } else {
    @calm_laps = if @changes() == 0 { @calm_laps + 1 } else { 0 }
    @at_start = copy @lines
    (@lap, @beat) = (@lap + 1, 0)
    if @is_closed() { @closings.push((@lines, @lap)) }
  }

  @listen()
}

pub fn Game.go_back(edit self) {
  if @is_closed() { @browsed -= 1 } else { @beat = max(@beat - 1, 0) }
  @listen()
}

// Pressing a line saves counting presses of Next or Back. On a closed ring they go on until its
// listener's side is in front.
pub fn Game.press_line(edit self, beat: Int) {
  if @is_closed() {
    while @browsed.floor_mod(10) != beat
        or side_on(@lap + @browsed.floor_div(10)) != hearer_of(beat) {
      @go_on()
    }
  } else {
    while @beat != beat {
      if @beat < beat { @go_on() } else { @go_back() }
    }
  }
}

pub fn Game.reopen(edit self) { (@calm_laps, @browsed) = (0, 0) }

pub fn Game.start_over(edit self) { self = Game { closings: @closings } }

pub fn Game.has_shelved(self, ring: [Line]) -> Bool { @closings.any(closing => closing.0 == ring) }

pub fn Game.can_remove(self, ring: [Line]) -> Bool { not (@is_closed() and @lines == ring) }

pub fn Game.remove(edit self, ring: [Line]) {
  if @can_remove(ring) { @closings.retain(closing => closing.0 != ring) }
}

fn Game.listen(edit self) {
  if hearer_of(@beat) == side_on(@lap) { @heard.push((@before(@beat), @lines[@beat])) }
}

pub fn Game.ending_title(self) -> Text {
  effects = @lines.map(line => @effect_of(line))
  hurt = Memory.all.filter(memory => effects.has(:hurts(memory))).map(memory => memory.owner)
  if hurt.has(:potter) and hurt.has(:apprentice) { return "Cracked through" }
  if hurt.first() is some(role) { return "One-sided, against {role.person}" }
  if Memory.all.all(memory => effects.has(:eases(memory))) {
    "One side, after all"
  } else {
    "It holds water"
  }
}

const groups: List<Text> = [
  "One side, after all",
  "It holds water",
  "One-sided, against Berit",
  "One-sided, against Jun",
  "Cracked through",
]

// The rings of one group, in the order that the shelf shows them.
fn Game.rings_under(self, title: Str) -> List<List<Line>> {
  var rings = List<List<Line>>()
  for (lines, _) in @closings {
    if Game { lines }.ending_title() == title and not rings.has(lines) { rings.insert(0, lines) }
  }

  rings
}

// The shelf's count, and then each group's title, with its rings' laps and lines.
pub fn Game.shelf_texts(self) -> List<Text> {
  found = groups.filter(title => not @rings_under(title).is_empty())
  var texts: List<Text> = ["Endings found: {found.size} of 5"]
  for title in found {
    texts.push(title)
    for ring in @rings_under(title) {
      laps = @closings.filter(closing => closing.0 == ring).map(closing => closing.1)
      texts.push("Closed after {laps.sorted()[0]} laps")
      for line in ring { texts.push(line.words) }
    }
  }

  texts
}

// Where a ring stands, as its group and its place in that, which both count from one.
pub fn Game.place_of(self, ring: [Line]) -> (Int, Int)? {
  title = Game { lines: ring }.ending_title()
  (try groups.find(title) + 1, try @rings_under(title).find_where(other => other == ring) + 1)
}
