// The rings that the player has closed.
import json { Json }
import ./ending { Ending, ending_of }
import ./script { Script }
import ./tale { Tale }

// The order of the shelf's groups, which is from the best ending to the worst.
pub const places: List<Ending> = [:whole, :truce, :potter_pays, :apprentice_pays, :cracked]

claim every ending: Ending { places.count_of(ending) == 1 }

// A ring, and the fewest laps that it has closed in.
pub data Kept { script: Script, laps: Int } where laps >= 2
pub Kept is Json

// The oldest ring comes first.
pub type Shelf { pub readonly rings: List<Kept> }
  // The same ten lines are kept once.
  // allow(slow-guard): each ring takes at least two laps by hand, so a shelf stays small.
  claim every later in 0..@rings.size {
    every earlier in 0..later { @rings[earlier].script != @rings[later].script }
  }
  // Nothing but removing takes a ring off, moves it or adds to its laps.
  claim every method except [remove] {
    @rings.size >= (old @rings).size and every i, was in old @rings {
      @rings[i].script == was.script and @rings[i].laps <= was.laps
    }
  }

pub Shelf is Json

pub fn Shelf.new() -> Shelf {
  claim result.rings.is_empty()

  Shelf { rings: [] }
}

pub fn Shelf.has(self, script: Script) -> Bool {
  claim result == any ring in @rings { ring.script == script }

  @rings.any(ring => ring.script == script)
}

pub fn is_closed_on(tale: Tale, script: Script) -> Bool { tale.is_closed and tale.script == script }

// This is the only way on to the shelf, and it takes a tale, which a link doesn't hold.
pub fn Shelf.keep(edit self, tale: Tale) {
  claim if not tale.is_closed { identical(self, old self) }
  claim if tale.is_closed and not (old self).has(tale.script) {
    @rings == old @rings + [Kept { script: tale.script, laps: tale.lap() }]
  }

  claim if tale.is_closed and (old self).has(tale.script) {
    @rings.size == (old @rings).size and every i, was in old @rings {
      @rings[i].laps == if was.script == tale.script { min(was.laps, tale.lap()) } else { was.laps }
    }
  }

  // Nobody loses a ring that they've closed, or finds one that they haven't.
  claim every script: Script {
    @has(script) == ((old self).has(script) or (tale.is_closed and tale.script == script))
  }

  if not tale.is_closed { return }
  if @rings.find_where(ring => ring.script == tale.script) is some(at) {
    @rings[at] = Kept { script: tale.script, laps: min(@rings[at].laps, tale.lap()) }
  } else {
    @rings.push(Kept { script: tale.script, laps: tale.lap() })
  }
}

// Does nothing if the tale is closed on this ring.
pub fn Shelf.remove(edit self, script: Script, tale: Tale) {
  claim if tale.is_closed and tale.script == script {
    identical(self, old self)
  } else {
    @rings == (old @rings).filter(ring => ring.script != script)
  }

  if not is_closed_on(tale, script) { @rings.retain(ring => ring.script != script) }
}

// The rings that have this ending, with the newest first.
pub fn Shelf.group(self, ending: Ending) -> List<Kept> {
  claim result.reversed() == @rings.filter(ring => ending_of(ring.script) == ending)

  @rings.filter(ring => ending_of(ring.script) == ending).reversed()
}

pub fn Shelf.endings_found(self) -> Int {
  claim result == Ending.all.count(ending => @rings.any(ring => ending_of(ring.script) == ending))

  Ending.all.count(ending => not @group(ending).is_empty())
}
