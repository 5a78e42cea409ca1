// The shelf, which the browser keeps apart from the tale, so that damage to one spares the other.
import json { Json }
import storage
import ../rules/script { Script }
import ../rules/shelf { Shelf }
import ../rules/tale { Tale }
import ./play

data Saved { shelf: Shelf }
Saved is Json

live saved = storage.slot("shelf", Saved { shelf: Shelf() })

// A closed tale's ring is on the shelf even before it has been saved there.
pub live shelf = with_ring_of(play.tale, @saved.value.shelf)

fn with_ring_of(tale: Tale, take shelf: Shelf) -> Shelf {
  shelf.keep(tale)
  shelf
}

// The tale may have closed before there was a shelf. A tale that's heard of from another tab is
// left to that tab, since two that save at once can lose a ring.
task keep_first_tale { keep(play.tale) }

pub fn keep(tale: Tale) {
  if tale.is_closed { @saved.change(it => it.shelf.keep(tale)) }
}

// Another tab may have closed the tale on this ring while the player was being asked.
pub fn remove(script: Script) {
  tale = play.newest_tale()
  @saved.change(it => it.shelf.remove(script, tale))
}
