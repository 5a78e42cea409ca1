// The shelf, which the browser keeps apart from the tale, so that damage to one spares the other.
import json { Json }
import storage
import ../rules/script { Script }
import ../rules/shelf { Shelf }
import ../rules/tale { Tale }
import ./play

// The notice that a damaged shelf was set aside is saved with the new one, since a ring can be
// shelved long before the player looks.
type Notice = absent | unseen | seen
Notice is Json

data Saved { shelf: Shelf, notice: Notice = :absent }
Saved is Json

live saved = storage.slot("shelf", Saved { shelf: Shelf() })

// A closed tale's ring is on the shelf even before it has been saved there.
pub live shelf = with_ring_of(play.tale, @saved.value.shelf)

pub live has_notice = @saved.is_unreadable or @saved.value.notice != :absent

fn with_ring_of(tale: Tale, take shelf: Shelf) -> Shelf {
  shelf.keep(tale)
  shelf
}

// The tale may have closed before there was a shelf. A tale that's heard of from another tab is
// left to that tab, since two that save at once can lose a ring.
task keep_first_tale { keep(play.tale) }

pub fn keep(tale: Tale) {
  if not tale.is_closed { return }
  is_damaged = is_damaged_now()
  @saved.change(it => {
    if is_damaged { it.notice = :unseen }
    if it.notice == :seen and not it.shelf.has(tale.script) { it.notice = :absent }
    it.shelf.keep(tale)
  })
}

pub fn see_notice() {
  is_damaged = is_damaged_now()
  @saved.change(it => if is_damaged or it.notice == :unseen { it.notice = :seen })
}

fn is_damaged_now() -> Bool {
  @saved.read_again()
  @saved.is_unreadable
}

// Another tab may have closed the tale on this ring while the player was being asked.
pub fn remove(script: Script) {
  tale = play.newest_tale()
  @saved.change(it => it.shelf.remove(script, tale))
}
