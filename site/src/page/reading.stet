// The screen on which a closed ring is read. Nothing here is given the tale.
import ../rules/script { Script }
import ./finale { BackToTale, ReadingFinale }
import ./narrator { ReadingNarrator }
import ./screen { Screen }
import ./travel { Travel, closed_ring }

pub view Reading(script: Script) {
  live ring = closed_ring(0)
  live heard = script.exchanges()

  fn travel(way: Travel) {
    // Turning the ring here never changes the tale.
    claim never uses Storage

    @ring.turn(way)
  }

  <Screen
    script={script}
    heard={@heard}
    position={@ring.position}
    narrator={ReadingNarrator}
    way_out={BackToTale}
    on.travel={travel(value)}
  >
    <ReadingFinale script={script}/>
  </Screen>
}
