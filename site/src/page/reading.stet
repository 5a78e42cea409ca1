// The screen on which a closed ring is read. Nothing here is given the tale.
import ../print/preview { Preview }
import ../rules/position { side_at }
import ../rules/script { Script }
import ./desk { ReadingDesk }
import ./keys { shortcut_keys }
import ./narrator { ReadingNarrator }
import ./record { Record }
import ./room { Room }
import ./stage { Stage }
import ./travel { Travel, closed_ring }

pub view Reading(script: Script) {
  var shows_preview = false
  live ring = closed_ring(0)
  live keys = shortcut_keys(on.travel: travel(value))
  live heard = script.exchanges()

  fn travel(way: Travel) {
    // Turning the ring here never changes the tale.
    claim never uses Storage

    @ring.turn(way)
  }

  <Room side={side_at(@ring.position)} on.keydown={@keys.press(event)}>
    <main>
      <div class="table">
        <div>
          <Stage
            script={script}
            heard={@heard}
            position={@ring.position}
            is_closed={true}
            on.travel={travel(value)}
            on.tap_on={travel(:onward(is_repeat: false))}
          />
          <ReadingNarrator/>
        </div>
        <ReadingDesk script={script} on.travel={travel(value)} on.print={@shows_preview = true}/>
      </div>
      <Record script={script} heard={@heard} is_read={true} on.go_to={travel(:to_line(value))}/>
    </main>
    if @shows_preview {
      <Preview script={script} on.close={@shows_preview = false}/>
    }
  </Room>
}
