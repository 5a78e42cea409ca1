// The frame that playing and reading share: the ring, the desk beside it, the record below, and the
// sheet to print. It only shows what it's given, and tells its owner of each move.
import ../print/preview { Preview }
import ../rules/hearing { Exchange }
import ../rules/position { beat_at, side_at }
import ../rules/script { Script }
import ../rules/tale { Tale }
import ./desk { Desk }
import ./finale { Offers }
import ./keys { shortcut_keys }
import ./presses/presses { judge }
import ./record { Record }
import ./room { Room }
import ./stage { Stage }
import ./travel { Travel }

// `tale` is none for a ring that's being read. The children go on the desk, and `way_out` is the
// last of a closed ring's buttons.
pub view Screen(
  script: Script,
  heard: [Exchange],
  position: Int,
  tale: Tale? = none,
  tools: view(),
  narrator: view(),
  children: view(),
  way_out: view(),
  on.travel: Travel,
  on.pick: Int,
) {
  var shows_preview = false
  live is_read = tale is none
  live is_closed = tale?.is_closed else true
  live can_go_back = @is_closed or beat_at(position) > 0
  live presses = judge(@is_read, on.travel: on.travel(value))
  live keys = shortcut_keys(on.travel: on.travel(value), on.pick: on.pick(value))

  // Another tab can reopen the ring while its sheet is showing.
  task put_sheet_away {
    run while not @is_closed

    @shows_preview = false
  }

  <Room side={side_at(position)} tools={tools} on.keydown={@keys.press(event)}>
    <main>
      <div class="table">
        <div>
          <Stage
            script={script}
            heard={heard}
            position={position}
            is_closed={@is_closed}
            can_go_back={@can_go_back}
            presses={@presses}
            on.travel={on.travel(value)}
          />
          narrator()
        </div>
        <Desk
          tale={tale}
          can_go_back={@can_go_back}
          presses={@presses}
          on.travel={on.travel(value)}
        >
          children()
          if @is_closed {
            <Offers script={script} on.print={@shows_preview = true}>way_out()</Offers>
          }
        </Desk>
      </div>
      <Record
        script={script}
        heard={heard}
        current={if @is_closed { none } else { beat_at(position) }}
        is_read={@is_read}
        on.go_to={on.travel(:to_line(value))}
      />
    </main>
    if @shows_preview and @is_closed {
      <Preview script={script} on.close={@shows_preview = false}/>
    }
  </Room>
}
