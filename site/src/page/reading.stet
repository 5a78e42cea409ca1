// The screen on which a closed ring is read. Nothing here is given the tale.
import widgets/shortcuts
import ../print/preview { Preview }
import ../rules/script { Script }
import ../rules/tale { position_of_thought, role_on }
import ../story/lines { Beat, beat_count }
import ./desk { ReadingDesk }
import ./keys
import ./narrator { ReadingNarrator }
import ./record { Record }
import ./room { Room }
import ./stage { Stage }

pub view Reading(script: Script) {
  var listener = shortcuts.Listener()
  var shows_preview = false
  var position = 0
  live heard = script.exchanges()

  fn go_to(beat: Beat) {
    // Pressing a line here never changes the tale.
    claim never uses Storage

    @position = position_of_thought(beat)
  }

  fn press(event: KeyEvent) {
    match @listener.press(event, keys.commands) else return {
      :onward => @position += 1
      :back => @position -= 1
      :pick(_) => {}
    }
  }

  <Room side={role_on(@position.floor_div(beat_count))} on.keydown={press(event)}>
    <main>
      <div class="table">
        <div>
          <Stage
            script={script}
            heard={@heard}
            position={@position}
            is_closed={true}
            can_step_back={true}
            on.step_on={@position += 1}
            on.step_back={@position -= 1}
            on.tap_on={@position += 1}
          />
          <ReadingNarrator/>
        </div>
        <ReadingDesk script={script} position={edit @position} on.print={@shows_preview = true}/>
      </div>
      <Record script={script} heard={@heard} is_read={true} on.go_to={go_to(value)}/>
    </main>
    if @shows_preview {
      <Preview script={script} on.close={@shows_preview = false}/>
    }
  </Room>
}
