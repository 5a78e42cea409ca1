// The screen on which the tale is played.
import icons { Icon }
import widgets/shortcuts
import ../print/preview { Preview }
import ./desk { Desk }
import ./keys
import ./modal
import ./narrator { Narrator }
import ./play
import ./record { Record }
import ./room { Room }
import ./stage { Stage }

pub view Playing() {
  var listener = shortcuts.Listener()
  var shows_preview = false

  // Another tab can reopen the ring while its sheet is showing.
  task put_sheet_away {
    run while not play.tale.is_closed

    @shows_preview = false
  }

  fn press(event: KeyEvent) {
    if @listener.press(event, keys.commands) is some(key) { keys.run(key, is_repeat: event.repeat) }
  }

  <Room side={play.side} on.keydown={press(event)}>
    view tools() {
      <button class="ghost" aria-label="Start over" on.click={await offer_to_start_over()}>
        <Icon name={icons.rotate_ccw}/><span class="wide-only">"Start over"</span>
      </button>
    }
    <main>
      <div class="table">
        <div>
          <Stage
            script={play.tale.script}
            heard={play.tale.heard}
            position={play.position}
            is_closed={play.tale.is_closed}
            can_step_back={play.can_step_back}
            on.step_on={play.step_on()}
            on.step_back={play.step_back()}
            on.tap_on={play.tap_on(value)}
            on.ignored_tap={play.count_tap(value)}
          />
          <Narrator/>
        </div>
        <Desk on.print={@shows_preview = true}/>
      </div>
      <Record
        script={play.tale.script}
        heard={play.tale.heard}
        current={if play.tale.is_closed { none } else { play.tale.beat }}
        on.go_to={play.go_to(value)}
      />
    </main>
    if @shows_preview and play.tale.is_closed {
      <Preview script={play.tale.script} on.close={@shows_preview = false}/>
    }
  </Room>
}

fn offer_to_start_over() {
  detail = "Your lines, and all that you’ve learned about the two of them, will be forgotten. Your shelf stays."
  if await modal.confirm("Start over?", detail: detail, accept: "Forget it all") {
    play.start_over()
  }
}
