// The screen on which the tale is played.
import icons { Icon }
import ../print/preview { Preview }
import ../rules/position { side_at }
import ../story/lines { lines_at }
import ./desk { Desk }
import ./keys { shortcut_keys }
import ./modal
import ./narrator { Narrator }
import ./play
import ./record { Record }
import ./room { Room }
import ./stage { Stage }

pub view Playing() {
  live keys =
    shortcut_keys(on.travel: play.travel(value), on.pick: play.say(lines_at(play.tale.beat)[value]))

  var shows_preview = false

  // Another tab can reopen the ring while its sheet is showing.
  task put_sheet_away {
    run while not play.tale.is_closed

    @shows_preview = false
  }

  <Room side={side_at(play.position)} on.keydown={@keys.press(event)}>
    view tools() {
      <button class="ghost" aria-label="Start over" on.click={await offer_to_start_over()}>
        <Icon name={icons.rotate_ccw}/><span class="wide-only">"Start over"</span>
      </button>
    }
    <main>
      <div class="table">
        <div>
          <Stage
            script={play.tale.script}
            heard={play.tale.heard}
            position={play.position}
            is_closed={play.tale.is_closed}
            on.travel={play.travel(value)}
            on.tap_on={play.tap_on(value)}
            on.ignored_tap={play.count_tap(value)}
          />
          <Narrator/>
        </div>
        <Desk on.print={@shows_preview = true}/>
      </div>
      <Record
        script={play.tale.script}
        heard={play.tale.heard}
        current={if play.tale.is_closed { none } else { play.tale.beat }}
        on.go_to={play.travel(:to_line(value))}
      />
    </main>
    if @shows_preview and play.tale.is_closed {
      <Preview script={play.tale.script} on.close={@shows_preview = false}/>
    }
  </Room>
}

fn offer_to_start_over() {
  detail = "Your lines, and all that you’ve learned about the two of them, will be forgotten. Your shelf stays."
  if await modal.confirm("Start over?", detail: detail, accept: "Forget it all") {
    play.start_over()
  }
}
