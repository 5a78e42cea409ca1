import icons { Icon }
import widgets/dialog
import widgets/shortcuts
import ./page/cabinet { Cabinet }
import ./page/desk { Desk }
import ./page/help { Help }
import ./page/keys
import ./page/narrator { Narrator }
import ./page/play
import ./page/record { Record }
import ./page/shelving
import ./page/stage { Stage }
import ./print/preview { Preview }

// A tale or a ring can't be got back, so the page never gives one up without asking.
claim before play.start_over() { dialog.confirm returned true }
claim before shelving.remove(_) { dialog.confirm returned true }

// And nothing else changes what's saved but the four moves and the shelf. What those save is
// only tested.
claim never uses Storage.set except [
  play.step_on,
  play.step_back,
  play.say,
  play.reopen,
  play.start_over,
  shelving.keep,
  shelving.remove,
  shelving.see_notice,
]

view Page() {
  var listener = shortcuts.Listener()
  var shows_preview = false

  // Another tab can reopen the ring while its sheet is showing.
  task put_sheet_away {
    run while not play.tale.is_closed

    @shows_preview = false
  }

  fn press(event: KeyEvent) {
    if @listener.press(event, keys.commands) is some(key) { keys.run(key, is_repeat: event.repeat) }
  }

  <div class="dark room side-{play.side.name}" on.keydown={press(event)}>
    <Masthead/>
    <main>
      <div class="table">
        <div>
          <Stage
            script={play.tale.script}
            heard={play.tale.heard}
            position={play.position}
            is_closed={play.tale.is_closed}
            can_step_back={play.can_step_back}
            on.step_on={play.step_on()}
            on.step_back={play.step_back()}
            on.tap_on={play.tap_on(value)}
          />
          <Narrator/>
        </div>
        <Desk on.print={@shows_preview = true}/>
      </div>
      <Record
        script={play.tale.script}
        heard={play.tale.heard}
        current={if play.tale.is_closed { none } else { play.tale.beat }}
      />
    </main>
    if @shows_preview and play.tale.is_closed {
      <Preview script={play.tale.script} on.close={@shows_preview = false}/>
    }
    <dialog.ConfirmDialog/>
  </div>
}

view Masthead() {
  var shows_shelf = false
  var shows_help = false

  <header class="masthead">
    <h1>"The One-Sided Quarrel"</h1>
    <button class="ghost" aria-label="Shelf" on.click={@shows_shelf = true}>
      <Icon name={icons.amphora}/><span class="wide-only">"Shelf"</span>
    </button>
    <button class="ghost" aria-label="How to play" on.click={@shows_help = true}>
      <Icon name={icons.circle_question_mark}/><span class="wide-only">"How to play"</span>
    </button>
    <button class="ghost" aria-label="Start over" on.click={await offer_to_start_over()}>
      <Icon name={icons.rotate_ccw}/><span class="wide-only">"Start over"</span>
    </button>
  </header>
  if @shows_shelf { <Cabinet on.close={@shows_shelf = false}/> }
  if @shows_help { <Help on.close={@shows_help = false}/> }
}

fn offer_to_start_over() {
  detail = "Your lines, and all that you’ve learned about the two of them, will be forgotten. Your shelf stays."
  if await dialog.confirm(
    "Start over?",
    detail: detail,
    accept: "Forget it all",
    is_destructive: true,
  ) {
    play.start_over()
  }
}
