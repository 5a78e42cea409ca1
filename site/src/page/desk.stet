// The column beside the ring, which says who you are and lets you move.
import icons { Icon }
import ../art/figures { Head }
import ../rules/script { Script }
import ../story/lines { beat_count }
import ./double_press
import ./finale { Finale, ReadingFinale }
import ./play
import ./travel { Travel, can_go_back }
import ./turns { Listening, Speaking }

pub view Desk(on.print) {
  // A turn scrolls on a small screen, and the box stays from one to the next.
  task start_at_top {
    restart on play.tale.beat, play.tale.is_closed

    Window.scroll("turn", 0, 0)
  }

  <section
    class="desk"
    id="desk"
    class.speaking={play.tale.is_speaking()}
    aria-label="Your side"
    tabindex="-1"
  >
    if not play.tale.is_closed { <Identity/> }
    <div class="turn" id="turn" aria-live="polite">
      if play.tale.is_closed {
        <Finale on.print={on.print()}/>
      } else if play.tale.is_speaking() {
        <Speaking/>
      } else {
        <Listening exchange={play.tale.exchange()}/>
      }
    </div>
    <Steps/>
    <Below/>
  </section>
}

pub view ReadingDesk(script: Script, on.travel: Travel, on.print) {
  // The button that led here has gone, and a screen reader would otherwise be left nowhere.
  <section class="desk" id="desk" aria-label="The ending" tabindex="-1" autofocus>
    <div class="turn" id="turn"><ReadingFinale script={script} on.print={on.print()}/></div>
    <footer>
      <button on.click={on.travel(:back)}><Icon name={icons.arrow_left}/>"Back"</button>
      <button class="onward" on.click={on.travel(:onward(is_repeat: false))}>
        "Next"<Icon name={icons.arrow_right}/>
      </button>
    </footer>
    <Below/>
  </section>
}

// Shows either desk from the start of its turn, with as much of the ring as fits. The focus comes
// too, so that it isn't left on something out of sight.
pub fn return_to_desk() {
  Window.focus("desk")
  Window.scroll("turn", 0, 0)
  Window.scroll("html", 0, 0)
  Window.scroll_into_view("desk")
}

// On a phone the desk ends where the screen does, so nothing else shows that the page goes on.
view Below() {
  <p class="below">"Conversation and histories below"<Icon name={icons.chevron_down}/></p>
}

view Identity() {
  live role = play.tale.role()

  <header>
    <svg class="drawing {@role.name}" viewBox="-58 -62 116 116" aria-hidden="true">
      <Head role={@role} look={:plain}/>
    </svg>
    <hgroup>
      <h2>"You are {@role.person}, {@role.trade}"</h2>
      <p class="place">"Lap {play.tale.lap() + 1}, panel {play.tale.beat + 1} of {beat_count}"</p>
    </hgroup>
  </header>
}

view Steps() {
  // Not every browser says what made a click, so this is taken from the press before it.
  var is_touched = false

  fn go_on(event: PointerEvent) {
    // A click that comes from a key has no count.
    if @is_touched and event.click_count > 0 { return play.tap_on(event) }
    play.travel(:onward(is_repeat: event.click_count > 1))
  }

  // A tap that's too soon never comes as a click.
  fn lift(event: PointerEvent) {
    if @is_touched and double_press.is_too_soon(event.time_stamp) { play.count_tap(event) }
  }

  <footer>
    <button
      disabled={not can_go_back(play.position, play.tale.is_closed)}
      on.click={play.travel(:back)}
    >
      <Icon name={icons.arrow_left}/>"Back"
    </button>
    <button
      class="onward"
      class.primary={not play.tale.is_closed}
      on.pointerdown={@is_touched = event.touch or event.pen}
      on.pointerup={lift(event)}
      on.click={go_on(event)}
    >
      {onward_label()}<Icon name={icons.arrow_right}/>
    </button>
  </footer>
}

fn onward_label() -> Text {
  if not play.tale.is_at_seam() { return "Next" }
  if play.tale.is_closing() { "Close the ring" } else { "Become {play.tale.role().other().person}" }
}
