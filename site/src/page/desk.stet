// The column beside the ring, which says who you are and lets you move.
import icons { Icon }
import ../art/figures { Head }
import ../rules/tale { Tale }
import ../story/lines { beat_count }
import ./double_press
import ./travel { Travel }

// `tale` is none for a ring that's being read. The children are the turn, or the ending.
pub view Desk(
  tale: Tale?,
  can_go_back: Bool,
  children: view(),
  on.travel: Travel,
  on.tap_on: PointerEvent,
  on.ignored_tap: PointerEvent,
) {
  live is_read = tale is none

  // A turn scrolls on a small screen, and the box stays from one to the next.
  task start_at_top {
    restart on tale?.beat, tale?.is_closed

    Window.scroll("turn", 0, 0)
  }

  // The button that led to a reading has gone, so without the focus here a screen reader would be
  // left nowhere.
  <section
    class="desk"
    id="desk"
    class.speaking={tale is some(played) and played.is_speaking()}
    aria-label={if @is_read { "The ending" } else { "Your side" }}
    tabindex="-1"
    autofocus={@is_read}
  >
    if tale is some(played) and not played.is_closed { <Identity tale={played}/> }
    <div class="turn" id="turn" aria-live={if not @is_read { "polite" }}>
      children()
    </div>
    <Steps
      tale={tale}
      can_go_back={can_go_back}
      on.travel={on.travel(value)}
      on.tap_on={on.tap_on(value)}
      on.ignored_tap={on.ignored_tap(value)}
    />
    <Below/>
  </section>
}

// Shows the desk from the start of its turn, with as much of the ring as fits. The focus comes
// too, so that it isn't left on something out of sight.
pub fn return_to_desk() {
  Window.focus("desk")
  Window.scroll("turn", 0, 0)
  Window.scroll("html", 0, 0)
  Window.scroll_into_view("desk")
}

// On a phone the desk ends where the screen does, so nothing else shows that the page goes on.
view Below() {
  <p class="below">"Conversation and histories below"<Icon name={icons.chevron_down}/></p>
}

view Identity(tale: Tale) {
  live role = tale.role()

  <header>
    <svg class="drawing {@role.name}" viewBox="-58 -62 116 116" aria-hidden="true">
      <Head role={@role} look={:plain}/>
    </svg>
    <hgroup>
      <h2>"You are {@role.person}, {@role.trade}"</h2>
      <p class="place">"Lap {tale.lap() + 1}, panel {tale.beat + 1} of {beat_count}"</p>
    </hgroup>
  </header>
}

view Steps(tale: Tale?, can_go_back: Bool, on.travel: Travel, on.tap_on: PointerEvent, on.ignored_tap: PointerEvent) {
  live is_open = tale is some(played) and not played.is_closed

  // Not every browser says what made a click, so this is taken from the press before it.
  var is_touched = false

  fn go_on(event: PointerEvent) {
    // A click that comes from a key has no count.
    if @is_touched and event.click_count > 0 { return on.tap_on(event) }
    on.travel(:onward(is_repeat: event.click_count > 1))
  }

  // A tap that's too soon never comes as a click.
  fn lift(event: PointerEvent) {
    if @is_touched and double_press.is_too_soon(event.time_stamp) { on.ignored_tap(event) }
  }

  <footer>
    <button disabled={not can_go_back} on.click={on.travel(:back)}>
      <Icon name={icons.arrow_left}/>"Back"
    </button>
    <button
      class="onward"
      class.primary={@is_open}
      on.pointerdown={@is_touched = event.touch or event.pen}
      on.pointerup={lift(event)}
      on.click={go_on(event)}
    >
      {if tale is some(played) { onward_label(played) } else { "Next" }}
      <Icon name={icons.arrow_right}/>
    </button>
  </footer>
}

fn onward_label(tale: Tale) -> Text {
  if not tale.is_at_seam() { return "Next" }
  if tale.is_closing() { "Close the ring" } else { "Become {tale.role().other().person}" }
}
