// The column beside the ring, which says who you are and lets you move.
import icons { Icon }
import ../art/figures { Head }
import ../rules/tale { Tale }
import ../story/lines { beat_count }
import ./presses/presses { judge }
import ./travel { Travel }

// `tale` is none for a ring that's being read. The children are the turn, or the ending.
pub view Desk(tale: Tale?, can_go_back: Bool, presses: judge, children: view(), on.travel: Travel) {
  live is_read = tale is none

  // A turn scrolls on a small screen, and the box stays from one to the next.
  task start_at_top {
    restart on tale?.beat, tale?.is_closed

    Window.scroll("turn", 0, 0)
  }

  // The button that led to a reading has gone, so without the focus here a screen reader would be
  // left nowhere.
  <section
    class="desk"
    id="desk"
    class.speaking={tale is some(played) and played.is_speaking()}
    aria-label={if @is_read { "The ending" } else { "Your side" }}
    tabindex="-1"
    autofocus={@is_read}
  >
    if tale is some(played) and not played.is_closed { <Identity tale={played}/> }
    <div class="turn" id="turn" aria-live={if not @is_read { "polite" }}>
      children()
    </div>
    <footer>
      <button disabled={not can_go_back} on.click={on.travel(:back)}>
        <Icon name={icons.arrow_left}/>"Back"
      </button>
      <button
        class="onward"
        class.primary={tale?.is_closed == false}
        on.pointerup={presses.lift_from_next(event)}
        on.click={presses.click_next(event)}
      >
        {tale.map(onward_label) else "Next"}<Icon name={icons.arrow_right}/>
      </button>
    </footer>
    <Below/>
  </section>
}

// Shows the desk from the start of its turn, with as much of the ring as fits. The focus comes
// too, so that it isn't left on something out of sight.
pub fn return_to_desk() {
  Window.focus("desk")
  Window.scroll("turn", 0, 0)
  Window.scroll("html", 0, 0)
  Window.scroll_into_view("desk")
}

// On a phone the desk ends where the screen does, so nothing else shows that the page goes on.
view Below() {
  <p class="below">"Conversation and histories below"<Icon name={icons.chevron_down}/></p>
}

view Identity(tale: Tale) {
  live role = tale.role()

  <header>
    <svg class="drawing {@role.name}" viewBox="-58 -62 116 116" aria-hidden="true">
      <Head role={@role} look={:plain}/>
    </svg>
    <hgroup>
      <h2>"You are {@role.person}, {@role.trade}"</h2>
      <p class="place">"Lap {tale.lap() + 1}, panel {tale.beat + 1} of {beat_count}"</p>
    </hgroup>
  </header>
}

fn onward_label(tale: Tale) -> Text {
  if not tale.is_at_seam() { return "Next" }
  if tale.is_closing() { "Close the ring" } else { "Become {tale.role().other().person}" }
}
