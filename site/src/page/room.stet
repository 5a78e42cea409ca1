// What every screen stands in. `tools` are the screen's own buttons, beside the title.
import icons { Icon }
import widgets/dialog
import widgets/toasts
import ../story/people { Role }
import ./cabinet { Cabinet }
import ./double_press
import ./help { Help }
import ./scrolling

pub view Room(side: Role, offers_shelf: Bool = true, tools: view(), children: view(), ...div) {
  var shows_shelf = false
  var shows_help = false

  <div
    class="dark room side-{side.name}"
    on.pointerdown={
      scrolling.land(event)
      double_press.land(event)
    }
    on.pointerup={scrolling.lift(event)}
    on.pointercancel={scrolling.cancel()}
    on.mousedown={double_press.press(event)}
    on.mouseup={double_press.release(event)}
    ...
  >
    <header class="masthead">
      <h1>"The One-Sided Quarrel"</h1>
      if offers_shelf {
        <button class="ghost" aria-label="Shelf" on.click={@shows_shelf = true}>
          <Icon name={icons.amphora}/><span class="wide-only">"Shelf"</span>
        </button>
      }
      <button class="ghost" aria-label="How to play" on.click={@shows_help = true}>
        <Icon name={icons.circle_question_mark}/><span class="wide-only">"How to play"</span>
      </button>
      tools()
    </header>
    if @shows_shelf { <Cabinet on.close={@shows_shelf = false}/> }
    if @shows_help { <Help on.close={@shows_help = false}/> }
    children()
    <dialog.ConfirmDialog/>
    <toasts.ToastList/>
  </div>
}
