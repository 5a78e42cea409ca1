// What every screen stands in. `tools` are the screen's own buttons, beside the title.
import icons { Icon }
import widgets/dialog
import widgets/toasts
import ../story/people { Role }
import ./cabinet { Cabinet }
import ./help { Help }
import ./presses/presses { HearsPresses }

pub view Room(side: Role, offers_shelf: Bool = true, tools: view(), children: view(), ...div) {
  var shows_shelf = false
  var shows_help = false

  <HearsPresses class="dark room side-{side.name}" ...>
    <header class="masthead">
      <h1>"The One-Sided Quarrel"</h1>
      if offers_shelf {
        <button class="ghost" aria-label="Shelf" on.click={@shows_shelf = true}>
          <Icon name={icons.amphora}/><span class="wide-only">"Shelf"</span>
        </button>
      }
      <button class="ghost" aria-label="How to play" on.click={@shows_help = true}>
        <Icon name={icons.circle_question_mark}/><span class="wide-only">"How to play"</span>
      </button>
      tools()
    </header>
    if @shows_shelf { <Cabinet on.close={@shows_shelf = false}/> }
    if @shows_help { <Help on.close={@shows_help = false}/> }
    children()
    <dialog.ConfirmDialog/>
    <toasts.ToastList/>
  </HearsPresses>
}
