// The pottery's cat, who can be asked for a hint.
import ../art/props { Cat }
import ../rules/hint { hint_for }
import ../rules/tale { Tale }
import ./play

pub view AskTheCat() {
  var is_asked = false

  <div class="cat">
    <button class="plain" aria-expanded={@is_asked} on.click={@is_asked = not @is_asked}>
      <svg class="drawing side-potter" viewBox="-36 -66 80 80" aria-hidden="true">
        <circle class="wall" cx="4" cy="-26" r="40"/>
        <Cat/>
      </svg>
      <span class.sr-only={@is_asked}>"Ask the cat"</span>
    </button>
    if @is_asked {
      <p>
        "She sits on " <q>{hint_for(play.tale).words}</q>
        " {explanation(play.tale)}"
      </p>
    }
  </div>
}

fn explanation(_tale: Tale) -> Text { "She’s thinking a lap or two ahead." }
