// The pottery's cat, who can be asked for a hint.
import ../art/props { Cat }
import ../rules/hint { hint_for, is_marked_hurting, is_stopgap, will_land_differently }
import ../rules/tale { Tale }
import ./play

pub view AskTheCat() {
  // Asking her changes no line, and marks nothing as heard.
  claim never uses Storage

  var is_asked = false

  <div class="cat">
    <button class="plain" aria-expanded={@is_asked} on.click={@is_asked = not @is_asked}>
      <svg class="drawing side-potter" viewBox="-36 -66 80 80" aria-hidden="true">
        <circle class="wall" cx="4" cy="-26" r="40"/>
        <Cat/>
      </svg>
      <span class.sr-only={@is_asked}>"Ask the cat"</span>
    </button>
    if @is_asked {
      <p>
        "She sits on " <q>{hint_for(play.tale).words}</q>
        " {explanation(play.tale)}"
      </p>
    }
  </div>
}

fn explanation(tale: Tale) -> Text {
  line = hint_for(tale)
  var remarks = List<Text>()
  if not tale.can_say(line) {
    remarks.push("It’s for your next lap as {tale.role().person}, so carry on.")
  }

  if is_stopgap(tale) {
    remarks.push("It’s only for now, and you’ll change it later.")
  }

  if is_marked_hurting(tale.exchange().before, line, tale.heard) and will_land_differently(tale) {
    remarks.push("It will land differently once the line before it changes.")
  }

  if remarks.is_empty() { "She’s thinking a lap or two ahead." } else { remarks.join(" ") }
}
