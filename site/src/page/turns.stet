// The two kinds of turn: one where you speak, and one where you're spoken to.
import ../rules/hearing { Exchange }
import ../story/lines { lines_at }
import ./cat { AskTheCat }
import ./marks { KnownEffect, Medal }
import ./play

pub view Speaking() {
  live before = play.tale.exchange().before

  <p class="said">"{play.tale.role().other().person} said " <q>{@before.words}</q></p>
  <div class="choices" role="group" aria-labelledby="question">
    <h3 id="question">"What do you say?"</h3>
    for line in lines_at(play.tale.beat) {
      <Choice exchange={Exchange { before: @before, line }}/>
    }
  </div>
  <div class="footnotes">
    <p class="allowance">{allowance_note()}</p>

    // There are no hints until the player has been on both sides.
    if play.tale.lap() >= 2 { <AskTheCat key={play.position}/> }
  </div>
}

view Choice(exchange: Exchange) {
  live line = exchange.line
  live is_chosen = @line == play.tale.exchange().line

  <button
    class="plain choice"
    aria-label={@line.words}
    aria-describedby="effect-{@line.name}"
    aria-pressed={@is_chosen}
    disabled={not play.tale.can_say(@line)}
    on.click={play.say(@line)}
  >
    <span class="words">{@line.words}</span>
    <span class="notes" id="effect-{@line.name}">
      if play.tale.lap() > 0 {
        <KnownEffect exchange={exchange} heard={play.tale.heard}/>
        if play.tale.draft().lines.has(@line) { <small class="as-before">"as before"</small> }
      }
    </span>
  </button>
}

fn allowance_note() -> Text {
  left = play.tale.changes_left()
  if play.tale.lap() == 0 {
    return "You won’t see how it lands until you’re on his side."
  }

  if left > 0 {
    return "You can change {left.with_noun("more line", "more lines")} on this lap."
  }

  "No changes left on this lap. Put a line back as it was to free one."
}

pub view Listening(exchange: Exchange) {
  live speaker = exchange.listener().other()

  <p class="said">"You said " <q>{exchange.before.words}</q></p>
  <p class="said">"{@speaker.person} says " <q>{exchange.line.words}</q></p>
  <p class="sr-only">"You think: {exchange.reading().thought}"</p>
  <p class="said">"You hear " <strong class="gist">{exchange.reading().meaning.gist}</strong></p>
  if exchange.effect().memory() is some(memory) {
    <div class="touched" class.hurt={exchange.hurts()}>
      <Medal memory={memory}/>
      <h3>"It {if exchange.hurts() { "hurts" } else { "eases" }}: {memory.title.lower_ascii()}"</h3>
      <p>{memory.story()}</p>
    </div>
  } else {
    <p class="untouched">"It passes you by, and touches nothing."</p>
  }
}
