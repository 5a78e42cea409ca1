// The part of the page below the ring: the whole conversation, between the two private histories.
import ../rules/knowledge { standing_of }
import ../story/lines { speaker_at }
import ../story/people { Memory, Role }
import ./marks { KnownEffect, Medal }
import ./play

pub view Record() {
  <div class="record">
    <Conversation/>
    for role in Role.all { <History role={role}/> }
  </div>
}

view Conversation() {
  <section class="conversation">
    <h2>"The conversation as it stands"</h2>
    <ol>
      for beat, exchange in play.tale.script.exchanges() key beat {
        speaker = speaker_at(beat)
        <li class={speaker.name} aria-current={not play.tale.is_closed and beat == play.tale.beat}>
          <span class="sr-only">"{speaker.person}: "</span>
          <span class="words">{exchange.line.words}</span>
          <KnownEffect exchange={exchange}/>
        </li>
      }
    </ol>
    <p class="again">"…and the first line answers the last."</p>
  </section>
}

view History(role: Role) {
  <section class="history of-{role.name}">
    <h2>"What {role.person} never says"</h2>
    <ul>
      for memory in role.history() { <Remembered memory={memory}/> }
    </ul>
  </section>
}

view Remembered(memory: Memory) {
  live standing = standing_of(memory, play.tale)

  <li class={@standing.name}>
    if @standing == :unknown {
      <span class="blank" aria-hidden="true">"?"</span>
      <p>"Nothing has touched this yet while you were {memory.owner.person}."</p>
    } else {
      <Medal memory={memory}/>
      <div>
        <h3>{memory.title} " " <small>{@standing.name}</small></h3>
        <p>{memory.story()}</p>
      </div>
    }
  </li>
}
