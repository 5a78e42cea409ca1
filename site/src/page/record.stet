// The part of the page below the ring: the whole conversation, between the two private histories.
import icons { Icon }
import ../rules/hearing { Exchange }
import ../rules/knowledge { Standing, standing_of }
import ../rules/script { Script }
import ../story/lines { Beat, speaker_at }
import ../story/people { Memory, Role }
import ./desk { return_to_desk }
import ./marks { KnownEffect, Medal }
import ./presses/half_second

// `current` is the player's beat, until the ring closes. `is_read` is for a ring apart from the
// tale. Pressing a line sends `go_to`.
pub view Record(
  script: Script,
  heard: [Exchange],
  current: Beat? = none,
  is_read: Bool = false,
  on.go_to: Beat,
) {
  <div class="record">
    <Conversation script={script} heard={heard} current={current} on.go_to={on.go_to(value)}/>
    for role in Role.all {
      <History role={role} script={script} heard={heard} is_read={is_read}/>
    }
  </div>
}

view Conversation(script: Script, heard: [Exchange], current: Beat?, on.go_to: Beat) {
  fn press(beat: Beat) {
    on.go_to(beat)
    return_to_desk()
    half_second.start()
  }

  <section class="conversation">
    <h2>"The conversation as it stands"</h2>
    <ol>
      for beat, exchange in script.exchanges() key beat {
        speaker = speaker_at(beat)
        <li class={speaker.name} aria-current={beat == current}>
          <button class="plain" on.click={press(exchange.line.beat)}>
            <span>
              <span class="sr-only">"{speaker.person}: "</span>
              <span class="words">{exchange.line.words}</span>
              <KnownEffect exchange={exchange} heard={heard}/>
            </span>
            <Icon class="sign" name={icons.arrow_up}/>
          </button>
        </li>
      }
    </ol>
    <p class="again">"…and the first line answers the last."</p>
  </section>
}

view History(role: Role, script: Script, heard: [Exchange], is_read: Bool) {
  <section class="history of-{role.name}">
    <h2>"What {role.person} never says"</h2>
    <ul>
      for memory in role.history() {
        <Remembered
          memory={memory}
          standing={standing_of(memory, script, heard)}
          is_read={is_read}
        />
      }
    </ul>
  </section>
}

view Remembered(memory: Memory, standing: Standing, is_read: Bool) {
  <li class={standing.name}>
    if standing == :unknown {
      <span class="blank" aria-hidden="true">"?"</span>
      if is_read {
        <p>"No line of this ring touches this."</p>
      } else {
        <p>"Nothing has touched this yet while you were {memory.owner.person}."</p>
      }
    } else {
      <Medal memory={memory}/>
      <div>
        <h3>{memory.title} " " <small>{standing.name}</small></h3>
        <p>{memory.story()}</p>
      </div>
    }
  </li>
}
