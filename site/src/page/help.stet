import widgets/shortcuts
import ./keys
import ./modal { Modal }

pub view Help(on.close) {
  <Modal aria-label="How to play" on.close={on.close()}>
    // The focus would otherwise start on the button, and scroll a phone past the rules.
    <h2 tabindex="-1" autofocus>"How to play"</h2>
    <ol>
      <li>
        "The ring has a half twist, so each lap makes you the other person. What a line touched is printed on its back."
      </li>
      <li>
        "On the first lap you choose all five of Berit’s lines. After that, you can change three lines on each lap."
      </li>
      <li>"The other speaker repeats, word for word, what you last gave them."</li>
      <li>
        "What a line means depends on the line before it. What that touches depends on the listener’s past."
      </li>
      <li>
        "The ring closes when both sides go round unchanged. Try to close it with no line that hurts."
      </li>
    </ol>
    <p>
      "Each ring that you close is kept on your shelf, which shows how many endings are left. You can read a ring there, or copy its link to give it to a friend."
    </p>
    <p>
      "Press a line in the conversation below the ring to go straight to its panel. On a closed ring, that shows the thought behind it."
    </p>
    <p>"You can drag the ring, tap either side of it, or use the keys."</p>
    <shortcuts.Sheet commands={keys.commands}/>
    <footer><button class="primary" on.click={on.close()}>"Back to the ring"</button></footer>
  </Modal>
}
