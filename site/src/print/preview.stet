// A dialog that shows the sheet. While it's open, the sheet is all that a printer is given.
import ../page/modal { Modal }
import ../rules/script { Script }
import ./sheet { Sheet, instructions }

pub view Preview(script: Script, on.close) {
  <Modal class="preview" aria-label="Make the ring" on.close={on.close()}>
    <div class="guide">
      <h2>"Make the ring"</h2>
      <p>"Print this on one side of one sheet, in landscape. You’ll need scissors and glue."</p>
      <ol>
        for step in instructions { <li>{step}</li> }
      </ol>
      <div class="row">
        <button class="primary" on.click={Window.print()}>"Print"</button>
        <button on.click={on.close()}>"Done"</button>
      </div>
    </div>
    <div class="page"><Sheet script={script}/></div>
  </Modal>
}
