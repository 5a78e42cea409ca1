import browser
import widgets/toasts
import ../rules/script { Script }
import ./link
import ./modal { Modal }

// The clipboard is behind a port of our own, so that a test can be a browser that won't copy.
pub port Copier {
  write(text: Str) within 5s -> copied | refused
}

pub data BrowserCopier {}

pub BrowserCopier is Copier {
  fn write(self, text: Str) -> Copier.write {
    if await Clipboard.write(text) { :copied } else { :refused }
  }
}

pub view CopyLink(script: Script, ...button) {
  // A link that the browser wouldn't copy.
  var refused: Text? = none

  fn copy_link() {
    whole = link.whole_link_to(script)
    if await Copier.write(whole) is :copied {
      toasts.show("Link copied.")
    } else {
      @refused = whole
    }
  }

  <button on.click={await copy_link()} ...>"Copy link"</button>
  if @refused is some(whole) { <LinkToSelect whole={whole} on.close={@refused = none}/> }
}

view LinkToSelect(whole: Str, on.close) {
  <Modal aria-label="The ring’s link" on.close={on.close()}>
    <h2>"The ring’s link"</h2>
    <label>
      "This browser wouldn’t copy it. Select it, and copy it yourself."
      <input readonly autofocus value={whole} on.mount={element.select()}/>
    </label>
    <footer><button class="primary" on.click={on.close()}>"Done"</button></footer>
  </Modal>
}
