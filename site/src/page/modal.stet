// The page's dialogs. However one closes, what was behind it comes under the pointer.
import widgets/dialog
import ./presses/half_second

pub view Modal(on.close, children: view(), ...dialog) {
  task guard_closing {
    on_exit(() => half_second.start())
    await until false
  }

  <dialog.Dialog on.close={on.close()} ...>children()</dialog.Dialog>
}

// Asks before something that can't be undone.
pub fn confirm(title: Str, detail: Str = "", accept: Str? = none) -> Bool {
  is_accepted = await dialog.confirm(title, detail: detail, accept: accept, is_destructive: true)
  half_second.start()
  is_accepted
}
