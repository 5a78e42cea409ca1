// The keyboard's shortcuts.
import widgets/shortcuts { Command }
import ./travel { Travel }

pub type Key = onward | back | pick(Int)

pub const commands: List<Command<Key>> = [
  Command { id: :onward, label: "Next panel", keys: "right" },
  Command { id: :back, label: "Panel before", keys: "left" },
  Command { id: :pick(0), label: "Say the first line", keys: "1" },
  Command { id: :pick(1), label: "Say the second", keys: "2" },
  Command { id: :pick(2), label: "Say the third", keys: "3" },
]

// `pick` is sent with a line's place among the three, from zero.
pub helper shortcut_keys(on.travel: Travel, on.pick: Int) {
  var listener = shortcuts.Listener()

  pub fn press(event: KeyEvent) {
    match @listener.press(event, commands) else return {
      :onward => on.travel(:onward(is_repeat: event.repeat))
      :back => on.travel(:back)
      :pick(index) => on.pick(index)
    }
  }
}
