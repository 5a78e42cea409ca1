// The keyboard's shortcuts.
import widgets/shortcuts { Command }
import ../story/lines { lines_at }
import ./play

pub type Key = onward | back | pick(Int)

pub const commands: List<Command<Key>> = [
  Command { id: :onward, label: "Next panel", keys: "right" },
  Command { id: :back, label: "Panel before", keys: "left" },
  Command { id: :pick(0), label: "Say the first line", keys: "1" },
  Command { id: :pick(1), label: "Say the second", keys: "2" },
  Command { id: :pick(2), label: "Say the third", keys: "3" },
]

pub fn run(key: Key, is_repeat: Bool) {
  match key {
    :onward => play.step_on(is_repeat: is_repeat)
    :back => play.step_back()
    :pick(index) => play.say(lines_at(play.tale.beat)[index])
  }
}
