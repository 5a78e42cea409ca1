// A ring's link, which is also the page's address while that ring is read.
import browser
import router
import ../rules/code { code_of }
import ../rules/script { Script }

const double_click_time = 500ms

// What the address has in place of a ring. It's none at the tale.
pub live code = router.query("ring")

// The address stays the same if the ring that's being read is opened again, so this tells.
pub var times_opened = 0

var has_just_left = false
var is_touched = false

fn address_of(script: Script) -> Href { "/?ring={code_of(script)}" }

pub fn whole_link_to(script: Script) -> Text { "{window.origin}{address_of(script)}" }

pub fn open(script: Script) {
  @times_opened += 1
  if @code == code_of(script) {
    router.replace(address_of(script))
  } else {
    router.push(address_of(script))
  }
}

pub fn leave() {
  router.push("/")
  @has_just_left = true
}

// The tale takes the place of the button that led to it, so the second half of a double click would
// make a move. Not every browser counts a finger's taps, and nor does the ring.
task drop_second_click {
  run while @has_just_left

  @is_touched = false
  window.on_pointerdown(press => {
    @is_touched = press.pointer_type != "mouse"
    press.stop_propagation()
  }, capture: true)

  window.on_click(
    click => if @is_touched or click.detail > 1 { click.stop_propagation() },
    capture: true,
  )
  await sleep(double_click_time)
  @has_just_left = false
}
