// A ring's link, which is also the page's address while that ring is read.
import browser
import router
import ../rules/code { code_of }
import ../rules/script { Script }
import ./presses/half_second

// What the address has in place of a ring. It's none at the tale.
pub live code = router.query("ring")

// The address stays the same if the ring that's being read is opened again, so this tells.
pub var times_opened = 0

fn address_of(script: Script) -> Href { "/?ring={code_of(script)}" }

pub fn whole_link_to(script: Script) -> Text { "{window.origin}{address_of(script)}" }

pub fn open(script: Script) {
  @times_opened += 1
  if @code == code_of(script) {
    router.replace(address_of(script))
  } else {
    router.push(address_of(script))
  }
}

// The tale takes the place of the button that led to it.
pub fn leave() {
  router.push("/")
  half_second.start()
}
