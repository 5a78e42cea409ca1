import widgets/dialog
import ./page/copy_link { BrowserCopier, Copier }
import ./page/link
import ./page/linked { Linked }
import ./page/modal
import ./page/play
import ./page/playing { Playing }
import ./page/shelving
import ./rules/shelf { Shelf }

// A tale or a ring can't be got back, so the page never gives one up without asking.
claim before play.start_over() { dialog.confirm returned true }
claim before shelving.remove(_) { dialog.confirm returned true }

// And nothing changes what's saved but the five moves, starting over and the shelf. What those save
// is only tested.
claim never uses Storage.set except [
  play.step_on,
  play.step_back,
  play.go_to,
  play.say,
  play.reopen,
  play.start_over,
  shelving.keep,
  shelving.remove,
  shelving.see_notice,
]

// The shelf has no other way to gain a ring or to lose one.
claim never uses shelving.keep except [
  play.step_on,
  play.reopen,
  play.start_over,
  shelving.keep_first_tale,
]

claim never uses Shelf.remove except [shelving.remove]

// Only the screen that plays the tale can change it, so a ring that's read has no way to.
claim never uses play.step_on except [Playing]
claim never uses play.step_back except [Playing]
claim never uses play.go_to except [Playing]
claim never uses play.say except [Playing]
claim never uses play.reopen except [Playing]
claim never uses play.start_over except [Playing]

// Every dialog guards against a double press as it closes.
claim never uses dialog.Dialog except [modal.Modal]
claim never uses dialog.confirm except [modal.confirm]

with Copier = BrowserCopier {}

view Page() {
  if link.code is some(code) {
    <Linked code={code} key={(code, link.times_opened)}/>
  } else {
    <Playing/>
  }
}
