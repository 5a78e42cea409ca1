// Some presses put the ring under the pointer, so the second half of a double click or tap could
// make a move. Stet drops that if it lands on a button, but the ring hears the press itself.

const double_click_time = 500ms

// Whether a press that comes now may be such a second half.
pub live may_follow = watch.running

pub action watch() {
  restart if running

  await sleep(double_click_time)
}
