import test_tabs { BrowserTab, css, open_tab }
import ../helpers { close_ring, go_forward, heading, open_page, read_from_shelf, start_over }
import ../rules/samples { cracked_ring, truce_ring, whole_ring }

// The part of a link that follows its site.
fn address_in(whole: Str) -> Text {
  (_, some(rest)) = whole.cut_text("://") else panic("a link is whole")
  (_, some(address)) = rest.cut('/') else panic("a link has a path")
  "/{address}"
}

fn copy_from(tab: BrowserTab, area: Str) -> Text {
  tab.set_clipboard("")
  tab.click(css("{area} button", text: "Copy link"))
  expect tab.is_visible("Link copied.") and tab.count(css("dialog input")) == 0
  tab.click("Dismiss")
  tab.copied() else panic("it says that it was copied")
}

test "a ring has one link, which opens at once for its maker and asks anyone else" with test_tabs {
  set_time_limit(120s)
  tab = open_page()
  close_ring(tab, whole_ring)
  go_forward(tab, 3)
  whole = copy_from(tab, ".turn")
  expect address_in(whole) == "/?ring=2122131332"
  start_over(tab)
  close_ring(tab, cracked_ring)
  tab.click("Shelf")
  expect copy_from(tab, ".bay:first-child") == whole
  expect address_in(copy_from(tab, ".bay:last-child")) == "/?ring=2213213231"

  tab.visit(address_in(whole))
  expect heading(tab) == "One side, after all" and copy_from(tab, ".turn") == whole

  friend = open_tab("{address_in(whole)}&from=a-chat-app", browser: "friend")
  expect not friend.screen().contains("One side, after all")
  friend.click("Read it")
  expect friend.texts(css(".conversation .words")) == whole_ring.lines.map(line => Text(line.words))

  // Each of a test's browsers has the page on a site of its own.
  expect address_in(copy_from(friend, ".turn")) == address_in(whole)
}

pub data Refusing {}

pub Refusing is Copier {
  fn write(self, _text: Str) -> Copier.write { :refused }
}

test "a browser that won't copy shows the link to select" with test_tabs, Copier = Refusing {} {
  tab = open_page()
  close_ring(tab, truce_ring)
  area = each(".turn", ".pot")
  if each(true, false) { read_from_shelf(tab) }
  if area == ".pot" { tab.click("Shelf") }
  tab.click(css("{area} button", text: "Copy link"))
  expect address_in(tab.value(css("dialog input"))) == "/?ring=2122223132"
  expect tab.is_focused(css("dialog input")) and not tab.screen().contains("Link copied.")
  tab.click("Done")
  expect tab.count(css("dialog")) == Int(area == ".pot")
}
