import test_tabs { BrowserTab, css, open_blank_tab }

// With reduced motion the ring is always at rest, so the panel in front can be read at once.
pub fn open_still() -> BrowserTab {
  tab = open_blank_tab()
  tab.set_reduced_motion(true)
  tab.visit("/")
  tab
}

pub fn step_on(tab: BrowserTab, times: Int) {
  for _ in 0..times { tab.click(css(".desk footer .primary")) }
}

pub fn balloon(tab: BrowserTab) -> Text { tab.texts(css(".front .speech")).join(" ") }

pub fn thought(tab: BrowserTab) -> Text { tab.texts(css(".front .thought text")).join(" ") }

pub fn place(tab: BrowserTab) -> Text { tab.texts(css(".desk header :is(h2, p)")).join(". ") }
