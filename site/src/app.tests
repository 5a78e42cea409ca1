import test_tabs { css, open_tab }

test "the opening quarrel is drawn from both sides" with test_tabs {
  tab = open_tab("/")
  expect tab.count(css(".side-potter")) == 10 and tab.count(css(".side-apprentice")) == 10
  expect tab.texts(css(".speech"))[..2] == ["I’ve packed", "my things."]
}

test "each side shows the thoughts of its own listener alone" with test_tabs {
  tab = open_tab("/")
  expect tab.count(css(".side-potter .thought")) == 5
  expect tab.count(css(".side-potter [data-memory=ledger]")) == 1
  expect tab.count(css(".side-apprentice [data-memory=ledger]")) == 0
}
