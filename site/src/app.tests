import test_tabs { css, open_tab }

with test_tabs

test "the page opens on the set of the first act" {
  tab = open_tab("/")
  expect tab.has_text(css("svg"), "BUTCHER") and tab.count(css(".trapdoor")) == 2
}
