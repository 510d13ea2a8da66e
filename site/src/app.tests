import test_tabs { css, open_tab }

with test_tabs

test "the page opens on the sample week's worst pileup" {
  tab = open_tab("/")
  expect tab.texts(css("#curves + .times .day")) == ["Sat 12 Dec"]
  expect tab.count(css(".curve")) == 3
}
