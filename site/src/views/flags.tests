import test_tabs { becomes_true, css, open_tab }
import ./helpers { extent, open_with, two_pileups, unclear_pileup }

with test_tabs

test "each pileup is labeled above the chart, and a click on its label goes to it" {
  tab = open_tab("/")
  expect tab.texts(css("#flags text")) == ["Surge + slowdown"]
  tab.click("Show all")
  expect tab.texts(css("#flags text"))
    == ["Slowdown", "Surge", "Slowdown", "Surge + slowdown", "Surge"]
  tab.click(css("#flags g:nth-of-type(3) text"))
  expect tab.is_visible("Pileup 3 of 5")
  tab.click("Show all")
  tab.press_in(css("#flags g:first-of-type"), "enter")
  expect tab.is_visible("Pileup 1 of 5")
}

test "a pileup's bar runs from its start to its end" {
  tab = open_with(two_pileups)
  tab.click("Show all")
  expect extent(tab, "#flags .cause-surge rect", 240.0) == [60.0, 91.0]
}

test "a pileup whose cause is unclear is labeled too" {
  expect open_with(unclear_pileup).texts(css("#flags text")) == ["Cause unclear"]
}

test "a narrow chart shortens the longest label, but the explanation doesn't" {
  tab = open_tab("/")
  for (width, label) in [(390, "Both"), (1200, "Surge + slowdown")] {
    tab.resize(width, 800)
    expect becomes_true(5s, () => tab.texts(css("#flags text")) == [label])
    expect tab.texts(css("#diagnosis .badge")) == ["Surge + slowdown"]
  }
}
