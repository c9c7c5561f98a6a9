import test_tabs { css, open_tab }

with test_tabs

test "the first verse's land is drawn" {
  tab = open_tab("/")
  expect tab.count(css(".tree:not(.far)")) == 10
  expect tab.count(css(".ripple")) == 5
}

test "whoever lives there already has a cottage, which shows their notes" {
  tab = open_tab("/")
  expect tab.texts(css(".cottage text")) == ["Ada", "do", "mi"]
  expect tab.attribute(css(".cottage"), "transform") == "translate(360 280)"
}
