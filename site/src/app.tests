import test_tabs { css, open_tab }

with test_tabs

test "the first verse's land is drawn" {
  tab = open_tab("/")
  expect tab.count(css(".tree:not(.far)")) == 10
  expect tab.count(css(".ripple")) == 5
}

test "whoever lives there already has a cottage, which shows their notes" {
  tab = open_tab("/")
  expect tab.texts(css(".cottage text")) == ["Ada", "do", "mi"]
  expect tab.attribute(css(".cottage"), "transform") == "translate(360 280)"
}

test "the help opens and closes" {
  tab = open_tab("/")
  tab.click("How to play")
  expect tab.is_visible("How the village sings")
  tab.press("escape")
  expect not tab.is_visible("How the village sings")
}
