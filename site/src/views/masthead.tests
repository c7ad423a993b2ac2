import test_tabs { css, open_tab }
import ../playing { raise_one_kitten }

with test_tabs

test "a new game asks first" {
  tab = open_tab("/")
  _ = raise_one_kitten(tab)
  tab.click("New game")
  tab.press("escape")
  expect tab.texts(css("#season")) == ["Season 2"]
  tab.click("New game")
  tab.click("Start over")
  expect tab.texts(css("#season")) == ["Season 1"] and tab.count(css(".medallion")) == 4
}
