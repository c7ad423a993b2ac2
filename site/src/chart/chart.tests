import test_tabs { css, open_tab }
import ../playing { let_season_pass }

with test_tabs

test "the chart follows the chosen gene" {
  tab = open_tab("/")
  tab.click("Long hair")
  expect tab.is_visible("Who carries long hair?")
  expect tab.texts(css(".tag")) == ["52%", "52%", "shows", "52%"]
}

test "the chart has a note for the first season alone" {
  tab = open_tab("/")
  expect tab.texts(css(".welcome"))[0].starts_with("Any cat may be hiding a coat")
  let_season_pass(tab)
  expect tab.count(css(".welcome")) == 0
}
