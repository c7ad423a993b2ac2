import test_tabs { css, open_tab }
import ../playing { let_season_pass }

with test_tabs

test "the keyboard can open the profile of a cat that has left" {
  tab = open_tab("/")
  tab.click("Find a home for Soot")
  let_season_pass(tab)
  tab.focus("The family")
  for key in ["tab", "left", "enter"] { tab.press(key) }
  expect tab.texts(css("dialog .cat-name")) == ["Soot"]
}
