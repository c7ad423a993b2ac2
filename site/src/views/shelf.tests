import test_tabs { BrowserTab, css }
import ../playing { open_game, plan_for }
import ../sample_games { after_three_litters, with_misty }

with test_tabs

fn story_of(tab: BrowserTab, name: Str) -> Text {
  tab.click("About {name}")
  story = tab.texts(css("#story"))[0]
  tab.click("Close")
  story
}

test "a mother has no pair once her fourth litter is on its way, and retires once one is met" {
  set_time_limit(120s)
  tab = open_game(after_three_litters())
  expect tab.texts(css("#season")) == ["Season 5"]
  plan_for(tab, "gray")
  tab.click("Pair Soot and Marmalade now")
  expect tab.texts(css("#resident-0 .best-mate")) == ["No pair"] and tab.count(css(".retired")) == 0
  expect story_of(tab, "Soot").ends_with("Has had 3 of at most 4 litters.")
  tab.click(css("#meet"))
  expect tab.texts(css("#resident-0 .retired")) == ["retired"]
  expect story_of(tab, "Soot").ends_with("Retired after 4 litters.")
}

test "the door says that the stray needs a cushion, until one is free" {
  set_time_limit(120s)
  tab = open_game(with_misty())
  tab.click("Find a home for Pip")
  expect tab.texts(css("#cushions")) == ["6 cats staying, 6 cushions"]
  expect tab.texts(css("#door small")) == ["Needs a cushion"] and tab.is_disabled("Take in Ash")
  tab.click("Find a home for Moss")
  expect tab.count(css("#door small")) == 0 and tab.is_enabled("Take in Ash")
}
