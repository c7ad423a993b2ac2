import test_tabs { BrowserTab, css, open_tab }
import ../playing { let_season_pass, open_game, plan_for, raise_one_kitten, stray_name }
import ../sample_games { after_three_litters, with_misty }

with test_tabs

test "the first cats' odds are those of strays with their coats" {
  tab = open_tab("/")
  expect tab.texts(css(".resident .cat-name")) == ["Soot", "Marmalade", "Juniper", "Bramble"]

  // A stray that doesn't show a gene of frequency q carries it 2q / (1 + q) of the time.
  expect tab.texts(css("#resident-0 dd")) == ["57%", "52%", "46%", "40%", "shows"]

  // Orange masks chocolate and plain, which leaves those at 1 - (1 - q)².
  expect tab.texts(css("#resident-1 dd")) == ["57%", "52%", "51%", "40%", "84%"]
}

test "a bar's length counts two hidden copies as well as one" {
  style = open_tab("/").attribute(css("#resident-1 .gene-plain"), "style") else ""
  expect style.contains(" 84% ")
}

test "a promised cat can be kept after all, even after a reload" {
  tab = open_tab("/")
  tab.click("Find a home for Soot")
  tab.reload()
  expect tab.texts(css("#cushions")) == ["3 cats staying, 6 cushions"]
  tab.click("Keep Soot")
  expect tab.texts(css("#cushions")) == ["4 cats staying, 6 cushions"]
}

test "only a kitten that's staying has a cushion saved for it" {
  tab = open_tab("/")
  _ = raise_one_kitten(tab)
  expect tab.texts(css(".spare")) == ["Saved for a kitten", "A free cushion"]
}

fn story_of(tab: BrowserTab, name: Str) -> Text {
  tab.click("About {name}")
  story = tab.texts(css("#story"))[0]
  tab.click("Close")
  story
}

test "a mother has no pair once her fourth litter is on its way, and retires once one is met" {
  set_time_limit(120s)
  tab = open_game(after_three_litters())
  expect tab.texts(css("#season")) == ["Season 5"]
  plan_for(tab, "gray")
  tab.click("Pair Soot and Marmalade now")
  expect tab.texts(css("#resident-0 .best-mate")) == ["No pair"] and tab.count(css(".retired")) == 0
  expect story_of(tab, "Soot").ends_with("Has had 3 of at most 4 litters.")
  tab.click(css("#meet"))
  expect tab.texts(css("#resident-0 .retired")) == ["retired"]
  expect story_of(tab, "Soot").ends_with("Retired after 4 litters.")
}

test "the door says that the stray needs a cushion, until one is free" {
  set_time_limit(120s)
  tab = open_game(with_misty())
  tab.click("Find a home for Pip")
  expect tab.texts(css("#cushions")) == ["6 cats staying, 6 cushions"]
  expect tab.texts(css("#door small")) == ["Needs a cushion"] and tab.is_disabled("Take in Ash")
  tab.click("Find a home for Moss")
  expect tab.count(css("#door small")) == 0 and tab.is_enabled("Take in Ash")
}

test "a stray can be taken in only when there's a cushion for it" {
  tab = open_tab("/")
  for _ in 0..2 {
    let_season_pass(tab)
    tab.click(css("#door button"))
    expect tab.is_visible("A stray will come by next season.")
  }

  let_season_pass(tab)
  name = stray_name(tab)
  expect tab.is_disabled("Take in {name}")
  tab.click("Find a home for Bramble")
  tab.click("Take in {name}")
  expect tab.texts(css(".medallion .name"))[6..] == [name]
}

test "a stray can't be taken in while kittens are unmet" {
  tab = open_tab("/")
  tab.click(css("#pair"))
  expect tab.texts(css("#cushions")) == ["4 cats staying, 6 cushions"]
  expect tab.is_visible("Meet the litter first") and tab.is_disabled(css("#door button"))
}
