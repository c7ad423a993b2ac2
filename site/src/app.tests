// Tests of the page as a whole. Those of one view are beside it, and those of saving are in
// game.tests.
import test_tabs { css }
import ./playing { kitten_names, meet_litter, open_game }
import ./sample_games { played_for }

with test_tabs

test "the README's first season goes as it says, whatever the luck" {
  set_time_limit(120s)
  tab = open_game(played_for(1, each(0..6)))
  expect tab.is_visible("Who carries gray?") and tab.is_visible("Choose a pairing")
  expect tab.texts(css(".tag")) == ["57%", "57%", "57%", "shows"]
  tab.click("Father: Bramble")
  expect tab.texts(css("#gene-forecast .gene-gray dd")) == ["29%"]
  tab.click("Pair Soot and Bramble")
  tab.click(css("#meet"))
  marks = tab.texts(css(".tag"))
  expect marks[0] == if marks[4] == "shows" { "57% › certain" } else { "57% › 40%" }
  meet_litter(tab)
  for name in kitten_names(tab)[2..] { tab.click("Find a home for {name}") }
  tab.click("Plan the next pairing")
  expect tab.is_enabled(css("#pair"))
}

test "a long game fits a phone" {
  tab = open_game(played_for(12, 1))
  tab.resize(360, 740)
  expect not tab.overflows_horizontally(css("html"))
  tab.click("How to play")
  expect tab.is_visible("Five genes can hide") and not tab.overflows_horizontally(css("dialog"))
}

test "clicking at random breaks nothing" {
  set_time_limit(120s)
  open_game(played_for(3, 1)).run_random_steps(80)
}
