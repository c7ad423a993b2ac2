// Tests of the page as a whole. Those of one view are beside it, and those of saving are in
// game.tests.
import test_tabs { css }
import ./playing { open_game }
import ./sample_games { played_for }

with test_tabs

test "a long game fits a phone" {
  tab = open_game(played_for(12, 1))
  tab.resize(360, 740)
  expect not tab.overflows_horizontally(css("html"))
  tab.click("How to play")
  expect tab.is_visible("Five genes can hide") and not tab.overflows_horizontally(css("dialog"))
}

test "clicking at random breaks nothing" {
  set_time_limit(120s)
  open_game(played_for(3, 1)).run_random_steps(80)
}
