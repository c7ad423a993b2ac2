import json
import random
import test_tabs { BrowserTab, css, open_tab, wait }
import ./playing { open_game }
import ./sample_games { played_for, with_misty }

with test_tabs

const rest = "Let a season pass without kittens"

fn season(tab: BrowserTab) -> Text { tab.texts(css("#season"))[0] }

// Taps a point of the window, whatever is there.
fn tap(tab: BrowserTab, x: F64, y: F64, is_finger: Bool) {
  page = tab.bounding_box(css("main"))
  if is_finger {
    tab.finger_down(css("main"), x - page.x, y - page.y)
    tab.finger_up()
  } else {
    tab.point_at(css("main"), x - page.x, y - page.y)
    tab.pointer_down()
    tab.pointer_up()
  }
}

test "no button ends a season on the second half of a double tap, but each does on a later tap" {
  set_time_limit(120s)
  button = each(rest, "Pair Soot and Marmalade", "Pair Soot and Bramble now")
  is_finger = each(false, true)
  var luck = random.new(1), household = with_misty()
  household.choose_goal(:gray)
  crowded = json.encode(household)
  household.find_home(4, edit luck)
  tab = open_game(household)
  tab.resize(1280, 1000)
  tab.click("Next pairing")
  tab.click("Plan for a look")
  wait(1s)
  box = tab.bounding_box(button)
  (x, y) = (box.x + box.width / 2.0, box.y + box.height / 2.0)

  // The first half finds no button that works, and another tab makes room before the second.
  tab.store(:unsent, "household", crowded)
  tap(tab, x - 8.0, y, is_finger)
  tab.store(:unsent, "household", json.encode(household))
  wait(380ms)
  tap(tab, x + 8.0, y, is_finger)
  expect season(tab) == "Season 2" and tab.is_enabled(button)
  wait(420ms)
  tap(tab, x, y, is_finger)
  expect season(tab) == "Season 3"
}

test "a run of quick taps lets just one season pass, however long it goes on" {
  set_time_limit(120s)
  var household = played_for(each(1, 2), 1), luck = random.new(1)
  for id in household.kittens() { household.find_home(id, edit luck) }
  (tab, is_finger) = (open_game(household), each(false, true))
  tab.resize(1280, 1000)
  if household.litter is not none { tab.click("Next pairing") }
  box = tab.bounding_box(rest)
  for _ in 0..6 {
    wait(300ms)
    tap(tab, box.x + 50.0, box.y + 10.0, is_finger)
  }

  expect season(tab) == "Season {household.season + 1}"
}

test "a quick tap somewhere else can end a season, and so can a key just after a double tap" {
  set_time_limit(120s)
  tab = open_tab("/")
  tab.double_click("Father: Bramble")
  if each(false, true) { tab.click(css("#pair")) } else { tab.press_in(css("#pair"), "enter") }
  expect season(tab) == "Season 2"
}

test "two quick presses of a key let one season pass" {
  tab = open_tab("/")
  tab.press_in(rest, "enter")
  wait(200ms)
  tab.press("enter")
  expect season(tab) == "Season 2"
}
