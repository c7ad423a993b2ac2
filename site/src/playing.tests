// Steps that the page's tests share.
import json
import test_tabs { BrowserTab, css, open_tab, wait }
import ./household { Household }

pub fn open_game(household: Household) -> BrowserTab { open_saved(json.encode(household)) }

pub fn open_saved(saved: Str) -> BrowserTab {
  tab = open_tab("/")
  tab.store(:unsent, "household", saved)
  tab.reload()
  expect not tab.is_visible("Your saved game couldn’t be read, so this is a new one.")
  tab
}

pub fn saved_text(tab: BrowserTab) -> Text {
  tab.stored(:unsent, "household") else panic("no game is saved")
}

pub fn saved_game(tab: BrowserTab) -> Household { json.decode<Household>(saved_text(tab)) }

pub fn stray_name(tab: BrowserTab) -> Text { tab.texts(css("#door .cat-name"))[0] }

pub fn meet_litter(tab: BrowserTab) {
  while tab.count(css("#meet")) > 0 { tab.click(css("#meet")) }
}

// The litter's names, from the first that was met to the last.
pub fn kitten_names(tab: BrowserTab) -> List<Text> {
  tab.texts(css(".kitten .cat-name")).reversed()
}

// Pairs the chosen cats, and keeps only the first kitten, whose name it returns.
pub fn raise_one_kitten(tab: BrowserTab) -> Text {
  tab.click(css("#pair"))
  meet_litter(tab)
  names = kitten_names(tab)
  for name in names[1..] { tab.click("Find a home for {name}") }
  tab.click("Plan the next pairing")
  names[0]
}

// It leaves the plan open.
pub fn plan_for(tab: BrowserTab, look: Str) {
  tab.click("Plan for a look")
  tab.type("Goal", look)
}

// Each row of the plan as "mother, father, each kitten, litter", and then its notes.
pub fn rows(tab: BrowserTab) -> List<Text> {
  List.filled_by(tab.count(css(".planner .litter")), at => {
    row = ".planner tbody tr:nth-of-type({at + 1})"
    tab.texts(css("{row} .cat-name, {row} .each-kitten, {row} .litter, {row} .note")).join(", ")
  })
}

pub fn let_season_pass(tab: BrowserTab) {
  tab.click("Let a season pass without kittens")
  wait(1s)
}
