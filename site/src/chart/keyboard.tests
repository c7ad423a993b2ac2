import random
import test_tabs { BrowserTab, css, open_tab, wait }
import ../playing { let_season_pass, open_game }
import ../sample_games { played_for }

with test_tabs

test "the keyboard can open the profile of a cat that has left" {
  tab = open_tab("/")
  tab.click("Find a home for Soot")
  let_season_pass(tab)
  tab.focus("The family")
  for key in ["tab", "left", "enter"] { tab.press(key) }
  expect tab.texts(css("dialog .cat-name")) == ["Soot"]
}

fn focused(tab: BrowserTab) -> Text { tab.attribute(css(":focus"), "id") else "no cat" }

// Presses the key, and says whether that moved the focus.
fn moves(tab: BrowserTab, key: Str) -> Bool {
  before = focused(tab)
  tab.press(key)
  focused(tab) != before
}

test "an arrow goes to the next cat, but not while Ctrl, Meta or Alt is held" {
  tab = open_tab("/")
  tab.focus(css("#medallion-0"))
  for held in ["ctrl", "meta", "alt"] { expect not moves(tab, "{held}+right") }
  expect moves(tab, "right") and tab.is_focused("Marmalade, gray: 57%")
}

// Tabs into the chart, and goes along each of its rows by the arrows.
fn walk_chart(tab: BrowserTab, at_each_cat: fn()) {
  tab.press_in("The family", "tab")
  while moves(tab, "up") {}
  loop {
    while moves(tab, "left") {}
    at_each_cat()
    while moves(tab, "right") { at_each_cat() }
    if not moves(tab, "down") { return }
  }
}

test "the keyboard reaches every cat on the chart, even when they've all left" {
  set_time_limit(120s)
  var luck = random.new(1), household = played_for(6, each(1, 2))
  if each(false, true) {
    for id in household.family().ids() { household.find_home(id, edit luck) }
    household.rest(edit luck)
  }

  tab = open_game(household)
  var reached = List<Text>()
  walk_chart(tab, () => reached.push(focused(tab)))
  expect reached.sorted() == household.family().ids().map(id => "medallion-{id}").sorted()
}

test "Tab doesn't go to a cat that's out of sight" {
  tab = open_game(played_for(9, 1))
  wait(1s)
  tab.press_in("The family", "tab")
  wait(1s)
  expect tab.bounding_box(css(":focus")).overlaps(tab.bounding_box(css("#chart-frame")))
}

test "the keyboard lights a cat's threads, as the pointer does" {
  tab = open_game(played_for(9, 1))
  wait(1s)
  expect tab.count(css(".threads.lit")) == 1

  // Bagel was born here, and has had one litter.
  tab.press_in("The family", "tab")
  tab.press("tab")
  expect tab.is_focused("Bagel, gray: shows") and tab.count(css(".threads.lit")) == 2
  tab.focus("Zoom in")
  expect tab.count(css(".threads.lit")) == 1
  wait(1s)
  tab.hover("Bagel, gray: shows")
  expect tab.count(css(".threads.lit")) == 2
}

test "whichever cat the keyboard is on is in full view, with its own threads lit" {
  set_time_limit(180s)
  household = played_for(7, 1)
  (family, tab) = (household.family(), open_game(household))
  tab.resize(each(360, 1280), 800)
  tab.reload()
  wait(1s)

  // Other cats will pass under this pointer as the chart moves.
  tab.hover(css("#chart-frame"))
  walk_chart(tab, () => {
    wait(300ms)
    (cat, frame) = (tab.bounding_box(css(":focus")), tab.bounding_box(css("#chart-frame")))
    expect frame.x <= cat.x and cat.x + cat.width <= frame.x + frame.width
    expect frame.y <= cat.y and cat.y + cat.height <= frame.y + frame.height

    medallion = focused(tab)
    id = family.ids().first_where(it => medallion == "medallion-{it}") else panic("not on a cat")
    born_here = if family.cats[id].parents is none { 0 } else { 1 }
    expect tab.count(css(".threads.lit")) == family.litter_count(id) + born_here
  })
}

test "a click after the keyboard opens that cat's profile, and leaves the chart where it is" {
  household = played_for(9, 1)
  (tab, id) = (open_game(household), household.kittens()[0])
  wait(1s)
  tab.press_in("Zoom in", "shift+tab")
  wait(1s)
  before = tab.bounding_box(css("#medallion-{id} .disc"))
  tab.click(css("#medallion-{id}"))
  wait(1s)
  expect tab.texts(css("dialog .cat-name")) == [household.family().cats[id].name]
  expect tab.bounding_box(css("#medallion-{id} .disc")) == before
}
