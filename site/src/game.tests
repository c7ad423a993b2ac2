import json
import test_tabs { BrowserTab, css, open_blank_tab, open_tab }
import ./playing {
  kitten_names, let_season_pass, meet_litter, open_game, raise_one_kitten, saved_text,
}
import ./sample_games { first_litter_where, played_for }

with test_tabs

// A browser that's killed may not have written any of `:local` to disk. Only `:unsent` is sure to
// come back (stet doc PAGES.saving).
fn crash_and_reopen(tab: BrowserTab) {
  for key in tab.stored_keys(:local) { tab.store(:local, key, none, is_heard: false) }
  tab.reload()
}

test "a kitten outlasts a crash of the browser" {
  tab = open_tab("/")
  name = raise_one_kitten(tab)
  crash_and_reopen(tab)
  expect tab.texts(css(".medallion .name")).has(name)
}

fn expect_to_last(tab: BrowserTab, move: fn()) {
  before = tab.screen()
  move()
  after = tab.screen()
  expect after != before
  crash_and_reopen(tab)
  expect tab.screen() == after
}

test "every kind of move outlasts a crash" {
  set_time_limit(120s)
  household = first_litter_where(it => it.can_grant(it.wishes[0], 4))
  tab = open_game(household)
  names = kitten_names(tab)
  expect_to_last(tab, () => tab.click("Give {names[0]} to {household.wishes[0].person}"))
  for name in names[1..] {
    expect_to_last(tab, () => tab.click("Find a home for {name}"))
  }

  expect_to_last(tab, () => tab.click("Keep {names[1]}"))
  expect_to_last(tab, () => tab.click(css("#door button")))
  expect_to_last(tab, () => {
    tab.click("About Soot")
    tab.type("Name", "Smut")
    tab.click("Rename")
    tab.click("Close")
  })

  expect_to_last(tab, () => {
    tab.click("Next pairing")
    let_season_pass(tab)
  })

  expect_to_last(tab, () => tab.click(css("#pair")))
  expect_to_last(tab, () => tab.click(css("#meet")))
  expect_to_last(tab, () => {
    tab.click("New game")
    tab.click("Start over")
  })
}

test "a reload before the first move brings back the same game" {
  tab = open_tab("/")
  before = tab.screen()
  tab.reload()
  expect tab.screen() == before
}

test "a litter that's half met survives a reload, and holds up the next pairing" {
  tab = open_tab("/")
  tab.click(css("#pair"))
  tab.click(css("#meet"))
  (first, button) = (tab.texts(css(".kitten")), tab.texts(css("#meet")))
  tab.reload()
  expect (tab.texts(css(".kitten")), tab.texts(css("#meet"))) == (first, button)
  tab.click("Next pairing")
  expect tab.is_visible("Meet the rest of this litter first.") and tab.is_disabled(css("#pair"))

  tab.click("This litter")
  meet_litter(tab)
  for name in kitten_names(tab)[3..] { tab.click("Find a home for {name}") }
  tab.click("Next pairing")
  expect tab.is_visible("There are only 6 cushions. Find a home for 1 more cat.")
  expect tab.is_disabled(css("#pair")) and tab.is_disabled("Let a season pass without kittens")
}

test "a saved game whose coats don't match its genes is refused" {
  tab = open_tab("/")
  tab.click("Find a home for Soot")
  saved = saved_text(tab)
  tab.store(:unsent, "household", saved.replace(`"is_gray":true`, `"is_gray":false`))
  tab.reload()
  expect tab.is_visible("Your saved game couldn’t be read, so this is a new one.")
}

fn open_old_save(saved: Str) -> BrowserTab {
  tab = open_blank_tab()
  tab.store(:local, "household", saved)
  tab.visit("/")
  tab
}

test "a game that an earlier version saved is brought over once, and left where it was" {
  saved = json.encode(played_for(3, 1))
  tab = open_old_save(saved)
  expect tab.stored(:unsent, "household") == saved
  name = kitten_names(tab)[0]
  tab.click("Find a home for {name}")
  tab.reload()
  expect tab.is_visible("Keep {name}") and tab.stored(:local, "household") == saved
}

test "an earlier version's game that can't be read is reported until the first move" {
  notice = "Your saved game couldn’t be read, so this is a new one."
  tab = open_old_save("torn")
  expect tab.is_visible(notice)
  tab.click(css("#pair"))
  expect not tab.is_visible(notice) and tab.stored(:local, "household") == "torn"
}

test "kittens that are met while storage is full are saved once there's room" {
  tab = open_tab("/")
  tab.click(css("#pair"))
  tab.set_storage_full(true)
  for _ in 0..2 { tab.click(css("#meet")) }
  met = kitten_names(tab)
  tab.set_storage_full(false)
  tab.click(css("#meet"))
  tab.reload()
  expect kitten_names(tab)[..2] == met
}

test "two tabs that take turns at a litter meet each kitten once" {
  tabs = [open_tab("/"), open_tab("/")]
  tabs[0].click(css("#pair"))
  size = tabs[1].count(css(".sleeper"))
  expect size >= 3
  for turn in 0..size { tabs[turn % 2].click(css("#meet")) }
  for tab in tabs {
    expect tab.count(css("#meet")) == 0 and tab.count(css(".kitten")) == size
  }

  expect tabs[0].texts(css(".medallion")) == tabs[1].texts(css(".medallion"))
}

test "a new game in another tab closes the profile of a cat that's no longer there" {
  tab = open_game(played_for(4, 1))
  tab.click(css(".kitten:first-child .portrait-button"))
  other = open_tab("/")
  other.click("New game")
  other.click("Start over")
  expect tab.count(css("dialog")) == 0 and tab.count(css(".medallion")) == 4
}

test "a name that's being typed outlasts a move in another tab" {
  tab = open_tab("/")
  tab.click("About Soot")
  tab.type("Name", "Smut")
  open_tab("/").click("Find a home for Bramble")
  expect tab.count(css("dialog")) == 1 and tab.value("Name") == "Smut"
}

test "whatever another tab saves, a profile stays open just while its cat is in the game" {
  set_time_limit(120s)
  (id, seed) = (each(0, 5), each(1, 2))
  tab = open_game(played_for(2, 1))
  tab.press_in(css("#medallion-{id}"), "enter")
  tab.type("Name", "Smut")

  // The same seed gives the same game, at another stage.
  other = played_for(each(1, 4), seed)
  tab.store(:unsent, "household", json.encode(other))
  if seed == 1 and id < other.homes.size {
    expect tab.count(css("dialog")) == 1 and tab.value("Name") == "Smut"
  } else {
    expect tab.count(css("dialog")) == 0
  }
}
