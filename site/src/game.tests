import test_tabs { BrowserTab, css, open_tab }
import ./playing { kitten_names, let_season_pass, open_game, raise_one_kitten }
import ./sample_games { first_litter_where }

with test_tabs

// A browser that's killed may not have written any of `:local` to disk. Only `:unsent` is sure to
// come back (stet doc PAGES.saving).
fn crash_and_reopen(tab: BrowserTab) {
  for key in tab.stored_keys(:local) { tab.store(:local, key, none, is_heard: false) }
  tab.reload()
}

test "a kitten outlasts a crash of the browser" {
  tab = open_tab("/")
  name = raise_one_kitten(tab)
  crash_and_reopen(tab)
  expect tab.texts(css(".medallion .name")).has(name)
}

fn expect_to_last(tab: BrowserTab, move: fn()) {
  before = tab.screen()
  move()
  after = tab.screen()
  expect after != before
  crash_and_reopen(tab)
  expect tab.screen() == after
}

test "every kind of move outlasts a crash" {
  set_time_limit(120s)
  household = first_litter_where(it => it.can_grant(it.wishes[0], 4))
  tab = open_game(household)
  names = kitten_names(tab)
  expect_to_last(tab, () => tab.click("Give {names[0]} to {household.wishes[0].person}"))
  for name in names[1..] {
    expect_to_last(tab, () => tab.click("Find a home for {name}"))
  }

  expect_to_last(tab, () => tab.click("Keep {names[1]}"))
  expect_to_last(tab, () => tab.click(css("#door button")))
  expect_to_last(tab, () => {
    tab.click("About Soot")
    tab.type("Name", "Smut")
    tab.click("Rename")
    tab.click("Close")
  })

  expect_to_last(tab, () => {
    tab.click("Next pairing")
    let_season_pass(tab)
  })

  expect_to_last(tab, () => tab.click(css("#pair")))
  expect_to_last(tab, () => tab.click(css("#meet")))
  expect_to_last(tab, () => {
    tab.click("New game")
    tab.click("Start over")
  })
}
