import test_tabs { css }
import ../playing { open_game }
import ../sample_games { first_litter_where }

with test_tabs

test "granting a wish earns its hearts, and keeping the kitten gives them back" {
  household = first_litter_where(it => it.can_grant(it.wishes[1], 4))
  (wish, name) = (household.wishes[1], household.family().cats[4].name)
  tab = open_game(household)
  expect tab.texts(css(".wish b")) == household.wishes.map(it => "{it.look.label}")
  expect tab.is_visible("{wish.person}, until season 6")
  tab.click("Give {name} to {wish.person}")
  expect tab.texts(css("#hearts")) == ["♥ 2 hearts"]
    and tab.is_visible("{wish.person} gets {name}!")
  tab.click("Keep {name}")
  expect tab.texts(css("#hearts")) == ["♥ 0 hearts"]
}
