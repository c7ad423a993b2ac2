import test_tabs { css, open_tab }
import ../evidence { Parents }
import ../genes { Genome }
import ../playing { open_game, open_saved }
import ../sample_games { SavedCat, first_litter_where, played_for, saved_with }
import ../wishes { Wish }

with test_tabs

test "the album counts the first kitten with each look, and no strays" {
  tab = open_tab("/")
  tab.click("Album: 0 of 18")
  expect tab.count(css(".found")) == 0
  expect tab.is_visible("A kitten with points counts only for the looks that ask for them.")
  expect tab.texts(css("#look-flame_point small")) == ["Points on a ginger or cream"]
  tab.close()

  household = first_litter_where(
    it => it.family().cats[4..].all(
      cat => cat.coat.base == :tortoiseshell
        and cat.coat.white > 0
        and not (cat.coat.is_gray or cat.coat.is_long or cat.coat.is_pointed)
    )
  )
  calicos = open_game(household)
  expect calicos.count(css(".new-look")) == 1
  calicos.click("Album: 1 of 18")
  expect calicos.texts(css(".found b")) == ["calico"]
  expect calicos.texts(css(".found small")) == ["{household.family().cats[4].name}, season 2"]
  expect calicos.has_text(css("#album-progress"), "You have 17 to go.")
}

test "a full album says how long it took" {
  set_time_limit(120s)
  household = played_for(45, 1)
  kittens = household.family().cats.filter(cat => cat.parents is not none)
  var seasons = 1
  while not Look.all.all(
    look => kittens.any(cat => cat.season <= seasons and look.matches(cat.coat))
  ) {
    seasons += 1
    expect seasons < household.season
  }

  tab = open_game(household)
  tab.click("Album: 18 of 18")
  expect tab.texts(css("#album-progress")) == ["You filled the album in {seasons} seasons!"]
}

test "a saved cream point takes the album's flame point, and grants a wish for one" {
  parents = Parents { mother: 0, father: 1 }
  ginger = Genome { mothers_x: :orange, gray: 1, points: 1 }
  cats = [
    SavedCat { name: "Peach", genome: Genome { ..ginger, fathers_x: :orange } },
    SavedCat { name: "Flint", genome: ginger },
    SavedCat { name: "Mochi", genome: Genome { ..ginger, gray: 2, points: 2 }, parents, season: 2 },
    SavedCat { name: "Ember", genome: Genome { ..ginger, points: 2 }, parents, season: 3 },
  ]

  tab = open_saved(saved_with(cats, wishes: [
    Wish { person: "Noor", look: :cream, last_season: 6 },
    Wish { person: "Ivo", look: :flame_point, last_season: 8 },
  ]))

  tab.click(css("#album"))
  expect tab.texts(css(".found b")) == ["flame point"]
  expect tab.texts(css(".found small")) == ["Mochi, season 2"]
  tab.click("Close")
  expect tab.texts(css("#resident-2 .grant")) == ["To Ivo ♥♥♥"]
  tab.click("Give Mochi to Ivo")
  expect tab.texts(css("#hearts")) == ["♥ 3 hearts"]
}
