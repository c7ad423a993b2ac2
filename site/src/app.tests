import test_tabs { css, open_tab }
import ./evidence { Parents }
import ./forecast { Forecast }
import ./genes { Gene, Genome }
import ./looks { Look }
import ./playing {
  kitten_names, let_season_pass, meet_litter, open_game, open_saved, raise_one_kitten, stray_name,
}
import ./sample_chances { height_of }
import ./sample_games { SavedCat, first_litter_where, played_for, saved_with }
import ./wishes { Wish }

with test_tabs

test "the first cats' odds are those of strays with their coats" {
  tab = open_tab("/")
  expect tab.texts(css(".resident .cat-name")) == ["Soot", "Marmalade", "Juniper", "Bramble"]

  // A stray that doesn't show a gene of frequency q carries it 2q / (1 + q) of the time.
  expect tab.texts(css("#resident-0 dd")) == ["57%", "52%", "46%", "40%", "shows"]

  // Orange masks chocolate and plain, which leaves those at 1 - (1 - q)².
  expect tab.texts(css("#resident-1 dd")) == ["57%", "52%", "51%", "40%", "84%"]
}

test "a promised cat can be kept after all, even after a reload" {
  tab = open_tab("/")
  tab.click("Find a home for Soot")
  tab.reload()
  expect tab.texts(css("#cushions")) == ["3 cats staying, 6 cushions"]
  tab.click("Keep Soot")
  expect tab.texts(css("#cushions")) == ["4 cats staying, 6 cushions"]
}

test "the forecast follows the chosen pair" {
  tab = open_tab("/")
  expect tab.texts(css("#orange-rule b")) == ["black", "tortoiseshell"]

  // Soot passes on chocolate 3 times in 13, and Marmalade 3 times in 10.
  expect tab.texts(css("#gene-forecast dd")) == ["8%", "7%", "7%", "4%", "60%"]

  // Half are daughters, half of those have white, and 96% of those have no points.
  expect tab.texts(css("#look-forecast li")).has("calico 24% ★")

  tab.click("Mother: Juniper")
  tab.click("Father: Bramble")
  expect tab.texts(css("#orange-rule b")) == ["black or orange", "black or tortoiseshell"]

  // A quarter are orange sons, who can't show chocolate or plain.
  expect tab.texts(css("#gene-forecast dd")) == ["29%", "26%", "4%", "4%", "28%"]
  tab.click("Pair Juniper and Bramble")
  expect tab.is_visible("Juniper and Bramble’s kittens")
}

test "Soot and Marmalade's daughters are patched, and their sons have no orange" {
  tab = open_tab("/")
  tab.click("Pair Soot and Marmalade")
  meet_litter(tab)
  sexes = tab.texts(css(".kitten h3 .sr-only"))
  expect sexes.size >= 3
  for at, coat in tab.texts(css(".kitten .coat")) {
    expect (coat.contains("tortoiseshell") or coat.contains("calico")) == (sexes[at] == ", female")
    expect not coat.contains("ginger") and not coat.contains("cream")
  }
}

test "a kitten grows up after one quiet season, but can't be paired with its parent" {
  tab = open_tab("/")
  name = raise_one_kitten(tab)
  expect not tab.has_text(css(".pairing"), name)
  tab.double_click("Let a season pass without kittens")
  expect tab.texts(css("#season")) == ["Season 3"]
  tab.click(if tab.is_visible("Mother: {name}") { "Mother: {name}" } else { "Father: {name}" })
  expect tab.has_text(css(".notice"), "close kin") and tab.is_disabled(css("#pair"))
}

test "a chosen parent who's promised away drops out of the pairing" {
  tab = open_tab("/")
  tab.click("Mother: Juniper")
  tab.click("Find a home for Juniper")
  expect tab.texts(css("#pair")) == ["Pair Soot and Marmalade"]
  tab.click("Find a home for Soot")
  expect tab.count(css("#pair")) == 0 and tab.has_text(css(".pairing"), "Nobody yet.")
}

test "a stray can be taken in only when there's a cushion for it" {
  tab = open_tab("/")
  for _ in 0..2 {
    let_season_pass(tab)
    tab.click(css("#door button"))
    expect tab.is_visible("A stray will come by next season.")
  }

  let_season_pass(tab)
  name = stray_name(tab)
  expect tab.is_disabled("Take in {name}")
  tab.click("Find a home for Bramble")
  tab.click("Take in {name}")
  expect tab.texts(css(".medallion .name"))[6..] == [name]
}

test "granting a wish earns its hearts, and keeping the kitten gives them back" {
  household = first_litter_where(it => it.can_grant(it.wishes[1], 4))
  (wish, name) = (household.wishes[1], household.family().cats[4].name)
  tab = open_game(household)
  expect tab.texts(css(".wish b")) == household.wishes.map(it => "{it.look.label}")
  expect tab.is_visible("{wish.person}, until season 6")
  tab.click("Give {name} to {wish.person}")
  expect tab.texts(css("#hearts")) == ["♥ 2 hearts"]
    and tab.is_visible("{wish.person} gets {name}!")
  tab.click("Keep {name}")
  expect tab.texts(css("#hearts")) == ["♥ 0 hearts"]
}

test "the first gray kitten of two parents who aren't gray gives them both away" {
  household = first_litter_where(
    it => it.litter?.parents.father == 1
      and it.litter?.parents.mother == 0
      and it.family().cats[4].coat.is_gray
  )
  tab = open_game(household)
  tab.click("Points")
  expect tab.texts(css(".revelation.gene-gray b")) == ["So Soot and Marmalade must carry gray!"]
  tab.click(css(".revelation.gene-gray"))
  expect tab.texts(css(".tag"))[..2] == ["57% › certain", "57% › certain"]
  tab.click("About Soot")
  expect tab.texts(css("dialog dd"))[0]
    .starts_with("Her kitten {household.family().cats[4].name} shows it")
}

test "the album counts the first kitten with each look, and no strays" {
  tab = open_tab("/")
  tab.click("Album: 0 of 18")
  expect tab.count(css(".found")) == 0
  expect tab.is_visible("A kitten with points counts only for the looks that ask for them.")
  expect tab.texts(css("#look-flame_point small")) == ["Points on a ginger or cream"]
  tab.close()

  household = first_litter_where(
    it => it.family().cats[4..].all(
      cat => cat.coat.base == :tortoiseshell
        and cat.coat.white > 0
        and not (cat.coat.is_gray or cat.coat.is_long or cat.coat.is_pointed)
    )
  )
  calicos = open_game(household)
  expect calicos.count(css(".new-look")) == 1
  calicos.click("Album: 1 of 18")
  expect calicos.texts(css(".found b")) == ["calico"]
  expect calicos.texts(css(".found small")) == ["{household.family().cats[4].name}, season 2"]
  expect calicos.has_text(css("#album-progress"), "You have 17 to go.")
}

test "a new game asks first" {
  tab = open_tab("/")
  _ = raise_one_kitten(tab)
  tab.click("New game")
  tab.press("escape")
  expect tab.texts(css("#season")) == ["Season 2"]
  tab.click("New game")
  tab.click("Start over")
  expect tab.texts(css("#season")) == ["Season 1"] and tab.count(css(".medallion")) == 4
}

test "a long game fits a phone" {
  tab = open_game(played_for(12, 1))
  tab.resize(360, 740)
  expect not tab.overflows_horizontally(css("html"))
  tab.click("How to play")
  expect tab.is_visible("Five genes can hide") and not tab.overflows_horizontally(css("dialog"))
}

test "clicking at random breaks nothing" {
  set_time_limit(120s)
  open_game(played_for(3, 1)).run_random_steps(80)
}

test "the forecast marks a wish only while the next litter would be in time for it" {
  household = first_litter_where(it => it.wishes[0].look == :calico)
  tab = open_game(household)
  for name in kitten_names(tab) { tab.click("Find a home for {name}") }
  tab.click("Next pairing")
  let_season_pass(tab)
  expect tab.is_visible("{household.wishes[0].person}, until season 4")
  expect tab.texts(css("#look-forecast li")).has("calico 25% ♥")
  let_season_pass(tab)
  expect tab.texts(css("#look-forecast li")).has("calico 25%")
}

test "a bar's length counts two hidden copies as well as one" {
  style = open_tab("/").attribute(css("#resident-1 .gene-plain"), "style") else ""
  expect style.contains(" 84% ")
}

test "only a kitten that's staying has a cushion saved for it" {
  tab = open_tab("/")
  _ = raise_one_kitten(tab)
  expect tab.texts(css(".spare")) == ["Saved for a kitten", "A free cushion"]
}

test "a full album says how long it took" {
  set_time_limit(120s)
  household = played_for(45, 1)
  kittens = household.family().cats.filter(cat => cat.parents is not none)
  var seasons = 1
  while not Look.all.all(
    look => kittens.any(cat => cat.season <= seasons and look.matches(cat.coat))
  ) {
    seasons += 1
    expect seasons < household.season
  }

  tab = open_game(household)
  tab.click("Album: 18 of 18")
  expect tab.texts(css("#album-progress")) == ["You filled the album in {seasons} seasons!"]
}

test "the forecast promises an orange mother only orange sons" {
  household = first_litter_where(
    it => it.stray is some(stray)
      and stray.cat.coat.sex == :female
      and stray.cat.coat.base == :orange
  )
  tab = open_game(household)
  name = stray_name(tab)
  for kitten in kitten_names(tab) { tab.click("Find a home for {kitten}") }
  tab.click("Take in {name}")
  tab.click("Next pairing")
  tab.click("Mother: {name}")
  tab.click("Father: Bramble")
  expect tab.texts(css("#orange-rule b")) == ["orange", "tortoiseshell"]
  tab.click("Father: Marmalade")
  expect tab.texts(css("#orange-rule b")) == ["orange", "orange"]
  expect tab.texts(css("#gene-forecast .gene-chocolate dd")) == ["none"]
}

test "the forecast allows for the newest litter, and lists the likeliest look first" {
  household = first_litter_where(it => it.litter?.parents == Parents { mother: 2, father: 3 })
  forecast = Forecast(household.family(), Parents { mother: 2, father: 3 })
  tab = open_game(household)
  tab.click("Next pairing")
  tab.click("Mother: Juniper")
  tab.click("Father: Bramble")
  expect tab.texts(css("#gene-forecast dd"))
    == Gene.all.map(gene => forecast.label(coat => coat.shows(gene)))

  listed = forecast.possible_looks()
  expect tab.texts(css("#look-forecast b"))
    == listed.map(look => forecast.label(coat => look.matches(coat)))
  shown = tab.texts(css("#look-forecast b")).map(height_of)
  expect shown == shown.sorted().reversed()
}

test "a stray can't be taken in while kittens are unmet" {
  tab = open_tab("/")
  tab.click(css("#pair"))
  expect tab.texts(css("#cushions")) == ["4 cats staying, 6 cushions"]
  expect tab.is_visible("Meet the litter first") and tab.is_disabled(css("#door button"))
}

fn looks_forecast_for(mother: Genome, father: Genome) -> List<Text> {
  strays = [SavedCat { name: "Peach", genome: mother }, SavedCat { name: "Flint", genome: father }]
  open_saved(saved_with(strays)).texts(css("#look-forecast li"))
}

test "every kitten of a cream point and a ginger or cream point is a flame point" {
  mother = Genome { mothers_x: :orange, fathers_x: :orange, gray: each(0, 2), points: 2 }
  father = Genome { mothers_x: :orange, gray: 2, points: 2 }
  expect looks_forecast_for(mother, father) == ["flame point all ★", "long-haired point 7% ★"]
}

test "a forecast counts each kind of point, though gray softens them all" {
  mother = Genome { mothers_x: :orange, fathers_x: :black, gray: 2, points: 2, plain: 2 }
  father = Genome { mothers_x: :black, gray: 2, points: 2 }
  expect looks_forecast_for(mother, father)
    == ["dark point 50% ★", "flame point 25% ★", "patchwork point 25% ★", "long-haired point 7% ★"]
}

test "a saved cream point takes the album's flame point, and grants a wish for one" {
  parents = Parents { mother: 0, father: 1 }
  ginger = Genome { mothers_x: :orange, gray: 1, points: 1 }
  cats = [
    SavedCat { name: "Peach", genome: Genome { ..ginger, fathers_x: :orange } },
    SavedCat { name: "Flint", genome: ginger },
    SavedCat { name: "Mochi", genome: Genome { ..ginger, gray: 2, points: 2 }, parents, season: 2 },
    SavedCat { name: "Ember", genome: Genome { ..ginger, points: 2 }, parents, season: 3 },
  ]

  tab = open_saved(saved_with(cats, wishes: [
    Wish { person: "Noor", look: :cream, last_season: 6 },
    Wish { person: "Ivo", look: :flame_point, last_season: 8 },
  ]))

  tab.click(css("#album"))
  expect tab.texts(css(".found b")) == ["flame point"]
  expect tab.texts(css(".found small")) == ["Mochi, season 2"]
  tab.click("Close")
  expect tab.texts(css("#resident-2 .grant")) == ["To Ivo ♥♥♥"]
  tab.click("Give Mochi to Ivo")
  expect tab.texts(css("#hearts")) == ["♥ 3 hearts"]
}
