import test_tabs { BrowserTab, css, open_tab }
import ../genes { Genome }
import ../playing {
  kitten_names, let_season_pass, open_game, open_saved, raise_one_kitten, stray_name,
}
import ../sample_chances { height_of }
import ../sample_games { SavedCat, first_litter_where, saved_with, with_dot_and_pip }

with test_tabs

fn marked_close_kin(tab: BrowserTab) -> List<Text> {
  tab.texts(css(".picker span:has(small)")).map(label => label.replace("close kin", "").trim())
}

test "the first father offered isn't the mother's close kin, and those who are can't be paired" {
  tab = open_game(with_dot_and_pip())
  expect tab.texts(css("#pair")) == ["Pair Dot and Bramble"] and tab.is_enabled(css("#pair"))
  expect marked_close_kin(tab) == ["Marmalade", "Pip"]
  tab.click("Father: Pip")
  expect marked_close_kin(tab) == ["Dot", "Marmalade", "Pip"] and tab.is_disabled(css("#pair"))
  expect tab.is_visible("These two are close kin. Choose another mate, or take in a stray.")
}

test "a chosen parent who's promised away drops out of the pairing" {
  tab = open_tab("/")
  tab.click("Mother: Juniper")
  tab.click("Find a home for Juniper")
  expect tab.texts(css("#pair")) == ["Pair Soot and Marmalade"]
  tab.click("Find a home for Soot")
  expect tab.count(css("#pair")) == 0 and tab.has_text(css(".pairing"), "Nobody yet.")
}

test "a kitten grows up after one quiet season, but can't be paired with its parent" {
  tab = open_tab("/")
  name = raise_one_kitten(tab)
  expect not tab.has_text(css(".pairing"), name)
  tab.double_click("Let a season pass without kittens")
  expect tab.texts(css("#season")) == ["Season 3"]
  tab.click(if tab.is_visible("Mother: {name}") { "Mother: {name}" } else { "Father: {name}" })
  expect tab.has_text(css(".notice"), "close kin") and tab.is_disabled(css("#pair"))
}

test "the forecast follows the chosen pair" {
  tab = open_tab("/")
  expect tab.texts(css("#orange-rule b")) == ["black", "tortoiseshell"]

  // Soot passes on chocolate 3 times in 13, and Marmalade 3 times in 10.
  expect tab.texts(css("#gene-forecast dd")) == ["8%", "7%", "7%", "4%", "60%"]

  // Half are daughters, half of those have white, and 96% of those have no points.
  expect tab.texts(css("#look-forecast li")).has("calico 24% ★")

  tab.click("Mother: Juniper")
  tab.click("Father: Bramble")
  expect tab.texts(css("#orange-rule b")) == ["black or orange", "black or tortoiseshell"]

  // A quarter are orange sons, who can't show chocolate or plain.
  expect tab.texts(css("#gene-forecast dd")) == ["29%", "26%", "4%", "4%", "28%"]
  tab.click("Pair Juniper and Bramble")
  expect tab.is_visible("Juniper and Bramble’s kittens")
}

test "the forecast promises an orange mother only orange sons" {
  household = first_litter_where(
    it => it.stray is some(stray)
      and stray.cat.coat.sex == :female
      and stray.cat.coat.base == :orange
  )
  tab = open_game(household)
  name = stray_name(tab)
  for kitten in kitten_names(tab) { tab.click("Find a home for {kitten}") }
  tab.click("Take in {name}")
  tab.click("Next pairing")
  tab.click("Mother: {name}")
  tab.click("Father: Bramble")
  expect tab.texts(css("#orange-rule b")) == ["orange", "tortoiseshell"]
  tab.click("Father: Marmalade")
  expect tab.texts(css("#orange-rule b")) == ["orange", "orange"]
  expect tab.texts(css("#gene-forecast .gene-chocolate dd")) == ["none"]
}

test "the forecast allows for the newest litter, and lists the likeliest look first" {
  household = first_litter_where(it => it.litter?.parents == Parents { mother: 2, father: 3 })
  forecast = Forecast(household.family(), Parents { mother: 2, father: 3 })
  tab = open_game(household)
  tab.click("Next pairing")
  tab.click("Mother: Juniper")
  tab.click("Father: Bramble")
  expect tab.texts(css("#gene-forecast dd"))
    == Gene.all.map(gene => forecast.label(coat => coat.shows(gene)))

  listed = forecast.possible_looks()
  expect tab.texts(css("#look-forecast b"))
    == listed.map(look => forecast.label(coat => look.matches(coat)))
  shown = tab.texts(css("#look-forecast b")).map(height_of)
  expect shown == shown.sorted().reversed()
}

test "the forecast marks a wish only while the next litter would be in time for it" {
  household = first_litter_where(it => it.wishes[0].look == :calico)
  tab = open_game(household)
  for name in kitten_names(tab) { tab.click("Find a home for {name}") }
  tab.click("Next pairing")
  let_season_pass(tab)
  expect tab.is_visible("{household.wishes[0].person}, until season 4")
  expect tab.texts(css("#look-forecast li")).has("calico 25% ♥")
  let_season_pass(tab)
  expect tab.texts(css("#look-forecast li")).has("calico 25%")
}

fn looks_forecast_for(mother: Genome, father: Genome) -> List<Text> {
  strays = [SavedCat { name: "Peach", genome: mother }, SavedCat { name: "Flint", genome: father }]
  open_saved(saved_with(strays)).texts(css("#look-forecast li"))
}

test "every kitten of a cream point and a ginger or cream point is a flame point" {
  mother = Genome { mothers_x: :orange, fathers_x: :orange, gray: each(0, 2), points: 2 }
  father = Genome { mothers_x: :orange, gray: 2, points: 2 }
  expect looks_forecast_for(mother, father) == ["flame point all ★", "long-haired point 7% ★"]
}

test "a forecast counts each kind of point, though gray softens them all" {
  mother = Genome { mothers_x: :orange, fathers_x: :black, gray: 2, points: 2, plain: 2 }
  father = Genome { mothers_x: :black, gray: 2, points: 2 }
  expect looks_forecast_for(mother, father)
    == ["dark point 50% ★", "flame point 25% ★", "patchwork point 25% ★", "long-haired point 7% ★"]
}
