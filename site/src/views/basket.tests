import test_tabs { css, open_tab }
import ../playing { meet_litter, open_game }
import ../sample_games { first_litter_where }

with test_tabs

test "Soot and Marmalade's daughters are patched, and their sons have no orange" {
  tab = open_tab("/")
  tab.click("Pair Soot and Marmalade")
  meet_litter(tab)
  sexes = tab.texts(css(".kitten h3 .sr-only"))
  expect sexes.size >= 3
  for at, coat in tab.texts(css(".kitten .coat")) {
    expect (coat.contains("tortoiseshell") or coat.contains("calico")) == (sexes[at] == ", female")
    expect not coat.contains("ginger") and not coat.contains("cream")
  }
}

test "the first gray kitten of two parents who aren't gray gives them both away" {
  household = first_litter_where(
    it => it.litter?.parents.father == 1
      and it.litter?.parents.mother == 0
      and it.family().cats[4].coat.is_gray
  )
  tab = open_game(household)
  tab.click("Points")
  expect tab.texts(css(".revelation.gene-gray b")) == ["So Soot and Marmalade must carry gray!"]
  tab.click(css(".revelation.gene-gray"))
  expect tab.texts(css(".tag"))[..2] == ["57% › certain", "57% › certain"]
  tab.click("About Soot")
  expect tab.texts(css("dialog dd"))[0]
    .starts_with("Her kitten {household.family().cats[4].name} shows it")
}
