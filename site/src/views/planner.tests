import json
import random
import test_tabs { BrowserTab, css, open_tab, wait }
import ../genes { Genome }
import ../looks { Look }
import ../playing { let_season_pass, meet_litter, open_game, open_saved, plan_for, rows }
import ../sample_games {
  SavedCat, after_three_litters, before_misty, played_for, saved_with, with_misty,
}

with test_tabs

fn usable_rows(tab: BrowserTab) -> List<Text> {
  var usable = List<Text>()
  for at, row in rows(tab) {
    if not tab.is_disabled(css(".planner tbody tr:nth-of-type({at + 1}) button")) {
      usable.push(row)
    }
  }

  usable
}

test "a new game has no goal, and a row's button pairs them and shows their litter" {
  tab = open_tab("/")
  expect tab.count(css("#goal")) == 0
  tab.click("Plan for a look")
  expect tab.is_visible("Choose a look, and see which pairs could have it.")
    and rows(tab).is_empty()
  expect tab.texts(css("#goal-choice option"))[1..] == Look.all.map(look => "{look.label}")
  tab.type("Goal", "gray")
  expect usable_rows(tab) == [
    "Soot, Bramble, 26%, 51%",
    "Juniper, Bramble, 13%, 36%",
    "Soot, Marmalade, 4%, 12%",
    "Juniper, Marmalade, 2%, 7%",
  ]

  expect tab.count(css(".planner tbody .face-icon")) == 8
  tab.click("Pair Soot and Bramble now")
  expect tab.count(css(".planner")) == 0 and tab.texts(css("#season")) == ["Season 2"]
  expect tab.is_visible("Soot and Bramble’s kittens") and tab.count(css(".kitten")) == 0
  expect tab.texts(css("#goal")) == ["Goal: gray"]
}

test "no row can be paired while a kitten is unmet, or while the house is crowded" {
  set_time_limit(120s)
  tab = open_game(before_misty())
  plan_for(tab, "gray")
  expect rows(tab).size == 8 and usable_rows(tab).is_empty()
  expect rows(tab)[4] == "Juniper, Pip, 7%, 22%, Pip must grow up first, Too late for Noor"
  expect tab.texts(css(".planner .notice")) == ["Meet the rest of this litter first."]

  // Another tab meets Misty.
  var household = with_misty()
  household.choose_goal(Look.gray)
  tab.store(:unsent, "household", json.encode(household))
  expect rows(tab).size == 10 and usable_rows(tab).is_empty()
  expect rows(tab)[0]
    == "Misty, Ash, 93%, >99%, Take in Ash first, Misty must grow up first, Too late for Noor"
  expect tab.texts(css(".planner .notice"))
    == ["There are only 6 cushions. Find a home for 1 more cat."]
}

test "the plan follows another tab's moves, until its best pair can be paired" {
  set_time_limit(120s)
  tab = open_game(with_misty())
  plan_for(tab, "gray")
  other = open_tab("/")
  other.click("Give Misty to Noor")
  expect rows(tab)[0]
    == "Misty, Ash, 93%, >99%, Take in Ash first, Keep Misty first, Misty must grow up first"
  expect usable_rows(tab) == [
    "Soot, Bramble, 48%, 91%",
    "Juniper, Bramble, 13%, 36%",
    "Soot, Marmalade, 7%, 22%",
    "Juniper, Marmalade, 2%, 7%",
  ]

  for move in ["Keep Misty", "Find a home for Pip", "Find a home for Moss", "Take in Ash"] {
    other.click(move)
  }

  other.click("Next pairing")
  let_season_pass(other)
  later = rows(tab)
  expect usable_rows(tab).has("Misty, Ash, 93%, >99%, Too late for Noor")
  expect later.all(row => row.ends_with("Too late for Noor"))
  expect not later.any(row => row.contains("Pip") or row.contains("Moss"))
  tab.click("Pair Misty and Ash now")
  expect tab.is_visible("Misty and Ash’s kittens")
}

test "a look that every kitten must have is certain, and one that none can have gets its hint" {
  ginger = Genome { mothers_x: :orange, points: 2 }
  tab = open_saved(saved_with([
    SavedCat { name: "Peach", genome: Genome { ..ginger, fathers_x: :orange } },
    SavedCat { name: "Flint", genome: Genome { ..ginger, gray: 2 } },
  ]))

  plan_for(tab, "flame point")
  expect rows(tab) == ["Peach, Flint, all, certain"]
  expect cards(tab) == ["certain with Flint", "certain with Peach"]
  tab.type("Goal", "long-haired point")
  expect rows(tab) == ["Peach, Flint, 7%, 18%"]
  tab.type("Goal", "cream")
  expect rows(tab).is_empty()
  expect tab.texts(css(".no-pair p"))
    == ["No pair here can have this look.", "Orange fur, softened by gray"]
  tab.type("Goal", "No goal")
  expect tab.count(css("#goal, .no-pair, .best-mate")) == 0
}

test "a wish makes its look the goal, even once it's granted" {
  set_time_limit(120s)
  var household = with_misty()
  if each(false, true) { household.grant(copy household.wishes[0], 6) }
  tab = open_game(household)
  tab.press_in(css(".wish button"), "enter")
  expect tab.texts(css("#goal")) == ["Goal: gray"] and rows(tab)[1] == "Soot, Bramble, 48%, 91%"
  tab.press("escape")
  expect tab.is_focused(css(".wish button"))
}

test "a page of the album makes its look the goal, whether it's filled or not" {
  set_time_limit(120s)
  tab = open_game(with_misty())
  for (page, look) in [("#look-cream:not(.found)", "cream"), ("#look-gray.found", "gray")] {
    tab.press_in(css("#album"), "enter")
    tab.press_in(css("{page} button"), "enter")
    expect tab.count(css("dialog")) == 0 and tab.is_focused(css("#plan-title"))
    expect tab.texts(css("#goal")) == ["Goal: {look}"] and tab.value("Goal") == look
    tab.press("escape")
    expect tab.is_focused(css("#album"))
  }
}

fn cards(tab: BrowserTab) -> List<Text> { tab.texts(css(".resident .best-mate")) }

test "each card gives its cat's best mate, in every tab, for as long as there's a goal" {
  set_time_limit(120s)
  tab = open_tab("/")
  expect cards(tab).is_empty()
  tab.click(css("#album"))
  tab.click(css("#look-cream"))
  expect rows(tab) == ["Juniper, Bramble, 7%, 23%", "Juniper, Marmalade, 4%, 13%"]
  expected: List<Text> = ["No pair", "13% with Juniper", "23% with Bramble", "23% with Juniper"]
  expect cards(tab) == expected
  tab.reload()
  other = open_tab("/")
  expect cards(tab) == expected and cards(other) == expected

  for click in each(["Plan for a look", "Clear the goal"], ["New game", "Start over"]) {
    other.click(click)
  }

  for either in [tab, other] { expect either.count(css("#goal, .best-mate")) == 0 }
}

test "the new kittens and the stray have their best mates too, under their newest names" {
  set_time_limit(120s)
  tab = open_game(with_misty())
  plan_for(tab, "gray")
  tab.click("Close the plan")
  expect tab.texts(css(".kitten .best-mate"))
    == [">99% with Ash", "22% with Juniper", "22% with Juniper"]
  expect tab.texts(css("#door .best-mate")) == [">99% with Misty"]
  expect cards(tab) == ["91% with Bramble", "36% with Misty", "36% with Bramble", "91% with Soot"]
  tab.click("About Misty")
  tab.type("Name", "Fog")
  tab.click("Rename")
  expect tab.texts(css("#door .best-mate")) == [">99% with Fog"]
}

test "a mother has no pair as soon as her fourth litter is on its way" {
  set_time_limit(120s)
  tab = open_game(after_three_litters())
  plan_for(tab, "gray")
  tab.click("Pair Soot and Bramble now")
  expect tab.count(css(".kitten")) == 0 and cards(tab)[0] == "No pair"
  tab.click("Plan for a look")
  expect rows(tab).has("Juniper, Marmalade, 2%, 7%")
  expect not rows(tab).any(row => row.contains("Soot"))
}

test "choosing a goal changes nothing else in the saved game, or on the chart" {
  var household = before_misty()
  tab = open_game(household)
  marks = tab.texts(css(".medallion"))
  plan_for(tab, "lilac")
  household.choose_goal(Look.lilac)
  expect tab.stored(:unsent, "household") == json.encode(household)
  tab.click("Close the plan")
  expect tab.texts(css(".medallion")) == marks
  tab.click("Plan for a look")
  tab.click("Clear the goal")
  expect tab.stored(:unsent, "household") == json.encode(before_misty())
}

test "the keyboard can choose a goal, clear it, and go from a row to the new litter" {
  tab = open_tab("/")
  tab.press_in("Plan for a look", "enter")
  tab.press("tab")
  expect tab.is_focused("Goal")
  tab.type("Goal", "cream")
  tab.press_in("Clear the goal", "enter")
  expect tab.is_focused("Goal") and tab.count(css("#goal")) == 0
  tab.press("escape")
  expect tab.is_focused("Plan for a look")

  tab.press("enter")
  tab.type("Goal", "gray")
  for stop in [
    "Clear the goal",
    "Close the plan",
    css(".data-table"),
    "Pair Soot and Bramble now",
  ] {
    tab.press("tab")
    expect tab.is_focused(stop)
  }

  tab.press("enter")
  expect tab.is_focused(css("#meet"))
}

test "the plan fits a small screen and comes into view, and so does its new litter" {
  set_time_limit(120s)
  var household = with_misty()
  household.rename(2, "WWWWWWWWWWWW")
  household.rename(3, "MMMMMMMMMMMM")
  household.grant(copy household.wishes[0], 6)
  tab = open_game(household)
  width = each(320, 500, 830, 960)
  tab.resize(width, 500)
  tab.click(css(".wish button"))
  wait(1s)
  expect 0.0 <= tab.bounding_box(css(".planner h2")).y < 450.0
  expect not tab.overflows_horizontally(css(".planner"))
    and not tab.overflows_horizontally(css("html"))
  (frame, button) = (tab.bounding_box(css(".planner")), tab.bounding_box("Pair Misty and Ash now"))
  expect button.x + button.width < frame.x + frame.width <= F64(width)
  tab.click("Pair Soot and Marmalade now")
  wait(1s)
  meet = tab.bounding_box(css("#meet"))
  expect 0.0 <= meet.y and meet.y + meet.height <= 500.0
}

test "the chart is out of the keyboard's way while the plan covers it, and follows each birth" {
  set_time_limit(120s)
  var household = played_for(9, 1)
  household.choose_goal(Look.gray)
  var luck = random.new(1)
  for id in household.kittens() { household.find_home(id, edit luck) }
  tab = open_game(household)
  tab.click("Next pairing")
  tab.click("Plan for a look")
  tab.click(css("#pair"))
  meet_litter(tab)
  tab.press_in("This litter", "shift+tab")
  expect tab.count(css(".planner :focus")) == 1
  tab.press("escape")
  wait(1s)
  newest = tab.bounding_box(css("#medallion-{household.homes.size + 2} .disc"))
  expect newest.overlaps(tab.bounding_box(css("#chart-frame"))) and newest.width > 40.0
}

test "a discovery's way to the chart puts the plan away" {
  tab = open_game(with_misty())
  plan_for(tab, "gray")
  expect tab.count(css(".planner")) == 1
  tab.click(css(".revelation"))
  expect tab.count(css(".planner")) == 0 and tab.is_visible("Who carries gray?")
}

test "a house of twelve has all 36 of its rows on one page, and ties go by who came first" {
  set_time_limit(120s)
  tom = Genome { mothers_x: :black }
  cats = List.filled_by(12, id => SavedCat {
    name: "Cat {id}",
    genome: if id < 6 { Genome { ..tom, fathers_x: :black } } else { tom },
  })

  tab = open_saved(saved_with(cats[..11], stray: cats[11]))
  plan_for(tab, "gray")
  expect tab.texts(css(".planner .cat-name"))
    == cats[..6].flat_map(mother => cats[6..].flat_map(father => [
      "{mother.name}",
      "{father.name}",
    ]))
}

test "clicking at random with the plan open breaks nothing" {
  set_time_limit(120s)
  tab = open_game(with_misty())
  plan_for(tab, "gray")
  tab.run_random_steps(60)
}
