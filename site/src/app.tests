import test_tabs { css, open_tab, wait }
import ./evidence { Parents }
import ./forecast { Forecast }
import ./genes { Gene, Genome }
import ./looks { Look }
import ./playing {
  kitten_names, let_season_pass, meet_litter, open_game, open_saved, raise_one_kitten, saved_text,
  stray_name,
}
import ./sample_chances { height_of }
import ./sample_games { SavedCat, first_litter_where, played_for, saved_with }
import ./wishes { Wish }

with test_tabs

test "the first cats' odds are those of strays with their coats" {
  tab = open_tab("/")
  expect tab.texts(css(".resident .cat-name")) == ["Soot", "Marmalade", "Juniper", "Bramble"]

  // A stray that doesn't show a gene of frequency q carries it 2q / (1 + q) of the time.
  expect tab.texts(css("#resident-0 dd")) == ["57%", "52%", "46%", "40%", "shows"]

  // Orange masks chocolate and plain, which leaves those at 1 - (1 - q)².
  expect tab.texts(css("#resident-1 dd")) == ["57%", "52%", "51%", "40%", "84%"]
}

test "a promised cat can be kept after all, even after a reload" {
  tab = open_tab("/")
  tab.click("Find a home for Soot")
  tab.reload()
  expect tab.texts(css("#cushions")) == ["3 cats staying, 6 cushions"]
  tab.click("Keep Soot")
  expect tab.texts(css("#cushions")) == ["4 cats staying, 6 cushions"]
}

test "the forecast follows the chosen pair" {
  tab = open_tab("/")
  expect tab.texts(css("#orange-rule b")) == ["black", "tortoiseshell"]

  // Soot passes on chocolate 3 times in 13, and Marmalade 3 times in 10.
  expect tab.texts(css("#gene-forecast dd")) == ["8%", "7%", "7%", "4%", "60%"]

  // Half are daughters, half of those have white, and 96% of those have no points.
  expect tab.texts(css("#look-forecast li")).has("calico 24% ★")

  tab.click("Mother: Juniper")
  tab.click("Father: Bramble")
  expect tab.texts(css("#orange-rule b")) == ["black or orange", "black or tortoiseshell"]

  // A quarter are orange sons, who can't show chocolate or plain.
  expect tab.texts(css("#gene-forecast dd")) == ["29%", "26%", "4%", "4%", "28%"]
  tab.click("Pair Juniper and Bramble")
  expect tab.is_visible("Juniper and Bramble’s kittens")
}

test "Soot and Marmalade's daughters are patched, and their sons have no orange" {
  tab = open_tab("/")
  tab.click("Pair Soot and Marmalade")
  meet_litter(tab)
  sexes = tab.texts(css(".kitten h3 .sr-only"))
  expect sexes.size >= 3
  for at, coat in tab.texts(css(".kitten .coat")) {
    expect (coat.contains("tortoiseshell") or coat.contains("calico")) == (sexes[at] == ", female")
    expect not coat.contains("ginger") and not coat.contains("cream")
  }
}

test "a litter that's half met survives a reload, and holds up the next pairing" {
  tab = open_tab("/")
  tab.click(css("#pair"))
  tab.click(css("#meet"))
  (first, button) = (tab.texts(css(".kitten")), tab.texts(css("#meet")))
  tab.reload()
  expect (tab.texts(css(".kitten")), tab.texts(css("#meet"))) == (first, button)
  tab.click("Next pairing")
  expect tab.is_visible("Meet the rest of this litter first.") and tab.is_disabled(css("#pair"))

  tab.click("This litter")
  meet_litter(tab)
  for name in kitten_names(tab)[3..] { tab.click("Find a home for {name}") }
  tab.click("Next pairing")
  expect tab.is_visible("There are only 6 cushions. Find a home for 1 more cat.")
  expect tab.is_disabled(css("#pair")) and tab.is_disabled("Let a season pass without kittens")
}

test "a kitten grows up after one quiet season, but can't be paired with its parent" {
  tab = open_tab("/")
  name = raise_one_kitten(tab)
  expect not tab.has_text(css(".pairing"), name)
  tab.double_click("Let a season pass without kittens")
  expect tab.texts(css("#season")) == ["Season 3"]
  tab.click(if tab.is_visible("Mother: {name}") { "Mother: {name}" } else { "Father: {name}" })
  expect tab.has_text(css(".notice"), "close kin") and tab.is_disabled(css("#pair"))
}

test "a chosen parent who's promised away drops out of the pairing" {
  tab = open_tab("/")
  tab.click("Mother: Juniper")
  tab.click("Find a home for Juniper")
  expect tab.texts(css("#pair")) == ["Pair Soot and Marmalade"]
  tab.click("Find a home for Soot")
  expect tab.count(css("#pair")) == 0 and tab.has_text(css(".pairing"), "Nobody yet.")
}

test "each birth updates the odds over its mother" {
  set_time_limit(120s)
  tab = open_tab("/")
  expect tab.texts(css(".tag")) == ["57%", "57%", "57%", "shows"]

  // Each quiet season uses up some luck, so that the litter is a different one.
  for _ in 0..each(0..5) { let_season_pass(tab) }
  tab.click("Father: Bramble")
  tab.click("Pair Soot and Bramble")

  // Bramble is gray, so each kitten that isn't halves Soot's odds, which start at 4 to 3.
  for percent in [40, 25, 14, 8, 4] {
    if tab.count(css("#meet")) == 0 { break }
    tab.click(css("#meet"))
    are_gray = tab.texts(css(".kitten .coat"))
      .reversed()
      .map(coat => coat.contains("gray") or coat.contains("lilac"))
    (soot, ring) = if are_gray.has(true) { ("certain", 100) } else { ("{percent}%", percent) }
    tags = tab.texts(css(".tag"))
    expect tags[..4] == ["57% › {soot}", "57%", "57%", "shows"]
    for at, is_gray in are_gray {
      expect tags[4 + at] == if is_gray { "shows" } else { "certain" }
    }

    expect tab.attribute(css("#medallion-0 .ring"), "stroke-dasharray") == "{ring} 100"
    expect tab.texts(css("#resident-0 dd"))[0] == soot
  }
}

test "the chart follows the chosen gene" {
  tab = open_tab("/")
  tab.click("Long hair")
  expect tab.is_visible("Who carries long hair?")
  expect tab.texts(css(".tag")) == ["52%", "52%", "shows", "52%"]
}

test "a litter's threads start at its own parents" {
  tab = open_tab("/")
  tab.click("Mother: Juniper")
  _ = raise_one_kitten(tab)
  for (role, id) in [("mother", 2), ("father", 1)] {
    place = tab.attribute(css("#medallion-{id}"), "transform") else ""
    thread = tab.attribute(css(".threads .{role}"), "d") else "none"
    expect thread.cut(' ').0 == place.cut(' ').0.replace("translate(", "M")
  }
}

test "a stray can be taken in only when there's a cushion for it" {
  tab = open_tab("/")
  for _ in 0..2 {
    let_season_pass(tab)
    tab.click(css("#door button"))
    expect tab.is_visible("A stray will come by next season.")
  }

  let_season_pass(tab)
  name = stray_name(tab)
  expect tab.is_disabled("Take in {name}")
  tab.click("Find a home for Bramble")
  tab.click("Take in {name}")
  expect tab.texts(css(".medallion .name"))[6..] == [name]
}

test "granting a wish earns its hearts, and keeping the kitten gives them back" {
  household = first_litter_where(it => it.can_grant(it.wishes[1], 4))
  (wish, name) = (household.wishes[1], household.family().cats[4].name)
  tab = open_game(household)
  expect tab.texts(css(".wish b")) == household.wishes.map(it => "{it.look.label}")
  expect tab.is_visible("{wish.person}, until season 6")
  tab.click("Give {name} to {wish.person}")
  expect tab.texts(css("#hearts")) == ["♥ 2 hearts"]
    and tab.is_visible("{wish.person} gets {name}!")
  tab.click("Keep {name}")
  expect tab.texts(css("#hearts")) == ["♥ 0 hearts"]
}

test "a cat's profile gives the reason for each of its marks" {
  tab = open_tab("/")
  tab.click("Mother: Juniper")
  name = raise_one_kitten(tab)
  tab.click(css("#medallion-4"))
  expect tab.texts(css("dialog .cat-name")) == [name]
  expect tab.has_text(css("#story"), "Born to Juniper and Marmalade in season 2.")
  expect tab.texts(css("dialog dt"))[1] == "Long hair certain"
  expect tab.texts(css("dialog dd"))[1]
    .ends_with("mother Juniper has two copies, and had to pass one on.")
  (juniper, marmalade) = (tab.texts(css("#resident-2 dd"))[0], tab.texts(css("#resident-1 dd"))[0])
  expect tab.texts(css("dialog dd"))[0]
    .ends_with("Juniper ({juniper}) and Marmalade ({marmalade}).")
  tab.press("escape")
  tab.press_in(css("#medallion-1"), "enter")
  expect tab.texts(css("#story"))
    == ["Came as a stray in season 1. Has had 1 of at most 4 litters."]
  expect tab.texts(css("dialog dd"))[2].contains("Orange fur would hide even two copies.")
}

test "a cat can be renamed, but not to nothing, and a draft doesn't follow to the next cat" {
  tab = open_tab("/")
  tab.click("About Soot")
  tab.type("Name", "  ")
  expect tab.is_disabled("Rename")
  tab.click("Close")
  tab.click("About Bramble")
  expect tab.value("Name") == "Bramble"
  tab.type("Name", " Éclair ")
  tab.click("Rename")
  tab.click("Close")
  expect tab.texts(css(".medallion .name")) == ["Soot", "Marmalade", "Juniper", "Éclair"]
}

test "the first gray kitten of two parents who aren't gray gives them both away" {
  household = first_litter_where(
    it => it.litter?.parents.father == 1
      and it.litter?.parents.mother == 0
      and it.family().cats[4].coat.is_gray
  )
  tab = open_game(household)
  tab.click("Points")
  expect tab.texts(css(".revelation.gene-gray b")) == ["So Soot and Marmalade must carry gray!"]
  tab.click(css(".revelation.gene-gray"))
  expect tab.texts(css(".tag"))[..2] == ["57% › certain", "57% › certain"]
  tab.click("About Soot")
  expect tab.texts(css("dialog dd"))[0]
    .starts_with("Her kitten {household.family().cats[4].name} shows it")
}

test "the album counts the first kitten with each look, and no strays" {
  tab = open_tab("/")
  tab.click("Album: 0 of 18")
  expect tab.count(css(".found")) == 0
  expect tab.is_visible("A kitten with points counts only for the looks that ask for them.")
  expect tab.texts(css("#look-flame_point small")) == ["Points on a ginger or cream"]
  tab.close()

  household = first_litter_where(
    it => it.family().cats[4..].all(
      cat => cat.coat.base == :tortoiseshell
        and cat.coat.white > 0
        and not (cat.coat.is_gray or cat.coat.is_long or cat.coat.is_pointed)
    )
  )
  calicos = open_game(household)
  expect calicos.count(css(".new-look")) == 1
  calicos.click("Album: 1 of 18")
  expect calicos.texts(css(".found b")) == ["calico"]
  expect calicos.texts(css(".found small")) == ["{household.family().cats[4].name}, season 2"]
  expect calicos.has_text(css("#album-progress"), "You have 17 to go.")
}

test "a new game asks first" {
  tab = open_tab("/")
  _ = raise_one_kitten(tab)
  tab.click("New game")
  tab.press("escape")
  expect tab.texts(css("#season")) == ["Season 2"]
  tab.click("New game")
  tab.click("Start over")
  expect tab.texts(css("#season")) == ["Season 1"] and tab.count(css(".medallion")) == 4
}

test "a new game in another tab closes the profile of a cat that's no longer there" {
  tab = open_game(played_for(4, 1))
  tab.click(css(".kitten:first-child .portrait-button"))
  other = open_tab("/")
  other.click("New game")
  other.click("Start over")
  expect tab.count(css("dialog")) == 0 and tab.count(css(".medallion")) == 4
}

test "a saved game whose coats don't match its genes is refused" {
  tab = open_tab("/")
  tab.click("Find a home for Soot")
  saved = saved_text(tab)
  tab.store(:unsent, "household", saved.replace(`"is_gray":true`, `"is_gray":false`))
  tab.reload()
  expect tab.is_visible("Your saved game couldn’t be read, so this is a new one.")
}

test "a long game fits a phone" {
  tab = open_game(played_for(12, 1))
  tab.resize(360, 740)
  expect not tab.overflows_horizontally(css("html"))
  tab.click("How to play")
  expect tab.is_visible("Five genes can hide") and not tab.overflows_horizontally(css("dialog"))
}

test "clicking at random breaks nothing" {
  set_time_limit(120s)
  open_game(played_for(3, 1)).run_random_steps(80)
}

test "the chart keeps the newest kittens in view, at either size" {
  set_time_limit(120s)
  household = played_for(15, each(1, 2))
  tab = open_game(household)
  for next_size in ["Larger chart", "Smaller chart"] {
    wait(1s)
    frame = tab.bounding_box(css("#chart-frame"))
    expect household.kittens().size >= 3
    for id in household.kittens() {
      disc = tab.bounding_box(css("#medallion-{id} .disc"))
      expect frame.x < disc.x and disc.x + disc.width < frame.x + frame.width
      expect frame.y < disc.y and disc.y + disc.height < frame.y + frame.height
      expect disc.width > 40.0
    }

    tab.click(next_size)
  }
}

test "the forecast marks a wish only while the next litter would be in time for it" {
  household = first_litter_where(it => it.wishes[0].look == :calico)
  tab = open_game(household)
  for name in kitten_names(tab) { tab.click("Find a home for {name}") }
  tab.click("Next pairing")
  let_season_pass(tab)
  expect tab.is_visible("{household.wishes[0].person}, until season 4")
  expect tab.texts(css("#look-forecast li")).has("calico 25% ♥")
  let_season_pass(tab)
  expect tab.texts(css("#look-forecast li")).has("calico 25%")
}

test "a reload before the first move brings back the same game" {
  tab = open_tab("/")
  before = tab.screen()
  tab.reload()
  expect tab.screen() == before
}

test "each tortoiseshell is drawn with her own patches, on the chart and in her portrait" {
  household =
    first_litter_where(it => it.family().cats[4..6].all(cat => cat.coat.base == :tortoiseshell))
  tab = open_game(household)
  patches = [4, 5].map(id => tab.attribute(css("#medallion-{id} .patches"), "d"))
  expect patches[0] != patches[1] and tab.count(css("#medallion-0 .patches")) == 0
  tab.click("About {household.family().cats[5].name}")
  expect tab.attribute(css("dialog .portrait > g:last-child .patches"), "d") == patches[1]
}

test "a portrait has stripes, white and long hair only where the coat does" {
  tab = open_tab("/")
  first_cats = [0, 1, 2, 3]
  expect first_cats.filter(id => tab.count(css("#resident-{id} .stripes")) > 0) == [1, 3]
  expect first_cats.filter(id => tab.count(css("#resident-{id} .white")) > 0) == [1, 2]
  expect first_cats.map(id => tab.count(css("#resident-{id} .fur[href*=long]"))) == [0, 0, 3, 0]
}

test "a bar's length counts two hidden copies as well as one" {
  style = open_tab("/").attribute(css("#resident-1 .gene-plain"), "style") else ""
  expect style.contains(" 84% ")
}

test "only a kitten that's staying has a cushion saved for it" {
  tab = open_tab("/")
  _ = raise_one_kitten(tab)
  expect tab.texts(css(".spare")) == ["Saved for a kitten", "A free cushion"]
}

test "a full album says how long it took" {
  set_time_limit(120s)
  household = played_for(45, 1)
  kittens = household.family().cats.filter(cat => cat.parents is not none)
  var seasons = 1
  while not Look.all.all(
    look => kittens.any(cat => cat.season <= seasons and look.matches(cat.coat))
  ) {
    seasons += 1
    expect seasons < household.season
  }

  tab = open_game(household)
  tab.click("Album: 18 of 18")
  expect tab.texts(css("#album-progress")) == ["You filled the album in {seasons} seasons!"]
}

test "in a long game, each cat has its own mark for each gene, after the one that it replaced" {
  set_time_limit(120s)
  household = played_for(7, 1)
  (family, tab) = (household.family(), open_game(household))
  for gene in Gene.all {
    tab.click(gene.label)
    marks = family.readings(gene).map(reading => reading.mark().label())
    earlier = family.first(household.kittens()[0]).readings(gene).map(it => it.mark().label())
    expect tab.texts(css(".tag")) == family.ids().map(id => {
      if earlier.get(id) is some(was) and was != marks[id] {
        "{was} › {marks[id]}"
      } else {
        marks[id]
      }
    })

    // The solid and the hollow styles say "certain" and "shows" too.
    for word in ["certain", "shows"] {
      expect tab.texts(css(".medallion.{word} .now")) == marks.filter(mark => mark == word)
      expect tab.texts(css(".gene-bar.{word} dd")) == tab.texts(css(".gene-bar dd", text: word))
    }

    expect tab.texts(css(".kitten .gene-{gene.name} dd")).reversed() == marks[earlier.size..]
    residents = family.ids()[..earlier.size].filter(id => household.homes[id] is not :gone(_))
    expect tab.texts(css(".resident .gene-{gene.name} dd")) == residents.map(id => marks[id])
  }
}

test "the forecast promises an orange mother only orange sons" {
  household = first_litter_where(
    it => it.stray is some(stray)
      and stray.cat.coat.sex == :female
      and stray.cat.coat.base == :orange
  )
  tab = open_game(household)
  name = stray_name(tab)
  for kitten in kitten_names(tab) { tab.click("Find a home for {kitten}") }
  tab.click("Take in {name}")
  tab.click("Next pairing")
  tab.click("Mother: {name}")
  tab.click("Father: Bramble")
  expect tab.texts(css("#orange-rule b")) == ["orange", "tortoiseshell"]
  tab.click("Father: Marmalade")
  expect tab.texts(css("#orange-rule b")) == ["orange", "orange"]
  expect tab.texts(css("#gene-forecast .gene-chocolate dd")) == ["none"]
}

test "the forecast allows for the newest litter, and lists the likeliest look first" {
  household = first_litter_where(it => it.litter?.parents == Parents { mother: 2, father: 3 })
  forecast = Forecast(household.family(), Parents { mother: 2, father: 3 })
  tab = open_game(household)
  tab.click("Next pairing")
  tab.click("Mother: Juniper")
  tab.click("Father: Bramble")
  expect tab.texts(css("#gene-forecast dd"))
    == Gene.all.map(gene => forecast.label(coat => coat.shows(gene)))

  listed = forecast.possible_looks()
  expect tab.texts(css("#look-forecast b"))
    == listed.map(look => forecast.label(coat => look.matches(coat)))
  shown = tab.texts(css("#look-forecast b")).map(height_of)
  expect shown == shown.sorted().reversed()
}

test "a stray can't be taken in while kittens are unmet" {
  tab = open_tab("/")
  tab.click(css("#pair"))
  expect tab.texts(css("#cushions")) == ["4 cats staying, 6 cushions"]
  expect tab.is_visible("Meet the litter first") and tab.is_disabled(css("#door button"))
}

test "two tabs that take turns at a litter meet each kitten once" {
  tabs = [open_tab("/"), open_tab("/")]
  tabs[0].click(css("#pair"))
  size = tabs[1].count(css(".sleeper"))
  expect size >= 3
  for turn in 0..size { tabs[turn % 2].click(css("#meet")) }
  for tab in tabs {
    expect tab.count(css("#meet")) == 0 and tab.count(css(".kitten")) == size
  }

  expect tabs[0].texts(css(".medallion")) == tabs[1].texts(css(".medallion"))
}

test "a name that can't be seen is refused, and any kind of space is trimmed from one that can" {
  tab = open_tab("/")
  tab.click("About Soot")
  for blank in ["\u{a0}", "\u{3000}", "\u{200b}"] {
    tab.type("Name", blank)
    expect tab.is_disabled("Rename")
  }

  tab.type("Name", "\u{3000}たま\u{3000}")
  tab.click("Rename")
  expect tab.attribute(css("dialog"), "aria-label") == "About たま"
}

fn looks_forecast_for(mother: Genome, father: Genome) -> List<Text> {
  strays = [SavedCat { name: "Peach", genome: mother }, SavedCat { name: "Flint", genome: father }]
  open_saved(saved_with(strays)).texts(css("#look-forecast li"))
}

test "every kitten of a cream point and a ginger or cream point is a flame point" {
  mother = Genome { mothers_x: :orange, fathers_x: :orange, gray: each(0, 2), points: 2 }
  father = Genome { mothers_x: :orange, gray: 2, points: 2 }
  expect looks_forecast_for(mother, father) == ["flame point all ★", "long-haired point 7% ★"]
}

test "a forecast counts each kind of point, though gray softens them all" {
  mother = Genome { mothers_x: :orange, fathers_x: :black, gray: 2, points: 2, plain: 2 }
  father = Genome { mothers_x: :black, gray: 2, points: 2 }
  expect looks_forecast_for(mother, father)
    == ["dark point 50% ★", "flame point 25% ★", "patchwork point 25% ★", "long-haired point 7% ★"]
}

test "a saved cream point takes the album's flame point, and grants a wish for one" {
  parents = Parents { mother: 0, father: 1 }
  ginger = Genome { mothers_x: :orange, gray: 1, points: 1 }
  cats = [
    SavedCat { name: "Peach", genome: Genome { ..ginger, fathers_x: :orange } },
    SavedCat { name: "Flint", genome: ginger },
    SavedCat { name: "Mochi", genome: Genome { ..ginger, gray: 2, points: 2 }, parents, season: 2 },
    SavedCat { name: "Ember", genome: Genome { ..ginger, points: 2 }, parents, season: 3 },
  ]

  tab = open_saved(saved_with(cats, wishes: [
    Wish { person: "Noor", look: :cream, last_season: 6 },
    Wish { person: "Ivo", look: :flame_point, last_season: 8 },
  ]))

  tab.click(css("#album"))
  expect tab.texts(css(".found b")) == ["flame point"]
  expect tab.texts(css(".found small")) == ["Mochi, season 2"]
  tab.click("Close")
  expect tab.texts(css("#resident-2 .grant")) == ["To Ivo ♥♥♥"]
  tab.click("Give Mochi to Ivo")
  expect tab.texts(css("#hearts")) == ["♥ 3 hearts"]
}
