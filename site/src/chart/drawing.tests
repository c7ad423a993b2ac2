import test_tabs { BrowserTab, css, open_tab }
import ../genes { Gene }
import ../playing { let_season_pass, open_game, raise_one_kitten }
import ../sample_games { played_for, with_misty_and_fog }

with test_tabs

test "each birth updates the odds over its mother" {
  set_time_limit(120s)
  tab = open_tab("/")
  expect tab.texts(css(".tag")) == ["57%", "57%", "57%", "shows"]

  // Each quiet season uses up some luck, so that the litter is a different one.
  for _ in 0..each(0..5) { let_season_pass(tab) }
  tab.click("Father: Bramble")
  tab.click("Pair Soot and Bramble")

  // Bramble is gray, so each kitten that isn't halves Soot's odds, which start at 4 to 3.
  for percent in [40, 25, 14, 8, 4] {
    if tab.count(css("#meet")) == 0 { break }
    tab.click(css("#meet"))
    are_gray = tab.texts(css(".kitten .coat"))
      .reversed()
      .map(coat => coat.contains("gray") or coat.contains("lilac"))
    (soot, ring) = if are_gray.has(true) { ("certain", 100) } else { ("{percent}%", percent) }
    tags = tab.texts(css(".tag"))
    expect tags[..4] == ["57% › {soot}", "57%", "57%", "shows"]
    for at, is_gray in are_gray {
      expect tags[4 + at] == if is_gray { "shows" } else { "certain" }
    }

    expect tab.attribute(css("#medallion-0 .ring"), "stroke-dasharray") == "{ring} 100"
    expect tab.texts(css("#resident-0 dd"))[0] == soot
  }
}

test "in a long game, each cat has its own mark for each gene, after the one that it replaced" {
  set_time_limit(120s)
  household = played_for(7, 1)
  (family, tab) = (household.family(), open_game(household))
  for gene in Gene.all {
    tab.click(gene.label)
    marks = family.readings(gene).map(reading => reading.mark().label())
    earlier = family.first(household.kittens()[0]).readings(gene).map(it => it.mark().label())
    expect tab.texts(css(".tag")) == family.ids().map(id => {
      if earlier.get(id) is some(was) and was != marks[id] {
        "{was} › {marks[id]}"
      } else {
        marks[id]
      }
    })

    // The solid and the hollow styles say "certain" and "shows" too.
    for word in ["certain", "shows"] {
      expect tab.texts(css(".medallion.{word} .now")) == marks.filter(mark => mark == word)
      expect tab.texts(css(".gene-bar.{word} dd")) == tab.texts(css(".gene-bar dd", text: word))
    }

    expect tab.texts(css(".kitten .gene-{gene.name} dd")).reversed() == marks[earlier.size..]
    residents = family.ids()[..earlier.size].filter(id => household.homes[id] is not :gone(_))
    expect tab.texts(css(".resident .gene-{gene.name} dd")) == residents.map(id => marks[id])
  }
}

test "a litter's threads start at its own parents" {
  tab = open_tab("/")
  tab.click("Mother: Juniper")
  _ = raise_one_kitten(tab)
  for (role, id) in [("mother", 2), ("father", 1)] {
    place = tab.attribute(css("#medallion-{id}"), "transform") else ""
    thread = tab.attribute(css(".threads .{role}"), "d") else "none"
    expect thread.cut(' ').0 == place.cut(' ').0.replace("translate(", "M")
  }
}

// Each cat's size on the chart, as a percentage of the first cat's.
fn sizes(tab: BrowserTab) -> List<F64> {
  discs = tab.bounding_boxes(css(".disc"))
  discs.map(disc => (100.0 * disc.width / discs[0].width).round())
}

test "a cat is drawn smaller once it has left, unless it has kittens" {
  set_time_limit(120s)
  tab = open_game(with_misty_and_fog())
  for move in ["Give Misty to Noor", "Give Fog to Ivo"] { tab.click(move) }
  for name in ["Pip", "Bramble"] { tab.click("Find a home for {name}") }
  expect sizes(tab) == List.filled(7, 100.0)
  tab.click("Next pairing")
  let_season_pass(tab)
  expect sizes(tab) == [100.0, 100.0, 100.0, 100.0, 76.0, 76.0, 76.0]
}
