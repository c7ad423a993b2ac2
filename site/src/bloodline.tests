import random
import test_tabs { css }
import ./household { Household }
import ./looks { Look }
import ./plan { Plan }
import ./playing { open_saved, plan_for }
import ./sample_chances { is_about }
import ./sample_games { played_for, possible_pairs, with_hearts }
import ./words

test "cats that look alike get the same odds, whatever they really carry" {
  var luck = random.new(1), carriers = 0
  for _ in 0..200 {
    var bloodline = Bloodline()
    bloodline.welcome(Stray.with_coat("Soot", Coat { sex: :female, base: :black }, edit luck))
    expect bloodline.family.readings(:gray)[0].mark().label() == "57%"
    carriers += bloodline.genomes[0].gray
  }

  expect 100 < carriers < 130
}

test "a stray that's asked for a gene has two copies, and is otherwise the next that could show it" (
  seed: u16,
  gene: Gene,
  sex: Sex,
) {
  var luck = random.new(seed), same_luck = random.new(seed)
  asked = Stray("Sage", sex, 3, edit luck, asked_for: gene).genome
  var usual = genes.stray(sex, edit same_luck)
  while usual.coat().base == :orange and gene is :chocolate | :plain {
    usual = genes.stray(sex, edit same_luck)
  }

  expect (asked.mothers_x, asked.fathers_x, asked.white)
    == (usual.mothers_x, usual.fathers_x, usual.white)
  for other in Gene.all {
    expect asked.copies(other) == if other == gene { 2 } else { usual.copies(other) }
  }
}

fn strays_asked_for(gene: Gene) -> List<Stray> {
  start = with_hearts(5)
  List.filled_by(5000, seed => {
    var luck = random.new(seed), household = copy start
    household.ask_shelter(gene, edit luck)
    household.stray else panic("nobody came")
  })
}

test "strays that are asked for gray have all else as often as any stray" {
  set_time_limit(120s)
  strays = strays_asked_for(:gray)
  expect strays.all(stray => stray.cat.coat.is_gray)
  expect is_about(50.0, strays, stray => stray.cat.coat.sex == :female)
  expect is_about(20.0, strays, stray => stray.cat.coat.base == :orange)
  expect is_about(12.0, strays, stray => stray.cat.coat.is_long)
  expect is_about(6.0, strays, stray => stray.cat.coat.is_pointed)
  short_haired = strays.filter(stray => not stray.cat.coat.is_long)
  expect is_about(52.0, short_haired, stray => stray.genome.long == 1)
}

test "strays that are asked for chocolate or plain show it, and half are still female" {
  set_time_limit(120s)
  gene = each(Gene.chocolate, Gene.plain)
  strays = strays_asked_for(gene)
  expect strays.all(stray => stray.cat.coat.shows(gene) and stray.cat.coat.base != :orange)
  expect is_about(50.0, strays, stray => stray.cat.coat.sex == :female)
  expect is_about(16.0, strays, stray => stray.cat.coat.is_gray)
  expect is_about(36.0, strays, stray => stray.cat.coat.white > 0)

  // Of all females, 42% are tortoiseshells and 49% are black.
  females = strays.filter(stray => stray.cat.coat.sex == :female)
  expect is_about(46.0, females, stray => stray.cat.coat.base == :tortoiseshell)
}

test "a stray at the door comes back from a save as it was, with its request" (
  seed: u16,
  gene: Gene?,
  sex: Sex,
) {
  var luck = random.new(seed)
  stray = Stray("Sage", sex, 3, edit luck, asked_for: gene)
  expect json.try_decode<Stray>(json.encode(stray)) == stray
}

test "a stray is saved with its request among the cat's own fields" {
  (gene, request) = each((some(Gene.points), `,"asked_for":"points"`), (none, ""))
  genome = Genome { mothers_x: :black, points: 2 }
  cat = Cat { name: "Sage", coat: genome.coat(), season: 3, markings: 7 }
  saved = `{"cat":{"name":"Sage","coat":`
    + json.encode(cat.coat)
    + `,"season":3,"markings":7`
    + request
    + `},"genome":`
    + json.encode(genome)
    + `}`
  stray = Stray { cat, asked_for: gene, genome }
  expect json.encode(stray) == saved and json.decode<Stray>(saved) == stray
}

test "a saved stray is refused if it lacks the gene it was asked for, or has a false coat or parents" {
  var luck = random.new(2)
  stray = Stray("Sage", :male, 3, edit luck, asked_for: Gene.points)
  expect stray.genome.long < 2
  (truth, lie) = each(
    (`"asked_for":"points"`, `"asked_for":"long"`),
    (`"is_long":false`, `"is_long":true`),
    (`"season":3`, `"season":3,"parents":{"mother":0,"father":1}`),
  )
  expect json.try_decode<Stray>(json.encode(stray).replace(truth, lie)) is none
}

test "over many games, cats really carry a gene as often as their odds say" {
  set_time_limit(120s)

  // It takes longer to earn the shelter's fee.
  (seasons, uses_shelter) = each((12, false), (20, true))

  // Each band is a fifth of the way from no chance to a sure thing.
  var counts = [0.0; 5], surprises = [0.0; 5], asked = 0
  for seed in 0..1000 {
    household = played_for(seasons, seed, uses_shelter: uses_shelter)
    bloodline = household.bloodline
    asked += household.spent_hearts / 5
    for gene in Gene.all {
      for id, reading in bloodline.family.readings(gene) {
        if reading.finding != :open { continue }
        band = (reading.chance() * 5.0).floor().to_int_clamped(0, 4)
        counts[band] += 1.0
        surprises[band] += F64(min(bloodline.genomes[id].copies(gene), 1)) - reading.chance()
      }
    }
  }

  expect (asked > 100) == uses_shelter
  for band, count in counts { expect (surprises[band] / count).abs() < 0.02 }
}

// The same family, in which each cat has one copy of every gene unless it must have two.
fn with_all_carriers(bloodline: Bloodline) -> Bloodline {
  copies = Gene.all.map(
    gene => certainty.must_have_two(bloodline.family.evidence(gene))
      .map(has_two => if has_two { 2 } else { 1 })
  )
  genomes = bloodline.family.ids().map(id => Genome {
    ..bloodline.genomes[id],
    gray: copies[Int(Gene.gray)][id],
    long: copies[Int(Gene.long)][id],
    chocolate: copies[Int(Gene.chocolate)][id],
    points: copies[Int(Gene.points)][id],
    plain: copies[Int(Gene.plain)][id],
  })

  Bloodline { family: bloodline.family, genomes }
}

// The litter, the forecast, the chart for each gene, each cat's profile and a few plans.
fn all_that_shows(saved: Str, cats: [Size]) -> List<Text> {
  tab = open_saved(saved)
  var shown: List<Text> = [tab.screen()]
  tab.click("Next pairing")
  expect tab.count(css("#gene-forecast")) == 1
  for gene in Gene.all {
    tab.click(gene.label)
    shown.push(tab.screen())
    for id in cats {
      shown.push(
        tab.attribute(css("#medallion-{id} .ring"), "stroke-dasharray") else panic("no ring")
      )
    }
  }

  for id in cats {
    tab.press_in(css("#medallion-{id}"), "enter")
    shown.push(tab.texts(css("dialog"))[0])
    tab.press("escape")
  }

  for look in ["gray", "lilac", "long-haired point"] {
    plan_for(tab, look)
    expect tab.count(css(".planner .litter")) > 0
    shown.push(tab.screen())
  }

  tab.close()
  shown
}

test "the page shows the same, whatever the cats really carry" with test_tabs {
  set_time_limit(120s)
  household = played_for(3, 1)
  (real, other) = (household.bloodline, with_all_carriers(household.bloodline))
  saved = json.encode(household)
  changed = saved.replace(json.encode(real), json.encode(other))
  expect changed != saved
  expect all_that_shows(changed, real.family.ids()) == all_that_shows(saved, real.family.ids())
}

// The game as an earlier version would have saved it, had the shelter been asked for this gene in
// each stray with two copies, whatever its coat.
fn saved_with_requests(household: Household, gene: Gene) -> Text {
  var saved = json.encode(household)
  cats = household.family().cats + if household.stray is some(stray) { [stray.cat] } else { [] }
  for id, cat in cats {
    genome = household.bloodline.genomes.get(id) else household.stray?.genome else continue
    if cat.parents is not none or genome.copies(gene) < 2 { continue }
    name = "\"name\":{json.encode(cat.name)}"
    saved = saved.replace(name, "{name},\"asked_for\":{json.encode(gene)}")
  }

  saved
}

// Each cat's marks and their reasons, each pair's forecast, and a few plans.
fn all_the_odds(household: Household) -> List<Text> {
  family = household.family()
  var said = List<Text>()
  for gene in Gene.all {
    readings = family.readings(gene)
    for id, reading in readings {
      said.push("{reading.mark().label()}: {words.reason(family, id, gene, readings)}")
    }

    for pair in possible_pairs(household) {
      said.push(Forecast(family, pair).label(coat => coat.shows(gene)))
    }
  }

  for look in [Look.gray, :chocolate, :black] {
    said += Plan(household, look).rows
      .map(row => "{row.outlook.each_kitten.share_label()}, {row.outlook.litter.label()}")
  }

  said
}

test "no mark, reason, forecast or plan depends on what the shelter was asked for" (seed: u16) {
  set_time_limit(120s)
  var luck = random.new(seed), household = played_for(1 + seed % 8, seed)
  for id in household.kittens() { household.find_home(id, edit luck) }
  household.rest(edit luck)
  odds = all_the_odds(household)
  for gene in Gene.all {
    expect all_the_odds(json.decode<Household>(saved_with_requests(household, gene))) == odds
  }
}
