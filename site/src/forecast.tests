import random
import ./bloodline { Bloodline, Stray }
import ./family { Cat }
import ./genes { Sex }
import ./sample_chances { height_of }
import ./sample_coats { every_coat }
import ./sample_games { played_for }
import ./sample_litters { family_of, mum_and_dad }

const black_mother = Coat { sex: :female, base: :black }
const black_father = Coat { sex: :male, base: :black }

fn forecast_after(mother: Coat, father: Coat, kittens: [Coat]) -> Forecast {
  Forecast(family_of(mother, father, kittens), mum_and_dad)
}

test "sons follow their mother, and daughters both parents" {
  forecast = forecast_after(black_mother, Coat { sex: :male, base: :orange, white: 1 }, [])
  expect forecast.label(coat => coat.sex == :male and coat.base == :black) == "50%"
  expect forecast.label(coat => coat.sex == :female and coat.base == :tortoiseshell) == "50%"
  expect forecast.label(coat => coat.base == :orange or coat.white == 2) == "none"
  expect forecast.label(coat => coat.white == 1) == "50%"
  expect (forecast.chance(_ => true) - 1.0).abs() < 0.000001
}

test "the chance of a gray kitten follows what the pair has had" {
  gray = Coat { ..black_father, is_gray: true }
  expect forecast_after(black_mother, black_father, []).label(coat => coat.is_gray) == "8%"
  expect forecast_after(black_mother, black_father, [gray]).label(coat => coat.is_gray) == "25%"
  expect forecast_after(Coat { ..gray, sex: :female }, gray, []).label(coat => coat.is_gray)
    == "all"
}

test "parents' odds depend on each other once they've had a kitten" {
  // Both carry gray 16 times in 49. A black kitten makes that 12 in 45, and a quarter of it is
  // 1/15.
  chance = forecast_after(black_mother, black_father, [black_father]).chance(coat => coat.is_gray)
  expect (chance - 1.0 / 15.0).abs() < 0.000001
}

test "an orange mother's sons are all orange, and two copies of white reach every kitten" {
  forecast = forecast_after(Coat { sex: :female, base: :orange, white: 2 }, black_father, [])
  expect forecast.label(coat => coat.sex == :male and coat.base == :orange) == "50%"
  expect forecast.label(coat => coat.base == :black) == "none"
  expect forecast.label(coat => coat.white == 1) == "all"
}

test "odds that are too long for a float still aren't called none or all" {
  // Each black kitten halves the odds that their mother carries gray, until they round to zero.
  gray_father = Coat { ..black_father, is_gray: true }
  forecast = forecast_after(black_mother, gray_father, List.filled(1100, black_father))
  expect forecast.label(coat => coat.is_gray and coat.is_pointed) == "<1%"
  expect forecast.label(coat => not (coat.is_gray and coat.is_pointed)) == ">99%"
  expect forecast.possible_looks().has(:lilac)
}

test "looks go by their chances as shown, and then in the album's order" (seed: u16) {
  family = played_for(4, seed).family()
  for cat in family.cats {
    forecast = Forecast(family, cat.parents else continue)
    places = forecast.possible_looks()
      .map(look => (-height_of(forecast.label(coat => look.matches(coat))), Int(look)))
    expect places == places.sorted()
  }
}

test "a look that every kitten has comes before one that nearly all have" {
  flame = Coat { sex: :male, base: :orange, is_pointed: true }
  long_flame = Coat { ..flame, is_long: true }
  forecast = Forecast { chances: Map.of([(long_flame, 0.999)], it => it) }
  expect forecast.possible_looks() == [Look.flame_point, :himalayan]

  var mixed = copy forecast
  mixed.chances[Coat { ..long_flame, base: :black }] = 0.001
  expect mixed.possible_looks() == [Look.himalayan, :flame_point, :dark_point]
}

// Cats 0 to 3 are strays, 4 and 5 are littermates, 6 and 7 are cousins, and 8 is their kitten.
const pedigree: List<(Sex, Parents?)> = [
  (:female, none),
  (:male, none),
  (:female, none),
  (:male, none),
  (:female, mum_and_dad),
  (:male, mum_and_dad),
  (:female, Parents { mother: 4, father: 3 }),
  (:male, Parents { mother: 2, father: 5 }),
  (:female, cousins),
]

const cousins = Parents { mother: 6, father: 7 }

test "cousins' kittens get two copies as often as Wright's formula says" {
  // Orange fur masks chocolate, so only the parentage counts: q² + q(1 - q) / 16.
  var family = Family()
  for (sex, parents) in pedigree {
    family.add(Cat { name: "Cat", coat: Coat { sex, base: :orange }, parents })
  }

  spread = inference.unborn_spread(family.evidence(:chocolate), 0.3, cousins)
  expect (spread[2] - (0.09 + 0.21 / 16.0)).abs() < 0.000000001
}

// That pedigree, with coats that real genes gave it.
fn family_with_cousins(seed: Int) -> Family {
  var luck = random.new(seed), bloodline = Bloodline()
  for id, (sex, parents) in pedigree {
    while bloodline.family.cats.size == id {
      var attempt = copy bloodline
      match parents {
        some(couple) => attempt.bear_kitten(couple, "Kitten", id, edit luck)
        none => attempt.welcome(Stray("Stray", sex, 1, edit luck))
      }

      if attempt.family.cats[id].coat.sex == sex { bloodline = attempt }
    }
  }

  bloodline.family
}

// What follows is a slow model of the forecast, which shares no code with it.

fn chance_of_copies(copies: Int, from_mother: F64, from_father: F64) -> F64 {
  match copies {
    2 => from_mother * from_father
    1 => from_mother + from_father - 2.0 * from_mother * from_father
    else => 1.0 - from_mother - from_father + from_mother * from_father
  }
}

// Tries every number of copies for each cat after those in `chosen`. Gives the chance of the coats
// that were seen, and the chance of those coats and then a kitten with two copies.
fn weigh(family: Family, parents: Parents, gene: Gene, chosen: List<F64>) -> (F64, F64) {
  cat = family.cats.get(chosen.size)
    else return (1.0, chosen[parents.mother] * chosen[parents.father] / 4.0)
  (from_mother, from_father) = match cat.parents {
    some(own) => (chosen[own.mother] / 2.0, chosen[own.father] / 2.0)
    none => (gene.frequency, gene.frequency)
  }

  is_masked = cat.coat.base == :orange and gene is :chocolate | :plain
  var seen = 0.0, with_two = 0.0
  for copies in 0..=2 {
    if not is_masked and cat.coat.shows(gene) != (copies == 2) { continue }
    chance = chance_of_copies(copies, from_mother, from_father)
    rest = weigh(family, parents, gene, chosen + [F64(copies)])
    seen += chance * rest.0
    with_two += chance * rest.1
  }

  (seen, with_two)
}

table orange_share(base: Base) -> F64 {
  :black         => 0.0
  :tortoiseshell => 0.5
  :orange        => 1.0
}

fn chance_of_coat(coat: Coat, mother: Coat, father: Coat, chances_of_two: [F64]) -> F64 {
  (hers, his) = (orange_share(mother.base), orange_share(father.base))
  var chance = 0.5 * match (coat.sex, coat.base) {
    (:male, :orange) => hers
    (:male, _) => 1.0 - hers
    (:female, :orange) => chance_of_copies(2, hers, his)
    (:female, :tortoiseshell) => chance_of_copies(1, hers, his)
    (:female, :black) => chance_of_copies(0, hers, his)
  }

  chance *= chance_of_copies(coat.white, F64(mother.white) / 2.0, F64(father.white) / 2.0)
  for gene in Gene.all {
    if coat.base == :orange and gene is :chocolate | :plain { continue }
    of_two = chances_of_two[Int(gene)]
    chance *= if coat.shows(gene) { of_two } else { 1.0 - of_two }
  }

  chance
}

test "each coat's chance agrees with trying every explanation, for cousins too" (seed: u16) {
  whole = family_with_cousins(seed)
  for family in [whole.first(8), whole] {
    for parents in [mum_and_dad, cousins] {
      chances_of_two = Gene.all.map(gene => {
        (seen, with_two) = weigh(family, parents, gene, [])
        with_two / seen
      })

      (mother, father) = (family.cats[parents.mother].coat, family.cats[parents.father].coat)
      forecast = Forecast(family, parents)
      expect (forecast.chance(_ => true) - 1.0).abs() < 0.000000001
      for coat in every_coat() {
        expected = chance_of_coat(coat, mother, father, chances_of_two)
        expect forecast.chances.has(coat) == (expected > 0.0)
        expect ((forecast.chances.get(coat) else 0.0) - expected).abs() < 0.000000001
      }
    }
  }
}

test "over many games, kittens are born as often as they were forecast" {
  set_time_limit(120s)

  var births = 0.0, surprises = List.filled(Look.all.size, 0.0)
  for seed in 0..200 {
    family = played_for(8, seed).family()
    for id, cat in family.cats {
      forecast = Forecast(family.first(id), cat.parents else continue)
      expect forecast.chances.has(cat.coat)
      births += 1.0
      for look in Look.all {
        if look.matches(cat.coat) { surprises[Int(look)] += 1.0 }
        surprises[Int(look)] -= forecast.chance(coat => look.matches(coat))
      }
    }
  }

  for surprise in surprises { expect (surprise / births).abs() < 0.02 }
}
