import random
import ./genes { Genome }
import ./sample_games { played_for }
import ./sample_litters { family_of, mum_and_dad }

const black_mother = Coat { sex: :female, base: :black }
const gray_father = Coat { sex: :male, base: :black, is_gray: true }

fn chances_after(mother: Coat, father: Coat, kittens: [Coat], look: Look) -> Text {
  family = family_of(mother, father, kittens)
  found = outlook(family, summarize(family, [0, 1]), mum_and_dad, look) else return "no chance"
  "{found.each_kitten.share_label()}, {found.litter.label()}"
}

test "littermates share a mother, who may not carry gray at all" {
  // She carries it 4 times in 7, and a litter then has a gray about 9 times in 10. Kittens that
  // were independent would make it 69%.
  expect chances_after(black_mother, gray_father, [], :gray) == "26%, 51%"
}

test "a litter is certain only when every kitten must have the look" {
  flame = Coat { sex: :female, base: :orange, is_pointed: true }
  cream = Coat { ..flame, sex: :male, is_gray: true }
  expect chances_after(flame, cream, [], :flame_point) == "all, certain"
  expect chances_after(flame, cream, [], :himalayan) == "7%, 18%"
  expect chances_after(flame, cream, [], :cream) == "no chance"
}

test "odds that are too long for a float are neither certain nor left out" {
  // Each kitten without points halves the odds that their mother carries them.
  gray_mother = Coat { ..gray_father, sex: :female }
  father = Coat { ..gray_father, is_pointed: true, is_chocolate: true }
  kittens = List.filled(1100, gray_father)
  expect chances_after(gray_mother, father, kittens, :gray) == ">99%, >99%"
  expect chances_after(gray_mother, father, kittens, :dark_point) == "<1%, <1%"
}

// What follows is a slow model, which tries every genome that two strays could have.

data Guess { genome: Genome, weight: F64 }

fn guesses(coat: Coat) -> List<Guess> {
  mothers_x: genes.Pigment = if coat.base == :black { :black } else { :orange }
  fathers_x: genes.Pigment = if coat.base == :orange { :orange } else { :black }
  var found = List<Guess>()
  for code in 0..243 {
    genome = Genome {
      mothers_x,
      fathers_x: if coat.sex == :female { fathers_x } else { none },
      white: coat.white,
      gray: code % 3,
      long: code / 3 % 3,
      chocolate: code / 9 % 3,
      points: code / 27 % 3,
      plain: code / 81,
    }

    if genome.coat() != coat { continue }
    var weight = 1.0
    for gene in Gene.all {
      weight *= chance_of(genome.copies(gene), gene.frequency, gene.frequency)
    }

    found.push(Guess { genome, weight })
  }

  found
}

fn chance_of(copies: Int, egg: F64, sperm: F64) -> F64 {
  [(1.0 - egg) * (1.0 - sperm), egg + sperm - 2.0 * egg * sperm, egg * sperm][copies]
}

// The chance of each look in a kitten whose parents' genes are known.
fn chances_of_looks(mother: Genome, father: Genome) -> List<F64> {
  var chances = List.filled(Look.all.size, 0.0)
  for code in 0..384 {
    kitten = Genome {
      mothers_x: if code % 2 == 0 {
        mother.mothers_x
      } else {
        mother.fathers_x else panic("a tom")
      },
      fathers_x: if code / 2 % 2 == 0 { father.mothers_x } else { none },
      gray: code / 4 % 2 * 2,
      long: code / 8 % 2 * 2,
      chocolate: code / 16 % 2 * 2,
      points: code / 32 % 2 * 2,
      plain: code / 64 % 2 * 2,
      white: code / 128,
    }

    var chance = chance_of(kitten.white, F64(mother.white) / 2.0, F64(father.white) / 2.0) / 4.0
    for gene in Gene.all {
      of_two = F64(mother.copies(gene) * father.copies(gene)) / 4.0
      chance *= if kitten.copies(gene) == 2 { of_two } else { 1.0 - of_two }
    }

    if chance == 0.0 { continue }
    for look in Look.all {
      if look.matches(kitten.coat()) { chances[Int(look)] += chance }
    }
  }

  chances
}

test "a litter's chance agrees with trying every genome, before kittens and after" (seed: u16) {
  set_time_limit(120s)
  var luck = random.new(seed)
  (her, him) = (genes.stray(:female, edit luck), genes.stray(:male, edit luck))
  var kittens = List<Coat>()
  for _ in 0..luck.below(4) { kittens.push(genes.conceive(her, him, edit luck).coat()) }
  family = family_of(her.coat(), him.coat(), kittens)

  var totals = List.filled(Look.all.size, 0.0), whole = 0.0
  for mother in guesses(her.coat()) {
    for father in guesses(him.coat()) {
      var weight = mother.weight * father.weight
      for kitten in family.cats[2..] {
        for gene in Gene.all {
          if kitten.coat.base == :orange and gene is :chocolate | :plain { continue }
          of_two = F64(mother.genome.copies(gene) * father.genome.copies(gene)) / 4.0
          weight *= if kitten.coat.shows(gene) { of_two } else { 1.0 - of_two }
        }
      }

      if weight == 0.0 { continue }
      whole += weight
      for at, chance in chances_of_looks(mother.genome, father.genome) {
        miss = 1.0 - chance
        totals[at] += weight * (1.0 - miss * miss * miss * (1.0 + miss + miss * miss) / 3.0)
      }
    }
  }

  summaries = summarize(family, family.ids())
  joints = summaries.map(summary => summary.joint_spread(mum_and_dad))
  for look in Look.all {
    expected = totals[Int(look)] / whole
    chance = at_least_one(chances_by_genes(her.coat(), him.coat(), look), joints)
    expect (chance - expected).abs() < 0.000000001
    shown: Likelihood = if expected > 0.999999999 { :certain } else { :maybe(Chance(expected)) }
    expect outlook(family, summaries, mum_and_dad, look)?.litter
      == if expected > 0.0 { shown } else { none }
  }
}

test "over many games, litters have each look as often as they were expected to" {
  set_time_limit(120s)

  var litters = 0.0, surprises = List.filled(Look.all.size, 0.0)
  for seed in 0..150 {
    family = played_for(8, seed).family()
    for season in 2..=8 {
      kittens = family.born_in(season)
      before = family.first(kittens.first() else continue)
      parents = family.cats[kittens[0]].parents else panic("a stray")
      joints =
        summarize(before, [parents.mother, parents.father]).map(it => it.joint_spread(parents))
      (mother, father) = (family.cats[parents.mother].coat, family.cats[parents.father].coat)
      litters += 1.0
      for look in Look.all {
        if kittens.any(id => look.matches(family.cats[id].coat)) { surprises[Int(look)] += 1.0 }
        surprises[Int(look)] -= at_least_one(chances_by_genes(mother, father, look), joints)
      }
    }
  }

  for surprise in surprises { expect (surprise / litters).abs() < 0.04 }
}
