import random
import ./evidence { Clue, Parents }
import ./genes { Sign }
import ./sample_litters { evidence_of }

// Each cat's mark, when four copies in ten are recessive.
fn marks(evidence: Evidence) -> List<Text> {
  readings(evidence, 0.4).map(reading => reading.mark().label())
}

test "each black kitten by a gray father halves the odds that their mother carries gray" {
  // Among strays, carriers and clear cats are 48 to 36. That becomes 24 to 36, and then 12 to 36.
  expect marks(evidence_of(:not_shown, :shown, [])) == ["57%", "shows"]
  expect marks(evidence_of(:not_shown, :shown, [:not_shown])) == ["40%", "shows", "certain"]
  expect marks(evidence_of(:not_shown, :shown, [:not_shown, :not_shown]))[0] == "25%"
}

test "the littermate of a gray kitten carries gray two times in three" {
  expect marks(evidence_of(:not_shown, :not_shown, [:shown, :not_shown]))
    == ["certain", "certain", "shows", "67%"]
}

test "a masked coat leaves a stray's odds as they were" {
  expect marks(evidence_of(:masked, :masked, [:masked])) == ["64%", "64%", "64%"]
}

test "long odds are never rounded to a certainty" {
  expect marks(evidence_of(:not_shown, :shown, List.filled(2000, Sign.not_shown)))[0] == "<1%"
  expect Reading { finding: :open, spread: [0.0, 1.0, 0.0] }.mark().label() == ">99%"
}

// Any two earlier cats may be a cat's parents here, so these families are full of loops.
fn tangled_family(seed: Int, size: Int) -> List<Clue> {
  var luck = random.new(seed), clues = List<Clue>(), pairs = List<[Bool; 2]>()
  for cat in 0..size {
    var parents: Parents? = none, pair = [luck.chance(0.5), luck.chance(0.5)]
    if cat >= 2 and luck.chance(0.8) {
      mother = luck.below(cat)
      father = (mother + 1 + luck.below(cat - 1)) % cat
      parents = Parents { mother, father }
      pair = [pairs[mother][luck.below(2)], pairs[father][luck.below(2)]]
    }

    sign: Sign = if luck.chance(0.25) {
      :masked
    } else if pair[0] and pair[1] {
      :shown
    } else {
      :not_shown
    }

    clues.push(Clue { sign, parents })
    pairs.push(pair)
  }

  clues
}

// The chance of one whole explanation, straight from Mendel.
fn weight_of(clues: [Clue], copies: [Int], frequency: F64) -> F64 {
  var weight = 1.0
  for cat, clue in clues {
    if clue.sign != :masked and (clue.sign == :shown) != (copies[cat] == 2) { return 0.0 }
    (egg, sperm) = match clue.parents {
      some(pair) => (F64(copies[pair.mother]) * 0.5, F64(copies[pair.father]) * 0.5)
      none => (frequency, frequency)
    }

    weight *= match copies[cat] {
      2 => egg * sperm
      1 => egg + sperm - 2.0 * egg * sperm
      else => 1.0 - egg - sperm + egg * sperm
    }
  }

  weight
}

test "the odds and marks agree with trying every explanation" (seed: u16) {
  clues = tangled_family(seed, 7)
  var totals = List.filled(clues.size, [0.0, 0.0, 0.0])
  for code in 0..3.pow(clues.size) {
    copies = List.filled_by(clues.size, cat => code / 3.pow(cat) % 3)
    weight = weight_of(clues, copies, 0.3)
    for cat, own in copies { totals[cat][own] += weight }
  }

  for cat, reading in readings(Evidence(clues), 0.3) {
    whole = totals[cat][0] + totals[cat][1] + totals[cat][2]
    for own in 0..3 {
      expect (reading.spread[own] - totals[cat][own] / whole).abs() < 0.000000001
    }

    expect (reading.mark() is :maybe(_)) == (totals[cat][0] > 0.0)
  }
}

test "a pair's joint odds agree with trying every explanation, whoever is at home" (seed: u16) {
  clues = tangled_family(seed, 7)
  var luck = random.new(seed), cats: List<Size> = [0, 1, 2, 3, 4, 5, 6]
  luck.shuffle(edit cats)
  parents = Parents { mother: cats[0], father: cats[1] }
  var totals = [[0.0; 3]; 3], whole = 0.0
  for code in 0..3.pow(clues.size) {
    copies = List.filled_by(clues.size, cat => code / 3.pow(cat) % 3)
    weight = weight_of(clues, copies, 0.3)
    totals[copies[parents.mother]][copies[parents.father]] += weight
    whole += weight
  }

  for count in 2..=7 {
    joint = inference.Summary(Evidence(clues), 0.3, cats[..count]).joint_spread(parents)
    for hers in 0..3 {
      for his in 0..3 {
        expect (joint[hers][his] - totals[hers][his] / whole).abs() < 0.000000001
      }
    }
  }
}

test "a birth moves the odds over grandparents and an aunt, but not over a stranger" {
  // Cats 0 and 1 are the parents of 2 and 3, cat 4 shows the gene, and 5 is no relation.
  stray = Clue { sign: :not_shown }
  daughter = Clue { ..stray, parents: Parents { mother: 0, father: 1 } }
  var clues: List<Clue> = [stray, stray, daughter, daughter, Clue { sign: :shown }, stray]

  // Neither, one or both of the first two carry it, as 9 to 24 to 9.
  expect marks(Evidence(clues)) == ["50%", "50%", "43%", "43%", "shows", "57%"]

  // Once a daughter is known to, that's 0 to 12 to 6.
  clues.push(Clue { sign: :shown, parents: Parents { mother: 2, father: 4 } })
  expect marks(Evidence(clues)) == ["67%", "67%", "certain", "56%", "shows", "57%", "shows"]
}
