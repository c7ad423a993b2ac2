// The chance that a pair's next litter has a certain look, from the family's record alone.
import ./evidence { Parents }
import ./family { Family }
import ./forecast { Forecast, Outcome, visible_outcomes }
import ./genes { Coat, Gene }
import ./inference { JointSpread, Summary }
import ./looks { Look }
import ./odds { Chance, Likelihood }

// They're equally likely.
pub const litter_sizes: [Size; 3] = [3, 4, 5]

// How likely a look is in each kitten, and in at least one of the litter.
pub data Outlook { each_kitten: Likelihood, litter: Likelihood }

// Gives a summary for each gene.
pub fn summarize(family: Family, at_home: [Size]) -> List<Summary> {
  Gene.all.map(gene => Summary(family.evidence(gene), gene.frequency, at_home))
}

// It's none if the pair can't have the look. Both that and "certain" come from deduction.
pub fn outlook(family: Family, summaries: [Summary], parents: Parents, look: Look) -> Outlook? {
  require parents.mother < family.cats.size and parents.father < family.cats.size
  claim if Forecast(family, parents) returns usual {
    (result is none) == every coat, _ in usual.chances { not look.matches(coat) }
  }

  claim if result is some(found) and Forecast(family, parents) returns usual {
    (found.litter == :certain) == every coat, _ in usual.chances { look.matches(coat) }
  }

  claim if result is some(found) {
    (found.litter == :certain) == (found.each_kitten == :certain)
  }

  joints = summaries.map(summary => summary.joint_spread(parents))
  coats = Forecast.from_joints(family, parents, joints)
  each_kitten = try coats.likelihood(coat => look.matches(coat))
  if each_kitten == :certain { return Outlook { each_kitten, litter: :certain } }
  (mother, father) = (family.cats[parents.mother].coat, family.cats[parents.father].coat)
  chance = at_least_one(chances_by_genes(mother, father, look), joints)
  Outlook { each_kitten, litter: :maybe(Chance(chance)) }
}

// A kitten's chance of a look, for each set of the genes that it might have two copies of. A
// position is a number in base 2, whose highest digit is the last gene. So the kittens in the first
// half lack two copies of that gene, those in the second have them, and each half is ordered
// likewise.
fn chances_by_genes(mother: Coat, father: Coat, look: Look) -> List<F64> {
  var kittens: List<List<Outcome>> = [visible_outcomes(mother, father)]
  for gene in Gene.all {
    kittens += kittens.map(outcomes => outcomes.map(outcome => outcome.having(gene, 2, 1.0)))
  }

  kittens.map(
    outcomes => outcomes.filter(it => look.matches(it.genome.coat())).sum(it => it.chance)
  )
}

// Littermates are independent only once their parents' genes are given. So this supposes each thing
// that the parents could have of the last gene, and goes on to the genes before it. It relies on
// `chances` being in the order of `chances_by_genes`, with a digit for each of `joints`.
fn at_least_one(chances: [F64], joints: [JointSpread]) -> F64 {
  joint = joints.last() else return among_littermates(chances[0])
  earlier = joints[..joints.size - 1]
  (with_fewer, with_two) = (chances[..chances.size / 2], chances[chances.size / 2..])

  // This gene has no bearing on the look.
  if with_fewer == with_two { return at_least_one(with_two, earlier) }

  // A kitten gets two copies as many times in four as the product of its parents' copies.
  var weights = [0.0; 5]
  for mother in 0..=2 {
    for father in 0..=2 { weights[mother * father] += joint[mother][father] }
  }

  var total = 0.0
  for quarters, weight in weights {
    if weight == 0.0 { continue }
    of_two = F64(quarters) / 4.0
    mixed =
      List.filled_by(with_two.size, at => with_fewer[at] * (1.0 - of_two) + with_two[at] * of_two)
    total += weight * at_least_one(mixed, earlier)
  }

  total
}

fn among_littermates(each_kitten: F64) -> F64 {
  1.0 - litter_sizes.sum(size => (1.0 - each_kitten).pow(F64(size))) / F64(litter_sizes.size)
}
