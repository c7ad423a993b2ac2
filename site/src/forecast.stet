// The chance of each coat in a pair's next kitten, from the family's record alone.
import ./certainty
import ./evidence { Evidence, Parents, allows }
import ./family { Family }
import ./genes {
  Base, Coat, Copies, Gene, Genome, Pigment, can_inherit, follows_orange_rule, with_copies,
}
import ./inference { JointSpread, Spread }
import ./looks { Look }
import ./odds { Chance, Likelihood }

// It lists just the coats that could be born. That's settled by deduction, so a coat stays listed
// even if its chance rounds to zero.
pub data Forecast { chances: Map<Coat, F64> }

// One way that a kitten could turn out.
pub data Outcome { genome: Genome, chance: F64 }

// What the family's record says about one gene in the next kitten.
data Prospect { spread: Spread, must_have_two: Bool }

pub fn Forecast.new(family: Family, parents: Parents) -> Forecast {
  require parents.mother < family.cats.size and parents.father < family.cats.size

  // It never promises a coat that breaks the rule for orange, or for white.
  spec mother = family.cats[parents.mother].coat
  spec father = family.cats[parents.father].coat
  claim every coat, _ in result.chances { can_inherit(coat.white, mother.white, father.white) }
  claim if father.base != :tortoiseshell {
    every coat, _ in result.chances {
      follows_orange_rule(coat.sex, mother.base, father.base, coat.base)
    }
  }

  prospects = Gene.all.map(gene => {
    evidence = family.evidence(gene)
    Prospect(evidence, parents, inference.unborn_spread(evidence, gene.frequency, parents))
  })

  combine(family.cats[parents.mother].coat, family.cats[parents.father].coat, prospects)
}

// The same forecast, for a caller who has the parents' odds for each gene. That saves going through
// the whole family again for every pair.
pub fn Forecast.from_joints(family: Family, parents: Parents, joints: [JointSpread]) -> Forecast {
  require parents.mother < family.cats.size and parents.father < family.cats.size

  // Whatever odds it's given, it lists the same coats.
  claim if Forecast(family, parents) returns usual {
    every coat: Coat { result.chances.has(coat) == usual.chances.has(coat) }
  }

  prospects = Gene.all.map(
    gene => Prospect(family.evidence(gene), parents, inference.kitten_spread(joints[Int(gene)]))
  )
  combine(family.cats[parents.mother].coat, family.cats[parents.father].coat, prospects)
}

// The odds may come from either kind of sum, but what's certain always comes from deduction.
fn Prospect.new(evidence: Evidence, parents: Parents, spread: Spread) -> Prospect {
  Prospect { spread, must_have_two: both_have_two(evidence, parents) }
}

fn both_have_two(evidence: Evidence, parents: Parents) -> Bool {
  has_two = certainty.must_have_two(evidence)
  has_two[parents.mother] and has_two[parents.father]
}

fn combine(mother: Coat, father: Coat, prospects: [Prospect]) -> Forecast {
  require prospects.size == Gene.all.size
  claim every genome: Genome {
    if is_outcome(genome, mother, father, prospects, prospects.size) {
      result.chances.has(genome.coat())
    }
  }

  claim every coat, _ in result.chances {
    any genome: Genome {
      is_outcome(genome, mother, father, prospects, prospects.size) and genome.coat() == coat
    }
  }

  var outcomes = visible_outcomes(mother, father)

  // The genes are inherited independently, so their chances multiply.
  for done, gene in Gene.all {
    invariant every genome: Genome {
      lists(outcomes, genome) == is_outcome(genome, mother, father, prospects, done)
    }

    outcomes = branch(outcomes, gene, prospects[done])
  }

  by_coat(outcomes)
}

spec fn lists(outcomes: [Outcome], genome: Genome) -> Bool {
  any outcome in outcomes { outcome.genome == genome }
}

// The genomes that stand for the possible coats, once the first `done` genes have been allowed for.
spec fn is_outcome(
  genome: Genome,
  mother: Coat,
  father: Coat,
  prospects: [Prospect],
  done: Int,
) -> Bool {
  has_visible_genes_of(genome, mother, father) and every gene: Gene {
    if Int(gene) >= done {
      genome.copies(gene) == 0
    } else {
      genome.copies(gene) == 2
        or (genome.copies(gene) == 0 and not prospects[Int(gene)].must_have_two)
    }
  }
}

spec fn has_visible_genes_of(genome: Genome, mother: Coat, father: Coat) -> Bool {
  (mother.base == :tortoiseshell or (genome.mothers_x == :orange) == (mother.base == :orange))
    and (if genome.fathers_x is some(x) { (x == :orange) == (father.base == :orange) })
    and can_inherit(genome.white, mother.white, father.white)
}

// One copy looks the same as none, so none stands for both.
fn branch(outcomes: [Outcome], gene: Gene, prospect: Prospect) -> List<Outcome> {
  proved require every outcome in outcomes { outcome.genome.copies(gene) == 0 }
  claim every genome: Genome {
    lists(result, genome)
      == (lists(outcomes, with_copies(genome, gene, 0))
        and (genome.copies(gene) == 2 or (genome.copies(gene) == 0 and not prospect.must_have_two)))
  }

  spread = prospect.spread
  if prospect.must_have_two {
    return outcomes.map(outcome => outcome.having(gene, 2, spread[2]))
  }

  outcomes.flat_map(outcome => [
    outcome.having(gene, 0, spread[0] + spread[1]),
    outcome.having(gene, 2, spread[2]),
  ])
}

fn by_coat(outcomes: [Outcome]) -> Forecast {
  claim every coat: Coat {
    result.chances.has(coat) == any outcome in outcomes { outcome.genome.coat() == coat }
  }

  var chances = Map<Coat, F64>()
  for outcome in outcomes {
    chances.get_or_insert(outcome.genome.coat(), 0.0) += outcome.chance
  }

  Forecast { chances }
}

pub fn Forecast.allows(self, is_wanted: fn(Coat) -> Bool) -> Bool {
  @chances.any((coat, _) => is_wanted(coat))
}

pub fn Forecast.chance(self, is_wanted: fn(Coat) -> Bool) -> F64 {
  var total = 0.0
  for coat, chance in @chances {
    if is_wanted(coat) { total += chance }
  }

  total
}

// It's none if no kitten can have such a coat.
pub fn Forecast.likelihood(self, is_wanted: fn(Coat) -> Bool) -> Likelihood? {
  if not @allows(is_wanted) { return none }
  if @allows(coat => not is_wanted(coat)) { :maybe(Chance(@chance(is_wanted))) } else { :certain }
}

pub fn Forecast.label(self, is_wanted: fn(Coat) -> Bool) -> Text {
  claim (result == "none") == every coat, _ in @chances { not is_wanted(coat) }
  claim if @chances.size > 0 {
    (result == "all") == every coat, _ in @chances { is_wanted(coat) }
  }

  @likelihood(is_wanted)?.share_label() else "none"
}

// The likeliest comes first, and looks whose shown chances tie stay in the album's order.
pub fn Forecast.possible_looks(self) -> List<Look> {
  claim every look: Look {
    result.has(look) == any coat, _ in @chances { look.matches(coat) }
  }

  ranks = Look.all.map(look => @likelihood(coat => look.matches(coat))?.rank())
  Look.all
    .filter(look => ranks[Int(look)] is not none)
    .sorted_by(look => -(ranks[Int(look)] else panic("it has no rank")))
}

// Orange and white never hide, so the parents' coats say just what they have to pass on.
pub fn visible_outcomes(mother: Coat, father: Coat) -> List<Outcome> {
  claim every genome: Genome {
    lists(result, genome) == is_outcome(genome, mother, father, [], 0)
  }

  from_father: [Pigment?; 2] = [pigments(father.base)[0], none]
  whites = inference.from_parents(mother.white, father.white)
  var outcomes = List<Outcome>()
  for mothers_x in pigments(mother.base) {
    for fathers_x in from_father {
      for white in 0..=2 {
        if not can_inherit(white, mother.white, father.white) { continue }
        genome = Genome { mothers_x, fathers_x, white }
        outcomes.push(Outcome { genome, chance: whites[white] / 4.0 })
      }
    }
  }

  outcomes
}

table pigments(base: Base) -> [Pigment; 2] {
  :black         => [:black, :black]
  :orange        => [:orange, :orange]
  :tortoiseshell => [:black, :orange]
}

pub fn Outcome.having(self, gene: Gene, copies: Copies, chance: F64) -> Outcome {
  Outcome { genome: with_copies(@genome, gene, copies), chance: @chance * chance }
}

// No kitten is left out, whatever its parents carry within what the record says of them.
pub proof fn lists_every_kitten(
  family: Family,
  parents: Parents,
  mother: Genome,
  father: Genome,
  kitten: Genome,
) {
  require parents.mother < family.cats.size and parents.father < family.cats.size
  require mother.coat() == family.cats[parents.mother].coat
  require father.coat() == family.cats[parents.father].coat and father.sex() == :male
  require kitten.could_be_born_to(mother, father)
  require every gene: Gene {
    if both_have_two(family.evidence(gene), parents) { kitten.copies(gene) == 2 }
  }

  claim if Forecast(family, parents) returns forecast { forecast.chances.has(kitten.coat()) }

  prove stand_in(kitten).coat() == kitten.coat()
}

// The same kitten without its single copies.
spec fn stand_in(kitten: Genome) -> Genome {
  Genome {
    ..kitten,
    gray: kitten.gray / 2 * 2,
    long: kitten.long / 2 * 2,
    chocolate: kitten.chocolate / 2 * 2,
    points: kitten.points / 2 * 2,
    plain: kitten.plain / 2 * 2,
  }
}

// Nor is a coat listed that the record rules out. For each gene, there's an explanation of the
// evidence in which these parents could have such a kitten.
pub proof fn lists_only_possible_coats(
  family: Family,
  parents: Parents,
  gene: Gene,
  truth: [Copies],
  coat: Coat,
) {
  require parents.mother < family.cats.size and parents.father < family.cats.size
  require allows(family.evidence(gene), truth)

  spec copies = all_carriers(certainty.must_have_two(family.evidence(gene)))
  claim allows(family.evidence(gene), copies)
  claim if Forecast(family, parents) returns forecast {
    if forecast.chances.has(coat) {
      any own in 1..=2 {
        coat.sign(gene).allows(own)
          and can_inherit(own, copies[parents.mother], copies[parents.father])
      }
    }
  }
}

spec fn all_carriers(has_two: [Bool]) -> [Copies] {
  has_two.map(two => if two { 2 } else { 1 })
}
