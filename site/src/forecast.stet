// The chance of each coat in a pair's next kitten, from the family's record alone.
import ./evidence { Clue, Evidence, Parents }
import ./family { Family }
import ./genes { Base, Coat, Copies, Gene, Genome, Pigment }
import ./inference { Spread }
import ./looks { Look }
import ./odds { Chance }

pub data Forecast { chances: Map<Coat, F64> }

data Outcome { genome: Genome, chance: F64 }

pub fn Forecast.new(family: Family, parents: Parents) -> Forecast {
  var outcomes =
    visible_outcomes(family.cats[parents.mother].coat, family.cats[parents.father].coat)

  // The genes are inherited independently, so their chances multiply.
  for gene in Gene.all {
    spread = kitten_spread(family, parents, gene)
    outcomes = outcomes.flat_map(outcome => [
      outcome.having(gene, 0, spread[0] + spread[1]),
      outcome.having(gene, 2, spread[2]),
    ])
  }

  var chances = Map<Coat, F64>()
  for outcome in outcomes {
    if outcome.chance > 0.0 {
      chances.get_or_insert(outcome.genome.coat(), 0.0) += outcome.chance
    }
  }

  Forecast { chances }
}

pub fn Forecast.chance(self, is_wanted: fn(Coat) -> Bool) -> F64 {
  var total = 0.0
  for coat, chance in @chances {
    if is_wanted(coat) { total += chance }
  }

  total
}

pub fn Forecast.label(self, is_wanted: fn(Coat) -> Bool) -> Text {
  wanted = @chances.count((coat, _) => is_wanted(coat))
  if wanted == 0 { return "none" }
  if wanted == @chances.size { "all" } else { Chance(@chance(is_wanted)).label() }
}

// The likeliest comes first.
pub fn Forecast.possible_looks(self) -> List<Look> {
  chances = Look.all.map(look => @chance(coat => look.matches(coat)))
  Look.all.filter(look => chances[Int(look)] > 0.0).sorted_by(look => -chances[Int(look)])
}

// An unborn kitten is one more cat in the family, whose coat says nothing yet. Working it out this
// way allows for parents whose odds depend on each other, as they do after a litter together.
fn kitten_spread(family: Family, parents: Parents, gene: Gene) -> Spread {
  require parents.mother < family.cats.size and parents.father < family.cats.size

  clues = family.evidence(gene).clues + [Clue { sign: :masked, parents }]
  inference.spreads(Evidence(clues), gene.frequency)[family.cats.size]
}

// Orange and white never hide, so the parents' coats say just what they have to pass on.
fn visible_outcomes(mother: Coat, father: Coat) -> List<Outcome> {
  from_father: [Pigment?; 2] = [pigments(father.base)[0], none]
  whites = inference.from_parents(mother.white, father.white)
  var outcomes = List<Outcome>()
  for mothers_x in pigments(mother.base) {
    for fathers_x in from_father {
      for white in 0..=2 {
        genome = Genome { mothers_x, fathers_x, white }
        outcomes.push(Outcome { genome, chance: whites[white] / 4.0 })
      }
    }
  }

  outcomes
}

table pigments(base: Base) -> [Pigment; 2] {
  :black         => [:black, :black]
  :orange        => [:orange, :orange]
  :tortoiseshell => [:black, :orange]
}

fn Outcome.having(self, gene: Gene, copies: Copies, chance: F64) -> Outcome {
  var genome = @genome
  match gene {
    :gray => genome.gray = copies
    :long => genome.long = copies
    :chocolate => genome.chocolate = copies
    :points => genome.points = copies
    :plain => genome.plain = copies
  }

  Outcome { genome, chance: @chance * chance }
}
