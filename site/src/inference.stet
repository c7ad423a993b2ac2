// The chance that each cat has 0, 1 or 2 copies of a gene, given all the evidence.
//
// This is variable elimination, which stays exact when a family has loops, as when cousins pair.
// Going forward, each cat is summed out of the tables that mention it. Going back, what was learned
// from the later cats is handed to the earlier ones.
import ./evidence { Clue, Evidence, Parents }
import ./factor { Factor }
import ./genes { Copies }

// The chances of 0, 1 and 2 copies.
pub type Spread = [F64; 3]

pub fn spreads(evidence: Evidence, frequency: F64) -> List<Spread> {
  order = elimination_order(evidence)
  turns = turns_in(order, order.size)
  var tables = waiting_tables(likelihoods(evidence, frequency), turns)
  for cat in order {
    rest = sum_out(cat, turns, edit tables)
    tables[cat] = tables[cat].as_shares_of(rest)
  }

  for cat in reverse order {
    others = tables[cat].cats.filter(other => other != cat)
    next = others.min_by(other => turns[other]) else continue
    tables[cat] = tables[cat].times(tables[next].summed_to(others))
  }

  List.filled_by(order.size, cat => {
    own = tables[cat].summed_to([cat]).weights
    [own[0], own[1], own[2]]
  })
}

// An unborn kitten is one more cat in the family, whose coat says nothing yet. Working it out this
// way allows for parents whose odds depend on each other, as they do after a litter together.
pub fn unborn_spread(evidence: Evidence, frequency: F64, parents: Parents) -> Spread {
  require parents.mother < evidence.clues.size and parents.father < evidence.clues.size

  with_kitten = Evidence(evidence.clues + [Clue { sign: :masked, parents }])
  spreads(with_kitten, frequency)[evidence.clues.size]
}

// What all the evidence says about the cats at home, with every other cat summed out. It's small,
// so it's quick to ask about one pair after another.
pub type Summary { cats: List<Size>, factors: List<Factor>, family_size: Size }

// The chance of each number of copies in a mother, and for each of those, in a father.
pub type JointSpread = [Spread; 3]

// It stays small only if `at_home` has every cat that hasn't left, even one that won't be paired.
// Summing out the latest litter's parents would tie all of its kittens into one table.
pub fn Summary.new(evidence: Evidence, frequency: F64, at_home: [Size]) -> Summary {
  order = elimination_order(evidence)
  cats = order.filter(cat => at_home.has(cat))
  family_size = order.size
  factors = keep_only(likelihoods(evidence, frequency), order, cats, family_size)
  Summary { cats, factors, family_size }
}

pub fn Summary.joint_spread(self, parents: Parents) -> JointSpread {
  require @cats.has(parents.mother) and @cats.has(parents.father)

  pair = [parents.father, parents.mother]
  left = keep_only(@factors, @cats, pair, @family_size)
  weights = left[0].times(left[1]).summed_to(pair).normalized().weights
  var joint = [[0.0; 3]; 3]
  for at, weight in weights { joint[at / 3][at % 3] = weight }
  joint
}

// Sums out the cats in `order` that aren't `kept`, and gives a table for each one that is.
fn keep_only(factors: [Factor], order: [Size], kept: [Size], family_size: Size) -> List<Factor> {
  others = order.filter(cat => not kept.has(cat))
  turns = turns_in(others + kept, family_size)
  var tables = waiting_tables(factors, turns)
  for cat in others { _ = sum_out(cat, turns, edit tables) }
  kept.map(cat => tables[cat])
}

// Gives a table for each cat. Each factor waits with the first of its cats to be summed out.
fn waiting_tables(factors: [Factor], turns: [Int]) -> List<Factor> {
  var tables = List.filled(turns.size, Factor.one())
  for factor in factors { hand_on(factor, turns, edit tables) }
  tables
}

// Sums a cat out of its own table, hands on what's left, and returns that too.
fn sum_out(cat: Size, turns: [Int], edit tables: List<Factor>) -> Factor {
  rest = tables[cat].summed_to(tables[cat].cats.filter(other => other != cat))
  hand_on(rest, turns, edit tables)
  rest
}

// Each cat's place in `order`.
fn turns_in(order: [Size], family_size: Size) -> List<Int> {
  var turns = List.filled(family_size, 0)
  for turn, cat in order { turns[cat] = turn }
  turns
}

// Tables are normalized as they grow, since the chance of a long history is too small for an F64.
fn hand_on(factor: Factor, turns: [Int], edit tables: List<Factor>) {
  next = factor.cats.min_by(cat => turns[cat]) else return
  tables[next] = tables[next].times(factor).normalized()
}

// Cats are summed out in the order of their last kittens. A table then only spans cats that lived
// at home together, so it stays small however many generations there are.
fn elimination_order(evidence: Evidence) -> List<Size> {
  var last_kitten = List.filled(evidence.clues.size, 0)
  for kitten, clue in evidence.clues {
    pair = clue.parents else continue
    last_kitten[pair.mother] = kitten
    last_kitten[pair.father] = kitten
  }

  cats: List<Size> = List.filled_by(last_kitten.size, cat => cat)
  cats.sorted_by(cat => last_kitten[cat])
}

fn likelihoods(evidence: Evidence, frequency: F64) -> List<Factor> {
  List.filled_by(evidence.clues.size, cat => likelihood(cat, evidence.clues[cat], frequency))
}

// The chance of this cat's copies and its coat, for each number of copies in its parents.
fn likelihood(cat: Size, clue: Clue, frequency: F64) -> Factor {
  pair = clue.parents
    else return Factor { cats: [cat], weights: allowed(clue, from_two_draws(frequency, frequency)) }

  var weights = List<F64>()
  for father in 0..=2 {
    for mother in 0..=2 { weights.append(allowed(clue, from_parents(mother, father))) }
  }

  Factor { cats: [cat, pair.mother, pair.father], weights }
}

fn allowed(clue: Clue, spread: Spread) -> List<F64> {
  List.filled_by(3, copies => if clue.sign.allows(copies) { spread[copies] } else { 0.0 })
}

pub fn from_parents(mother: Copies, father: Copies) -> Spread {
  from_two_draws(F64(mother) / 2.0, F64(father) / 2.0)
}

pub fn kitten_spread(joint: JointSpread) -> Spread {
  var spread = [0.0; 3]
  for mother in 0..=2 {
    for father in 0..=2 {
      for copies, chance in from_parents(mother, father) {
        spread[copies] += joint[mother][father] * chance
      }
    }
  }

  spread
}

fn from_two_draws(first: F64, second: F64) -> Spread {
  [(1.0 - first) * (1.0 - second), first * (1.0 - second) + second * (1.0 - first), first * second]
}
