// A table with a weight for every way that a few cats could have 0, 1 or 2 copies of a gene.

// A position in `weights` is a number in base 3, whose lowest digit is the first cat's copies.
pub data Factor { cats: List<Size>, weights: List<F64> }

// Multiplying by this changes nothing.
pub fn Factor.one() -> Factor { Factor { cats: [], weights: [1.0] } }

pub fn Factor.times(self, other: Factor) -> Factor {
  cats = @cats + other.cats.filter(cat => not @cats.has(cat))
  (mine, theirs) = (@positions_for(cats), other.positions_for(cats))
  var weights = List.filled(mine.size, 0.0)
  for at in 0..mine.size { weights[at] = @weights[mine[at]] * other.weights[theirs[at]] }
  Factor { cats, weights }
}

// Adds up the weights over every cat that isn't in `kept`.
pub fn Factor.summed_to(self, kept: [Size]) -> Factor {
  var sums = Factor { cats: kept, weights: List.filled(3.pow(kept.size), 0.0) }
  positions = sums.positions_for(@cats)
  for at, weight in @weights { sums.weights[positions[at]] += weight }
  sums
}

// Divides by sums of this factor's own weights. Where a sum is zero, so is all that went into it.
pub fn Factor.as_shares_of(self, sums: Factor) -> Factor {
  positions = sums.positions_for(@cats)
  var shares = self
  for at, position in positions {
    if sums.weights[position] > 0.0 { shares.weights[at] /= sums.weights[position] }
  }

  shares
}

pub fn Factor.normalized(take self) -> Factor {
  var shares = self
  total = shares.weights.sum()
  if total > 0.0 {
    for edit weight in shares.weights { weight /= total }
  }

  shares
}

// For each position in a table over `wider`, gives the position in this one that agrees with it.
fn Factor.positions_for(self, wider: [Size]) -> List<Int> {
  var positions = List.filled(3.pow(wider.size), 0), done = 1
  for cat in wider {
    stride = if @cats.find(cat) is some(digit) { 3.pow(digit) } else { 0 }
    for at in 0..2 * done { positions[done + at] = positions[at] + stride }
    done *= 3
  }

  positions
}
