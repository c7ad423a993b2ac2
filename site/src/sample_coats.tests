import ./genes { Base, Coat, Sex }

// Each coat that a cat can have, once. No tom is a tortoiseshell, and no orange cat shows chocolate
// or a plain coat.
pub fn every_coat() -> List<Coat> {
  var coats = List<Coat>()
  for sex in Sex.all {
    for base in Base.all {
      if sex == :male and base == :tortoiseshell { continue }
      for white in 0..=2 { coats.push(Coat { sex, base, white }) }
    }
  }

  coats += coats.map(coat => Coat { ..coat, is_gray: true })
  coats += coats.map(coat => Coat { ..coat, is_long: true })
  coats += coats.map(coat => Coat { ..coat, is_chocolate: true })
  coats += coats.map(coat => Coat { ..coat, is_pointed: true })
  coats += coats.map(coat => Coat { ..coat, is_plain: true })
  coats.filter(coat => coat.base != :orange or not (coat.is_chocolate or coat.is_plain))
}

expect Set.of(every_coat()).size == 336
