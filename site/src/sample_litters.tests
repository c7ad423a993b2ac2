// The smallest family for a test: Mum, Dad and one litter, numbered in that order.
import ./evidence { Clue, Evidence, Parents }
import ./family { Cat, Family, Name }
import ./genes { Coat, Sign }

pub const mum_and_dad = Parents { mother: 0, father: 1 }

// The kittens take these names in turn, for as long as they last.
pub fn family_of(mother: Coat, father: Coat, kittens: [Coat], names: List<Name> = []) -> Family {
  var family = Family()
  family.add(Cat { name: "Mum", coat: mother })
  family.add(Cat { name: "Dad", coat: father })
  for at, coat in kittens {
    family.add(Cat { name: names.get(at) else "Kitten", coat, parents: mum_and_dad, season: 2 })
  }

  family
}

// What such a family's coats say about one gene.
pub fn evidence_of(mother: Sign, father: Sign, kittens: [Sign]) -> Evidence {
  var clues: List<Clue> = [Clue { sign: mother }, Clue { sign: father }]
  for sign in kittens { clues.push(Clue { sign, parents: mum_and_dad }) }
  Evidence(clues)
}
