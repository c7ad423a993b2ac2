// Cats 0 to 3 are strays. 4 and 5 are littermates, 6 is their half sibling, 7 and 8 are cousins,
// and 9 is the kitten of those cousins.
fn sample() -> Family {
  var family = Family()
  cat = Cat { name: "Cat", coat: Coat { sex: :female, base: :black } }
  for _ in 0..4 { family.add(cat) }
  for (mother, father, season) in [
    (0, 1, 2), (0, 1, 2), (0, 3, 3), (4, 3, 4), (2, 5, 5), (7, 8, 7),
  ] {
    family.add(Cat { ..cat, parents: Parents { mother, father }, season })
  }

  family
}

test "close kin are ancestors, siblings, half siblings, aunts and uncles" {
  family = sample()
  for (a, b) in [(0, 4), (4, 5), (5, 6), (5, 7), (1, 7), (1, 9)] {
    expect family.are_close_kin(a, b) and family.are_close_kin(b, a)
  }

  for (a, b) in [(0, 1), (2, 4), (7, 8), (1, 6)] { expect not family.are_close_kin(a, b) }
}

test "littermates count as one litter" {
  expect sample().kittens_of(0) == [4, 5, 6]
  expect [0, 1, 9].map(id => sample().litter_count(id)) == [2, 1, 0]
}
