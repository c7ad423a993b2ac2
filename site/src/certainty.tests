import ./evidence { Clue, Parents }
import ./genes { Sign }

// The findings for a mother, a father and their kittens, in that order.
fn litter(mother: Sign, father: Sign, kittens: [Sign]) -> List<Finding> {
  var clues: List<Clue> = [Clue { sign: mother }, Clue { sign: father }]
  for sign in kittens {
    clues.push(Clue { sign, parents: Parents { mother: 0, father: 1 } })
  }

  findings(Evidence(clues))
}

test "a kitten that shows a gene gives away both parents, but not its littermate" {
  expect litter(:not_shown, :not_shown, [:not_shown, :shown])
    == [:from_kitten(3), :from_kitten(3), :open, :shown]
}

test "a parent that shows a gene passes it to every kitten" {
  expect litter(:shown, :not_shown, [:not_shown]) == [:shown, :open, :from_parent(0)]
  expect litter(:not_shown, :shown, [:masked]) == [:open, :shown, :from_parent(1)]
}

test "an orange kitten of two chocolate parents has both copies" {
  expect litter(:shown, :shown, [:masked]) == [:shown, :shown, :from_both_parents]
}

test "no number of kittens that don't show a gene settles anything" {
  expect litter(:not_shown, :not_shown, List.filled(100, Sign.not_shown)).all(it => it == :open)
}
