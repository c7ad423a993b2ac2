import ./genes { Sign }
import ./sample_litters { evidence_of }

test "a kitten that shows a gene gives away both parents, but not its littermate" {
  expect findings(evidence_of(:not_shown, :not_shown, [:not_shown, :shown]))
    == [:from_kitten(3), :from_kitten(3), :open, :shown]
}

test "a parent that shows a gene passes it to every kitten" {
  expect findings(evidence_of(:shown, :not_shown, [:not_shown])) == [:shown, :open, :from_parent(0)]
  expect findings(evidence_of(:not_shown, :shown, [:masked])) == [:open, :shown, :from_parent(1)]
}

test "an orange kitten of two chocolate parents has both copies" {
  expect findings(evidence_of(:shown, :shown, [:masked])) == [:shown, :shown, :from_both_parents]
}

test "no number of kittens that don't show a gene settles anything" {
  expect findings(evidence_of(:not_shown, :not_shown, List.filled(100, Sign.not_shown)))
    .all(it => it == :open)
}
