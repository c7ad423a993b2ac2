import random

test "neighbors wait three, five and seven seasons, by how rare their wish is" (seed: u8) {
  var luck = random.new(seed)
  expect topped_up([], 10, edit luck).map(wish => wish.last_season) == [13, 15, 17]
}
