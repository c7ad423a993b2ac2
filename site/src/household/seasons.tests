import ../sample_games { played_for }

test "a season can't end until the kittens are met and there's a cushion for everyone" {
  var luck = random.new(1), household = Household(edit luck)
  household.pair(soot_and_marmalade, edit luck)
  expect household.unfinished() == Obstacle.unmet_kittens
  for _ in 0..9 { household.meet_kitten(edit luck) }
  expect 3 <= household.kittens().size <= 5
  expect household.unfinished() == Obstacle.crowded
  household.rest(edit luck)
  household.take_in_stray()
  expect household.season == 2 and household.stray is not none

  for id in household.kittens()[2..] { household.find_home(id, edit luck) }
  household.rest(edit luck)
  expect household.season == 3 and household.staying() == 6
}

test "a kitten grows up in a season, and can't be paired with its parent" {
  var luck = random.new(1), household = Household(edit luck)
  raise_litter(edit household, soot_and_marmalade, edit luck)
  for id in household.kittens()[1..] { household.find_home(id, edit luck) }
  is_female = household.family().cats[4].coat.sex == :female
  parents = if is_female {
    Parents { mother: 4, father: 1 }
  } else {
    Parents { mother: 0, father: 4 }
  }

  expect household.obstacle_to(parents) == Obstacle.unavailable
  household.rest(edit luck)
  expect household.obstacle_to(parents) == Obstacle.close_kin
}

test "a cat retires after four litters" {
  var luck = random.new(1), household = Household(edit luck)
  for _ in 0..4 {
    expect household.stage(0) == :grown
    raise_litter(edit household, soot_and_marmalade, edit luck)
    for id in household.kittens() { household.find_home(id, edit luck) }
  }

  expect household.stage(0) == :retired
  expect household.obstacle_to(soot_and_marmalade) == Obstacle.unavailable
}

test "litters come in all three sizes" {
  family = played_for(40, 1).family()
  sizes = family.cats.map(cat => family.born_in(cat.season).size).filter(size => size > 0)
  expect Set.of(sizes) == Set.of([3, 4, 5])
}
