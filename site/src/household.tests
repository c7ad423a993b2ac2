import random
import ./sample_games { first_litter_where }

const soot_and_marmalade = Parents { mother: 0, father: 1 }

fn raise_litter(edit household: Household, parents: Parents, edit luck: Rng) {
  household.pair(parents, edit luck)
  while household.unmet() > 0 { household.meet_kitten(edit luck) }
}

test "a season can't end until the kittens are met and there's a cushion for everyone" {
  var luck = random.new(1), household = Household(edit luck)
  household.pair(soot_and_marmalade, edit luck)
  expect household.unfinished() == Obstacle.unmet_kittens
  for _ in 0..9 { household.meet_kitten(edit luck) }
  expect 3 <= household.kittens().size <= 5
  expect household.unfinished() == Obstacle.crowded
  household.rest(edit luck)
  household.take_in_visitor()
  expect household.season == 2 and household.visitor is not none

  for id in household.kittens()[2..] { household.find_home(id, edit luck) }
  household.rest(edit luck)
  expect household.season == 3 and household.staying() == 6
}

test "a kitten grows up in a season, and can't be paired with its parent" {
  var luck = random.new(1), household = Household(edit luck)
  raise_litter(edit household, soot_and_marmalade, edit luck)
  for id in household.kittens()[1..] { household.find_home(id, edit luck) }
  is_female = household.family().cats[4].coat.sex == :female
  parents = if is_female {
    Parents { mother: 4, father: 1 }
  } else {
    Parents { mother: 0, father: 4 }
  }

  expect household.obstacle_to(parents) == Obstacle.unavailable
  household.rest(edit luck)
  expect household.obstacle_to(parents) == Obstacle.close_kin
}

test "a cat retires after four litters" {
  var luck = random.new(1), household = Household(edit luck)
  for _ in 0..4 {
    expect household.stage(0) == :grown
    raise_litter(edit household, soot_and_marmalade, edit luck)
    for id in household.kittens() { household.find_home(id, edit luck) }
  }

  expect household.stage(0) == :retired
  expect household.obstacle_to(soot_and_marmalade) == Obstacle.unavailable
}

test "a promise can be taken back, but only until the season ends" {
  var luck = random.new(1), household = Household(edit luck)
  household.find_home(0, edit luck)
  household.keep(0)
  expect household.staying() == 4
  household.find_home(0, edit luck)
  household.rest(edit luck)
  household.keep(0)
  expect household.staying() == 3
}

test "a wish is granted once, by a cat that was born here" (seed: u8) {
  var luck = random.new(seed), household = Household(edit luck)
  raise_litter(edit household, soot_and_marmalade, edit luck)
  var hearts = 0
  for wish in copy household.wishes {
    matching = household.kittens().filter(
      id => household.homes[id] == :here and wish.look.matches(household.family().cats[id].coat)
    )
    for id in household.family().ids() { household.grant(wish, id) }
    expect household.promised_for(wish) == matching.first()
    if not matching.is_empty() { hearts += wish.look.hearts }
  }

  expect household.hearts() == hearts
}

test "a neighbor stops waiting after their last season, and another takes their place" {
  var luck = random.new(1), household = Household(edit luck)
  wish = household.wishes[0]
  while household.season <= wish.last_season {
    expect household.wishes.has(wish)
    household.rest(edit luck)
  }

  expect not household.wishes.has(wish)
  expect household.wishes.map(it => it.look.hearts) == [1, 2, 3]
}

test "a neighbor who got their kitten stops waiting, and the hearts are kept" {
  var luck = random.new(1), household = first_litter_where(it => it.can_grant(it.wishes[1], 4))
  wish = copy household.wishes[1]
  household.grant(wish, 4)
  for id in household.kittens() { household.find_home(id, edit luck) }
  household.rest(edit luck)
  expect household.season == 3 and not household.wishes.has(wish) and household.hearts() == 2
}

test "names don't run out" {
  var luck = random.new(1), taken = Set<Text>()
  for _ in 0..300 { expect taken.add(names.unused_name(taken, edit luck)) }
}

test "a stray waits until the kittens are met, even if there's a cushion" {
  var luck = random.new(1), household = Household(edit luck)
  household.pair(soot_and_marmalade, edit luck)
  household.take_in_visitor()
  expect household.staying() == 4 and household.visitor is not none

  while household.unmet() > 0 { household.meet_kitten(edit luck) }
  for id in household.kittens() { household.find_home(id, edit luck) }
  household.take_in_visitor()
  expect household.staying() == 5 and household.visitor is none
}
