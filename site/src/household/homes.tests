import ../sample_games { first_litter_where }

test "a promise can be taken back, but only until the season ends" {
  var luck = random.new(1), household = Household(edit luck)
  household.find_home(0, edit luck)
  household.keep(0)
  expect household.staying() == 4
  household.find_home(0, edit luck)
  household.rest(edit luck)
  household.keep(0)
  expect household.staying() == 3
}

test "a wish is granted once, by a cat that was born here" (seed: u8) {
  var luck = random.new(seed), household = Household(edit luck)
  raise_litter(edit household, soot_and_marmalade, edit luck)
  var hearts = 0
  for wish in copy household.wishes {
    matching = household.kittens().filter(
      id => household.homes[id] == :here and wish.look.matches(household.family().cats[id].coat)
    )
    for id in household.family().ids() { household.grant(wish, id) }
    expect household.promised_for(wish) == matching.first()
    if not matching.is_empty() { hearts += wish.look.hearts }
  }

  expect household.hearts() == hearts
}

test "a neighbor stops waiting after their last season, and another takes their place" {
  var luck = random.new(1), household = Household(edit luck)
  wish = household.wishes[0]
  while household.season <= wish.last_season {
    expect household.wishes.has(wish)
    household.rest(edit luck)
  }

  expect not household.wishes.has(wish)
  expect household.wishes.map(it => it.look.hearts) == [1, 2, 3]
}

test "a neighbor who got their kitten stops waiting, and the hearts are kept" {
  var luck = random.new(1), household = first_litter_where(it => it.can_grant(it.wishes[1], 4))
  wish = copy household.wishes[1]
  household.grant(wish, 4)
  for id in household.kittens() { household.find_home(id, edit luck) }
  household.rest(edit luck)
  expect household.season == 3 and not household.wishes.has(wish) and household.hearts() == 2
}
