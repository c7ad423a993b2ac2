// Long games for tests, played at random.
import random { Rng }
import ./evidence { Parents }
import ./household { Household, cushions }
import ./wishes { Wish }

// It ends with the last litter just met.
pub fn played_for(seasons: Int, seed: Int) -> Household {
  var luck = random.new(seed), household = Household(edit luck)
  for _ in 1..seasons {
    make_room(edit household, edit luck)
    household.take_in_visitor()
    match luck.choice(possible_pairs(household)) {
      some(parents) => household.pair(parents, edit luck)
      none => household.rest(edit luck)
    }

    while household.unmet() > 0 { household.meet_kitten(edit luck) }
  }

  household
}

// A first litter, a wish for two hearts, and the kitten that can grant it.
pub fn game_with_wish_to_grant() -> (Household, Wish, Size) {
  for seed in 0..100 {
    household = played_for(2, seed)
    wish = household.wishes[1]
    id = household.kittens().first_where(kitten => household.can_grant(wish, kitten)) else continue
    return (household, wish, id)
  }

  panic("none of these litters grants a wish")
}

fn make_room(edit household: Household, edit luck: Rng) {
  for id in household.kittens() {
    if luck.chance(0.6) { household.find_home(id, edit luck) }
  }

  while household.staying() >= cushions {
    household.find_home(luck.below(household.homes.size), edit luck)
  }
}

fn possible_pairs(household: Household) -> List<Parents> {
  grown = household.family().ids().filter(id => household.can_be_parent(id))
  pairs = grown.flat_map(mother => grown
    .filter(id => id != mother)
    .map(father => Parents { mother, father }))
  pairs.filter(parents => household.obstacle_to(parents) is none)
}
