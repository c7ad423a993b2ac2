// Games for tests, played at random or written out by hand.
import json
import random { Rng }
import ./evidence { Parents }
import ./family { Cat, Name }
import ./genes { Genome }
import ./household { Home, Household, cushions }
import ./wishes { Wish }

// It ends with the last litter just met.
pub fn played_for(seasons: Int, seed: Int) -> Household {
  var luck = random.new(seed), household = Household(edit luck)
  for _ in 1..seasons {
    make_room(edit household, edit luck)
    household.take_in_visitor()
    match luck.choice(possible_pairs(household)) {
      some(parents) => household.pair(parents, edit luck)
      none => household.rest(edit luck)
    }

    while household.unmet() > 0 { household.meet_kitten(edit luck) }
  }

  household
}

pub fn first_litter_where(is_wanted: fn(Household) -> Bool) -> Household {
  for seed in 0..1000 {
    household = played_for(2, seed)
    if is_wanted(household) { return household }
  }

  panic("no such litter was born")
}

fn make_room(edit household: Household, edit luck: Rng) {
  for id in household.kittens() {
    if luck.chance(0.6) { household.find_home(id, edit luck) }
  }

  while household.staying() >= cushions {
    household.find_home(luck.below(household.homes.size), edit luck)
  }
}

fn possible_pairs(household: Household) -> List<Parents> {
  grown = household.family().ids().filter(id => household.can_be_parent(id))
  pairs = grown.flat_map(mother => grown
    .filter(id => id != mother)
    .map(father => Parents { mother, father }))
  pairs.filter(parents => household.obstacle_to(parents) is none)
}

pub data SavedCat { name: Name, genome: Genome, parents: Parents? = none, season: Int = 1 }

// The text of a saved game in which all these cats are staying, in the last one's season.
pub fn saved_with(cats: [SavedCat], wishes: List<Wish> = []) -> Text {
  seen = cats.map(cat => Cat {
    name: cat.name,
    coat: cat.genome.coat(),
    parents: cat.parents,
    season: cat.season,
  })

  """
    \{
      "bloodline": \{
        "family": \{"cats": {json.encode(seen)}},
        "genomes": {json.encode(cats.map(cat => cat.genome))}
      },
      "homes": {json.encode(cats.map(_ => Home.here))},
      "season": {cats[cats.size - 1].season},
      "wishes": {json.encode(wishes)}
    }
    """
}
