// Games for tests, played at random or written out by hand.
import json
import random { Rng }
import ./evidence { Parents }
import ./family { Cat, Name }
import ./genes { Coat, Genome }
import ./household { Home, Household, Litter, cushions }
import ./wishes { Wish }

// It ends with the last litter just met.
pub fn played_for(seasons: Int, seed: Int) -> Household {
  var luck = random.new(seed), household = Household(edit luck)
  for _ in 1..seasons {
    make_room(edit household, edit luck)
    household.take_in_visitor()
    match luck.choice(possible_pairs(household)) {
      some(parents) => household.pair(parents, edit luck)
      none => household.rest(edit luck)
    }

    while household.unmet() > 0 { household.meet_kitten(edit luck) }
  }

  household
}

pub fn first_litter_where(is_wanted: fn(Household) -> Bool) -> Household {
  for seed in 0..1000 {
    household = played_for(2, seed)
    if is_wanted(household) { return household }
  }

  panic("no such litter was born")
}

fn make_room(edit household: Household, edit luck: Rng) {
  for id in household.kittens() {
    if luck.chance(0.6) { household.find_home(id, edit luck) }
  }

  while household.staying() >= cushions {
    household.find_home(luck.below(household.homes.size), edit luck)
  }
}

pub fn possible_pairs(household: Household) -> List<Parents> {
  grown = household.family().ids().filter(id => household.can_be_parent(id))
  pairs = grown.flat_map(mother => grown
    .filter(id => id != mother)
    .map(father => Parents { mother, father }))
  pairs.filter(parents => household.obstacle_to(parents) is none)
}

pub data SavedCat { name: Name, genome: Genome, parents: Parents? = none, season: Int = 1 }

// The text of a saved game in which all these cats are staying, in the last one's season.
pub fn saved_with(
  cats: [SavedCat],
  wishes: List<Wish> = [],
  litter: Litter? = none,
  visitor: SavedCat? = none,
) -> Text {
  seen = cats.map(as_seen)
  at_door = match visitor {
    some(cat) => "\{\"cat\": {json.encode(as_seen(cat))}, \"genome\": {json.encode(cat.genome)}}"
    none => "null"
  }

  """
    \{
      "bloodline": \{
        "family": \{"cats": {json.encode(seen)}},
        "genomes": {json.encode(cats.map(cat => cat.genome))}
      },
      "homes": {json.encode(cats.map(_ => Home.here))},
      "season": {cats[cats.size - 1].season},
      "litter": {json.encode(litter)},
      "visitor": {at_door},
      "wishes": {json.encode(wishes)}
    }
    """
}

fn as_seen(cat: SavedCat) -> Cat {
  Cat { name: cat.name, coat: cat.genome.coat(), parents: cat.parents, season: cat.season }
}

pub const soot_and_bramble = Parents { mother: 0, father: 3 }

// Soot and Bramble have a litter of three, of whom Pip and Moss have been met. Ash is at the door,
// and Noor wishes for a gray until next season.
pub fn before_misty() -> Household {
  tom = Genome { mothers_x: :black }
  son = SavedCat {
    name: "Pip",
    genome: Genome { ..tom, gray: 1, plain: 1 },
    parents: soot_and_bramble,
    season: 2,
  }

  cats = [
    SavedCat { name: "Soot", genome: Genome { ..tom, fathers_x: :black, gray: 1, plain: 2 } },
    SavedCat { name: "Marmalade", genome: Genome { mothers_x: :orange, white: 1 } },
    SavedCat {
      name: "Juniper",
      genome: Genome { ..tom, fathers_x: :orange, white: 1, long: 2, plain: 2 },
    },
    SavedCat { name: "Bramble", genome: Genome { ..tom, gray: 2 } },
    son,
    SavedCat { ..son, name: "Moss" },
  ]

  saved = saved_with(
    cats,
    wishes: [Wish { person: "Noor", look: :gray, last_season: 3 }],
    litter: Litter { parents: soot_and_bramble, unmet: 1 },
    visitor: SavedCat { name: "Ash", genome: Genome { ..tom, gray: 2 }, season: 2 },
  )
  json.try_decode<Household>(saved) else panic("it can't be read")
}

// The last of that litter turns out to be a gray tabby female.
pub fn with_misty() -> Household {
  var luck = random.new(1)
  loop {
    var household = before_misty()
    household.meet_kitten(edit luck)
    household.rename(6, "Misty")
    if household.family().cats[6].coat == Coat { sex: :female, base: :black, is_gray: true } {
      return household
    }
  }
}

// Soot has had three litters with Bramble, which have all left.
pub fn after_three_litters() -> Household {
  var luck = random.new(1), household = Household(edit luck)
  for _ in 0..3 {
    household.pair(soot_and_bramble, edit luck)
    while household.unmet() > 0 { household.meet_kitten(edit luck) }
    for id in household.kittens() { household.find_home(id, edit luck) }
  }

  household.rest(edit luck)
  household
}
