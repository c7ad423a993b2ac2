// Games for tests, played at random or written out by hand.
import json { Json }
import random { Rng }
import ./evidence { Parents }
import ./family { Name }
import ./genes { Coat, Gene, Genome }
import ./household { Adopter, Home, Household, Litter, cushions }
import ./looks { Look }
import ./wishes { Wish }

// It ends with the last litter just met.
pub fn played_for(seasons: Int, seed: Int, uses_shelter: Bool = false) -> Household {
  var luck = random.new(seed), household = Household(edit luck)
  for _ in 1..seasons {
    if uses_shelter { earn_and_spend(edit household, edit luck) }
    make_room(edit household, edit luck)
    household.take_in_stray()
    play_season(edit household, edit luck)
  }

  household
}

// Only strays breed and every kitten leaves, so the chart has two rows that grow ever wider.
pub fn bred_from_strays(seasons: Int, seed: Int) -> Household {
  var luck = random.new(seed), household = Household(edit luck)
  for _ in 1..seasons {
    for id in household.family().ids() {
      if household.stage(id) != :grown { household.find_home(id, edit luck) }
    }

    if possible_pairs(household).is_empty() { make_room(edit household, edit luck) }
    household.take_in_stray()
    play_season(edit household, edit luck)
  }

  household
}

fn play_season(edit household: Household, edit luck: Rng) {
  match luck.choice(possible_pairs(household)) {
    some(parents) => household.pair(parents, edit luck)
    none => household.rest(edit luck)
  }

  while household.unmet() > 0 { household.meet_kitten(edit luck) }
}

pub fn first_litter_where(is_wanted: fn(Household) -> Bool) -> Household {
  for seed in 0..1000 {
    household = played_for(2, seed)
    if is_wanted(household) { return household }
  }

  panic("no such litter was born")
}

// It mostly asks for the genes that orange fur can mask.
fn earn_and_spend(edit household: Household, edit luck: Rng) {
  for wish in copy household.wishes {
    for id in household.kittens() { household.grant(wish, id) }
  }

  asked = Gene.all[..] + [Gene.chocolate, :plain, :chocolate, :plain]
  household.ask_shelter(asked[luck.below(asked.size)], edit luck)
}

fn make_room(edit household: Household, edit luck: Rng) {
  for id in household.kittens() {
    if luck.chance(0.6) { household.find_home(id, edit luck) }
  }

  while household.staying() >= cushions {
    household.find_home(luck.below(household.homes.size), edit luck)
  }
}

pub fn possible_pairs(household: Household) -> List<Parents> {
  grown = household.family().ids().filter(id => household.can_be_parent(id))
  pairs = grown.flat_map(mother => grown
    .filter(id => id != mother)
    .map(father => Parents { mother, father }))
  pairs.filter(parents => household.obstacle_to(parents) is none)
}

pub data SavedCat {
  name: Name,
  genome: Genome,
  parents: Parents? = none,
  season: Int = 1,
  markings: Int = 0,
  asked_for: Gene? = none,
}

// The text of a game that was saved in its newest cat's season. It has no goal, and no field for
// spent hearts unless they're given. All the cats are staying, unless their homes are given.
//
// It doesn't use the program's own writer, so a change to the saved form can't go unnoticed.
pub fn saved_with(
  cats: [SavedCat],
  wishes: List<Wish> = [],
  litter: Litter? = none,
  stray: SavedCat? = none,
  homes: List<Home>? = none,
  spent_hearts: Size? = none,
) -> Text {
  at_door = match stray {
    some(cat) => "\{\"cat\": {json.encode(Entry(cat))}, \"genome\": {json.encode(cat.genome)}}"
    none => "null"
  }

  spending = if spent_hearts is some(hearts) { ", \"spent_hearts\": {hearts}" } else { "" }
  """
    \{
      "bloodline": \{
        "family": \{"cats": {json.encode(cats.map(cat => Entry(cat)))}},
        "genomes": {json.encode(cats.map(cat => cat.genome))}
      },
      "homes": {json.encode(homes else cats.map(_ => Home.here))},
      "season": {stray?.season else cats[cats.size - 1].season},
      "litter": {json.encode(litter)},
      "visitor": {at_door},
      "wishes": {json.encode(wishes)}{spending}
    }
    """
}

// A cat's own fields in a save.
data Entry is Json {
  name: Name,
  coat: Coat,
  parents: Parents?,
  season: Int,
  markings: Int,
  asked_for: Gene?,
}

fn Entry.new(cat: SavedCat) -> Entry {
  SavedCat { name, genome, parents, season, markings, asked_for } = cat
  Entry { name, coat: genome.coat(), parents, season, markings, asked_for }
}

pub const soot_and_bramble = Parents { mother: 0, father: 3 }

const tom = Genome { mothers_x: :black }

// Soot carries gray, and she and Bramble both carry long hair.
const first_four: List<SavedCat> = [
  SavedCat {
    name: "Soot",
    genome: Genome { ..tom, fathers_x: :black, gray: 1, long: 1, plain: 2 },
  },
  SavedCat { name: "Marmalade", genome: Genome { mothers_x: :orange, white: 1 } },
  SavedCat {
    name: "Juniper",
    genome: Genome { ..tom, fathers_x: :orange, white: 1, long: 2, plain: 2 },
  },
  SavedCat { name: "Bramble", genome: Genome { ..tom, gray: 2, long: 1 } },
]

const pip = SavedCat {
  name: "Pip",
  genome: Genome { ..tom, gray: 1, plain: 1 },
  parents: soot_and_bramble,
  season: 2,
}

// Soot and Bramble have a litter of three, of whom Pip and Moss have been met. Ash is at the door,
// and Noor wishes for a gray until next season.
pub fn before_misty() -> Household {
  saved = saved_with(
    first_four + [pip, SavedCat { ..pip, name: "Moss" }],
    wishes: [Wish { person: "Noor", look: :gray, last_season: 3 }],
    litter: Litter { parents: soot_and_bramble, unmet: 1 },
    stray: SavedCat { name: "Ash", genome: Genome { ..tom, gray: 2 }, season: 2 },
  )
  json.try_decode<Household>(saved) else panic("it can't be read")
}

// The last of that litter turns out to be a gray tabby female.
pub fn with_misty() -> Household {
  var luck = random.new(1)
  loop {
    var household = before_misty()
    household.meet_kitten(edit luck)
    household.rename(6, "Misty")
    if household.family().cats[6].coat == Coat { sex: :female, base: :black, is_gray: true } {
      return household
    }
  }
}

// It's season 3, and Soot and Juniper have left. Dot and Pip are Soot's kittens by Marmalade.
pub fn with_dot_and_pip() -> Household {
  parents = Parents { mother: 0, father: 1 }
  son = SavedCat { name: "Pip", genome: Genome { ..tom, plain: 1 }, parents, season: 2 }
  dot = SavedCat { ..son, name: "Dot", genome: Genome { ..son.genome, fathers_x: :orange } }
  gone = Home.gone(Adopter { person: "Yuki" })
  json.decode<Household>(
    saved_with(
      first_four + [dot, son],
      stray: SavedCat { name: "Ash", genome: tom, season: 3 },
      homes: [gone, :here, gone, :here, :here, :here],
    )
  )
}

// Soot has had three litters with Bramble, which have all left.
pub fn after_three_litters() -> Household {
  var luck = random.new(1), household = Household(edit luck)
  for _ in 0..3 {
    household.pair(soot_and_bramble, edit luck)
    while household.unmet() > 0 { household.meet_kitten(edit luck) }
    for id in household.kittens() { household.find_home(id, edit luck) }
  }

  household.rest(edit luck)
  household
}

const gray_tom = Genome { ..pip.genome, gray: 2 }
const misty = SavedCat { ..pip, name: "Misty", genome: Genome { ..gray_tom, fathers_x: :black } }
const fog = SavedCat { ..pip, name: "Fog", genome: Genome { ..gray_tom, long: 2 } }

// Soot and Bramble's whole litter has been met. Noor would like Misty, and Ivo would like Fog.
pub fn with_misty_and_fog() -> Household {
  json.decode<Household>(
    saved_with(
      first_four + [pip, misty, fog],
      wishes: [
        Wish { person: "Noor", look: :gray, last_season: 6 },
        Wish { person: "Ivo", look: :cloud, last_season: 8 },
      ],
      litter: Litter { parents: soot_and_bramble, unmet: 0 },
    )
  )
}

// The homes once that litter has left, for 5 hearts.
const homes_after_fog: List<Home> = List.filled(4, Home.here) + [
  Home.gone(Adopter { person: "Yuki" }),
  Home.gone(Adopter { person: "Noor", wished_for: Look.gray }),
  Home.gone(Adopter { person: "Ivo", wished_for: Look.cloud }),
]

// Those hearts are still to be spent, and Ash is at the door.
pub fn with_ash() -> Household {
  json.decode<Household>(
    saved_with(
      first_four + [pip, misty, fog],
      wishes: [
        Wish { person: "Priya", look: :calico, last_season: 6 },
        Wish { person: "Mateo", look: :dark_point, last_season: 8 },
        Wish { person: "Kwame", look: :lilac, last_season: 10 },
      ],
      stray: SavedCat { name: "Ash", genome: tom, season: 3 },
      homes: homes_after_fog,
    )
  )
}

// Those hearts went on chocolate, when the shelter could still send a ginger tom for it.
pub fn saved_with_rusty(is_in: Bool) -> Text {
  genome = Genome { mothers_x: :orange, chocolate: 2 }
  rusty = SavedCat { name: "Rusty", genome, season: 3, asked_for: Gene.chocolate }
  cats = first_four + [pip, misty, fog]
  if is_in {
    saved_with(cats + [rusty], homes: homes_after_fog + [Home.here], spent_hearts: 5)
  } else {
    saved_with(cats, stray: rusty, homes: homes_after_fog, spent_hearts: 5)
  }
}

// The first four cats are staying, and nobody is at the door. Each of these hearts was earned by a
// tabby that has left, and the latest litter has `unmet` more kittens.
pub fn saved_with_hearts(hearts: Size, unmet: Size = 0) -> Text {
  gone = Home.gone(Adopter { person: "Noor", wished_for: Look.tabby })
  saved_with(
    first_four
      + List.filled_by(hearts, at => SavedCat { ..pip, name: "Tabby {at}", season: 2 + at / 4 }),
    litter: if unmet > 0 { Litter { parents: soot_and_bramble, unmet } } else { none },
    homes: List.filled(4, Home.here) + List.filled(hearts, gone),
  )
}

pub fn with_hearts(hearts: Size, unmet: Size = 0) -> Household {
  json.decode<Household>(saved_with_hearts(hearts, unmet: unmet))
}
