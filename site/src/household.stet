// A whole game as it's saved, and what every move has to keep true of it. The moves are in the
// parts, and each does nothing if the rules don't allow it. To say that nothing else changes, a
// move claims that the game is `identical` to the old one but for the fields that it names.
import json { Json }
import random { Rng }
import unicode
import ./bloodline { Bloodline, Stray, brings_its_genes, has_two_copies, keeps_genes, look_alike }
import ./evidence { Parents }
import ./family { Cat, Family, Name, are_too_close }
import ./genes { Coat, Gene, Sex }
import ./litters { litter_sizes }
import ./looks { Look }
import ./names
import ./wishes { Wish, topped_up }

part household/seasons, household/door, household/homes, household/naming, household/specs

pub const cushions = 6
pub const most_litters = 4

pub data Adopter { person: Text, wished_for: Look? = none }

// A cat that's promised leaves when the season ends. Until then, the player can change their mind.
pub type Home = here | promised(Adopter) | gone(Adopter)

// A kitten's genes aren't drawn until the player meets it.
pub data Litter { parents: Parents, unmet: Size }

pub type Household {
  pub readonly bloodline: Bloodline,
  pub readonly homes: List<Home> = [],
  pub readonly season: Int = 1,
  pub readonly litter: Litter? = none,
  // The one at the door.
  pub readonly stray: Stray? = none,
  pub readonly wishes: List<Wish> = [],
  // The look that the player is planning for.
  pub readonly goal: Look? = none,
  pub readonly spent_hearts: Size = 0,
}
  claim @homes.size == @bloodline.family.cats.size
  claim if @litter is some(litter) { is_couple(@bloodline.family, litter.parents) }
  // A promise can be taken back, so its hearts are never among those that were spent.
  claim @spent_hearts <= settled_hearts(@homes)
  // A saved game may already have two cats of one name, so this is a rule about moves. `welcome` is
  // only a part of one.
  claim every method except [welcome] { adds_no_namesake(old self, self) }
  claim every method except [choose_goal] { @goal == old @goal }
  // No other move costs hearts, or brings a stray from the shelter.
  claim every method except [ask_shelter] {
    @spent_hearts == old @spent_hearts and (@stray?.asked_for is none or @stray == old @stray)
  }

pub Adopter is Json
pub Home is Json
pub Litter is Json
pub Household is Json { stray as "visitor" }

const founders: List<(Name, Coat)> = [
  ("Soot", Coat { sex: :female, base: :black, is_plain: true }),
  ("Marmalade", Coat { sex: :male, base: :orange, white: 1 }),
  ("Juniper", Coat { sex: :female, base: :tortoiseshell, white: 1, is_long: true, is_plain: true }),
  ("Bramble", Coat { sex: :male, base: :black, is_gray: true }),
]

fn is_couple(family: Family, parents: Parents) -> Bool {
  family.cats.get(parents.mother)?.coat.sex == Sex.female
    and family.cats.get(parents.father)?.coat.sex == Sex.male
}

pub fn Household.new(edit luck: Rng) -> Household {
  claim result.goal is none and result.spent_hearts == 0 and result.stray is none

  var household = Household { bloodline: Bloodline(), wishes: topped_up([], 1, edit luck) }
  for (name, coat) in founders { household.welcome(Stray.with_coat(name, coat, edit luck)) }
  household
}

pub fn Household.family(self) -> read Family { @bloodline.family }

pub fn Household.staying(self) -> Int { @homes.count(home => home == :here) }

pub fn Household.kittens(self) -> List<Size> { @family().born_in(@season) }

pub fn Household.unmet(self) -> Size { @litter?.unmet else 0 }

pub fn Household.choose_goal(edit self, goal: Look?) {
  claim identical(self, Household { ..old self, goal })

  @goal = goal
}
