// The rules of the game: who may pair, how a litter arrives, and who goes where.
import json { Json }
import random { Rng }
import unicode
import ./bloodline { Bloodline, Stray, brings_its_genes, has_two_copies, keeps_genes, look_alike }
import ./evidence { Parents }
import ./family { Cat, Family, Name, are_too_close }
import ./genes { Coat, Gene, Sex }
import ./litters { litter_sizes }
import ./looks { Look }
import ./names
import ./wishes { Wish, topped_up }

pub const cushions = 6
pub const most_litters = 4
pub const shelter_fee = 5

pub data Adopter { person: Text, wished_for: Look? = none }

// A cat that's promised leaves when the season ends. Until then, the player can change their mind.
pub type Home = here | promised(Adopter) | gone(Adopter)

// A kitten's genes aren't drawn until the player meets it.
pub data Litter { parents: Parents, unmet: Size }

pub type Household {
  pub readonly bloodline: Bloodline,
  pub readonly homes: List<Home> = [],
  pub readonly season: Int = 1,
  pub readonly litter: Litter? = none,
  pub readonly visitor: Stray? = none,
  pub readonly wishes: List<Wish> = [],
  // The look that the player is planning for.
  pub readonly goal: Look? = none,
  pub readonly spent_hearts: Size = 0,
}
  claim @homes.size == @bloodline.family.cats.size
  claim if @litter is some(litter) { is_couple(@bloodline.family, litter.parents) }
  // A promise can be taken back, so its hearts are never among those that were spent.
  claim @spent_hearts <= settled_hearts(@homes)
  // A saved game may already have two cats of one name, so this is a rule about moves. `welcome` is
  // only a part of one.
  claim every method except [welcome] { adds_no_namesake(old self, self) }
  claim every method except [choose_goal] { @goal == old @goal }
  // No other move costs hearts, or brings a stray from the shelter.
  claim every method except [ask_shelter] {
    @spent_hearts == old @spent_hearts and (@visitor?.asked_for is none or @visitor == old @visitor)
  }

pub Adopter is Json
pub Home is Json
pub Litter is Json
pub Household is Json

pub type Stage = kitten | grown | retired
pub type Obstacle = unmet_kittens | crowded | unavailable | close_kin
pub type Shortfall = too_few_hearts | promised_hearts

const founders: List<(Name, Coat)> = [
  ("Soot", Coat { sex: :female, base: :black, is_plain: true }),
  ("Marmalade", Coat { sex: :male, base: :orange, white: 1 }),
  ("Juniper", Coat { sex: :female, base: :tortoiseshell, white: 1, is_long: true, is_plain: true }),
  ("Bramble", Coat { sex: :male, base: :black, is_gray: true }),
]

fn is_couple(family: Family, parents: Parents) -> Bool {
  family.cats.get(parents.mother)?.coat.sex == Sex.female
    and family.cats.get(parents.father)?.coat.sex == Sex.male
}

pub fn Household.new(edit luck: Rng) -> Household {
  claim result.goal is none and result.spent_hearts == 0 and result.visitor is none

  var household = Household { bloodline: Bloodline(), wishes: topped_up([], 1, edit luck) }
  for (name, coat) in founders { household.welcome(Stray.with_coat(name, coat, edit luck)) }
  household
}

pub fn Household.family(self) -> read Family { @bloodline.family }

pub fn Household.staying(self) -> Int { @homes.count(home => home == :here) }

pub fn Household.stage(self, id: Size) -> Stage {
  cat = @family().cats[id]
  if cat.parents is not none and cat.season == @season { return :kitten }
  if @family().litter_count(id) >= most_litters { :retired } else { :grown }
}

pub fn Household.kittens(self) -> List<Size> { @family().born_in(@season) }

pub fn Household.can_be_parent(self, id: Size) -> Bool {
  @homes.get(id) == Home.here and @stage(id) == :grown
}

pub fn Household.unmet(self) -> Size { @litter?.unmet else 0 }

// What keeps this season from ending, if anything does.
pub fn Household.unfinished(self) -> Obstacle? {
  if @unmet() > 0 { return :unmet_kittens }
  if @staying() > cushions { :crowded } else { none }
}

pub fn Household.obstacle_to(self, parents: Parents) -> Obstacle? {
  claim (result is none) == may_pair(self, parents)

  if @unfinished() is some(obstacle) { return obstacle }
  are_ready = @can_be_parent(parents.mother) and @can_be_parent(parents.father)
  if not are_ready or not is_couple(@family(), parents) { return :unavailable }
  if @family().are_close_kin(parents.mother, parents.father) { :close_kin } else { none }
}

// The rules for a pairing, for the claims. The numbers are written out, so that the claims check
// the constants too.
pub spec fn may_pair(household: Household, parents: Parents) -> Bool {
  may_end_season(household)
    and may_breed(household, parents.mother, :female)
    and may_breed(household, parents.father, :male)
    and not are_too_close(household.family(), parents.mother, parents.father)
}

pub spec fn may_end_season(household: Household) -> Bool {
  all_are_met(household) and household.homes.count(home => home == :here) <= 6
}

pub spec fn all_are_met(household: Household) -> Bool {
  if household.litter is some(litter) { litter.unmet == 0 }
}

// The cat is staying, wasn't born this season, and hasn't had four litters.
pub spec fn may_breed(household: Household, id: Size, sex: Sex) -> Bool {
  cat = household.family().cats.get(id) else return false
  cat.coat.sex == sex
    and household.homes[id] == :here
    and (cat.parents is none or cat.season != household.season)
    and household.family().litter_seasons(id).size < 4
}

// Starts the next season with a litter from this pair. Like each move below, it does nothing if the
// rules don't allow it.
pub fn Household.pair(edit self, parents: Parents, edit luck: Rng) {
  claim if old @obstacle_to(parents) is none {
    @season == old @season + 1 and @litter?.parents == parents and 3 <= @unmet() <= 5
  } else {
    identical(self, old self)
  }

  // No litter is born into a crowded house, to a cat that's leaving, or over one that's unmet.
  claim if @season != old @season {
    old @staying() <= cushions
      and old @unmet() == 0
      and (old @homes)[parents.mother] == :here
      and (old @homes)[parents.father] == :here
  }

  // Nor is one ever born to close kin, a kitten or a retired cat, and no other pair is refused.
  claim (@season != old @season) == may_pair(old self, parents)
  claim if @season != old @season { is_next_season(old self, self) }

  if @obstacle_to(parents) is not none { return }
  @turn_season(edit luck)
  @litter = Litter { parents, unmet: litter_sizes[luck.below(litter_sizes.size)] }
}

pub fn Household.rest(edit self, edit luck: Rng) {
  claim if may_end_season(old self) {
    is_next_season(old self, self) and @litter is none
  } else {
    identical(self, old self)
  }

  if @unfinished() is none { @turn_season(edit luck) }
}

// Just the promised cats have left, all are still on the chart, and there's a stray at the door.
pub spec fn is_next_season(before: Household, after: Household) -> Bool {
  after.season == before.season + 1
    and identical(after.bloodline, before.bloodline)
    and after.visitor is not none
    and every id, home in before.homes {
      after.homes[id] == if home is :promised(adopter) { Home.gone(adopter) } else { home }
    }
}

fn Household.turn_season(edit self, edit luck: Rng) {
  waiting = @lasting_wishes()
  @season += 1
  @wishes = topped_up(waiting, @season, edit luck)
  @homes = @homes.map(home => if home is :promised(adopter) { Home.gone(adopter) } else { home })
  @litter = none
  @visitor = @next_stray(none, edit luck)
}

fn Household.next_stray(self, asked_for: Gene?, edit luck: Rng) -> Stray {
  sex: Sex = if luck.chance(0.5) { :female } else { :male }
  Stray(@unused_name(edit luck), sex, @season, edit luck, asked_for: asked_for)
}

pub fn Household.meet_kitten(edit self, edit luck: Rng) {
  claim if all_are_met(old self) {
    identical(self, old self)
  } else {
    @homes == old @homes + [Home.here]
      and @family().cats[..old @homes.size] == (old @bloodline).family.cats
      and @family().cats[old @homes.size].parents == (old @litter)?.parents
      and @family().cats[old @homes.size].season == @season
      and @unmet() == old @unmet() - 1
      and @litter?.parents == (old @litter)?.parents
      and keeps_genes(old @bloodline, @bloodline)
      and @season == old @season
      and @visitor == old @visitor
      and @wishes == old @wishes
  }

  litter = @litter else return
  if litter.unmet == 0 { return }
  name = @unused_name(edit luck)
  @bloodline.bear_kitten(litter.parents, name, @season, edit luck)
  @homes.push(:here)
  @litter = Litter { ..litter, unmet: litter.unmet - 1 }
}

pub fn Household.has_room(self) -> Bool { @unmet() == 0 and @staying() < cushions }

pub fn Household.take_in_visitor(edit self) {
  // A stray comes in just when the kittens have all been met and a cushion is free.
  spec is_welcome = all_are_met(old self) and (old @homes).count(home => home == :here) < 6
  claim if is_welcome and (old @visitor) is some(stray) {
    @family().cats == (old @bloodline).family.cats + [stray.cat]
      and @homes == old @homes + [Home.here]
      and @visitor is none
      and brings_its_genes(stray, old @bloodline, @bloodline)
      and @season == old @season
      and @litter == old @litter
      and @wishes == old @wishes
  } else {
    identical(self, old self)
  }

  if not @has_room() { return }
  stray = @visitor.take() else return
  @welcome(stray)
}

fn Household.welcome(edit self, stray: Stray) {
  @bloodline.welcome(stray)
  @homes.push(:here)
}

fn adopter_for(wish: Wish) -> Adopter { Adopter { person: wish.person, wished_for: wish.look } }

pub fn Household.promised_for(self, wish: Wish) -> Size? {
  @homes.find(Home.promised(adopter_for(wish)))
}

// Whether a neighbor will still be waiting when the next litter is born.
pub fn Household.is_wanted_next_season(self, look: Look) -> Bool {
  @lasting_wishes().any(wish => wish.look == look)
}

fn Household.lasting_wishes(self) -> List<Wish> {
  @wishes.filter(wish => wish.last_season > @season and @promised_for(wish) is none)
}

// Only a cat that was born here can grant a wish.
pub fn Household.can_grant(self, wish: Wish, id: Size) -> Bool {
  cat = @family().cats.get(id) else return false
  @homes[id] == :here
    and cat.parents is not none
    and wish.look.matches(cat.coat)
    and @wishes.has(wish)
    and @promised_for(wish) is none
}

pub fn Household.grant(edit self, wish: Wish, id: Size) {
  spec promise = Home.promised(Adopter { person: wish.person, wished_for: wish.look })
  spec is_open = (old @wishes).has(wish) and not (old @homes).has(promise)
  spec suits = (old @homes).get(id) == Home.here
    and (old @bloodline).family.cats[id].parents is not none
    and wish.look.matches((old @bloodline).family.cats[id].coat)
  claim if is_open and suits {
    only_moves(old self, self, id, promise)
  } else {
    identical(self, old self)
  }

  if @can_grant(wish, id) { @homes[id] = :promised(adopter_for(wish)) }
}

// One cat has this new home, and nothing else has changed.
pub spec fn only_moves(before: Household, after: Household, id: Size, home: Home) -> Bool {
  id < before.homes.size
    and after.homes == before.homes.with_item_at(id, home)
    and identical(after.bloodline, before.bloodline)
    and after.season == before.season
    and after.litter == before.litter
    and after.visitor == before.visitor
    and after.wishes == before.wishes
}

// There's always a kind neighbor, so no cat is ever left without a home.
pub fn Household.find_home(edit self, id: Size, edit luck: Rng) {
  claim if (old @homes).get(id) == Home.here {
    @homes[id] is :promised(adopter)
      and adopter.wished_for is none
      and only_moves(old self, self, id, @homes[id])
  } else {
    identical(self, old self)
  }

  if @homes.get(id) != Home.here { return }
  people = names.neighbors.filter(name => @wishes.all(wish => wish.person != name))
  @homes[id] = :promised(Adopter { person: people[luck.below(people.size)] })
}

pub fn Household.keep(edit self, id: Size) {
  claim if (old @homes).get(id) is some(:promised(_)) {
    only_moves(old self, self, id, :here)
  } else {
    identical(self, old self)
  }

  if @homes.get(id) is some(:promised(_)) { @homes[id] = :here }
}

// If a cat other than `id` has this name, gives it as that cat spells it.
pub fn Household.namesake(self, id: Size, name: Name) -> Name? {
  claim (result is none) == is_free_for(self, id, name)
  claim if result is some(spelling) {
    names.are_same(spelling, name)
      and any other in 0..=@homes.size { other != id and name_of(self, other) == spelling }
  }

  (taken, key) = (@taken_names(), unicode.name_key(name))
  for other, spelling in taken {
    if other != id and unicode.name_key(spelling) == key { return spelling }
  }

  none
}

// The stray at the door goes by the number that it would have on the chart.
pub spec fn name_of(household: Household, id: Int) -> Name? {
  cats = household.family().cats
  if id == cats.size { household.visitor?.cat.name } else { cats.get(id)?.name }
}

pub spec fn is_free_for(household: Household, id: Int, name: Name) -> Bool {
  every other in 0..=household.homes.size {
    if other != id and name_of(household, other) is some(taken) { not names.are_same(taken, name) }
  }
}

// No name gains a cat, unless no cat had it.
pub spec fn adds_no_namesake(before: Household, after: Household) -> Bool {
  every name: Name {
    cats_called(after, name) <= max(cats_called(before, name), 1)
  }
}

pub spec fn cats_called(household: Household, name: Name) -> Int {
  on_chart = household.family().cats.count(cat => names.are_same(cat.name, name))
  is_at_door = household.visitor is some(stray) and names.are_same(stray.cat.name, name)
  if is_at_door { on_chart + 1 } else { on_chart }
}

pub fn Household.rename(edit self, id: Size, name: Name) {
  spec is_allowed = id < old @homes.size and is_free_for(old self, id, name)
  claim if is_allowed { @family().cats[id].name == name } else { identical(self, old self) }
  claim every other, cat in (old @bloodline).family.cats {
    @family().cats[other] == if other == id and is_allowed { Cat { ..cat, name } } else { cat }
  }

  claim keeps_genes(old @bloodline, @bloodline)
    and @season == old @season
    and @litter == old @litter
    and @visitor == old @visitor
    and @wishes == old @wishes

  // A new name can't move the odds.
  claim look_alike(@family(), (old @bloodline).family) and @homes == old @homes

  if id < @homes.size and @namesake(id, name) is none { @bloodline.rename(id, name) }
}

pub fn Household.choose_goal(edit self, goal: Look?) {
  claim identical(self, Household { ..old self, goal })

  @goal = goal
}

pub fn Household.hearts(self) -> Int {
  claim result == hearts_to_spend(self) + hearts_on_promise(self)
  claim result >= 0

  @homes.sum(hearts_for) - @spent_hearts
}

fn hearts_for(home: Home) -> Int {
  match home {
    :here => 0
    :promised(adopter) | :gone(adopter) => adopter.wished_for?.hearts else 0
  }
}

// The hearts that were earned by cats that have left.
fn settled_hearts(homes: [Home]) -> Int {
  homes.sum(home => if home is :gone(_) { hearts_for(home) } else { 0 })
}

// Why the shelter can't be paid, if it can't.
pub fn Household.shortfall(self) -> Shortfall? {
  claim (result is none) == (hearts_to_spend(self) >= 5)
  claim (result == Shortfall.too_few_hearts)
    == (hearts_to_spend(self) + hearts_on_promise(self) < 5)

  if settled_hearts(@homes) - @spent_hearts >= shelter_fee { return none }
  if @hearts() >= shelter_fee { :promised_hearts } else { :too_few_hearts }
}

pub fn Household.ask_shelter(edit self, gene: Gene, edit luck: Rng) {
  claim if hearts_to_spend(old self) >= 5 {
    @visitor is some(stray)
      and has_two_copies(stray, gene)
      and stray.cat.coat.shows(gene)
      and stray.asked_for == gene
      and stray.cat.season == @season
      and identical(self, Household {
        ..old self,
        visitor: @visitor,
        spent_hearts: old @spent_hearts + 5,
      })
  } else {
    identical(self, old self)
  }

  // The player is never charged without a new stray, or given one for any other price.
  claim old @hearts() - @hearts() == if @visitor == old @visitor { 0 } else { 5 }

  if @shortfall() is not none { return }
  @visitor = @next_stray(gene, edit luck)
  @spent_hearts += shelter_fee
}

// The two kinds of heart, for the claims. They share no code with the sums above.
pub spec fn hearts_to_spend(household: Household) -> Int {
  earned = household.homes.sum(home => if home is :gone(to) and to.wished_for is some(look) {
    look.hearts
  } else {
    0
  })

  earned - household.spent_hearts
}

pub spec fn hearts_on_promise(household: Household) -> Int {
  household.homes.sum(home => if home is :promised(to) and to.wished_for is some(look) {
    look.hearts
  } else {
    0
  })
}

// The name of each cat on the chart, by its number, and then that of the stray at the door.
fn Household.taken_names(self) -> List<Name> {
  var taken: List<Name> = @family().cats.map(cat => cat.name)
  if @visitor is some(stray) { taken.push(stray.cat.name) }
  taken
}

fn Household.unused_name(self, edit luck: Rng) -> Name {
  names.unused_name(@taken_names(), edit luck)
}
