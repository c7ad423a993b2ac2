import random
import ./sample_games {
  SavedCat, before_misty, first_litter_where, played_for, saved_with, with_hearts,
  with_misty_and_fog,
}

const soot_and_marmalade = Parents { mother: 0, father: 1 }

fn raise_litter(edit household: Household, parents: Parents, edit luck: Rng) {
  household.pair(parents, edit luck)
  while household.unmet() > 0 { household.meet_kitten(edit luck) }
}

test "a season can't end until the kittens are met and there's a cushion for everyone" {
  var luck = random.new(1), household = Household(edit luck)
  household.pair(soot_and_marmalade, edit luck)
  expect household.unfinished() == Obstacle.unmet_kittens
  for _ in 0..9 { household.meet_kitten(edit luck) }
  expect 3 <= household.kittens().size <= 5
  expect household.unfinished() == Obstacle.crowded
  household.rest(edit luck)
  household.take_in_stray()
  expect household.season == 2 and household.stray is not none

  for id in household.kittens()[2..] { household.find_home(id, edit luck) }
  household.rest(edit luck)
  expect household.season == 3 and household.staying() == 6
}

test "a kitten grows up in a season, and can't be paired with its parent" {
  var luck = random.new(1), household = Household(edit luck)
  raise_litter(edit household, soot_and_marmalade, edit luck)
  for id in household.kittens()[1..] { household.find_home(id, edit luck) }
  is_female = household.family().cats[4].coat.sex == :female
  parents = if is_female {
    Parents { mother: 4, father: 1 }
  } else {
    Parents { mother: 0, father: 4 }
  }

  expect household.obstacle_to(parents) == Obstacle.unavailable
  household.rest(edit luck)
  expect household.obstacle_to(parents) == Obstacle.close_kin
}

test "a cat retires after four litters" {
  var luck = random.new(1), household = Household(edit luck)
  for _ in 0..4 {
    expect household.stage(0) == :grown
    raise_litter(edit household, soot_and_marmalade, edit luck)
    for id in household.kittens() { household.find_home(id, edit luck) }
  }

  expect household.stage(0) == :retired
  expect household.obstacle_to(soot_and_marmalade) == Obstacle.unavailable
}

test "a promise can be taken back, but only until the season ends" {
  var luck = random.new(1), household = Household(edit luck)
  household.find_home(0, edit luck)
  household.keep(0)
  expect household.staying() == 4
  household.find_home(0, edit luck)
  household.rest(edit luck)
  household.keep(0)
  expect household.staying() == 3
}

test "a wish is granted once, by a cat that was born here" (seed: u8) {
  var luck = random.new(seed), household = Household(edit luck)
  raise_litter(edit household, soot_and_marmalade, edit luck)
  var hearts = 0
  for wish in copy household.wishes {
    matching = household.kittens().filter(
      id => household.homes[id] == :here and wish.look.matches(household.family().cats[id].coat)
    )
    for id in household.family().ids() { household.grant(wish, id) }
    expect household.promised_for(wish) == matching.first()
    if not matching.is_empty() { hearts += wish.look.hearts }
  }

  expect household.hearts() == hearts
}

test "a neighbor stops waiting after their last season, and another takes their place" {
  var luck = random.new(1), household = Household(edit luck)
  wish = household.wishes[0]
  while household.season <= wish.last_season {
    expect household.wishes.has(wish)
    household.rest(edit luck)
  }

  expect not household.wishes.has(wish)
  expect household.wishes.map(it => it.look.hearts) == [1, 2, 3]
}

test "a neighbor who got their kitten stops waiting, and the hearts are kept" {
  var luck = random.new(1), household = first_litter_where(it => it.can_grant(it.wishes[1], 4))
  wish = copy household.wishes[1]
  household.grant(wish, 4)
  for id in household.kittens() { household.find_home(id, edit luck) }
  household.rest(edit luck)
  expect household.season == 3 and not household.wishes.has(wish) and household.hearts() == 2
}

test "a goal lasts until it's changed, even once such a kitten is born" {
  var luck = random.new(1), household = first_litter_where(it => it.family().album().has(:gray))
  expect household.goal is none
  household.choose_goal(Look.gray)
  for _ in 0..200 { try_a_move(edit household, edit luck) }
  expect household.season > 2 and json.decode<Household>(json.encode(household)).goal == Look.gray
  household.choose_goal(none)
  expect household.goal is none
}

test "a game that was saved before there were goals has none" {
  saved = saved_with([SavedCat { name: "Soot", genome: genes.Genome { mothers_x: :black } }])
  expect not saved.contains("goal") and json.decode<Household>(saved).goal is none
}

test "a save with just its cats and their homes opens in the first season" {
  household = played_for(1, 1)
  saved = json.object().put("bloodline", household.bloodline).put("homes", household.homes).finish()
  expect json.decode<Household>(saved) == Household { ..household, wishes: [] }
}

test "the stray at the door is saved under the name that every version has used" {
  household = before_misty()
  expect json.encode(household).contains(`"visitor":` + json.encode(household.stray))
}

test "a promised cat's hearts can be spent only once it has left" {
  var luck = random.new(1), household = with_misty_and_fog()
  household.grant(copy household.wishes[0], 5)
  expect household.hearts() == 2 and household.shortfall() == Shortfall.too_few_hearts
  household.grant(copy household.wishes[1], 6)
  promised = copy household
  household.ask_shelter(:points, edit luck)
  expect household == promised and household.shortfall() == Shortfall.promised_hearts

  household.rest(edit luck)
  expect household.hearts() == 5 and household.shortfall() is none
  household.ask_shelter(:points, edit luck)
  expect household.hearts() == 0 and household.stray?.cat.coat.is_pointed == true
}

test "the shelter sends a new stray for every five hearts, and nothing else changes" {
  hearts = each(0, 4, 5, 9, 10, 16)
  var luck = random.new(1), household = with_hearts(hearts, unmet: 1), strays = 0
  household.choose_goal(Look.lilac)
  for gene in Gene.all {
    before = copy household
    household.ask_shelter(gene, edit luck)
    if household == before { continue }
    strays += 1
    expect household.stray?.cat.name != before.stray?.cat.name
    expect household == Household { ..before, stray: household.stray, spent_hearts: 5 * strays }
  }

  expect (strays, household.hearts()) == (hearts / 5, hearts % 5)
}

test "a saved game that has spent more hearts than it had is refused" {
  saved = json.encode(with_hearts(5))
  for (spent, hearts) in [(5, some(0)), (6, none), (-1, none)] {
    changed = saved.replace(`"spent_hearts":0`, "\"spent_hearts\":{spent}")
    expect json.try_decode<Household>(changed)?.hearts() == hearts
  }
}

test "names don't run out" {
  var luck = random.new(1), taken = List<Name>()
  for _ in 0..300 { taken.push(names.unused_name(taken, edit luck)) }
  expect Set.of(taken).size == 300
}

test "no kitten or stray is given a name that a cat has in other capitals" {
  var luck = random.new(1), household = Household(edit luck), picked = Set<Text>()
  household.rename(3, "acorn")
  household.pair(soot_and_marmalade, edit luck)
  while household.unmet() > 1 { household.meet_kitten(edit luck) }
  for id in household.family().ids() { household.find_home(id, edit luck) }

  // There are enough tries for every name that's free to come up.
  for _ in 0..1000 {
    var later = copy household
    later.meet_kitten(edit luck)
    later.rest(edit luck)
    for name in later.taken_names() { _ = picked.add(name) }
  }

  expect picked.has("Almond") and not picked.has("Acorn")
}

test "a cat keeps its name to itself while it's staying, promised or gone" {
  var luck = random.new(1), household = Household(edit luck)
  steps = each(0..3)
  if steps >= 1 { household.find_home(0, edit luck) }
  if steps >= 2 { household.rest(edit luck) }
  before = copy household
  household.rename(2, "sOOT")
  expect household == before and household.namesake(2, "sOOT") == "Soot"
  household.rename(0, "sOOT")
  expect household.family().cats[0].name == "sOOT"
}

fn can_stand_beside(one: Name, other: Name) -> Bool {
  var luck = random.new(1), household = Household(edit luck)
  household.rename(0, one)
  household.rename(1, other)
  household.taken_names()[..2] == [one, other]
}

test "names are the same if only their capitals, end spaces or encoding differ" {
  (one, other) = each(
    ("Éclair", "éCLAIR"),
    ("Éclair", "E\u{301}clair"),
    ("γάτος", "ΓΆΤΟΣ"),
    ("Ruß", "RUSS"),
    // An earlier version of the page saved such spaces.
    ("\u{3000}Soot\u{a0}", "Soot"),
  )
  expect not can_stand_beside(one, other) and not can_stand_beside(other, one)
}

test "names that merely look alike are different" {
  (one, other) = each(
    ("Éclair", "Eclair"),
    ("Soot", "S\u{43e}ot"),
    ("Soot", "So\u{200b}ot"),
    ("Soot", "\u{ff33}oot"),
    ("Mr Tib", "Mr  Tib"),
  )
  expect can_stand_beside(one, other)
}

test "a stray waits until the kittens are met, even if there's a cushion" {
  var luck = random.new(1), household = Household(edit luck)
  household.pair(soot_and_marmalade, edit luck)
  household.take_in_stray()
  expect household.staying() == 4 and household.stray is not none

  while household.unmet() > 0 { household.meet_kitten(edit luck) }
  for id in household.kittens() { household.find_home(id, edit luck) }
  household.take_in_stray()
  expect household.staying() == 5 and household.stray is none
}

test "neighbors wait three, five and seven seasons, by how rare their wish is" (seed: u8) {
  var luck = random.new(seed)
  expect topped_up([], 10, edit luck).map(wish => wish.last_season) == [13, 15, 17]
}

test "litters come in all three sizes" {
  family = played_for(40, 1).family()
  sizes = family.cats.map(cat => family.born_in(cat.season).size).filter(size => size > 0)
  expect Set.of(sizes) == Set.of([3, 4, 5])
}

// Any move on any cat, whether or not the page would offer it.
fn try_a_move(edit household: Household, edit luck: Rng) {
  at_home = household.family().ids().filter(id => household.homes[id] is not :gone(_))
  anyone = luck.below(household.homes.size + 2)
  id = if luck.chance(0.8) { luck.choice(at_home) else anyone } else { anyone }
  mate = luck.choice(at_home) else anyone
  match luck.below(25) {
    0 => household.rest(edit luck)
    1 => household.keep(id)
    2 => household.rename(id, "Tib")
    3..=4 => household.take_in_stray()
    5..=6 => if household.staying() > 4 { household.find_home(id, edit luck) }
    7..=10 => household.grant(copy household.wishes[luck.below(3)], id)
    11..=15 => household.meet_kitten(edit luck)
    16 => household.ask_shelter(Gene.all[luck.below(5)], edit luck)
    else => if id != mate {
      household.pair(Parents { mother: id, father: mate }, edit luck)
    }
  }
}

fn is_promised_for(home: Home, wish: Wish) -> Bool {
  home is :promised(adopter) and adopter.person == wish.person
}

test "whatever the player tries, no two cats share a name" (seed: u16) {
  set_time_limit(120s)

  var luck = random.new(seed), household = Household(edit luck)
  for _ in 0..200 {
    var cats = copy household.family().cats
    if household.stray is some(stray) { cats.push(stray.cat) }
    expect Set.of(cats.map(cat => cat.name.lower_ascii())).size == cats.size

    // Try names that cats have, and names that the game might pick later.
    id = luck.below(cats.size)
    match luck.below(6) {
      0 => household.rename(id, cats[luck.below(cats.size)].name.upper_ascii())
      1 => household.rename(id, names.unused_name([], edit luck).lower_ascii())
      else => try_a_move(edit household, edit luck)
    }
  }
}

test "whatever the player tries, wishes and hearts add up, and the game can be saved" (seed: u16) {
  set_time_limit(120s)

  // Play as clumsy as this seldom earns the shelter's fee, so half the games start with hearts.
  var luck = random.new(seed), household = Household(edit luck), banked = 0
  if each(false, true) {
    (household, banked) = (with_hearts(13), 13)
    household.rest(edit luck)
  }

  for _ in 0..400 {
    before = copy household
    try_a_move(edit household, edit luck)
    is_new_season = household.season != before.season
    if not is_new_season and household.stray is not none and household.stray != before.stray {
      banked -= 5
    }

    for wish in before.wishes {
      was_granted = before.homes.any(home => is_promised_for(home, wish))
      is_over = is_new_season and (was_granted or wish.last_season == before.season)
      expect household.wishes.has(wish) == not is_over
      if is_over and was_granted { banked += wish.look.hearts }
    }

    expect household.wishes.map(wish => wish.look.hearts) == [1, 2, 3]
    expect Set.of(household.wishes.map(wish => wish.person)).size == 3
    var promised = 0
    for wish in household.wishes {
      cats = household.homes.count(home => is_promised_for(home, wish))
      expect cats <= 1
      promised += cats * wish.look.hearts
    }

    expect household.hearts() == banked + promised and banked >= 0
    expect (household.shortfall() is none) == (banked >= 5)
  }

  expect household.family().ids().all(id => household.family().litter_count(id) <= 4)
  expect json.decode<Household>(json.encode(household)) == household
}
