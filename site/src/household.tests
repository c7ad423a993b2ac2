// Tests of the whole game and its saved form. Each part has tests of its own, which share these
// helpers.
import random
import ./sample_games {
  SavedCat, before_misty, first_litter_where, played_for, saved_with, with_hearts,
}

const soot_and_marmalade = Parents { mother: 0, father: 1 }

fn raise_litter(edit household: Household, parents: Parents, edit luck: Rng) {
  household.pair(parents, edit luck)
  while household.unmet() > 0 { household.meet_kitten(edit luck) }
}

// Any move on any cat, whether or not the page would offer it.
fn try_a_move(edit household: Household, edit luck: Rng) {
  at_home = household.family().ids().filter(id => household.homes[id] is not :gone(_))
  anyone = luck.below(household.homes.size + 2)
  id = if luck.chance(0.8) { luck.choice(at_home) else anyone } else { anyone }
  mate = luck.choice(at_home) else anyone
  match luck.below(25) {
    0 => household.rest(edit luck)
    1 => household.keep(id)
    2 => household.rename(id, "Tib")
    3..=4 => household.take_in_stray()
    5..=6 => if household.staying() > 4 { household.find_home(id, edit luck) }
    7..=10 => household.grant(copy household.wishes[luck.below(3)], id)
    11..=15 => household.meet_kitten(edit luck)
    16 => household.ask_shelter(Gene.all[luck.below(5)], edit luck)
    else => if id != mate {
      household.pair(Parents { mother: id, father: mate }, edit luck)
    }
  }
}

test "a goal lasts until it's changed, even once such a kitten is born" {
  var luck = random.new(1), household = first_litter_where(it => it.family().album().has(:gray))
  expect household.goal is none
  household.choose_goal(Look.gray)
  for _ in 0..200 { try_a_move(edit household, edit luck) }
  expect household.season > 2 and json.decode<Household>(json.encode(household)).goal == Look.gray
  household.choose_goal(none)
  expect household.goal is none
}

test "a game that was saved before there were goals has none" {
  saved = saved_with([SavedCat { name: "Soot", genome: genes.Genome { mothers_x: :black } }])
  expect not saved.contains("goal") and json.decode<Household>(saved).goal is none
}

test "a save with just its cats and their homes opens in the first season" {
  household = played_for(1, 1)
  saved = json.object().put("bloodline", household.bloodline).put("homes", household.homes).finish()
  expect json.decode<Household>(saved) == Household { ..household, wishes: [] }
}

test "the stray at the door is saved under the name that every version has used" {
  household = before_misty()
  expect json.encode(household).contains(`"visitor":` + json.encode(household.stray))
}

test "a saved game that has spent more hearts than it had is refused" {
  saved = json.encode(with_hearts(5))
  for (spent, hearts) in [(5, some(0)), (6, none), (-1, none)] {
    changed = saved.replace(`"spent_hearts":0`, "\"spent_hearts\":{spent}")
    expect json.try_decode<Household>(changed)?.hearts() == hearts
  }
}

fn is_promised_for(home: Home, wish: Wish) -> Bool {
  home is :promised(adopter) and adopter.person == wish.person
}

test "whatever the player tries, wishes and hearts add up, and the game can be saved" (seed: u16) {
  set_time_limit(120s)

  // Play as clumsy as this seldom earns the shelter's fee, so half the games start with hearts.
  var luck = random.new(seed), household = Household(edit luck), banked = 0
  if each(false, true) {
    (household, banked) = (with_hearts(13), 13)
    household.rest(edit luck)
  }

  for _ in 0..400 {
    before = copy household
    try_a_move(edit household, edit luck)
    is_new_season = household.season != before.season
    if not is_new_season and household.stray is not none and household.stray != before.stray {
      banked -= 5
    }

    for wish in before.wishes {
      was_granted = before.homes.any(home => is_promised_for(home, wish))
      is_over = is_new_season and (was_granted or wish.last_season == before.season)
      expect household.wishes.has(wish) == not is_over
      if is_over and was_granted { banked += wish.look.hearts }
    }

    expect household.wishes.map(wish => wish.look.hearts) == [1, 2, 3]
    expect Set.of(household.wishes.map(wish => wish.person)).size == 3
    var promised = 0
    for wish in household.wishes {
      cats = household.homes.count(home => is_promised_for(home, wish))
      expect cats <= 1
      promised += cats * wish.look.hearts
    }

    expect household.hearts() == banked + promised and banked >= 0
    expect (household.shortfall() is none) == (banked >= 5)
  }

  expect household.family().ids().all(id => household.family().litter_count(id) <= 4)
  expect json.decode<Household>(json.encode(household)) == household
}
