import json
import random { Rng }
import ./forecast { Forecast }
import ./genes { Genome }
import ./sample_chances { height_of }
import ./sample_games {
  SavedCat, after_three_litters, before_misty, played_for, possible_pairs, saved_with,
  soot_and_bramble, with_misty,
}
import ./words

fn lines(household: Household, look: Look) -> List<Text> {
  plan = Plan(household, look)
  plan.rows.map(row => {
    notes = row.notes.map(note => ", {words.note(plan.family, note)}").join("")
    couple = words.couple(plan.family, row.parents)
    "{couple}, {row.outlook.each_kitten.share_label()}, {row.outlook.litter.label()}{notes}"
  })
}

test "a new game's plans for gray and for cream" {
  household = played_for(1, 1)
  expect lines(household, :gray) == [
    "Soot and Bramble, 26%, 51%",
    "Juniper and Bramble, 13%, 36%",
    "Soot and Marmalade, 4%, 12%",
    "Juniper and Marmalade, 2%, 7%",
  ]

  expect lines(household, :cream)
    == ["Juniper and Bramble, 7%, 23%", "Juniper and Marmalade, 4%, 13%"]
}

test "the plan draws on the stray and on the kittens that have been met" {
  expect lines(before_misty(), :gray) == [
    "Juniper and Bramble, 13%, 36%",
    "Juniper and Ash, 13%, 36%, Take in Ash first",
    "Soot and Bramble, 12%, 23%",
    "Soot and Ash, 11%, 22%, Take in Ash first",
    "Juniper and Pip, 7%, 22%, Pip must grow up first, Too late for Noor",
    "Juniper and Moss, 7%, 22%, Moss must grow up first, Too late for Noor",
    "Juniper and Marmalade, 2%, 7%",
    "Soot and Marmalade, 2%, 5%",
  ]
}

test "a gray kitten moves her mother up the plan, and makes the best pair herself" {
  expect lines(with_misty(), :gray) == [
    "Misty and Ash, 93%, >99%, Take in Ash first, Misty must grow up first, Too late for Noor",
    "Soot and Bramble, 48%, 91%",
    "Soot and Ash, 46%, 90%, Take in Ash first",
    "Juniper and Bramble, 13%, 36%",
    "Juniper and Ash, 13%, 36%, Take in Ash first",
    "Misty and Marmalade, 13%, 36%, Misty must grow up first, Too late for Noor",
    "Soot and Marmalade, 7%, 22%",
    "Juniper and Pip, 7%, 22%, Pip must grow up first, Too late for Noor",
    "Juniper and Moss, 7%, 22%, Moss must grow up first, Too late for Noor",
    "Juniper and Marmalade, 2%, 7%",
  ]
}

test "a promised cat stays in the plan, and a neighbor who's getting one can't be missed" {
  var household = with_misty()
  household.grant(copy household.wishes[0], 6)
  expect lines(household, :gray) == [
    "Misty and Ash, 93%, >99%, Take in Ash first, Keep Misty first, Misty must grow up first",
    "Soot and Bramble, 48%, 91%",
    "Soot and Ash, 46%, 90%, Take in Ash first",
    "Juniper and Bramble, 13%, 36%",
    "Juniper and Ash, 13%, 36%, Take in Ash first",
    "Misty and Marmalade, 13%, 36%, Keep Misty first, Misty must grow up first",
    "Soot and Marmalade, 7%, 22%",
    "Juniper and Pip, 7%, 22%, Pip must grow up first",
    "Juniper and Moss, 7%, 22%, Moss must grow up first",
    "Juniper and Marmalade, 2%, 7%",
  ]
}

test "a cat is out of the plan from the start of its fourth litter, but not its third" {
  var luck = random.new(1), household = after_three_litters()
  expect Plan(household, :gray).first_row_of(0) is not none
  household.pair(Parents { ..soot_and_bramble, father: 1 }, edit luck)
  loop {
    plan = Plan(household, :gray)
    expect plan.first_row_of(0) is none and plan.first_row_of(3) is not none
    if household.unmet() == 0 { break }
    household.meet_kitten(edit luck)
  }
}

test "a house with no tom has no rows" {
  soot = SavedCat { name: "Soot", genome: Genome { mothers_x: :black, fathers_x: :black } }
  expect lines(json.decode<Household>(saved_with([soot])), :gray).is_empty()
}

// A game that's stopped anywhere in a season: perhaps with kittens unmet, or with cats promised.
fn mid_season(edit luck: Rng) -> Household {
  var household = played_for(1 + luck.below(12), luck.below(1000), uses_shelter: luck.chance(0.5))
  if luck.chance(0.7) {
    for id in household.kittens() { household.find_home(id, edit luck) }
    for _ in 0..luck.below(3) { household.rest(edit luck) }
    if luck.choice(possible_pairs(household)) is some(parents) {
      household.pair(parents, edit luck)
    }

    for _ in 0..luck.below(6) { household.meet_kitten(edit luck) }
  }

  for id in household.family().ids() {
    if luck.chance(0.2) { household.find_home(id, edit luck) }
    if luck.chance(0.5) { household.grant(copy household.wishes[luck.below(3)], id) }
  }

  household.ask_shelter(if luck.chance(0.5) { :chocolate } else { :plain }, edit luck)
  household
}

data Attempt { steps: List<Note>, litter_season: Int }

// A slow model, which finds out by playing whether two cats can be paired, and what that takes.
fn play_out(start: Household, parents: Parents, edit luck: Rng) -> Attempt? {
  var household = copy start, steps = List<Note>()
  while household.unmet() > 0 { household.meet_kitten(edit luck) }
  (stray, taken_in) = (start.homes.size, household.homes.size)
  ids = [parents.mother, parents.father].map(id => if id == stray { taken_in } else { id })
  for id in household.family().ids() {
    if not ids.has(id) { household.find_home(id, edit luck) }
  }

  if parents.has(stray) {
    household.take_in_stray()
    steps.push(:take_in(stray))
  }

  for id in ids {
    if household.homes[id] == :here { continue }
    household.keep(id)
    steps.push(:keep(id))
  }

  young = ids.filter(id => household.kittens().has(id))
  for id in young { steps.push(:grow_up(id)) }
  if not young.is_empty() { household.rest(edit luck) }
  season = household.season
  household.pair(Parents { mother: ids[0], father: ids[1] }, edit luck)
  if household.season == season { none } else { Attempt { steps, litter_season: household.season } }
}

test "the plan has just the pairs that can really be paired and have the look" (seed: u16) {
  set_time_limit(120s)
  var luck = random.new(seed)
  household = mid_season(edit luck)
  look = if luck.chance(0.7) {
    household.wishes[luck.below(3)].look
  } else {
    Look.all[luck.below(18)]
  }

  var family = copy household.family(), expected = List<(Parents, Text, List<Note>)>()
  if household.stray is some(stray) { family.add(stray.cat) }
  for mother, her in family.cats {
    for father, him in family.cats {
      if her.coat.sex != :female or him.coat.sex != :male { continue }
      parents = Parents { mother, father }
      attempt = play_out(household, parents, edit luck) else continue
      chance = Forecast(family, parents).label(coat => look.matches(coat))
      if chance == "none" { continue }
      var notes = copy attempt.steps
      for wish in household.wishes {
        is_served = household.homes.any(home => home is :promised(to) and to.person == wish.person)
        if wish.look == look and not is_served and attempt.litter_season > wish.last_season {
          notes.push(:too_late(wish.person))
        }
      }

      expected.push((parents, chance, notes))
    }
  }

  rows = Plan(household, look).rows
  expect rows
      .sorted_by(row => (row.parents.mother, row.parents.father))
      .map(row => (row.parents, row.outlook.each_kitten.share_label(), row.notes))
    == expected

  places = rows.map(
    row => (-height_of(row.outlook.litter.label()), row.parents.mother, row.parents.father)
  )
  expect places == places.sorted()
  for row in rows {
    expect (row.outlook.litter.label() == "certain")
      == (row.outlook.each_kitten.share_label() == "all")
    expect height_of(row.outlook.litter.label()) >= height_of(row.outlook.each_kitten.share_label())
  }
}
