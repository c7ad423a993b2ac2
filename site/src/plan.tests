import json
import random
import ./genes { Genome }
import ./sample_games {
  SavedCat, after_three_litters, before_misty, played_for, saved_with, soot_and_bramble, with_misty,
}
import ./words

fn lines(household: Household, look: Look) -> List<Text> {
  plan = Plan(household, look)
  plan.rows.map(row => {
    notes = row.notes.map(note => ", {words.note(plan.family, note)}").join("")
    couple = words.couple(plan.family, row.parents)
    "{couple}, {row.outlook.each_kitten}, {row.outlook.litter.label()}{notes}"
  })
}

test "a new game's plans for gray and for cream" {
  household = played_for(1, 1)
  expect lines(household, :gray) == [
    "Soot and Bramble, 26%, 51%",
    "Juniper and Bramble, 13%, 36%",
    "Soot and Marmalade, 4%, 12%",
    "Juniper and Marmalade, 2%, 7%",
  ]

  expect lines(household, :cream)
    == ["Juniper and Bramble, 7%, 23%", "Juniper and Marmalade, 4%, 13%"]
}

test "the plan draws on the stray and on the kittens that have been met" {
  expect lines(before_misty(), :gray) == [
    "Juniper and Bramble, 13%, 36%",
    "Juniper and Ash, 13%, 36%, Take in Ash first",
    "Soot and Bramble, 12%, 23%",
    "Soot and Ash, 11%, 22%, Take in Ash first",
    "Juniper and Pip, 7%, 22%, Pip must grow up first, Too late for Noor",
    "Juniper and Moss, 7%, 22%, Moss must grow up first, Too late for Noor",
    "Juniper and Marmalade, 2%, 7%",
    "Soot and Marmalade, 2%, 5%",
  ]
}

test "a gray kitten moves her mother up the plan, and makes the best pair herself" {
  expect lines(with_misty(), :gray) == [
    "Misty and Ash, 93%, >99%, Take in Ash first, Misty must grow up first, Too late for Noor",
    "Soot and Bramble, 48%, 91%",
    "Soot and Ash, 46%, 90%, Take in Ash first",
    "Juniper and Bramble, 13%, 36%",
    "Juniper and Ash, 13%, 36%, Take in Ash first",
    "Misty and Marmalade, 13%, 36%, Misty must grow up first, Too late for Noor",
    "Soot and Marmalade, 7%, 22%",
    "Juniper and Pip, 7%, 22%, Pip must grow up first, Too late for Noor",
    "Juniper and Moss, 7%, 22%, Moss must grow up first, Too late for Noor",
    "Juniper and Marmalade, 2%, 7%",
  ]
}

test "a promised cat stays in the plan, and a neighbor who's getting one can't be missed" {
  var household = with_misty()
  household.grant(copy household.wishes[0], 6)
  expect lines(household, :gray) == [
    "Misty and Ash, 93%, >99%, Take in Ash first, Keep Misty first, Misty must grow up first",
    "Soot and Bramble, 48%, 91%",
    "Soot and Ash, 46%, 90%, Take in Ash first",
    "Juniper and Bramble, 13%, 36%",
    "Juniper and Ash, 13%, 36%, Take in Ash first",
    "Misty and Marmalade, 13%, 36%, Keep Misty first, Misty must grow up first",
    "Soot and Marmalade, 7%, 22%",
    "Juniper and Pip, 7%, 22%, Pip must grow up first",
    "Juniper and Moss, 7%, 22%, Moss must grow up first",
    "Juniper and Marmalade, 2%, 7%",
  ]
}

test "a cat is out of the plan from the start of its fourth litter, but not its third" {
  var luck = random.new(1), household = after_three_litters()
  expect Plan(household, :gray).first_row_of(0) is not none
  household.pair(Parents { ..soot_and_bramble, father: 1 }, edit luck)
  loop {
    plan = Plan(household, :gray)
    expect plan.first_row_of(0) is none and plan.first_row_of(3) is not none
    if household.unmet() == 0 { break }
    household.meet_kitten(edit luck)
  }
}

test "a house with no tom has no rows" {
  soot = SavedCat { name: "Soot", genome: Genome { mothers_x: :black, fathers_x: :black } }
  expect lines(json.decode<Household>(saved_with([soot])), :gray).is_empty()
}
