import ../sample_games { with_hearts, with_misty_and_fog }

test "a stray waits until the kittens are met, even if there's a cushion" {
  var luck = random.new(1), household = Household(edit luck)
  household.pair(soot_and_marmalade, edit luck)
  household.take_in_stray()
  expect household.staying() == 4 and household.stray is not none

  while household.unmet() > 0 { household.meet_kitten(edit luck) }
  for id in household.kittens() { household.find_home(id, edit luck) }
  household.take_in_stray()
  expect household.staying() == 5 and household.stray is none
}

test "the shelter sends a new stray for every five hearts, and nothing else changes" {
  hearts = each(0, 4, 5, 9, 10, 16)
  var luck = random.new(1), household = with_hearts(hearts, unmet: 1), strays = 0
  household.choose_goal(Look.lilac)
  for gene in Gene.all {
    before = copy household
    household.ask_shelter(gene, edit luck)
    if household == before { continue }
    strays += 1
    expect household.stray?.cat.name != before.stray?.cat.name
    expect household == Household { ..before, stray: household.stray, spent_hearts: 5 * strays }
  }

  expect (strays, household.hearts()) == (hearts / 5, hearts % 5)
}

test "a promised cat's hearts can be spent only once it has left" {
  var luck = random.new(1), household = with_misty_and_fog()
  household.grant(copy household.wishes[0], 5)
  expect household.hearts() == 2 and household.shortfall() == Shortfall.too_few_hearts
  household.grant(copy household.wishes[1], 6)
  promised = copy household
  household.ask_shelter(:points, edit luck)
  expect household == promised and household.shortfall() == Shortfall.promised_hearts

  household.rest(edit luck)
  expect household.hearts() == 5 and household.shortfall() is none
  household.ask_shelter(:points, edit luck)
  expect household.hearts() == 0 and household.stray?.cat.coat.is_pointed == true
}
