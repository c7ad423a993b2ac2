// The household's rules again, for the claims alone. They look like copies of the moves that they
// check, and must stay apart from them. The numbers are written out, to check the constants too.
part of household

pub spec fn may_pair(household: Household, parents: Parents) -> Bool {
  may_end_season(household)
    and may_breed(household, parents.mother, :female)
    and may_breed(household, parents.father, :male)
    and not are_too_close(household.family(), parents.mother, parents.father)
}

pub spec fn may_end_season(household: Household) -> Bool {
  all_are_met(household) and household.homes.count(home => home == :here) <= 6
}

pub spec fn all_are_met(household: Household) -> Bool {
  if household.litter is some(litter) { litter.unmet == 0 }
}

// The cat is staying, wasn't born this season, and hasn't had four litters.
pub spec fn may_breed(household: Household, id: Size, sex: Sex) -> Bool {
  cat = household.family().cats.get(id) else return false
  cat.coat.sex == sex
    and household.homes[id] == :here
    and (cat.parents is none or cat.season != household.season)
    and household.family().litter_seasons(id).size < 4
}

// Just the promised cats have left, all are still on the chart, and there's a stray at the door.
pub spec fn is_next_season(before: Household, after: Household) -> Bool {
  after.season == before.season + 1
    and identical(after.bloodline, before.bloodline)
    and after.stray is not none
    and every id, home in before.homes {
      after.homes[id] == if home is :promised(adopter) { Home.gone(adopter) } else { home }
    }
}

// One cat has this new home, and nothing else has changed.
pub spec fn only_moves(before: Household, after: Household, id: Size, home: Home) -> Bool {
  id < before.homes.size
    and after.homes == before.homes.with_item_at(id, home)
    and identical(after, Household { ..before, homes: after.homes })
}

// Those that cats who have left earned, less those that were spent.
pub spec fn hearts_to_spend(household: Household) -> Int {
  earned = household.homes.sum(home => if home is :gone(to) and to.wished_for is some(look) {
    look.hearts
  } else {
    0
  })

  earned - household.spent_hearts
}

pub spec fn hearts_on_promise(household: Household) -> Int {
  household.homes.sum(home => if home is :promised(to) and to.wished_for is some(look) {
    look.hearts
  } else {
    0
  })
}

// The stray at the door goes by the number that it would have on the chart.
pub spec fn name_of(household: Household, id: Int) -> Name? {
  cats = household.family().cats
  if id == cats.size { household.stray?.cat.name } else { cats.get(id)?.name }
}

pub spec fn is_free_for(household: Household, id: Int, name: Name) -> Bool {
  every other in 0..=household.homes.size {
    if other != id and name_of(household, other) is some(taken) { not names.are_same(taken, name) }
  }
}

// No name gains a cat, unless no cat had it.
pub spec fn adds_no_namesake(before: Household, after: Household) -> Bool {
  every name: Name {
    cats_called(after, name) <= max(cats_called(before, name), 1)
  }
}

pub spec fn cats_called(household: Household, name: Name) -> Int {
  on_chart = household.family().cats.count(cat => names.are_same(cat.name, name))
  is_at_door = household.stray is some(stray) and names.are_same(stray.cat.name, name)
  if is_at_door { on_chart + 1 } else { on_chart }
}
