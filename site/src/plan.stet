// The pairs that could have a kitten with a certain look, and what each has to wait for.
import ./evidence { Parents }
import ./family { Cat, Family, are_too_close, descends_from }
import ./forecast { Forecast }
import ./genes { Sex }
import ./household { Adopter, Home, Household, may_end_season, may_pair, most_litters }
import ./litters { Outlook }
import ./looks { Look }

pub type Note = take_in(Size) | keep(Size) | grow_up(Size) | too_late(person: Text)

pub data Row { parents: Parents, outlook: Outlook, notes: List<Note> }

// The rows go by the numbers in `family`, where the stray at the door comes last.
pub data Plan { look: Look, family: Family, rows: List<Row> }

pub fn Plan.new(household: Household, look: Look) -> Plan {
  claim result.look == look and result.family.cats == household.family().cats + at_door(household)

  // It has a row for each eligible pair whose forecast has the look, and for no other pair.
  claim every row in result.rows { is_eligible(household, result.family, row.parents) }
  claim every parents: Parents {
    if is_eligible(household, result.family, parents)
        and Forecast(result.family, parents) returns forecast {
      (any row in result.rows { row.parents == parents })
        == any coat, _ in forecast.chances { look.matches(coat) }
    }
  }

  // "Certain" means that no kitten can be born without the look.
  claim every row in result.rows {
    if Forecast(result.family, row.parents) returns forecast {
      (row.outlook.litter == :certain) == every coat, _ in forecast.chances { look.matches(coat) }
    }
  }

  claim every row in result.rows {
    every note: Note {
      row.notes.has(note) == applies(household, row.parents, look, note)
    }
  }

  // A row never keeps quiet about an obstacle, or asks for a step that isn't needed.
  claim every row in result.rows {
    if may_end_season(household) {
      may_pair(household, row.parents) == every note in row.notes { note is :too_late(_) }
    }
  }

  claim every at in 1..result.rows.size { may_lead(result.rows[at - 1], result.rows[at]) }

  family = household.family_with_stray()
  at_home = cats_at_home(household)
  pairs = pairs_among(family, candidates(household))
  prove every parents: Parents {
    pairs.has(parents) == is_eligible(household, family, parents)
  }

  prove every parents in pairs {
    if may_end_season(household) { may_pair(household, parents) == is_ready(household, parents) }
  } by {
    notes_tell_all(household, family, parents)
  }

  noted = pairs.map(parents => (parents, notes_for(household, parents, look)))
  rows = rows_for(family, at_home, noted, look)
  prove every row in rows {
    pairs.has(row.parents) and row.notes == notes_for(household, row.parents, look)
  }

  Plan { look, family, rows }
}

// The chances are worked out here, from the family's record alone.
fn rows_for(
  family: Family,
  at_home: [Size],
  pairs: [(Parents, List<Note>)],
  look: Look,
) -> List<Row> {
  summaries = litters.summarize(family, at_home)
  pairs
    .filter_map(((parents, notes)) => Row {
      parents,
      outlook: try litters.outlook(family, summaries, parents, look),
      notes,
    })
    .sorted_by(row => (-row.outlook.litter.rank(), row.parents.mother, row.parents.father))
}

pub fn Plan.first_row_of(self, id: Size) -> read Row? {
  claim (result is none) == every row in @rows { not row.parents.has(id) }
  claim if result is some(first) {
    any at in 0..@rows.size {
      @rows[at] == first
        and first.parents.has(id)
        and every row in @rows[..at] { not row.parents.has(id) }
    }
  }

  @rows.first_where(row => row.parents.has(id))
}

// The stray at the door is one of them.
fn cats_at_home(household: Household) -> List<Size> {
  claim every id: Size { result.has(id) == is_at_home(household, id) }

  var ids = household.family().ids().filter(id => household.homes[id] is not :gone(_))
  if household.stray is not none { ids.push(household.stray_id()) }
  ids
}

// The cats that could be paired now, or once they've been taken in, been kept or grown up.
fn candidates(household: Household) -> List<Size> {
  claim every id: Size { result.has(id) == is_candidate(household, id) }

  (family, season) = (household.family(), household.season)
  expecting = if household.unmet() > 0 { household.litter?.parents } else { none }
  cats_at_home(household).filter(id => not has_begun_last_litter(family, season, expecting, id))
}

// This is true sooner than `household.has_retired`, on purpose. A cat isn't called retired until a
// kitten of its last litter is met, but it can't be planned for once that litter is on its way.
fn has_begun_last_litter(family: Family, season: Int, expecting: Parents?, id: Size) -> Bool {
  var seasons = family.litter_seasons(id)
  if expecting is some(parents) and parents.has(id) { _ = seasons.add(season) }
  seasons.size >= most_litters
}

fn pairs_among(family: Family, ids: [Size]) -> List<Parents> {
  require every id in ids { id < family.cats.size }
  claim every parents: Parents {
    result.has(parents)
      == (ids.has(parents.mother)
        and ids.has(parents.father)
        and family.cats[parents.mother].coat.sex == :female
        and family.cats[parents.father].coat.sex == :male
        and not are_too_close(family, parents.mother, parents.father))
  }

  mothers = ids.filter(id => family.cats[id].coat.sex == :female)
  fathers = ids.filter(id => family.cats[id].coat.sex == :male)
  mothers
    .flat_map(mother => fathers.map(father => Parents { mother, father }))
    .filter(parents => not family.are_close_kin(parents.mother, parents.father))
}

fn notes_for(household: Household, parents: Parents, look: Look) -> List<Note> {
  claim every note: Note { result.has(note) == applies(household, parents, look, note) }
  claim if is_candidate(household, parents.mother) and is_candidate(household, parents.father) {
    is_ready(household, parents) == every note in result { note is :too_late(_) }
  }

  pair = [parents.mother, parents.father]
  strays = pair.filter(id => id == household.stray_id())
  promised = pair.filter(id => household.homes.get(id) is some(:promised(_)))
  kittens = pair.filter(id => id < household.homes.size and household.stage(id) == :kitten)
  seasons_to_go = if kittens.is_empty() { 1 } else { 2 }
  missed = household.wishes.filter(
    wish => wish.look == look
      and household.promised_for(wish) is none
      and wish.last_season < household.season + seasons_to_go
  )

  strays.map(id => Note.take_in(id))
    + promised.map(id => Note.keep(id))
    + kittens.map(id => Note.grow_up(id))
    + missed.map(wish => Note.too_late(wish.person))
}

// What follows gives the plan's rules for the claims. The numbers are written out, so that the
// claims check the constants too.

spec fn at_door(household: Household) -> [Cat] {
  if household.stray is some(stray) { [stray.cat] } else { [] }
}

spec fn is_eligible(household: Household, family: Family, parents: Parents) -> Bool {
  is_candidate(household, parents.mother)
    and is_candidate(household, parents.father)
    and family.cats.get(parents.mother)?.coat.sex == Sex.female
    and family.cats.get(parents.father)?.coat.sex == Sex.male
    and not are_too_close(family, parents.mother, parents.father)
}

spec fn is_candidate(household: Household, id: Size) -> Bool {
  is_at_home(household, id) and (id == household.homes.size or litters_begun(household, id) < 4)
}

spec fn is_at_home(household: Household, id: Size) -> Bool {
  if id == household.homes.size { return household.stray is not none }
  id < household.homes.size and household.homes[id] is not :gone(_)
}

spec fn litters_begun(household: Household, id: Size) -> Int {
  seasons = household.family().litter_seasons(id)
  is_expecting = household.litter is some(litter)
    and litter.unmet > 0
    and litter.parents.has(id)
    and not seasons.has(household.season)
  seasons.size + if is_expecting { 1 } else { 0 }
}

spec fn applies(household: Household, parents: Parents, look: Look, note: Note) -> Bool {
  match note {
    :take_in(id) => parents.has(id) and id == household.homes.size
    :keep(id) => parents.has(id) and household.homes.get(id) is some(:promised(_))
    :grow_up(id) => parents.has(id) and is_kitten(household, id)
    :too_late(person) => any wish in household.wishes {
      wish.person == person
        and wish.look == look
        and not household.homes.has(Home.promised(Adopter { person, wished_for: look }))
        and wish.last_season < earliest_litter(household, parents)
    }
  }
}

spec fn is_kitten(household: Household, id: Size) -> Bool {
  household.family().cats.get(id) is some(cat)
    and cat.parents is not none
    and cat.season == household.season
}

spec fn earliest_litter(household: Household, parents: Parents) -> Int {
  must_grow = is_kitten(household, parents.mother) or is_kitten(household, parents.father)
  household.season + if must_grow { 2 } else { 1 }
}

spec fn may_lead(row: Row, next: Row) -> Bool {
  (chance, next_chance) = (row.outlook.litter.rank(), next.outlook.litter.rank())
  if chance != next_chance { return chance > next_chance }
  if row.parents.mother != next.parents.mother { return row.parents.mother < next.parents.mother }
  row.parents.father <= next.parents.father
}

spec fn is_ready(household: Household, parents: Parents) -> Bool {
  every id in [parents.mother, parents.father] {
    household.homes.get(id) == Home.here and not is_kitten(household, id)
  }
}

proof fn notes_tell_all(household: Household, family: Family, parents: Parents) {
  require family.cats == household.family().cats + at_door(household)
  require is_eligible(household, family, parents)
  claim if may_end_season(household) {
    may_pair(household, parents) == is_ready(household, parents)
  }

  if is_ready(household, parents) {
    keeps_ancestors(household.family(), family, parents.mother, parents.father)
    keeps_ancestors(household.family(), family, parents.father, parents.mother)
  }
}

// Adding a stray to the record changes nobody's ancestors.
proof fn keeps_ancestors(before: Family, after: Family, id: Size, elder: Size) {
  require id < before.cats.size <= after.cats.size
  require every other, cat in before.cats { after.cats[other] == cat }
  claim descends_from(after, id, elder) == descends_from(before, id, elder)
  decreases id

  if before.cats[id].parents is some(pair) {
    keeps_ancestors(before, after, pair.mother, elder)
    keeps_ancestors(before, after, pair.father, elder)
  }
}

// Two games that look the same get the very same plan, whatever their cats and their strays really
// carry, and however many kittens are still to be met.
pub proof fn plans_are_only_what_was_seen(one: Household, other: Household, look: Look) {
  require identical(one.family(), other.family()) and one.stray?.cat == other.stray?.cat
  require one.homes == other.homes and one.season == other.season and one.wishes == other.wishes
  require one.litter?.parents == other.litter?.parents and (one.unmet() > 0) == (other.unmet() > 0)
  claim if Plan(one, look) returns first {
    if Plan(other, look) returns second { identical(first, second) }
  }

  prove identical(one.family_with_stray(), other.family_with_stray())
  prove identical(cats_at_home(one), cats_at_home(other))
  prove identical(candidates(one), candidates(other))
}
