// The pairs that could have a kitten with a certain look, and what each has to wait for.
import ./evidence { Parents }
import ./family { Family }
import ./household { Household, most_litters }
import ./litters { Outlook }
import ./looks { Look }

pub type Note = take_in(Size) | keep(Size) | grow_up(Size) | too_late(person: Text)

pub data Row { parents: Parents, outlook: Outlook, notes: List<Note> }

// The rows go by the numbers in `family`, where the stray at the door comes last.
pub data Plan { look: Look, family: Family, rows: List<Row> }

pub fn Plan.new(household: Household, look: Look) -> Plan {
  family = with_visitor(household)
  at_home = family.ids().filter(id => household.homes.get(id) is not some(:gone(_)))
  summaries = litters.summarize(family, at_home)
  rows = pairs_among(family, at_home.filter(id => not has_retired(household, id)))
    .filter_map(parents => Row {
      parents,
      outlook: try litters.outlook(family, summaries, parents, look),
      notes: notes_for(household, parents, look),
    })
    .sorted_by(row => (-row.outlook.litter.rank(), row.parents.mother, row.parents.father))
  Plan { look, family, rows }
}

pub fn Plan.first_row_of(self, id: Size) -> read Row? {
  @rows.first_where(row => row.parents.has(id))
}

// The record as it would be if the stray at the door were taken in.
fn with_visitor(household: Household) -> Family {
  var family = copy household.family()
  if household.visitor is some(stray) { family.add(stray.cat) }
  family
}

// A litter isn't on the chart until its first kitten is met, but it counts already.
fn has_retired(household: Household, id: Size) -> Bool {
  var seasons = household.family().litter_seasons(id)
  if household.litter is some(litter) and litter.unmet > 0 and litter.parents.has(id) {
    _ = seasons.add(household.season)
  }

  seasons.size >= most_litters
}

fn pairs_among(family: Family, ids: [Size]) -> List<Parents> {
  mothers = ids.filter(id => family.cats[id].coat.sex == :female)
  fathers = ids.filter(id => family.cats[id].coat.sex == :male)
  mothers
    .flat_map(mother => fathers.map(father => Parents { mother, father }))
    .filter(parents => not family.are_close_kin(parents.mother, parents.father))
}

fn notes_for(household: Household, parents: Parents, look: Look) -> List<Note> {
  pair = [parents.mother, parents.father]
  strays = pair.filter(id => id == household.homes.size)
  promised = pair.filter(id => household.homes.get(id) is some(:promised(_)))
  kittens = pair.filter(id => id < household.homes.size and household.stage(id) == :kitten)
  seasons_to_go = if kittens.is_empty() { 1 } else { 2 }
  missed = household.wishes.filter(
    wish => wish.look == look
      and household.promised_for(wish) is none
      and wish.last_season < household.season + seasons_to_go
  )

  strays.map(id => Note.take_in(id))
    + promised.map(id => Note.keep(id))
    + kittens.map(id => Note.grow_up(id))
    + missed.map(wish => Note.too_late(wish.person))
}
