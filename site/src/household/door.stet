// The stray at the door, who comes with each season or from the shelter.
part of household

pub const shelter_fee = 5

pub type Shortfall = too_few_hearts | promised_hearts

// The stray goes by the number that it would have on the chart, which is one past the last cat's.
pub fn Household.stray_id(self) -> Size { @homes.size }

// The record as it would be if the stray were taken in.
pub fn Household.family_with_stray(self) -> Family {
  claim result.cats.get(@stray_id()) == @stray?.cat

  var family = copy @family()
  if @stray is some(stray) { family.add(stray.cat) }
  family
}

fn Household.next_stray(self, asked_for: Gene?, edit luck: Rng) -> Stray {
  sex: Sex = if luck.chance(0.5) { :female } else { :male }
  Stray(@unused_name(edit luck), sex, @season, edit luck, asked_for: asked_for)
}

pub fn Household.has_room(self) -> Bool { @unmet() == 0 and @staying() < cushions }

pub fn Household.take_in_stray(edit self) {
  // A stray comes in just when the kittens have all been met and a cushion is free.
  spec is_welcome = all_are_met(old self) and (old @homes).count(home => home == :here) < 6
  claim if is_welcome and (old @stray) is some(stray) {
    @family().cats == (old @bloodline).family.cats + [stray.cat]
      and @homes == old @homes + [Home.here]
      and brings_its_genes(stray, old @bloodline, @bloodline)
      and identical(self, Household {
        ..old self,
        bloodline: @bloodline,
        homes: @homes,
        stray: none,
      })
  } else {
    identical(self, old self)
  }

  if not @has_room() { return }
  stray = @stray.take() else return
  @welcome(stray)
}

fn Household.welcome(edit self, stray: Stray) {
  @bloodline.welcome(stray)
  @homes.push(:here)
}

// Why the shelter can't be paid, if it can't.
pub fn Household.shortfall(self) -> Shortfall? {
  claim (result is none) == (hearts_to_spend(self) >= 5)
  claim (result == Shortfall.too_few_hearts)
    == (hearts_to_spend(self) + hearts_on_promise(self) < 5)

  if settled_hearts(@homes) - @spent_hearts >= shelter_fee { return none }
  if @hearts() >= shelter_fee { :promised_hearts } else { :too_few_hearts }
}

pub fn Household.ask_shelter(edit self, gene: Gene, edit luck: Rng) {
  claim if hearts_to_spend(old self) >= 5 {
    @stray is some(stray)
      and has_two_copies(stray, gene)
      and stray.cat.coat.shows(gene)
      and stray.asked_for == gene
      and stray.cat.season == @season
      and identical(self, Household {
        ..old self,
        stray: @stray,
        spent_hearts: old @spent_hearts + 5,
      })
  } else {
    identical(self, old self)
  }

  // The player is never charged without a new stray, or given one for any other price.
  claim old @hearts() - @hearts() == if @stray == old @stray { 0 } else { 5 }

  if @shortfall() is not none { return }
  @stray = @next_stray(gene, edit luck)
  @spent_hearts += shelter_fee
}
