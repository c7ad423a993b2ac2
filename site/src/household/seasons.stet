// Who may pair, how a season ends, and how a litter arrives.
part of household

pub type Stage = kitten | grown | retired
pub type Obstacle = unmet_kittens | crowded | unavailable | close_kin

pub fn Household.stage(self, id: Size) -> Stage {
  cat = @family().cats[id]
  if cat.parents is not none and cat.season == @season { return :kitten }
  if has_retired(@family(), id) { :retired } else { :grown }
}

// A litter counts once its first kitten has been met.
pub fn has_retired(family: Family, id: Size) -> Bool { family.litter_count(id) >= most_litters }

pub fn Household.can_be_parent(self, id: Size) -> Bool {
  @homes.get(id) == Home.here and @stage(id) == :grown
}

// What keeps this season from ending, if anything does.
pub fn Household.unfinished(self) -> Obstacle? {
  if @unmet() > 0 { return :unmet_kittens }
  if @staying() > cushions { :crowded } else { none }
}

pub fn Household.obstacle_to(self, parents: Parents) -> Obstacle? {
  claim (result is none) == may_pair(self, parents)

  if @unfinished() is some(obstacle) { return obstacle }
  are_ready = @can_be_parent(parents.mother) and @can_be_parent(parents.father)
  if not are_ready or not is_couple(@family(), parents) { return :unavailable }
  if @family().are_close_kin(parents.mother, parents.father) { :close_kin } else { none }
}

// Starts the next season with a litter from this pair.
pub fn Household.pair(edit self, parents: Parents, edit luck: Rng) {
  claim if old @obstacle_to(parents) is none {
    @season == old @season + 1 and @litter?.parents == parents and 3 <= @unmet() <= 5
  } else {
    identical(self, old self)
  }

  // No litter is born into a crowded house or over one that's unmet, nor to close kin, a kitten, a
  // retired cat or one that's leaving. No other pair is refused.
  claim (@season != old @season) == may_pair(old self, parents)
  claim if @season != old @season { is_next_season(old self, self) }

  if @obstacle_to(parents) is not none { return }
  @turn_season(edit luck)
  @litter = Litter { parents, unmet: litter_sizes[luck.below(litter_sizes.size)] }
}

pub fn Household.rest(edit self, edit luck: Rng) {
  claim if may_end_season(old self) {
    is_next_season(old self, self) and @litter is none
  } else {
    identical(self, old self)
  }

  if @unfinished() is none { @turn_season(edit luck) }
}

fn Household.turn_season(edit self, edit luck: Rng) {
  waiting = @lasting_wishes()
  @season += 1
  @wishes = topped_up(waiting, @season, edit luck)
  @homes = @homes.map(home => if home is :promised(adopter) { Home.gone(adopter) } else { home })
  @litter = none
  @stray = @next_stray(none, edit luck)
}

pub fn Household.meet_kitten(edit self, edit luck: Rng) {
  claim if all_are_met(old self) {
    identical(self, old self)
  } else {
    @homes == old @homes + [Home.here]
      and @family().cats[..old @homes.size] == (old @bloodline).family.cats
      and @family().cats[old @homes.size].parents == (old @litter)?.parents
      and @family().cats[old @homes.size].season == @season
      and @unmet() == old @unmet() - 1
      and @litter?.parents == (old @litter)?.parents
      and keeps_genes(old @bloodline, @bloodline)
  }

  claim identical(self, Household {
    ..old self,
    bloodline: @bloodline,
    homes: @homes,
    litter: @litter,
  })

  litter = @litter else return
  if litter.unmet == 0 { return }
  name = @unused_name(edit luck)
  @bloodline.bear_kitten(litter.parents, name, @season, edit luck)
  @homes.push(:here)
  @litter = Litter { ..litter, unmet: litter.unmet - 1 }
}
