// Promising cats to the neighbors, and the hearts that their wishes earn.
part of household

// There's always a kind neighbor, so no cat is ever left without a home.
pub fn Household.find_home(edit self, id: Size, edit luck: Rng) {
  claim if (old @homes).get(id) == Home.here {
    @homes[id] is :promised(adopter)
      and adopter.wished_for is none
      and only_moves(old self, self, id, @homes[id])
  } else {
    identical(self, old self)
  }

  if @homes.get(id) != Home.here { return }
  people = names.neighbors.filter(name => @wishes.all(wish => wish.person != name))
  @homes[id] = :promised(Adopter { person: people[luck.below(people.size)] })
}

pub fn Household.keep(edit self, id: Size) {
  claim if (old @homes).get(id) is some(:promised(_)) {
    only_moves(old self, self, id, :here)
  } else {
    identical(self, old self)
  }

  if @homes.get(id) is some(:promised(_)) { @homes[id] = :here }
}

// Only a cat that was born here can grant a wish.
pub fn Household.can_grant(self, wish: Wish, id: Size) -> Bool {
  cat = @family().cats.get(id) else return false
  @homes[id] == :here
    and cat.parents is not none
    and wish.look.matches(cat.coat)
    and @wishes.has(wish)
    and @promised_for(wish) is none
}

pub fn Household.grant(edit self, wish: Wish, id: Size) {
  spec promise = Home.promised(Adopter { person: wish.person, wished_for: wish.look })
  spec is_open = (old @wishes).has(wish) and not (old @homes).has(promise)
  spec suits = (old @homes).get(id) == Home.here
    and (old @bloodline).family.cats[id].parents is not none
    and wish.look.matches((old @bloodline).family.cats[id].coat)
  claim if is_open and suits {
    only_moves(old self, self, id, promise)
  } else {
    identical(self, old self)
  }

  if @can_grant(wish, id) { @homes[id] = :promised(adopter_for(wish)) }
}

fn adopter_for(wish: Wish) -> Adopter { Adopter { person: wish.person, wished_for: wish.look } }

pub fn Household.promised_for(self, wish: Wish) -> Size? {
  @homes.find(Home.promised(adopter_for(wish)))
}

// Whether a neighbor will still be waiting when the next litter is born.
pub fn Household.is_wanted_next_season(self, look: Look) -> Bool {
  @lasting_wishes().any(wish => wish.look == look)
}

fn Household.lasting_wishes(self) -> List<Wish> {
  @wishes.filter(wish => wish.last_season > @season and @promised_for(wish) is none)
}

pub fn Household.hearts(self) -> Int {
  claim result == hearts_to_spend(self) + hearts_on_promise(self)
  claim result >= 0

  @homes.sum(hearts_for) - @spent_hearts
}

fn hearts_for(home: Home) -> Int {
  match home {
    :here => 0
    :promised(adopter) | :gone(adopter) => adopter.wished_for?.hearts else 0
  }
}

// The hearts that were earned by cats that have left.
fn settled_hearts(homes: [Home]) -> Int {
  homes.sum(home => if home is :gone(_) { hearts_for(home) } else { 0 })
}
