// Giving each cat a name that no other cat has.
part of household

pub fn Household.rename(edit self, id: Size, name: Name) {
  spec is_allowed = id < old @homes.size and is_free_for(old self, id, name)
  claim if is_allowed { @family().cats[id].name == name } else { identical(self, old self) }
  claim every other, cat in (old @bloodline).family.cats {
    @family().cats[other] == if other == id and is_allowed { Cat { ..cat, name } } else { cat }
  }

  claim keeps_genes(old @bloodline, @bloodline)
  claim identical(self, Household { ..old self, bloodline: @bloodline })

  // A new name can't move the odds.
  claim look_alike(@family(), (old @bloodline).family)

  if id < @homes.size and @namesake(id, name) is none { @bloodline.rename(id, name) }
}

// If a cat other than `id` has this name, gives it as that cat spells it.
pub fn Household.namesake(self, id: Size, name: Name) -> Name? {
  claim (result is none) == is_free_for(self, id, name)
  claim if result is some(spelling) {
    names.are_same(spelling, name)
      and any other in 0..=@homes.size { other != id and name_of(self, other) == spelling }
  }

  (taken, key) = (@taken_names(), unicode.name_key(name))
  for other, spelling in taken {
    if other != id and unicode.name_key(spelling) == key { return spelling }
  }

  none
}

fn Household.unused_name(self, edit luck: Rng) -> Name {
  claim cats_called(self, result) == 0

  names.unused_name(@taken_names(), edit luck)
}

// Each cat's name, by its number. The stray at the door is one of them.
fn Household.taken_names(self) -> List<Name> {
  var taken: List<Name> = @family().cats.map(cat => cat.name)
  if @stray is some(stray) { taken.insert(@stray_id(), stray.cat.name) }
  taken
}
