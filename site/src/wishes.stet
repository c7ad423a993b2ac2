// The neighbors who are hoping for a kitten with a certain look.
import json { Json }
import random { Rng }
import ./looks { Look }
import ./names

pub data Wish { key person: Text, look: Look, last_season: Int }
pub Wish is Json

// Tops up the wishes, so that there's an easy one, a harder one and a rare one.
pub fn topped_up(take wishes: List<Wish>, season: Int, edit luck: Rng) -> List<Wish> {
  for hearts in 1..=3 {
    if wishes.any(wish => wish.look.hearts == hearts) { continue }
    people = names.neighbors.filter(name => wishes.all(wish => wish.person != name))
    looks = Look.all.filter(look => look.hearts == hearts)
    wishes.push(Wish {
      person: people[luck.below(people.size)],
      look: looks[luck.below(looks.size)],
      // Someone who wants a rarer kitten will wait longer.
      last_season: season + 1 + 2 * hearts,
    })
  }

  wishes.sorted_by(wish => wish.look.hearts)
}
