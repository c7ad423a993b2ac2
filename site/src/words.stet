// The sentences that explain the game to its player.
import ./evidence { Parents }
import ./family { Family }
import ./household { Obstacle, cushions }

pub fn couple(family: Family, parents: Parents) -> Text {
  "{family.cats[parents.mother].name} and {family.cats[parents.father].name}"
}

pub fn obstacle(reason: Obstacle, staying: Int) -> Text {
  match reason {
    :unmet_kittens => "Meet the rest of this litter first."
    :crowded => "There are only {cushions} cushions. Find a home for {(staying - cushions).with_noun("more cat", "more cats")}."
    :unavailable => "Only grown cats who are staying can be paired."
    :close_kin => "These two are close kin. Choose another mate, or take in a stray."
  }
}
