// The sentences that explain the game to its player.
import ./evidence { Parents }
import ./family { Family }
import ./genes { Gene }
import ./household { Obstacle, Shortfall, cushions, has_retired, most_litters, shelter_fee }
import ./names { Flaw }
import ./odds { Reading }
import ./plan { Note, Plan }

pub fn couple(family: Family, parents: Parents) -> Text {
  "{family.cats[parents.mother].name} and {family.cats[parents.father].name}"
}

pub fn obstacle(reason: Obstacle, staying: Int) -> Text {
  match reason {
    :unmet_kittens => "Meet the rest of this litter first."
    :crowded => "There are only {cushions} cushions. Find a home for {(staying - cushions).with_noun("more cat", "more cats")}."
    :unavailable => "Only grown cats who are staying can be paired."
    :close_kin => "These two are close kin. Choose another mate, or take in a stray."
  }
}

pub fn shortfall(reason: Shortfall, hearts: Int) -> Text {
  match reason {
    :too_few_hearts => "This takes {shelter_fee} hearts, and you have {hearts}."
    :promised_hearts => "Hearts for promised cats can be spent once the cats have left."
  }
}

pub fn flaw(what: Flaw) -> Text {
  match what {
    :turns_text =>
      "This has a hidden character that changes the direction of text. Clear it and type it again."
    :blank => "A name needs something in it that can be seen."
  }
}

pub fn note(family: Family, what: Note) -> Text {
  match what {
    :take_in(id) => "Take in {family.cats[id].name} first"
    :keep(id) => "Keep {family.cats[id].name} first"
    :grow_up(id) => "{family.cats[id].name} must grow up first"
    :too_late(person) => "Too late for {person}"
  }
}

// What a cat's card says of the goal.
pub fn best_mate(plan: Plan, id: Size) -> Text {
  row = plan.first_row_of(id) else return "No pair"
  mate = if row.parents.mother == id { row.parents.father } else { row.parents.mother }
  "{row.outlook.litter.label()} with {plan.family.cats[mate].name}"
}

pub fn story(family: Family, id: Size) -> Text {
  cat = family.cats[id]
  origin = match cat.parents {
    some(parents) => "Born to {couple(family, parents)}"
    none => "Came as a stray"
  }

  litters = family.litter_count(id)
  career = if has_retired(family, id) {
    "Retired after {litters} litters"
  } else if litters == 0 {
    "No litters"
  } else {
    "Has had {litters} of at most {most_litters} litters"
  }

  "{origin} in season {cat.season}. {career}."
}

// Why a cat has the mark that it does.
pub fn reason(family: Family, id: Size, gene: Gene, readings: [Reading]) -> Text {
  their = if family.cats[id].coat.sex == :female { "Her" } else { "His" }
  match readings[id].finding {
    :shown => "It takes two copies to show, so every kitten will get one."
    :from_both_parents =>
      "{their} parents both have two copies, so there are two under that orange fur."
    :from_parent(parent) => {
      role = if family.cats[parent].coat.sex == :female { "mother" } else { "father" }
      "{their} {role} {family.cats[parent].name} has two copies, and had to pass one on."
    }
    :from_kitten(kitten) =>
      "{their} kitten {family.cats[kitten].name} shows it, which takes a copy from each parent."
    :open =>
      "{their} odds start from {source_of_odds(family, id, readings)}.{doubts(family, id, gene)}"
  }
}

fn source_of_odds(family: Family, id: Size, readings: [Reading]) -> Text {
  parents = family.parents_of(id)
  if parents.is_empty() { return "how common it is in strays" }
  parents
    .map(parent => "{family.cats[parent].name} ({readings[parent].mark().label()})")
    .join(" and ")
}

fn doubts(family: Family, id: Size, gene: Gene) -> Text {
  var text = ""
  if family.cats[id].coat.sign(gene) == :masked {
    text.add(" Orange fur would hide even two copies.")
  }

  without = family.kittens_of(id).count(kitten => family.cats[kitten].coat.sign(gene) == :not_shown)
  if without > 0 {
    text.add(
      " {without.with_noun("kitten doesn’t", "kittens don’t")} show it, but that can’t rule it out."
    )
  }

  text
}
