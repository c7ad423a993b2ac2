// The cats' real genes. They're private to this file, and leave it only in the saved game.
import json { Json }
import random { Rng }
import ./certainty
import ./evidence { Parents, allows }
import ./family { Cat, Family, Name, is_parent }
import ./forecast { Forecast, lists_every_kitten }
import ./genes { Coat, Gene, Genome, Sex, follows_orange_rule }

// A cat with no known parents, who hasn't joined the family yet.
pub type Stray {
  pub readonly cat: Cat,
  // The gene that the player asked the shelter for, which the door mentions. It isn't part of the
  // cat, so it never reaches the family's record or the odds.
  pub readonly asked_for: Gene? = none,
  genome: Genome,
}
  claim @cat.coat == @genome.coat() and @cat.parents is none
  claim if @asked_for is some(gene) { @genome.copies(gene) == 2 }

pub type Bloodline { pub readonly family: Family, genomes: List<Genome> }
  claim @genomes.size == @family.cats.size
  claim every id in 0..@genomes.size { @family.cats[id].coat == @genomes[id].coat() }
  claim every id in 0..@genomes.size {
    if @family.cats[id].parents is some(pair) {
      is_kitten_of(@genomes[id], @genomes[pair.mother], @genomes[pair.father])
    }
  }

pub Bloodline is Json

// The saved form of a Stray, which has to stay as it is. It dates from when the request was one of
// the cat's own fields.
data SavedStray { cat: CatWithRequest, genome: Genome }

// It can't hold a flattened Cat in place of these fields, since Cat has retired `asked_for`.
data CatWithRequest {
  name: Name,
  coat: Coat,
  parents: Parents? = none,
  season: Int = 1,
  markings: Int = 0,
  asked_for: Gene? = none,
}

pub SavedStray is Json
pub CatWithRequest is Json

pub Stray is StandIn {
  fn stand_in(self) -> SavedStray {
    // Every field is named, so that one that's added to Cat can't be left out of the save.
    Cat { name, coat, parents, season, markings } = @cat
    SavedStray {
      cat: CatWithRequest { name, coat, parents, season, markings, asked_for: @asked_for },
      genome: @genome,
    }
  }

  fn from_stand_in(take saved: SavedStray) -> Stray? {
    CatWithRequest { name, coat, parents, season, markings, asked_for } = saved.cat
    if coat != saved.genome.coat() or parents is not none { return none }
    if asked_for is some(gene) and saved.genome.copies(gene) != 2 { return none }
    Stray { cat: Cat { name, coat, season, markings }, asked_for, genome: saved.genome }
  }
}

fn is_kitten_of(kitten: Genome, mother: Genome, father: Genome) -> Bool {
  mother.sex() == :female and father.sex() == :male and kitten.could_be_born_to(mother, father)
}

fn new_markings(edit luck: Rng) -> Int { luck.below(1 << 48) }

pub fn Stray.new(
  take name: Name,
  sex: Sex,
  season: Int,
  edit luck: Rng,
  asked_for: Gene? = none,
) -> Stray {
  claim if asked_for is some(gene) { result.cat.coat.shows(gene) }

  genome = match asked_for {
    some(gene) => genes.stray_showing(gene, sex, edit luck)
    none => genes.stray(sex, edit luck)
  }

  Stray {
    cat: Cat { name, coat: genome.coat(), season, markings: new_markings(edit luck) },
    asked_for,
    genome,
  }
}

// Waiting for a stray with the right coat leaves its hidden genes just as likely as the chart says.
pub fn Stray.with_coat(name: Name, coat: Coat, edit luck: Rng) -> Stray {
  loop {
    stray = Stray(name, coat.sex, 1, edit luck)
    if stray.cat.coat == coat { return stray }
  }
}

pub fn Bloodline.new() -> Bloodline { Bloodline { family: Family(), genomes: [] } }

pub fn Bloodline.welcome(edit self, stray: Stray) {
  claim @family.cats == old @family.cats + [stray.cat]

  @family.add(stray.cat)
  @genomes.push(stray.genome)
}

pub fn Bloodline.bear_kitten(
  edit self,
  parents: Parents,
  take name: Name,
  season: Int,
  edit luck: Rng,
) {
  require parents.mother < @family.cats.size and parents.father < @family.cats.size
  require @family.cats[parents.mother].coat.sex == :female
  require @family.cats[parents.father].coat.sex == :male
  claim @family.cats.size == old @family.cats.size + 1
  claim every id in 0..old @family.cats.size { @family.cats[id] == (old @family.cats)[id] }
  claim @family.cats[old @family.cats.size].parents == parents

  genome = genes.conceive(@genomes[parents.mother], @genomes[parents.father], edit luck)
  @family.add(Cat { name, coat: genome.coat(), parents, season, markings: new_markings(edit luck) })
  @genomes.push(genome)
}

pub fn Bloodline.rename(edit self, id: Size, take name: Name) { @family.rename(id, name) }

// The odds take it that a cat's genes are drawn once, and never change.
pub spec fn keeps_genes(before: Bloodline, after: Bloodline) -> Bool {
  every id, genome in before.genomes { after.genomes.get(id) == genome }
}

pub spec fn has_two_copies(stray: Stray, gene: Gene) -> Bool { stray.genome.copies(gene) == 2 }

pub spec fn brings_its_genes(stray: Stray, before: Bloodline, after: Bloodline) -> Bool {
  after.genomes == before.genomes + [stray.genome]
}

// Every kitten in every family got its orange or black the way that the brief says.
pub proof fn kittens_follow_the_orange_rule(bloodline: Bloodline, id: Size, pair: Parents) {
  require id < bloodline.family.cats.size and bloodline.family.cats[id].parents == pair

  spec cats = bloodline.family.cats
  claim follows_orange_rule(
    cats[id].coat.sex,
    cats[pair.mother].coat.base,
    cats[pair.father].coat.base,
    cats[id].coat.base,
  )
}

// The real genes are one explanation of the evidence, so a cat that's marked certain has the gene.
pub proof fn certain_marks_are_true(bloodline: Bloodline, gene: Gene, id: Size) {
  require id < bloodline.family.cats.size
  claim allows(
    bloodline.family.evidence(gene),
    bloodline.genomes.map(genome => genome.copies(gene)),
  )
  claim if bloodline.family.readings(gene)[id].mark() == :certain {
    bloodline.genomes[id].copies(gene) >= 1
  }
}

// A mark reads "shows" exactly when the coat shows the gene.
pub proof fn shows_marks_match_the_coats(bloodline: Bloodline, gene: Gene, id: Size) {
  require id < bloodline.family.cats.size
  claim if bloodline.family.readings(gene) returns readings {
    (readings[id].mark() == :shows) == bloodline.family.cats[id].coat.shows(gene)
  }
}

// A cat that shows a gene, as the shelter's stray does, is known to have both copies. So none of
// its kittens is ever given mere odds.
pub proof fn both_copies_count(bloodline: Bloodline, gene: Gene, id: Size, kitten: Size) {
  require id < bloodline.family.cats.size and bloodline.family.cats[id].coat.shows(gene)
  claim certainty.must_have_two(bloodline.family.evidence(gene))[id]
  claim if bloodline.family.readings(gene) returns readings {
    readings[id].mark() == :shows
      and if is_parent(bloodline.family, id, kitten) {
        readings[kitten].mark() is :shows | :certain
      }
  }
}

// What a cat's profile gives as the reason for its mark is true of the real cats.
pub proof fn reasons_are_true(bloodline: Bloodline, gene: Gene, id: Size) {
  require id < bloodline.family.cats.size

  spec cats = bloodline.family.cats
  spec genomes = bloodline.genomes
  claim if bloodline.family.readings(gene) returns readings {
    match readings[id].finding {
      :open => not cats[id].coat.shows(gene)
      :shown => genomes[id].copies(gene) == 2
      :from_both_parents => cats[id].coat.base == :orange
        and genomes[id].copies(gene) == 2
        and cats[id].parents is some(pair)
        and genomes[pair.mother].copies(gene) == 2
        and genomes[pair.father].copies(gene) == 2
      :from_parent(parent) =>
        cats[id].parents is some(pair) and pair.has(parent) and genomes[parent].copies(gene) == 2
      :from_kitten(kitten) => kitten < cats.size
        and cats[kitten].coat.shows(gene)
        and cats[kitten].parents is some(pair)
        and pair.has(id)
    }
  }

  certain_marks_are_true(bloodline, gene, id)
}

// Every kitten that a pair can really have is in their forecast, so "none" and "all" never lie.
pub proof fn kittens_are_always_forecast(bloodline: Bloodline, pair: Parents, kitten: Genome) {
  require pair.mother < bloodline.family.cats.size and pair.father < bloodline.family.cats.size
  require is_kitten_of(kitten, bloodline.genomes[pair.mother], bloodline.genomes[pair.father])
  claim if Forecast(bloodline.family, pair) returns forecast { forecast.chances.has(kitten.coat()) }

  prove every gene: Gene {
    allows(bloodline.family.evidence(gene), bloodline.genomes.map(genome => genome.copies(gene)))
  } by {
    certain_marks_are_true(bloodline, gene, pair.mother)
  }

  lists_every_kitten(
    bloodline.family,
    pair,
    bloodline.genomes[pair.mother],
    bloodline.genomes[pair.father],
    kitten,
  )
}

// Two families that look alike give the odds the same evidence, whatever their cats really carry.
pub proof fn evidence_is_only_what_was_seen(one: Bloodline, other: Bloodline, gene: Gene) {
  require look_alike(one.family, other.family)
  claim one.family.evidence(gene).clues == other.family.evidence(gene).clues
}

// So they get the very same marks and odds.
pub proof fn readings_are_only_what_was_seen(one: Bloodline, other: Bloodline, gene: Gene) {
  require look_alike(one.family, other.family)
  claim identical(one.family.readings(gene), other.family.readings(gene))
}

// And the very same forecast for any pair.
pub proof fn forecasts_are_only_what_was_seen(one: Bloodline, other: Bloodline, pair: Parents) {
  require look_alike(one.family, other.family)
  require pair.mother < one.family.cats.size and pair.father < one.family.cats.size
  claim if Forecast(one.family, pair) returns first {
    if Forecast(other.family, pair) returns second { identical(first, second) }
  }

  prove every gene: Gene {
    identical(one.family.evidence(gene), other.family.evidence(gene))
  }
}

// Their cats may differ in all else: genes, names, seasons and the seeds of their markings.
pub spec fn look_alike(one: Family, other: Family) -> Bool {
  one.cats.size == other.cats.size and every id in 0..one.cats.size {
    one.cats[id].coat == other.cats[id].coat and one.cats[id].parents == other.cats[id].parents
  }
}
