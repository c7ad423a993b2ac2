// The player's own record of every cat. It holds what was seen, and no genes.
import json { Json }
import ./evidence { Clue, Evidence, Parents, come_before }
import ./genes { Coat, Gene }
import ./looks { Look, has_look }
import ./odds { Reading }

pub const longest_name = 12
pub type Name = Text where 1 <= it.char_count() <= longest_name, "A name has 1 to 12 letters."

pub data Cat {
  name: Name,
  coat: Coat,
  parents: Parents? = none,
  // The season in which the cat was born, or came to the door.
  season: Int = 1,
  // The seed that its patches and its face grow from. It has nothing to do with its genes.
  markings: Int = 0,
}

pub type Family { pub readonly cats: List<Cat> }
  claim every id in 0..@cats.size { come_before(@cats[id].parents, id) }

// Older saves have a request to the shelter on cats that were taken in. It's skipped, since the
// odds mustn't use it, and no new field may take its name.
pub Cat is Json { removed = ["asked_for"] }
pub Family is Json

pub fn Family.new() -> Family { Family { cats: [] } }

pub fn Family.add(edit self, take cat: Cat) {
  require come_before(cat.parents, @cats.size)

  @cats.push(cat)
}

pub fn Family.rename(edit self, id: Size, take name: Name) { @cats[id].name = name }

// The record as it stood when it had only `count` cats.
pub fn Family.first(self, count: Size) -> Family { Family { cats: @cats[..count] } }

pub fn Family.evidence(self, gene: Gene) -> Evidence {
  Evidence(@cats.map(cat => Clue { sign: cat.coat.sign(gene), parents: cat.parents }))
}

pub fn Family.readings(self, gene: Gene) -> List<Reading> {
  claim result.size == @cats.size
  claim every id in 0..@cats.size {
    (result[id].mark() == :shows) == (@cats[id].coat.sign(gene) == :shown)
  }

  odds.readings(@evidence(gene), gene.frequency)
}

pub fn Family.ids(self) -> List<Size> { List.filled_by(@cats.size, id => id) }

pub fn Family.parents_of(self, id: Size) -> List<Size> {
  pair = @cats[id].parents else return []
  [pair.mother, pair.father]
}

pub fn Family.kittens_of(self, id: Size) -> List<Size> {
  claim every kitten: Size { result.has(kitten) == is_parent(self, id, kitten) }

  @ids().filter(kitten => @cats[kitten].parents is some(pair) and pair.has(id))
}

pub fn Family.born_in(self, season: Int) -> List<Size> {
  @ids().filter(id => @cats[id].parents is not none and @cats[id].season == season)
}

// The first kitten that was born with each look.
pub fn Family.album(self) -> Map<Look, Size> {
  claim every look: Look {
    match result.get(look) {
      some(id) => id < @cats.size
        and fills(@cats[id], look)
        and every cat in @cats[..id] { not fills(cat, look) }
      none => every cat in @cats { not fills(cat, look) }
    }
  }

  var album = Map<Look, Size>()
  for done, look in Look.all {
    invariant every other: Look {
      album.has(other) == (Int(other) < done and any cat in @cats { fills(cat, other) })
    }

    album[look] =
      @cats.find_where(cat => cat.parents is not none and look.matches(cat.coat)) else continue
  }

  album
}

spec fn fills(cat: Cat, look: Look) -> Bool { cat.parents is not none and has_look(cat.coat, look) }

// There's at most one litter in a season.
pub fn Family.litter_count(self, id: Size) -> Int { @litter_seasons(id).size }

pub fn Family.litter_seasons(self, id: Size) -> Set<Int> {
  claim every season: Int {
    result.has(season) == any kitten in 0..@cats.size {
      is_parent(self, id, kitten) and @cats[kitten].season == season
    }
  }

  Set.of(@kittens_of(id).map(kitten => @cats[kitten].season))
}

// Cousins aren't close kin, but anyone nearer is, and so is every direct ancestor.
pub fn Family.are_close_kin(self, a: Size, b: Size) -> Bool {
  require a < @cats.size and b < @cats.size
  claim result == are_too_close(self, a, b)

  @is_elder_kin(a, b) or @is_elder_kin(b, a)
}

fn Family.is_elder_kin(self, elder: Size, id: Size) -> Bool {
  @is_ancestor(elder, id)
    or @share_a_parent(elder, id)
    or @parents_of(id).any(parent => @share_a_parent(elder, parent))
}

fn Family.share_a_parent(self, a: Size, b: Size) -> Bool {
  @parents_of(a).any(parent => @parents_of(b).has(parent))
}

fn Family.is_ancestor(self, elder: Size, id: Size) -> Bool {
  require id < @cats.size
  claim result == descends_from(self, id, elder)

  var line = Set.of(@parents_of(id))
  for between in reverse elder..id {
    invariant descends_from(self, id, elder)
      == (line.has(elder)
        or any cat in elder..between { line.has(cat) and descends_from(self, cat, elder) })

    if not line.has(between) { continue }
    for parent in @parents_of(between) { _ = line.add(parent) }
  }

  line.has(elder)
}

// What follows says who is related to whom, for the claims. It shares no code with the above.

pub spec fn is_parent(family: Family, parent: Int, id: Int) -> Bool {
  family.cats.get(id)?.parents is some(pair) and (pair.mother == parent or pair.father == parent)
}

pub spec fn descends_from(family: Family, id: Int, elder: Int) -> Bool {
  claim if result { elder < id }
  decreases max(id, 0)

  pair = family.cats.get(id)?.parents else return false
  is_parent(family, elder, id)
    or descends_from(family, pair.mother, elder)
    or descends_from(family, pair.father, elder)
}

// Half siblings count.
pub spec fn are_siblings(family: Family, a: Int, b: Int) -> Bool {
  family.cats.get(a)?.parents is some(pair)
    and (is_parent(family, pair.mother, b) or is_parent(family, pair.father, b))
}

pub spec fn is_aunt_or_uncle(family: Family, elder: Int, id: Int) -> Bool {
  family.cats.get(id)?.parents is some(pair)
    and (are_siblings(family, elder, pair.mother) or are_siblings(family, elder, pair.father))
}

pub spec fn are_too_close(family: Family, a: Int, b: Int) -> Bool {
  descends_from(family, a, b)
    or descends_from(family, b, a)
    or are_siblings(family, a, b)
    or is_aunt_or_uncle(family, a, b)
    or is_aunt_or_uncle(family, b, a)
}
