// What the player has seen of one gene. The odds and the certain marks are worked out from this
// alone, and it has nowhere to keep a cat's real genes.
import json { Json }
import ./genes { Copies, Sign, can_inherit }

// Cats are numbered in the order that the player met them.
pub data Parents { mother: Size, father: Size } where mother != father
pub Parents is Json

pub data Clue { sign: Sign, parents: Parents? = none }

pub type Evidence { pub readonly clues: List<Clue> }
  claim every cat in 0..@clues.size { come_before(@clues[cat].parents, cat) }

pub fn Evidence.new(take clues: List<Clue>) -> Evidence {
  proved require every cat in 0..clues.size { come_before(clues[cat].parents, cat) }

  Evidence { clues }
}

pub fn come_before(parents: Parents?, cat: Int) -> Bool {
  pair = parents else return true
  pair.mother < cat and pair.father < cat
}

pub fn Parents.has(self, cat: Int) -> Bool { @mother == cat or @father == cat }

// Whether the cats could really have these numbers of copies, for all that the player knows.
pub spec fn allows(evidence: Evidence, copies: [Copies]) -> Bool {
  copies.size == evidence.clues.size
    and every cat in 0..copies.size { fits(evidence.clues[cat], copies[cat], copies) }
}

pub spec fn fits(clue: Clue, own: Copies, copies: [Copies]) -> Bool {
  clue.sign.allows(own) and match clue.parents {
    some(pair) => can_inherit(own, copies[pair.mother], copies[pair.father])
    none => true
  }
}
