// Which cats must have a gene. This is logic and not arithmetic, so no rounding can make a likely
// gene certain.
import ./evidence { Evidence, allows }
import ./genes { Copies }

pub type Finding =
  | open
  | shown
  // Both parents have two copies, so this cat does too, under its orange fur.
  | from_both_parents
  // That parent has two copies, and had to pass one on.
  | from_parent(Size)
  // That kitten shows the gene, so it got a copy from each parent.
  | from_kitten(Size)

pub fn Finding.least_copies(self) -> Copies {
  match self {
    :open => 0
    :from_parent(_) | :from_kitten(_) => 1
    :shown | :from_both_parents => 2
  }
}

// Gives a finding for each cat.
pub fn findings(evidence: Evidence) -> List<Finding> {
  claim result.size == evidence.clues.size

  // What's called certain holds however the evidence might be explained.
  claim every copies: List<Copies> {
    if allows(evidence, copies) {
      every cat in 0..result.size { copies[cat] >= result[cat].least_copies() }
    }
  }

  claim every cat in 0..result.size { is_grounded(evidence, result, cat) }

  has_two = must_have_two(evidence)
  List.filled_by(has_two.size, cat => finding(evidence, has_two, cat))
}

// Whether a cat's finding names the right relatives, since its profile gives them as the reason.
pub spec fn is_grounded(evidence: Evidence, found: [Finding], cat: Size) -> Bool {
  clues = evidence.clues
  (found[cat] == :shown) == (clues[cat].sign == :shown) and match found[cat] {
    :open | :shown => true
    :from_both_parents => clues[cat].parents is some(pair)
      and found[pair.mother].least_copies() == 2
      and found[pair.father].least_copies() == 2
    :from_parent(parent) =>
      clues[cat].parents is some(pair) and pair.has(parent) and found[parent].least_copies() == 2
    :from_kitten(kitten) => kitten < clues.size
      and clues[kitten].sign == :shown
      and clues[kitten].parents is some(pair)
      and pair.has(cat)
  }
}

pub fn must_have_two(evidence: Evidence) -> List<Bool> {
  claim result.size == evidence.clues.size
  claim every cat in 0..result.size {
    result[cat]
      == (evidence.clues[cat].sign == :shown
        or (evidence.clues[cat].parents is some(pair)
          and result[pair.mother]
          and result[pair.father]))
  }

  claim every copies: List<Copies> {
    if allows(evidence, copies) {
      every cat in 0..result.size {
        if result[cat] { copies[cat] == 2 }
      }
    }
  }

  var has_two = List<Bool>()
  for clue in evidence.clues {
    gets_two = clue.parents is some(pair) and has_two[pair.mother] and has_two[pair.father]
    has_two.push(clue.sign == :shown or gets_two)
  }

  has_two
}

fn finding(evidence: Evidence, has_two: [Bool], cat: Size) -> Finding {
  clue = evidence.clues[cat]
  if clue.sign == :shown { return :shown }
  if has_two[cat] { return :from_both_parents }
  if clue.parents is some(pair) {
    if has_two[pair.mother] { return :from_parent(pair.mother) }
    if has_two[pair.father] { return :from_parent(pair.father) }
  }

  telltale = evidence.clues.find_where(
    other => other.sign == :shown and other.parents is some(pair) and pair.has(cat)
  )
  if telltale is some(kitten) { :from_kitten(kitten) } else { :open }
}

// Nothing certain is missed. If the evidence came from real cats, then for any cat that's left
// open, there's a way to explain it all in which that cat has no copy.
pub proof fn open_cats_may_be_clear(evidence: Evidence, truth: [Copies], cat: Size) {
  require allows(evidence, truth)
  require cat < evidence.clues.size and findings(evidence)[cat] == :open
  claim allows(evidence, explanation_without(must_have_two(evidence), cat))
  claim explanation_without(must_have_two(evidence), cat)[cat] == 0
}

spec fn explanation_without(has_two: [Bool], cat: Size) -> [Copies] {
  range_list(0, has_two.size)
    .map(other => if has_two[other] { 2 } else if other == cat { 0 } else { 1 })
}
