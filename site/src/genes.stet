// The simplified coat genes: what a cat has, what shows, and what a kitten inherits.
import json { Json }
import random { Rng }

// These genes are recessive. Two copies show in the coat, and a single copy hides. `frequency` is
// the chance that any one copy in a stray is the recessive kind.
pub table Gene | label: Str  | noun: Str      | frequency: F64 {
  gray         | "Gray"      | "gray"         | 0.4
  long         | "Long hair" | "long hair"    | 0.35
  chocolate    | "Chocolate" | "chocolate"    | 0.3
  points       | "Points"    | "points"       | 0.25
  plain        | "Plain"     | "a plain coat" | 0.6
}

const orange_frequency = 0.3
const white_frequency = 0.2

pub type Copies = Int where 0 <= it <= 2
pub type Sex = female | male
pub type Pigment = black | orange
pub type Base = black | orange | tortoiseshell

// What a coat says about a recessive gene. Where it's masked, the coat says nothing at all.
pub type Sign = shown | not_shown | masked

// All that can be seen of a cat's genes.
pub data Coat {
  sex: Sex,
  base: Base,
  white: Copies = 0,
  is_gray: Bool = false,
  is_long: Bool = false,
  is_chocolate: Bool = false,
  is_pointed: Bool = false,
  is_plain: Bool = false,
}

// The orange or black gene is on the X chromosome. A male has a Y in place of his father's X.
pub data Genome {
  mothers_x: Pigment,
  fathers_x: Pigment? = none,
  white: Copies = 0,
  gray: Copies = 0,
  long: Copies = 0,
  chocolate: Copies = 0,
  points: Copies = 0,
  plain: Copies = 0,
}

pub Gene is Json
pub Sex is Json
pub Pigment is Json
pub Base is Json
pub Coat is Json
pub Genome is Json

pub fn Coat.shows(self, gene: Gene) -> Bool {
  match gene {
    :gray => @is_gray
    :long => @is_long
    :chocolate => @is_chocolate
    :points => @is_pointed
    :plain => @is_plain
  }
}

// Chocolate and plain only act on black fur, so an orange cat is striped whatever it has.
pub fn Coat.sign(self, gene: Gene) -> Sign {
  if @base == :orange and gene is :chocolate | :plain { return :masked }
  if @shows(gene) { :shown } else { :not_shown }
}

pub fn Sign.allows(self, copies: Copies) -> Bool {
  match self {
    :shown => copies == 2
    :not_shown => copies < 2
    :masked => true
  }
}

pub fn Genome.copies(self, gene: Gene) -> Copies {
  match gene {
    :gray => @gray
    :long => @long
    :chocolate => @chocolate
    :points => @points
    :plain => @plain
  }
}

pub fn with_copies(take genome: Genome, gene: Gene, copies: Copies) -> Genome {
  match gene {
    :gray => genome.gray = copies
    :long => genome.long = copies
    :chocolate => genome.chocolate = copies
    :points => genome.points = copies
    :plain => genome.plain = copies
  }

  genome
}

pub fn Genome.sex(self) -> Sex {
  if @fathers_x is none { :male } else { :female }
}

fn Genome.base(self) -> Base {
  if @fathers_x is some(other) and other != @mothers_x { return :tortoiseshell }
  if @mothers_x == :orange { :orange } else { :black }
}

pub fn Genome.coat(self) -> Coat {
  // A coat never misleads, and it gives away nothing that orange fur masks.
  claim every gene: Gene { result.sign(gene).allows(@copies(gene)) }
  claim every gene: Gene {
    if result.sign(gene) == :masked { not result.shows(gene) }
  }

  claim if result.base == :tortoiseshell { result.sex == :female }

  // It takes two copies to show, and orange fur masks just chocolate and plain.
  claim every gene: Gene {
    result.shows(gene)
      == (@copies(gene) == 2 and not (result.base == :orange and gene is :chocolate | :plain))
  }

  base = @base()
  Coat {
    sex: @sex(),
    base,
    white: @white,
    is_gray: @gray == 2,
    is_long: @long == 2,
    is_chocolate: @chocolate == 2 and base != :orange,
    is_pointed: @points == 2,
    is_plain: @plain == 2 and base != :orange,
  }
}

// Mendel's rule. A parent with two copies must pass one on, and a parent with none can't.
pub fn can_inherit(kitten: Copies, mother: Copies, father: Copies) -> Bool {
  mother / 2 + father / 2 <= kitten <= min(mother, 1) + min(father, 1)
}

// Most other claims rest on that rule, so it's checked against what each parent can give.
pub proof fn one_copy_comes_from_each_parent(kitten: Copies, mother: Copies, father: Copies) {
  claim can_inherit(kitten, mother, father)
    == any egg in 0..=1 { can_give(mother, egg) and can_give(father, kitten - egg) }
}

spec fn can_give(parent: Copies, given: Int) -> Bool {
  (given == 0 and parent < 2) or (given == 1 and parent > 0)
}

pub fn Genome.could_be_born_to(self, mother: Genome, father: Genome) -> Bool {
  (@mothers_x == mother.mothers_x or mother.fathers_x == @mothers_x)
    and (@fathers_x is none or @fathers_x == father.mothers_x)
    and can_inherit(@white, mother.white, father.white)
    and Gene.all.all(gene => can_inherit(@copies(gene), mother.copies(gene), father.copies(gene)))
}

pub fn conceive(mother: Genome, father: Genome, edit luck: Rng) -> Genome {
  claim result.could_be_born_to(mother, father)

  other_x = mother.fathers_x else mother.mothers_x
  Genome {
    mothers_x: if luck.chance(0.5) { mother.mothers_x } else { other_x },
    fathers_x: if luck.chance(0.5) { father.mothers_x } else { none },
    white: inherit(mother.white, father.white, edit luck),
    gray: inherit(mother.gray, father.gray, edit luck),
    long: inherit(mother.long, father.long, edit luck),
    chocolate: inherit(mother.chocolate, father.chocolate, edit luck),
    points: inherit(mother.points, father.points, edit luck),
    plain: inherit(mother.plain, father.plain, edit luck),
  }
}

fn inherit(mother: Copies, father: Copies, edit luck: Rng) -> Copies {
  claim can_inherit(result, mother, father)

  from_mother = if luck.below(2) < mother { 1 } else { 0 }
  from_father = if luck.below(2) < father { 1 } else { 0 }
  from_mother + from_father
}

// A cat from the neighborhood. The odds start from the same frequencies that this draws from.
pub fn stray(sex: Sex, edit luck: Rng) -> Genome {
  claim result.sex() == sex

  Genome {
    mothers_x: draw_pigment(edit luck),
    fathers_x: if sex == :female { draw_pigment(edit luck) } else { none },
    white: draw_copies(white_frequency, edit luck),
    gray: draw_copies(Gene.gray.frequency, edit luck),
    long: draw_copies(Gene.long.frequency, edit luck),
    chocolate: draw_copies(Gene.chocolate.frequency, edit luck),
    points: draw_copies(Gene.points.frequency, edit luck),
    plain: draw_copies(Gene.plain.frequency, edit luck),
  }
}

// The genes are independent, so giving it two copies leaves the rest as likely as in any stray.
// Passing over those whose orange fur would mask them leaves the other colors in proportion.
pub fn stray_showing(gene: Gene, sex: Sex, edit luck: Rng) -> Genome {
  claim result.sex() == sex and result.coat().shows(gene)

  loop {
    genome = with_copies(stray(sex, edit luck), gene, 2)
    if genome.coat().shows(gene) { return genome }
  }
}

fn draw_pigment(edit luck: Rng) -> Pigment {
  if luck.chance(orange_frequency) { :orange } else { :black }
}

fn draw_copies(frequency: F64, edit luck: Rng) -> Copies {
  first = if luck.chance(frequency) { 1 } else { 0 }
  second = if luck.chance(frequency) { 1 } else { 0 }
  first + second
}

// The rule for orange and black, as a player sees it in the coats. A son's father has no say.
pub table follows_orange_rule(sex: Sex, mother: Base, father: Base, kitten: Base) -> Bool {
  :male   | :black or :tortoiseshell  | _       | :black         => true
  :male   | :orange or :tortoiseshell | _       | :orange        => true
  :female | :black or :tortoiseshell  | :black  | :black         => true
  :female | :black or :tortoiseshell  | :orange | :tortoiseshell => true
  :female | :orange or :tortoiseshell | :black  | :tortoiseshell => true
  :female | :orange or :tortoiseshell | :orange | :orange        => true
  _       | _                         | _       | _              => false
}

pub proof fn orange_follows_the_x(kitten: Genome, mother: Genome, father: Genome) {
  require father.sex() == :male and kitten.could_be_born_to(mother, father)
  claim follows_orange_rule(
    kitten.coat().sex,
    mother.coat().base,
    father.coat().base,
    kitten.coat().base,
  )
}
