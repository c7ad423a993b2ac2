// What the chart says over each cat about one gene.
import ./certainty { Finding, findings }
import ./evidence { Evidence, allows }
import ./genes { Copies }
import ./inference { Spread }

// A chance for people to read. It can't be 0% or 100%, however it was rounded.
pub type Percent = Int where 1 <= it <= 99
pub type Chance = under_one | about(Percent) | over_ninety_nine

// How likely a thing is, given that it can happen at all. Only deduction makes it certain.
pub type Likelihood = certain | maybe(Chance)

pub type Mark = shows | certain | maybe(Chance)

pub data Reading { finding: Finding, spread: Spread }

pub fn Chance.new(probability: F64) -> Chance {
  percent = (probability * 100.0 + rounding_slack).round().to_int_clamped(0, 100)
  match percent {
    0 => :under_one
    100 => :over_ninety_nine
    else => :about(percent)
  }
}

// A chance such as 12.5% always rounds up, even if the sums came out a hair under it.
const rounding_slack = 0.000000001

pub fn Chance.label(self) -> Text {
  claim result.ends_with("%")

  match self {
    :under_one => "<1%"
    :about(percent) => "{percent}%"
    :over_ninety_nine => ">99%"
  }
}

// For putting chances in order as they're shown.
pub table Chance.rank(self) -> Int {
  :under_one        => 0
  :about(percent)   => percent
  :over_ninety_nine => 100
}

pub fn Likelihood.label(self) -> Text {
  claim (result == "certain") == (self == :certain)

  match self {
    :certain => "certain"
    :maybe(chance) => chance.label()
  }
}

// The same in the forecast's words, as a share of the kittens.
pub fn Likelihood.share_label(self) -> Text {
  claim (result == "all") == (self == :certain) and result != "none"

  match self {
    :certain => "all"
    :maybe(chance) => chance.label()
  }
}

// A certainty ranks above every chance.
pub fn Likelihood.rank(self) -> Int {
  match self {
    :certain => Chance.over_ninety_nine.rank() + 1
    :maybe(chance) => chance.rank()
  }
}

pub fn Mark.label(self) -> Text {
  claim (result == "shows") == (self == :shows)
  claim (result == "certain") == (self == :certain)

  match self {
    :shows => "shows"
    :certain => "certain"
    :maybe(chance) => chance.label()
  }
}

// The chance of at least one copy.
pub fn Reading.chance(self) -> F64 { @spread[1] + @spread[2] }

pub fn Reading.mark(self) -> Mark {
  match @finding {
    :shown => :shows
    :open => :maybe(Chance(@chance()))
    else => :certain
  }
}

// Gives a reading for each cat.
pub fn readings(evidence: Evidence, frequency: F64) -> List<Reading> {
  claim result.size == evidence.clues.size
  claim every cat in 0..result.size { result[cat].finding == findings(evidence)[cat] }

  // Only a cat that the deduction leaves open is given odds.
  claim every cat in 0..result.size {
    (result[cat].mark() is :maybe(_)) == (result[cat].finding == :open)
  }

  // A gene is marked certain only if the cat has it in every explanation of the evidence.
  claim every copies: List<Copies> {
    if allows(evidence, copies) {
      every cat in 0..result.size {
        if result[cat].mark() == :certain { copies[cat] >= 1 }
      }
    }
  }

  found = findings(evidence)
  spreads = inference.spreads(evidence, frequency)
  List.filled_by(found.size, cat => Reading { finding: found[cat], spread: spreads[cat] })
}
