// Words for coats, and the looks that the album collects and that neighbors wish for.
import json { Json }
import ./genes { Coat }

pub table Look  | label: Str           | hearts: Int | recipe: Str {
  tabby         | "brown tabby"        | 1           | "Black fur and stripes, with no gray or chocolate"
  black         | "plain black"        | 1           | "Black and plain, with no white, gray or chocolate"
  ginger        | "ginger"             | 1           | "Orange on every X, with no gray"
  tortoiseshell | "tortoiseshell"      | 1           | "One orange X and one black, with no white"
  tuxedo        | "tuxedo"             | 1           | "Black and plain, with white but no gray or chocolate"
  calico        | "calico"             | 1           | "One orange X and one black, with some white"
  gray          | "gray"               | 2           | "Black fur softened by gray, with no chocolate"
  cream         | "cream"              | 2           | "Orange fur, softened by gray"
  chocolate     | "chocolate"          | 2           | "Black fur warmed by chocolate, with no gray"
  pastel        | "pastel patchwork"   | 2           | "A tortoiseshell or calico, softened by gray"
  lion          | "long-haired ginger" | 2           | "Ginger, with long hair"
  dark_point    | "dark point"         | 2           | "Points, with no orange"
  cloud         | "long-haired gray"   | 3           | "Gray and long hair, with no orange or chocolate"
  lilac         | "lilac"              | 3           | "Gray and chocolate together, with no orange"
  flame_point   | "flame point"        | 3           | "Points on a ginger or cream"
  patched_point | "patchwork point"    | 3           | "Points on a tortoiseshell or calico"
  long_calico   | "long-haired calico" | 3           | "A calico, with long hair"
  himalayan     | "long-haired point"  | 3           | "Points and long hair together"
}

pub Look is Json

pub fn Look.matches(self, coat: Coat) -> Bool {
  claim result == has_look(coat, self)

  (color, is_patched) = (shade(coat), coat.base == :tortoiseshell)
  if coat.is_pointed {
    return match self {
      :dark_point => coat.base == :black
      :flame_point => coat.base == :orange
      :patched_point => is_patched
      :himalayan => coat.is_long
      else => false
    }
  }

  if is_patched {
    return match self {
      :tortoiseshell => coat.white == 0
      :calico => coat.white > 0
      :pastel => coat.is_gray
      :long_calico => coat.white > 0 and coat.is_long
      else => false
    }
  }

  match self {
    :tabby => color == :black and not coat.is_plain
    :black => color == :black and coat.is_plain and coat.white == 0
    :tuxedo => color == :black and coat.is_plain and coat.white > 0
    :ginger => color == :ginger
    :gray => color == :gray
    :cream => color == :cream
    :chocolate => color == :chocolate
    :lilac => color == :lilac
    :lion => color == :ginger and coat.is_long
    :cloud => color == :gray and coat.is_long
    else => false
  }
}

// What each look asks for, gene by gene. It shares no code with `matches`, which it checks.
pub spec fn has_look(coat: Coat, look: Look) -> Bool {
  (black, orange, patched) =
    (coat.base == :black, coat.base == :orange, coat.base == :tortoiseshell)
  (gray, chocolate) = (coat.is_gray, coat.is_chocolate)
  needs_points = look is :dark_point | :flame_point | :patched_point | :himalayan
  coat.is_pointed == needs_points and match look {
    :tabby => black and not gray and not chocolate and not coat.is_plain
    :black => black and not gray and not chocolate and coat.is_plain and coat.white == 0
    :tuxedo => black and not gray and not chocolate and coat.is_plain and coat.white > 0
    :gray => black and gray and not chocolate
    :cloud => black and gray and not chocolate and coat.is_long
    :chocolate => black and chocolate and not gray
    :lilac => black and chocolate and gray
    :dark_point => black
    :ginger => orange and not gray
    :lion => orange and not gray and coat.is_long
    :cream => orange and gray
    :flame_point => orange
    :tortoiseshell => patched and coat.white == 0
    :calico => patched and coat.white > 0
    :long_calico => patched and coat.white > 0 and coat.is_long
    :pastel => patched and gray
    :patched_point => patched
    :himalayan => coat.is_long
  }
}

// No kitten is born without a look.
pub proof fn every_coat_has_a_look(coat: Coat) {
  claim any look: Look { look.matches(coat) }
}

// A coat to draw where there's no such kitten yet.
pub fn Look.example(self) -> Coat {
  black = Coat { sex: :female, base: :black, is_plain: true }
  orange = Coat { sex: :female, base: :orange }
  patched = Coat { ..black, base: :tortoiseshell }
  match self {
    :tabby => Coat { ..black, is_plain: false }
    :black => black
    :ginger => orange
    :tortoiseshell => patched
    :tuxedo => Coat { ..black, white: 1 }
    :calico => Coat { ..patched, white: 2 }
    :gray => Coat { ..black, is_gray: true }
    :cream => Coat { ..orange, is_gray: true }
    :chocolate => Coat { ..black, is_chocolate: true }
    :pastel => Coat { ..patched, is_gray: true }
    :lion => Coat { ..orange, is_long: true }
    :dark_point => Coat { ..black, is_pointed: true }
    :cloud => Coat { ..black, is_gray: true, is_long: true }
    :lilac => Coat { ..black, is_gray: true, is_chocolate: true }
    :flame_point => Coat { ..orange, is_pointed: true }
    :patched_point => Coat { ..patched, is_pointed: true }
    :long_calico => Coat { ..patched, white: 1, is_long: true }
    :himalayan => Coat { ..black, is_pointed: true, is_long: true }
  }
}

pub type Shade = black | gray | chocolate | lilac | ginger | cream

pub fn orange_shade(coat: Coat) -> Shade {
  if coat.is_gray { :cream } else { :ginger }
}

// The color of the fur, which on a tortoiseshell is the color between the orange patches.
pub fn shade(coat: Coat) -> Shade {
  if coat.base == :orange {
    orange_shade(coat)
  } else {
    dark_shade(coat.is_gray, coat.is_chocolate)
  }
}

table dark_shade(is_gray: Bool, is_chocolate: Bool) -> Shade {
  false | false => :black
  true  | false => :gray
  false | true  => :chocolate
  true  | true  => :lilac
}

// Says what a coat shows, as in "long-haired gray tabby with white socks".
pub fn describe(coat: Coat) -> Text {
  var words = List<Text>()
  if coat.is_long { words.push("long-haired") }
  words.push(if coat.base == :tortoiseshell { patched_words(coat) } else { unpatched_words(coat) })
  if coat.is_pointed { words.push("point") }
  if coat.white == 1 { words.push("with white socks") }
  if coat.white == 2 {
    words.push(if coat.base == :tortoiseshell { "with lots of white" } else { "and white" })
  }

  words.join(" ")
}

fn unpatched_words(coat: Coat) -> Text {
  color = shade(coat)
  if coat.base == :orange { return color.name }
  if coat.is_plain { return "plain {color.name}" }
  if color == :black { "brown tabby" } else { "{color.name} tabby" }
}

fn patched_words(coat: Coat) -> Text {
  stripes = if coat.is_plain { "" } else { "striped " }
  color = if shade(coat) == :black { "" } else { "{shade(coat).name} " }
  pattern = if coat.white > 0 { "calico" } else { "tortoiseshell" }
  "{stripes}{color}{pattern}"
}
