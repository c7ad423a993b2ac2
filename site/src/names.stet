// Names for cats and for neighbors.
import random { Rng }
import unicode
import ./family { Name }

const cat_names = """
  Acorn Almond Apricot Aster Bagel Basil Bean Beetle Biscuit Bobbin Bonbon Briar Brioche Button
  Caper Cashew Chai Chestnut Chive Cinder Clove Clover Cobweb Comet Cricket Crouton Crumb Crumpet
  Damson Dill Doodle Dumpling Echo Ember Fable Fennel Fern Fig Finch Flint Fudge Gnocchi Hazel
  Heron Hobnob Inkwell Iris Ivy Jam Jasper Kipper Kiwi Lark Lentil Lichen Linnet Loaf Lupin Lotus
  Mallow Mango Maple Marble Medlar Minnow Miso Mitten Mochi Moss Moth Muffin Nettle Nimbus Noodle
  Nori Nutmeg Oats Olive Opal Orzo Otter Parsnip Peach Pebble Pepper Pesto Pickle Pip Plum Poppy
  Pretzel Puddle Quill Quince Radish Raisin Rhubarb Rook Rye Saffron Sage Scone Sesame Sorrel
  Sprout Tansy Teasel Thimble Thistle Toast Toffee Truffle Tuppence Turnip Velvet Waffle Walnut
  Willow Wren Yarrow
  """

pub const neighbors: List<Text> = [
  "Mrs. Okafor", "Old Tomas", "Priya", "Dr. Lindqvist", "Captain Reyes", "Noor", "Mr. Abernathy",
  "Yuki", "Grandma Bea", "Mateo", "Sister Agnes", "Kwame", "Ms. Delacroix", "Ivo",
]

// Capitals don't make a name different, and nor do spaces at either end.
pub spec fn are_same(one: Str, other: Str) -> Bool {
  unicode.name_key(one) == unicode.name_key(other)
}

// Picks a name that isn't taken. When all have been used, they come round again with a number.
pub fn unused_name(taken: [Name], edit luck: Rng) -> Name {
  claim every name in taken { not are_same(name, result) }

  keys = Set.of(taken.map(name => unicode.name_key(name)))
  var round = 1
  loop {
    suffix = if round == 1 { "" } else { " {round}" }
    free = cat_names.words()
      .list()
      .map(name => "{name}{suffix}")
      .filter(name => not keys.has(unicode.name_key(name)))
    if luck.choice(free) is some(name) { return name }
    round += 1
  }
}

// The name that a player means by what they've typed. Name itself asks for less, since a game
// that's already saved has to stay readable.
pub fn typed_name(typed: Str) -> Name? {
  claim (result is not none) == is_fit(unicode.trim(typed))
  claim if result is some(name) { name == unicode.trim(typed) }

  name = try Name.of(unicode.trim(typed))
  if flaw_in(name) is none { name } else { none }
}

pub type Flaw = turns_text | blank

pub fn flaw_in(typed: Str) -> Flaw? {
  if typed.chars.any(c => c is '\u{202a}'..='\u{202e}' | '\u{2066}'..='\u{2069}') {
    return :turns_text
  }

  if typed.chars.all(is_blank) { :blank } else { none }
}

// Unicode's lists leave out the Braille blank, and the stand-in for an embedded object.
fn is_blank(c: Char) -> Bool {
  c.is_space() or unicode.is_default_ignorable(c) or c is '\u{2800}' | '\u{fffc}'
}

// A name has something in it to see, and nothing that embeds, overrides or isolates a direction,
// which would carry on into the words after it.
spec fn is_fit(name: Str) -> Bool {
  1 <= name.char_count() <= 12
    and (any c in name.chars {
      not c.is_space()
        and not unicode.is_default_ignorable(c)
        and c != '\u{2800}'
        and c != '\u{fffc}'
    })
    and every c in name.chars {
      not (0x202a <= Int(c) <= 0x202e or 0x2066 <= Int(c) <= 0x2069)
    }
}
