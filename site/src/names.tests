test "a name in any script is kept as it's typed, without the spaces round it" {
  name = each(
    "X",
    "Mr. Whiskers",
    "Éclair",
    "たま",
    "مشمش",
    "\u{2764}\u{fe0f}",
    "\u{1f408}\u{200d}\u{2b1b}",
  )
  space = each("", " ", "\u{a0}", "\u{2003}", "\u{3000}")
  expect typed_name("{space}{name}{space}") is some(kept) and kept == name
}

expect typed_name("Mrs. Whiskers") is none

test "names don't run out" {
  var luck = random.new(1), taken = List<Name>()
  for _ in 0..300 { taken.push(unused_name(taken, edit luck)) }
  expect Set.of(taken).size == 300
}

test "a name is taken whatever its capitals or the spaces round it, and so is a numbered one" {
  var luck = random.new(1), taken = List<Name>()
  for name in cat_names.words() {
    taken.push("{name.upper_ascii()}\u{a0}")
    if name != "Fig" { taken.push("{name.lower_ascii()} 2") }
  }

  expect unused_name(taken, edit luck) == "Fig 2"
}

test "of all that Unicode lists as controlling direction, a name can have just the three marks" {
  ranges = unicode.property_ranges("Bidi_Control") else panic("there's no such property")
  var controls = List<Int>()
  for range in ranges.chunks(2) {
    for code in range[0]..=range[1] { controls.push(code) }
  }

  (before, after) = each(("", "Soot"), ("So", "ot"), ("Soot", ""))
  expect controls.filter(code => typed_name("{before}{Char(code)}{after}") is not none)
    == [0x61c, 0x200e, 0x200f]
}
