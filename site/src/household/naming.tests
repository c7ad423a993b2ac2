test "a cat keeps its name to itself while it's staying, promised or gone" {
  var luck = random.new(1), household = Household(edit luck)
  steps = each(0..3)
  if steps >= 1 { household.find_home(0, edit luck) }
  if steps >= 2 { household.rest(edit luck) }
  before = copy household
  household.rename(2, "sOOT")
  expect household == before and household.namesake(2, "sOOT") == "Soot"
  household.rename(0, "sOOT")
  expect household.family().cats[0].name == "sOOT"
}

test "no kitten or stray is given a name that a cat has in other capitals" {
  var luck = random.new(1), household = Household(edit luck), picked = Set<Text>()
  household.rename(3, "acorn")
  household.pair(soot_and_marmalade, edit luck)
  while household.unmet() > 1 { household.meet_kitten(edit luck) }
  for id in household.family().ids() { household.find_home(id, edit luck) }

  // There are enough tries for every name that's free to come up.
  for _ in 0..1000 {
    var later = copy household
    later.meet_kitten(edit luck)
    later.rest(edit luck)
    for name in later.taken_names() { _ = picked.add(name) }
  }

  expect picked.has("Almond") and not picked.has("Acorn")
}

fn can_stand_beside(one: Name, other: Name) -> Bool {
  var luck = random.new(1), household = Household(edit luck)
  household.rename(0, one)
  household.rename(1, other)
  household.taken_names()[..2] == [one, other]
}

test "names are the same if only their capitals, end spaces or encoding differ" {
  (one, other) = each(
    ("Éclair", "éCLAIR"),
    ("Éclair", "E\u{301}clair"),
    ("γάτος", "ΓΆΤΟΣ"),
    ("Ruß", "RUSS"),
    // An earlier version of the page saved such spaces.
    ("\u{3000}Soot\u{a0}", "Soot"),
  )
  expect not can_stand_beside(one, other) and not can_stand_beside(other, one)
}

test "names that merely look alike are different" {
  (one, other) = each(
    ("Éclair", "Eclair"),
    ("Soot", "S\u{43e}ot"),
    ("Soot", "So\u{200b}ot"),
    ("Soot", "\u{ff33}oot"),
    ("Mr Tib", "Mr  Tib"),
  )
  expect can_stand_beside(one, other)
}

test "whatever the player tries, no two cats share a name" (seed: u16) {
  set_time_limit(120s)

  var luck = random.new(seed), household = Household(edit luck)
  for _ in 0..200 {
    var cats = copy household.family().cats
    if household.stray is some(stray) { cats.push(stray.cat) }
    expect Set.of(cats.map(cat => cat.name.lower_ascii())).size == cats.size

    // Try names that cats have, and names that the game might pick later.
    id = luck.below(cats.size)
    match luck.below(6) {
      0 => household.rename(id, cats[luck.below(cats.size)].name.upper_ascii())
      1 => household.rename(id, names.unused_name([], edit luck).lower_ascii())
      else => try_a_move(edit household, edit luck)
    }
  }
}
