import ./family { Cat }
import ./genes { Coat }
import ./sample_litters { family_of }

const tortoiseshell = Coat { sex: :female, base: :tortoiseshell }
const black_tom = Coat { sex: :male, base: :black }
const ginger_tom = Coat { sex: :male, base: :orange }

fn reasons(family: Family, gene: Gene) -> List<Text> {
  family.ids().map(id => reason(family, id, gene, family.readings(gene)))
}

test "a kitten whose orange fur masks a gene isn't counted as evidence against it" {
  family = family_of(tortoiseshell, black_tom, [ginger_tom, black_tom])
  expect reasons(family, :gray)[0].contains(" 2 kittens don’t show it")
  expect reasons(family, :plain)[0].contains(" 1 kitten doesn’t show it")
}

test "two copies under orange fur are put down to both parents" {
  family = family_of(
    Coat { ..tortoiseshell, is_chocolate: true },
    Coat { ..black_tom, is_chocolate: true },
    [ginger_tom],
  )
  expect reasons(family, :chocolate) == [
    "It takes two copies to show, so every kitten will get one.",
    "It takes two copies to show, so every kitten will get one.",
    "His parents both have two copies, so there are two under that orange fur.",
  ]
}

test "a copy that had to be passed on is put down to the parent with two" {
  gray_mother = Coat { ..tortoiseshell, is_gray: true }
  expect reasons(family_of(gray_mother, black_tom, [black_tom]), :gray)[2]
    == "His mother Mum has two copies, and had to pass one on."

  gray_father = Coat { ..black_tom, is_gray: true }
  expect reasons(family_of(tortoiseshell, gray_father, [tortoiseshell]), :gray)[2]
    == "Her father Dad has two copies, and had to pass one on."
}

test "a carrier is given away by the first kitten that shows the gene" {
  gray = Coat { ..black_tom, is_gray: true }
  family =
    family_of(tortoiseshell, black_tom, [black_tom, gray, gray], names: ["Ink", "Ash", "Fog"])
  expect reasons(family, :gray)[..2] == [
    "Her kitten Ash shows it, which takes a copy from each parent.",
    "His kitten Ash shows it, which takes a copy from each parent.",
  ]
}

test "open odds are traced to the neighborhood, or to each parent's own mark" {
  // A masked kitten says nothing, so both parents keep a stray's odds.
  expect reasons(family_of(tortoiseshell, ginger_tom, [ginger_tom]), :chocolate) == [
    "Her odds start from how common it is in strays.",
    "His odds start from how common it is in strays. Orange fur would hide even two copies.",
    "His odds start from Mum (46%) and Dad (51%). Orange fur would hide even two copies.",
  ]

  expect reasons(family_of(tortoiseshell, black_tom, [black_tom]), :gray)[0]
    == "Her odds start from how common it is in strays. 1 kitten doesn’t show it, but that can’t rule it out."
}

test "a cat's story counts its litters up to retirement" {
  var family = family_of(tortoiseshell, black_tom, [black_tom])
  expect story(family, 2) == "Born to Mum and Dad in season 2. No litters."
  for season in [3, 4] { family.add(Cat { ..family.cats[2], season }) }
  expect story(family, 0) == "Came as a stray in season 1. Has had 3 of at most 4 litters."
  family.add(Cat { ..family.cats[2], season: 5 })
  expect story(family, 0) == "Came as a stray in season 1. Retired after 4 litters."
}
