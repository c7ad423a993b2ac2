import ./sample_coats { every_coat }

test "each look's picture has that look, and only the others that it should" {
  for look in Look.all {
    wider: List<Look> = match look {
      :pastel => [:tortoiseshell]
      :lion => [:ginger]
      :cloud => [:gray]
      :long_calico => [:calico]
      :himalayan => [:dark_point]
      else => []
    }

    expect Look.all.filter(other => other.matches(look.example())) == wider + [look]
  }
}

expect describe(Look.black.example()) == "plain black"
expect describe(Look.tabby.example()) == "brown tabby"
expect describe(Look.tuxedo.example()) == "plain black with white socks"
expect describe(Look.pastel.example()) == "gray tortoiseshell"
expect describe(Look.long_calico.example()) == "long-haired calico with white socks"
expect describe(Look.calico.example()) == "calico with lots of white"
expect describe(Coat { ..Look.cream.example(), white: 2 }) == "cream and white"

expect describe(Coat { ..Look.lilac.example(), is_plain: false, is_pointed: true })
  == "lilac tabby point"

expect describe(Coat { sex: :female, base: :tortoiseshell }) == "striped tortoiseshell"

test "a long-haired cream or lilac isn't a long-haired gray" {
  for look in [Look.cream, :lilac] {
    coat = Coat { ..look.example(), is_long: true }
    expect Look.all.filter(other => other.matches(coat)) == [look]
  }
}

test "a cream point is called one, and counts as a flame point but not as a cream" {
  coat = Coat { ..Look.cream.example(), is_pointed: true }
  expect describe(coat) == "cream point"
  expect Look.all.filter(look => look.matches(coat)) == [Look.flame_point]
}

fn coat_described(text: Str, sex: genes.Sex) -> Coat {
  base: genes.Base = if text.contains("tortoiseshell") or text.contains("calico") {
    :tortoiseshell
  } else if text.contains("ginger") or text.contains("cream") {
    :orange
  } else {
    :black
  }

  has_much_white = text.contains("and white") or text.contains("lots of white")
  Coat {
    sex,
    base,
    white: if has_much_white { 2 } else if text.contains("white socks") { 1 } else { 0 },
    is_gray: text.contains("gray") or text.contains("lilac") or text.contains("cream"),
    is_long: text.contains("long-haired"),
    is_chocolate: text.contains("chocolate") or text.contains("lilac"),
    is_pointed: text.contains("point"),
    is_plain: base != :orange and not text.contains("tabby") and not text.contains("striped"),
  }
}

test "a coat can be read back from its words" {
  for coat in every_coat() { expect coat_described(describe(coat), coat.sex) == coat }
}

// Reads a hint as a player would. The coat needs all that's named before a "no", and nothing that's
// named after it.
fn follows_hint(coat: Coat, hint: Str) -> Bool {
  text = hint.lower_ascii().replace("ginger or cream", "orange fur")
  (wanted, unwanted) = text.cut_text(" no ")
  terms: List<(Text, Bool)> = [
    ("black fur", coat.base == :black),
    ("black and plain", coat.base == :black),
    ("orange", coat.base != :black),
    ("orange fur", coat.base == :orange),
    ("orange on every x", coat.base == :orange),
    ("ginger", coat.base == :orange and not coat.is_gray),
    ("one orange x and one black", coat.base == :tortoiseshell),
    ("tortoiseshell or calico", coat.base == :tortoiseshell),
    ("a calico", coat.base == :tortoiseshell and coat.white > 0),
    ("white", coat.white > 0),
    ("gray", coat.is_gray),
    ("long hair", coat.is_long),
    ("chocolate", coat.is_chocolate),
    ("plain", coat.is_plain),
    ("stripes", not coat.is_plain),
  ]

  // The album says once, for all its hints, that points have to be asked for.
  coat.is_pointed == wanted.contains("points") and terms.all(((term, has)) => if has {
    not (unwanted else "").contains(term)
  } else {
    not wanted.contains(term)
  })
}

test "a kitten has a look just when it's what the album's hint asks for" {
  coats = every_coat()
  misleading = Look.all.filter(
    look => coats.any(coat => follows_hint(coat, look.recipe) != look.matches(coat))
  )
  expect misleading == []
}
