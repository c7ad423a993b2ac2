import ./family { Cat }

const pair = Parents { mother: 0, father: 1 }
const black_mother = Coat { sex: :female, base: :black }
const black_father = Coat { sex: :male, base: :black }

fn forecast_after(mother: Coat, father: Coat, kittens: [Coat]) -> Forecast {
  var family = Family()
  for coat in [mother, father] { family.add(Cat { name: "Parent", coat }) }
  for coat in kittens { family.add(Cat { name: "Kitten", coat, parents: pair }) }
  Forecast(family, pair)
}

test "sons follow their mother, and daughters both parents" {
  forecast = forecast_after(black_mother, Coat { sex: :male, base: :orange, white: 1 }, [])
  expect forecast.label(coat => coat.sex == :male and coat.base == :black) == "50%"
  expect forecast.label(coat => coat.sex == :female and coat.base == :tortoiseshell) == "50%"
  expect forecast.label(coat => coat.base == :orange or coat.white == 2) == "none"
  expect forecast.label(coat => coat.white == 1) == "50%"
  expect (forecast.chance(_ => true) - 1.0).abs() < 0.000001
}

test "the chance of a gray kitten follows what the pair has had" {
  gray = Coat { ..black_father, is_gray: true }
  expect forecast_after(black_mother, black_father, []).label(coat => coat.is_gray) == "8%"
  expect forecast_after(black_mother, black_father, [gray]).label(coat => coat.is_gray) == "25%"
  expect forecast_after(Coat { ..gray, sex: :female }, gray, []).label(coat => coat.is_gray)
    == "all"
}

test "parents' odds depend on each other once they've had a kitten" {
  // Both carry gray 16 times in 49. A black kitten makes that 12 in 45, and a quarter of it is
  // 1/15.
  chance = forecast_after(black_mother, black_father, [black_father]).chance(coat => coat.is_gray)
  expect (chance - 1.0 / 15.0).abs() < 0.000001
}
