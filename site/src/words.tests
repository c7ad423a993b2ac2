import ./family { Cat }
import ./genes { Coat }

test "a kitten whose orange fur masks a gene isn't counted as evidence against it" {
  var family = Family()
  parents = Parents { mother: 0, father: 1 }
  family.add(Cat { name: "Mum", coat: Coat { sex: :female, base: :tortoiseshell } })
  family.add(Cat { name: "Dad", coat: Coat { sex: :male, base: :black } })
  family.add(Cat { name: "Red", coat: Coat { sex: :male, base: :orange }, parents })
  family.add(Cat { name: "Ink", coat: Coat { sex: :male, base: :black }, parents })
  expect reason(family, 0, :gray, family.readings(:gray)).contains(" 2 kittens don’t show it")
  expect reason(family, 0, :plain, family.readings(:plain)).contains(" 1 kitten doesn’t show it")
}
