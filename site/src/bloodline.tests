import random

test "cats that look alike get the same odds, whatever they really carry" {
  var luck = random.new(1), carriers = 0
  for _ in 0..200 {
    var bloodline = Bloodline()
    bloodline.welcome(Stray.with_coat("Soot", Coat { sex: :female, base: :black }, edit luck))
    expect bloodline.family.readings(:gray)[0].mark().label() == "57%"
    carriers += bloodline.genomes[0].gray
  }

  expect 100 < carriers < 130
}
