import random
import ./sample_chances { is_about }

fn kittens(mother: Genome, father: Genome) -> List<Coat> {
  var luck = random.new(1), coats = List<Coat>()
  for _ in 0..4000 { coats.push(conceive(mother, father, edit luck).coat()) }
  coats
}

test "a black mother and an orange father have black sons and tortoiseshell daughters" {
  coats = kittens(Genome { mothers_x: :black, fathers_x: :black }, Genome { mothers_x: :orange })
  expect coats.all(coat => coat.base == if coat.sex == :male { :black } else { :tortoiseshell })
  expect is_about(50.0, coats, coat => coat.sex == :male)
}

test "a tortoiseshell passes on each of her colors half the time" {
  coats = kittens(Genome { mothers_x: :black, fathers_x: :orange }, Genome { mothers_x: :black })
  expect is_about(25.0, coats, coat => coat.base == :orange)
  expect is_about(25.0, coats, coat => coat.base == :tortoiseshell)
}

test "a quarter of two carriers' kittens show each gene, whatever else they show" {
  father = Genome { mothers_x: :black, gray: 1, long: 1, chocolate: 1, points: 1, plain: 1 }
  coats = kittens(Genome { ..father, fathers_x: :black }, father)
  for gene in Gene.all { expect is_about(25.0, coats, coat => coat.shows(gene)) }
  expect is_about(6.25, coats, coat => coat.is_gray and coat.is_long)
}

test "white comes from both parents, and each copy shows" {
  mother = Genome { mothers_x: :black, fathers_x: :black, white: 1 }
  coats = kittens(mother, Genome { mothers_x: :black, white: 1 })
  for white, percent in [25.0, 50.0, 25.0] {
    expect is_about(percent, coats, coat => coat.white == white)
  }
}

test "strays have each gene as often as the odds assume" {
  var luck = random.new(2), strays = List<Genome>()
  for _ in 0..4000 { strays.push(stray(:female, edit luck)) }
  for gene in Gene.all {
    share = gene.frequency
    expect is_about(100.0 * share * share, strays, cat => cat.copies(gene) == 2)
    expect is_about(200.0 * share * (1.0 - share), strays, cat => cat.copies(gene) == 1)
  }
}
