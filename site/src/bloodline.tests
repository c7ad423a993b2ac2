import random
import ./sample_games { played_for }

test "cats that look alike get the same odds, whatever they really carry" {
  var luck = random.new(1), carriers = 0
  for _ in 0..200 {
    var bloodline = Bloodline()
    bloodline.welcome(Stray.with_coat("Soot", Coat { sex: :female, base: :black }, edit luck))
    expect bloodline.family.readings(:gray)[0].mark().label() == "57%"
    carriers += bloodline.genomes[0].gray
  }

  expect 100 < carriers < 130
}

test "over many games, cats really carry a gene as often as their odds say" {
  set_time_limit(120s)

  // Each band is a fifth of the way from no chance to a sure thing.
  var counts = [0.0; 5], surprises = [0.0; 5]
  for seed in 0..1000 {
    bloodline = played_for(12, seed).bloodline
    for gene in Gene.all {
      for id, reading in bloodline.family.readings(gene) {
        if reading.finding != :open { continue }
        band = (reading.chance() * 5.0).floor().to_int_clamped(0, 4)
        counts[band] += 1.0
        surprises[band] += F64(min(bloodline.genomes[id].copies(gene), 1)) - reading.chance()
      }
    }
  }

  for band, count in counts { expect (surprises[band] / count).abs() < 0.02 }
}
