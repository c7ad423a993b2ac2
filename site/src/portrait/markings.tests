import ../sample_games { played_for }

const tortoiseshell = Coat { sex: :female, base: :tortoiseshell }

test "patches grow differently on every tortoiseshell" {
  patches = List.filled_by(300, seed => Patches(Coat { ..tortoiseshell, white: seed % 3 }, seed))
  expect Set.of(patches.map(it => it.head)).size == 300
  expect Set.of(patches.map(it => it.body)).size == 300
}

test "a tortoiseshell always has the same patches, and no other cat has any" (
  coat: Coat,
  seed: u32,
) {
  expect Patches(coat, seed) == Patches(coat, seed)
  expect Patches(coat, seed, has_body: false).head == Patches(coat, seed).head
  expect Patches(coat, seed).head.is_empty() == (coat.base != :tortoiseshell)
}

test "no two tortoiseshells in a long game have the same face" {
  cats = played_for(100, 1).family().cats.filter(cat => cat.coat.base == :tortoiseshell)
  expect cats.size > 50
  expect Set.of(cats.map(cat => Patches(cat.coat, cat.markings).head)).size == cats.size
}
