import ../sample_games { played_for }

test "every cat is on the chart once, below its parents and clear of its neighbors" {
  family = played_for(each(1, 3, 20), each(0..8)).family()
  layout = Layout(family, family.ids().map(id => id % 3 == 0))
  expect layout.groups.flat_map(group => group.cats).sorted() == family.ids()

  for id, place in layout.places {
    expect 48.0 <= place.x <= layout.width - 48.0 and 0.0 < place.y < layout.height
    for parent in family.parents_of(id) { expect layout.places[parent].y < place.y }
    for other in layout.places[..id] {
      expect other.y != place.y or (other.x - place.x).abs() > 69.9
    }
  }
}
