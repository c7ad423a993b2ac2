// Where each cat goes on the family chart. Each generation has a row, and littermates sit together
// as near as they can to below their parents.
import ../evidence { Parents }
import ../family { Family }

const row_height = 190.0
const medallion_height = 150.0
const large_width = 96.0
const small_width = 72.0
const gap_between_groups = 22.0

// A small cat is drawn at this share of the usual size.
pub const small_cat_scale = 0.76

pub data Place { x: F64, y: F64 }

// x and y are its middle.
pub data Area { x: F64, y: F64, width: F64, height: F64 }

// A litter, or a stray by itself.
pub data Group { cats: List<Size>, parents: Parents? }

pub data Layout { places: List<Place>, groups: List<Group>, width: F64, height: F64 }

pub fn Layout.new(family: Family, is_small: [Bool]) -> Layout {
  (rows, groups) = (generations(family), group_cats(family))
  widths = is_small.map(small => if small { small_width } else { large_width })
  row_count = (rows.max() else 0) + 1

  var xs = List.filled(rows.size, 0.0)
  for row in 0..row_count {
    wanted = groups
      .filter(group => rows[group.cats[0]] == row)
      .map(group => (wanted_x(family, group.cats[0], xs), group))
    place_row(wanted.sorted_by(it => it.0), widths, edit xs)
  }

  left = (xs.min() else 0.0) - large_width
  Layout {
    places: family.ids()
      .map(id => Place { x: xs[id] - left, y: (F64(rows[id]) + 0.5) * row_height }),
    groups,
    width: (xs.max() else 0.0) + large_width - left,
    height: F64(row_count) * row_height,
  }
}

pub fn Layout.area_round(self, cats: [Size]) -> Area {
  xs = cats.map(id => @places[id].x).sorted()
  ys = cats.map(id => @places[id].y).sorted()
  last = cats.size - 1
  Area {
    x: (xs[0] + xs[last]) / 2.0,
    y: (ys[0] + ys[last]) / 2.0,
    width: xs[last] - xs[0] + large_width,
    height: ys[last] - ys[0] + medallion_height,
  }
}

pub type Direction = left | right | up | down

// The next cat along a row, or the nearest one in the row above or below.
pub fn Layout.next_to(self, id: Size, direction: Direction) -> Size? {
  start = @places[id]
  cats: List<Size> = List.filled_by(@places.size, cat => cat)
  that_way = cats.filter(cat => {
    place = @places[cat]
    match direction {
      :left => place.y == start.y and place.x < start.x
      :right => place.y == start.y and place.x > start.x
      :up => place.y < start.y
      :down => place.y > start.y
    }
  })

  that_way.min_by(cat => ((@places[cat].y - start.y).abs(), (@places[cat].x - start.x).abs()))
}

// A kitten is a row below its lower parent. A stray joins its first mate's row, and until it has a
// mate it waits beside the newest parents.
fn generations(family: Family) -> List<Int> {
  var rows: List<Int?> = List.filled(family.cats.size, none), newest_parents = 0
  for id, cat in family.cats {
    if cat.season == 1 { rows[id] = 0 }
    pair = cat.parents else continue
    mother = rows[pair.mother] else rows[pair.father] else newest_parents
    father = rows[pair.father] else mother
    (rows[pair.mother], rows[pair.father]) = (mother, father)
    newest_parents = max(mother, father)
    rows[id] = newest_parents + 1
  }

  rows.map(row => row else newest_parents)
}

fn group_cats(family: Family) -> List<Group> {
  var groups = List<Group>(), seasons = Set<Int>()
  for id, cat in family.cats {
    if cat.parents is none {
      groups.push(Group { cats: [id], parents: none })
    } else if seasons.add(cat.season) {
      groups.push(Group { cats: family.born_in(cat.season), parents: cat.parents })
    }
  }

  groups
}

// A litter wants to be between its parents, and a stray beside its first mate's litter.
fn wanted_x(family: Family, id: Size, xs: [F64]) -> F64 {
  if below_parents(family, id, xs) is some(x) { return x }
  kitten = family.kittens_of(id).first() else return 0.0
  mate = family.parents_of(kitten).first_where(other => other != id) else return 0.0
  x = below_parents(family, mate, xs) else return 0.0
  litter = family.born_in(family.cats[mate].season)
  if mate < litter[litter.size / 2] { x - 1.0 } else { x + 1.0 }
}

fn below_parents(family: Family, id: Size, xs: [F64]) -> F64? {
  pair = try family.cats[id].parents
  (xs[pair.mother] + xs[pair.father]) / 2.0
}

// Groups that would overlap are pushed right, and then the whole row slides back by the average
// push.
fn place_row(wanted: [(F64, Group)], widths: [F64], edit xs: List<F64>) {
  var free_from: F64? = none, pushed = 0.0
  for (middle, group) in wanted {
    ideal = middle - group.cats.sum(id => widths[id]) / 2.0
    var edge = max(ideal, free_from else ideal)
    pushed += edge - ideal
    for id in group.cats {
      xs[id] = edge + widths[id] / 2.0
      edge += widths[id]
    }

    free_from = edge + gap_between_groups
  }

  for (_, group) in wanted {
    for id in group.cats { xs[id] -= pushed / F64(wanted.size) }
  }
}
