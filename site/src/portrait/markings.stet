// What makes each cat's portrait its own. All of it grows from one seed.
import random { Rng }
import ../genes { Coat }

const full_turn = 6.283185307179586
const eye_colors: List<Literal> = ["#e9b52e", "#9dbb4f", "#e08f2d", "#c9c24a", "#74b37d"]

pub data Features { eye_color: Literal, tilt: F64, faces_left: Bool, blaze: F64, blink_delay: F64 }

// Each of these is an SVG path, which is filled with dark fur over an orange cat.
pub data Patches { head: Text = "", body: Text = "" }

data Spot { x: F64, y: F64, radius: F64 }

pub fn Features.new(seed: Int) -> Features {
  var luck = random.stream(seed, 0)
  Features {
    eye_color: eye_colors[luck.below(eye_colors.size)],
    tilt: between(-7.0, 7.0, edit luck),
    faces_left: luck.chance(0.5),
    blaze: between(-6.0, 6.0, edit luck),
    blink_delay: between(0.0, 7.0, edit luck),
  }
}

// Early on, each cell of a tortoiseshell shuts off one X at random, and its descendants wander off
// to make a patch. White fur leaves fewer cells to do that, so a calico's patches are bolder.
pub fn Patches.new(coat: Coat, seed: Int, has_body: Bool = true) -> Patches {
  if coat.base != :tortoiseshell { return Patches {} }
  var luck = random.stream(seed, 1)
  size = 9.0 + 4.0 * F64(coat.white)

  // One brow is always dark and the other orange, so that even a small face shows both colors.
  side = if luck.chance(0.5) { 1.0 } else { -1.0 }
  dark_brow = Spot { x: side * between(12.0, 30.0, edit luck), y: -20.0, radius: 20.0 }
  orange_brow = Spot { x: -side * between(14.0, 28.0, edit luck), y: -20.0, radius: 5.0 }
  face =
    wander(dark_brow, edit luck) + scatter(Spot { x: 0.0, y: -6.0, radius: 52.0 }, size, edit luck)

  // The head grows first, so it's the same with a body or without.
  head = outlines(face.filter(spot => not spot.touches(orange_brow)), edit luck)
  if not has_body { return Patches { head, body: "" } }

  Patches {
    head,
    body: outlines(
      scatter(Spot { x: 20.0, y: 140.0, radius: 70.0 }, size * 1.15, edit luck),
      edit luck,
    ),
  }
}

// Starts enough cells in a square round `area` for their patches to cover about half of it.
fn scatter(area: Spot, size: F64, edit luck: Rng) -> List<Spot> {
  cells = (0.6 * area.radius * area.radius / (size * size)).to_int_clamped(1, 100)
  var spots = List<Spot>()
  for _ in 0..cells {
    x = area.x + between(-area.radius, area.radius, edit luck)
    y = area.y + between(-area.radius, area.radius, edit luck)
    start = Spot { x, y, radius: size * between(0.8, 1.4, edit luck) }
    spots.append(wander(start, edit luck))
  }

  spots
}

fn wander(start: Spot, edit luck: Rng) -> List<Spot> {
  var spots = List<Spot>(), spot = start, heading = between(0.0, full_turn, edit luck)
  for _ in 0..4 {
    spots.push(spot)
    heading += between(-0.9, 0.9, edit luck)
    (x, y) = spot.toward(heading, 1.0)
    spot = Spot { x, y, radius: spot.radius * between(0.55, 0.95, edit luck) }
  }

  spots
}

fn outlines(spots: [Spot], edit luck: Rng) -> Text {
  var path = ""
  for spot in spots { path.add(lumpy_outline(spot, edit luck)) }
  path
}

fn lumpy_outline(spot: Spot, edit luck: Rng) -> Text {
  var corners = List<(F64, F64)>()
  for step in 0..7 {
    corners.push(spot.toward(full_turn * F64(step) / 7.0, between(0.75, 1.4, edit luck)))
  }

  var path = "M{halfway(corners[corners.size - 1], corners[0])}"
  for at, corner in corners {
    path.add("Q{point(corner)} {halfway(corner, corners[(at + 1) % corners.size])}")
  }

  path + "Z"
}

fn point(at: (F64, F64)) -> Text { "{at.0.to_fixed(1)} {at.1.to_fixed(1)}" }

fn halfway(a: (F64, F64), b: (F64, F64)) -> Text { point(((a.0 + b.0) / 2.0, (a.1 + b.1) / 2.0)) }

fn Spot.toward(self, angle: F64, radii: F64) -> (F64, F64) {
  (@x + angle.cos() * @radius * radii, @y + angle.sin() * @radius * radii)
}

fn Spot.touches(self, other: Spot) -> Bool {
  (@x - other.x).hypot(@y - other.y) < @radius + other.radius
}

fn between(low: F64, high: F64, edit luck: Rng) -> F64 { low + (high - low) * luck.float() }
