import ./junctions { Junction }
import ./streets { Obstacle, Street }

test "a seed decides the city" {
  expect city(20, 1) == city(20, 1)
  expect city(20, 1) != city(20, 2)
}

test "the quay is a junction on dry land" (seed: Int) {
  side = each(1, 2, 17, 32, 33)
  expect not city(side, seed).junction(quay(side, seed)).is_water
}

test "a city has every kind of obstacle and surface, and only bridges cross its river" {
  invented = unpacked(city(100, 1))
  lanes = invented.filter_map(junction => junction.east)
  expect lanes.any(lane => lane.obstacle is :stairs)
    and lanes.any(lane => lane.obstacle is :curb(_))
  expect Surface.all.all(surface => lanes.any(lane => lane.surface == surface))
  expect invented.any(junction => junction.is_water)
  for at, junction in invented {
    if junction.is_water {
      expect junction.east is none and (junction.south is not none) == (at % 100 == 0)
    }
  }
}

test "the city is the one that the plain version invents" (seed: Int) {
  side = each(1, 2, 19)
  expect unpacked(city(side, seed)) == plain_city(side, seed)
}

test "so is a city that takes several jobs, and has a second bridge" {
  (side, seed) = each((64, 0), (65, -7), (150, 1))
  expect unpacked(city(side, seed)) == plain_city(side, seed)
}

fn unpacked(town: City) -> List<Junction> { town.junctions.map(junction => junction.unpacked()) }

// The plain version, which works out each junction by itself.
fn plain_city(side: Side, seed: Int) -> List<Junction> {
  land = Land.new(side, seed)
  ground = List.filled_by(side * side, at => land.plain_junction(at % side, at / side))
  var all = copy ground
  for y in 0..side {
    var rng = random.stream(seed, 1 + y)
    for x in 0..side {
      at = y * side + x
      surface = land.plain_surface(x, y)
      if x + 1 < side {
        road: Road = if y % avenue_spacing == 0 { :avenue } else { :lane }
        all[at].east = plain_street(ground[at], ground[at + 1], road, surface, edit rng)
      }

      if y + 1 < side {
        all[at].south =
          plain_street(ground[at], ground[at + side], southward_road(x), surface, edit rng)
      }
    }
  }

  all
}

fn Land.plain_noise(self, x: Int, y: Int, bumps: F32) -> F32 {
  scale = bumps / F32(@side)
  shading.noise(shading.vec2(F32(x) * scale + @shift_x, F32(y) * scale + @shift_y))
}

fn Land.plain_junction(self, x: Int, y: Int) -> Junction {
  side = F32(@side)
  from_river = shading.abs(F32(y) / side - @river_at(x))
  valley = shading.smoothstep(0.0, 0.3, from_river)
  hills = 0.66 * @plain_noise(x, y, 5.0)
    + 0.26 * @plain_noise(x, y, 12.0)
    + 0.08 * @plain_noise(x, y, 29.0)
  height = 400.0 * side * hills * (0.1 + 0.9 * valley)
  height_mm = height.to_int() else panic("noise is finite")
  Junction { height_mm, is_water: from_river < river_half_width }
}

fn Land.plain_surface(self, x: Int, y: Int) -> Surface {
  age = @plain_noise(y, x, 9.0)
  if age > 0.75 { :cobbled } else if age > 0.6 { :rough } else { :paved }
}

fn plain_street(
  from: Junction,
  to: Junction,
  road: Road,
  surface: Surface,
  edit rng: random.Rng,
) -> Street? {
  if (from.is_water or to.is_water) and road is not :bridge { return none }
  meters = u8(rng.between(12, 20))
  if road is not :lane { return Street { meters } }

  is_steep = (to.height_mm - from.height_mm).abs() > 140 * Int(meters)
  obstacle: Obstacle = match rng.below(100) {
    0..=7 => return none
    8..=19 => :curb(u8(rng.between(10, 150)))
    20..=21 => :stairs
    22..=59 if is_steep => :stairs
    else => :clear
  }

  Street { meters, surface, obstacle }
}
