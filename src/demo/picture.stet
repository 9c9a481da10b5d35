// Draws an effort map, as text or as a BMP picture with one pixel for each junction.

import parallel
import ./city { City }
import ./effort_map { EffortMap }
import ./routes { Leg }
import ./efforts { unreachable }

// Efforts are shown in this many equal bands, from the start to the hardest place to reach.
const band_count = 10

fn band(effort: Int, hardest: Int) -> Int { effort * band_count / (hardest + 1) }

// Samples the map on a grid of up to 64 by 32 characters. A digit is a band of effort, ~ is water,
// and . is out of reach.
pub fn text(map: EffortMap, city: City, hardest: Int) -> List<Text> {
  columns = min(city.side, 64)
  rows = min(city.side, 32)
  List.filled_by(rows, row => {
    var line = ""
    for column in 0..columns {
      at = row * city.side / rows * city.side + column * city.side / columns
      effort = map.effort_at(at)
      if effort != unreachable {
        line.add_int(band(effort, hardest))
      } else {
        line.add(if city.junctions[at].is_water() { "~" } else { "." })
      }
    }

    line
  })
}

// Colors are 0xRRGGBB. The bands go from yellow, through green, to purple.
const band_colors: [u32; band_count] = [
  0xfde725, 0xb5de2b, 0x6ece58, 0x35b779, 0x1f9e89,
  0x26828e, 0x31688e, 0x3e4989, 0x482878, 0x440154,
]

const out_of_reach_color: u32 = 0xd2ccc4
const water_color: u32 = 0xa8d4f0
const route_color: u32 = 0xe8202a

const header_size = 54

// Hills are lit from the northwest, and the route is drawn in red.
pub fn bmp(map: EffortMap, city: City, hardest: Int, route: [Leg]) -> List<u8> {
  side = city.side
  var colors = parallel.filled_by(city.junctions.size, at => {
    effort = map.effort_at(at)
    if effort != unreachable {
      shaded(band_colors[band(effort, hardest)], city, at)
    } else if city.junctions[at].is_water() {
      water_color
    } else {
      shaded(out_of_reach_color, city, at)
    }
  })

  for leg in route { draw_dot(edit colors, side, leg.from) }

  // Rows go from the bottom up, and each is padded to a multiple of four bytes.
  row_size = (3 * side).round_up(4)
  var out = header(side, row_size)
  for y in reverse 0..side {
    for color in colors[y * side..(y + 1) * side] { out.extend(color.le_bytes()[..3]) }
    out.grow_by(row_size - 3 * side, 0)
  }

  out
}

fn header(side: Int, row_size: Int) -> List<u8> {
  var out = copy "BM".bytes
  out.put_le32(u32(header_size + side * row_size))
  out.put_le32(0)
  out.put_le32(header_size)  // Where the pixels start.
  out.put_le32(40)           // The size of the rest of the header.
  out.put_le32(u32(side))
  out.put_le32(u32(side))
  out.put_le16(1)              // Planes.
  out.put_le16(24)             // Bits in a pixel.
  out.grow_to(header_size, 0)  // There's no compression, resolution or palette.
  out
}

fn shaded(color: u32, city: City, at: Int) -> u32 {
  has_northwest = at >= city.side and at % city.side > 0
  northwest = if has_northwest { at - city.side - 1 } else { at }
  rise_mm = city.junctions[at].height_mm() - city.junctions[northwest].height_mm()
  light_percent = (88 + rise_mm / 120).clamp(55, 100)
  var result: u32 = 0
  for shift in [0, 8, 16] {
    result |= u32(Int((color >> shift) & 255) * light_percent / 100) << shift
  }

  result
}

// The dot grows with the picture, so that a route still shows when it's scaled down to fit a
// screen.
fn draw_dot(edit colors: [u32], side: Int, at: Int) {
  radius = side / 600
  (x, y) = (at % side, at / side)
  for row in max(y - radius, 0)..min(y + radius + 1, side) {
    colors[row * side + max(x - radius, 0)..row * side + min(x + radius + 1, side)].fill(
      route_color
    )
  }
}
