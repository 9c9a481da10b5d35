// Smooth noise across a city, a row at a time.
//
// `shading.noise` blends random values at whole coordinates, first along its x and then along its
// y. So between two whole values of y it's a blend of the noise on those two lines, which can be
// worked out once for many junctions. That gives exactly the same numbers, as the tests check.

import shading { floor, mix, smoothstep, vec2 }
import ./city { Side }

// Maps a junction's x or y to the noise's coordinates.
pub data Axis { scale: F32, shift: F32 }

fn Axis.at(self, position: Int) -> F32 { F32(position) * @scale + @shift }

// From 0 to 1.
pub fn at(across: Axis, down: Axis, x: Int, y: Int) -> F32 {
  shading.noise(vec2(across.at(x), down.at(y)))
}

// How far to blend from the line below a coordinate to the one above it.
fn blend_at(coordinate: F32) -> F32 { smoothstep(0.0, 1.0, coordinate - floor(coordinate)) }

// Gives `at(across, down, x, y)` for each x of one row. It keeps the lines north and south of that.
pub type Rows {
  across: Axis,
  down: Axis,
  line: F32?,
  north: List<F32>,
  south: List<F32>,
  blend: F32,
}

pub fn Rows.new(across: Axis, down: Axis, side: Side) -> Rows {
  Rows {
    across,
    down,
    line: none,
    north: List.filled(side, 0.0),
    south: List.filled(side, 0.0),
    blend: 0.0,
  }
}

pub simd fn Rows.move_to(edit self, y: Int) {
  line = floor(@down.at(y))
  @blend = blend_at(@down.at(y))
  if @line == line { return }
  @line = line
  across = @across
  for x, edit value in @north { value = shading.noise(vec2(across.at(i32(x)), line)) }
  for x, edit value in @south { value = shading.noise(vec2(across.at(i32(x)), line + 1.0)) }
}

pub inline fn Rows.get(self, x: Int) -> F32 { mix(@north[x], @south[x], @blend) }

// Gives `at(across, down, y, x)` for each x of one row, which so runs across the lines.
pub type TurnedRows { across: Axis, runs: List<Run>, blends: List<F32> }

// The columns that lie between one line and the next.
type Run { line: F32, start: Size, end: Size }

pub fn TurnedRows.new(across: Axis, down: Axis, side: Side) -> TurnedRows {
  var runs = List<Run>()
  for x in 0..side {
    line = floor(down.at(x))
    if edit runs.last() is some(run) and run.line == line {
      run.end = x + 1
    } else {
      runs.push(Run { line, start: x, end: x + 1 })
    }
  }

  TurnedRows { across, runs, blends: List.filled_by(side, x => blend_at(down.at(x))) }
}

pub simd fn TurnedRows.write(self, y: Int, edit out: [F32]) {
  for run in @runs {
    west = shading.noise(vec2(@across.at(y), run.line))
    east = shading.noise(vec2(@across.at(y), run.line + 1.0))
    blends = @blends[run.start..run.end]
    for x, edit value in out[run.start..run.end] { value = mix(west, east, blends[x]) }
  }
}
