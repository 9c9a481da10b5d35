// A city as one user sees it, in the compact form that the searches read.

import parallel
import ./city { City, Direction, Side, offset }
import ./streets { Limits }

// No street that can be taken is free, so 0 can stand for one that can't.
const barred: u32 = 0

// Each junction's efforts are in the order of Direction.all.
pub type Moves { pub readonly side: Side, efforts: List<[u32; 4]> }

pub fn Moves.of(city: City, limits: Limits) -> Moves {
  efforts = parallel.filled_by(city.junctions.size, from => {
    var ways = [barred; 4]
    for way in Direction.all { ways[Int(way)] = city.effort(from, way, limits) else barred }
    ways
  })

  Moves { side: city.side, efforts }
}

pub fn Moves.junction_count(self) -> Size { @efforts.size }

pub fn Moves.prefetch(self, junction: Int) { @efforts.prefetch(junction) }

// Calls `visit` with each junction that the user can go to next, and the effort of getting there.
pub inline fn Moves.each_from(self, from: Int, visit: fn(Int, Int)) {
  ways = @efforts[from]
  for way in Direction.all {
    effort = ways[Int(way)]
    if effort != barred { visit(from + offset(way, @side), effort) }
  }
}
