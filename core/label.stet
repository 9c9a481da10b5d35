// The best route that a search knows for one place, and whether its links are still to be followed.

// A cost is a u64, so that the sum of any two Ints fits. That sum is always below `no_cost`.
pub const no_cost = u64.max_value()
const largest_cost = u64(Int.max_value())

// A route, known by its cost, its number of links, and the link at the end away from its start. The
// rest of it is the best route to that link's other end.
pub data Way { cost: u64, length: Int, link: Int }

pub const no_way = Way { cost: no_cost, length: 0, link: 0 }

// A start's own route has no links, so its `link` means nothing.
pub fn Way.at_start(cost: Int) -> Way { Way { cost: u64(cost), length: 0, link: 0 } }

pub fn Way.followed_by(self, link: Int, cost: Int) -> Way {
  Way { cost: @cost + u64(cost), length: @length + 1, link }
}

// The cheaper way is better, then the shorter, and then the one with the lower link.
pub spec fn Way.is_no_worse(self, cost: Int, length: Int, link: Int) -> Bool {
  @cost < cost or (@cost == cost and (@length < length or (@length == length and @link <= link)))
}

// Whether this way is cheaper than the other, or as cheap and shorter. Each link that's added to a
// way makes it farther, even one that costs nothing.
pub fn Way.is_nearer(self, other: Way) -> Bool {
  @cost < other.cost or (@cost == other.cost and @length < other.length)
}

// A way with this many links would have too great a distance, which would only affect the speed.
const lengths_per_cost = 1 << 32

// A way's cost and length as one number, for when it matters how much nearer one way is.
pub fn Way.distance(self) -> i128 { i128(@cost) * lengths_per_cost + @length }

pub proof fn nearer_is_less_distant(way: Way, other: Way) {
  require 0 <= way.length < lengths_per_cost and 0 <= other.length < lengths_per_cost
  claim way.is_nearer(other) == (way.distance() < other.distance())
}

pub spec fn Way.is_nearer_than(self, cost: Int, length: Int) -> Bool {
  @cost < cost or (@cost == cost and @length < length)
}

pub fn Way.is_too_large(self) -> Bool { largest_cost < @cost < no_cost }

// A place is due from when its cost or length changes until its links are next followed. It's
// `late` if only its length has changed since they were last followed.
type Due = no | yes | late

pub type Label {
  pub readonly way: Way = no_way,
  due: Due = :no,
  pub readonly was_expanded: Bool = false,

  // The round of the search in which it was last expanded, if it has been.
  round: u32 = 0,
}
  claim @due is :no or @way.cost <= largest_cost

pub fn Label.new() -> Label { Label {} }

// A priority has room for both a length and a cost that's below `small_costs`.
const room_for_length = 1 << 24
const small_costs = 1 << 38

// Where the place belongs in the queue, if it's due. This only affects the speed.
//
// Links that cost nothing give many places one cost. If the queue took those in any order, each
// shorter way would spread across them all, again and again. So the length breaks ties. Where it
// doesn't fit, the late places wait until all the costs are done, and then go in order of length.
pub fn Label.priority(self) -> Int? {
  if @due is :no { return none }
  cost = Int(@way.cost)
  if cost < small_costs {
    return Int.min_value() + cost * room_for_length + @way.length
  }

  if @due is :late { (1 << 62) + @way.length } else { cost - (1 << 62) }
}

// Keeps the better of the two ways, in the same way whichever came first. Returns a priority if the
// place has to be queued.
pub fn Label.offer(edit self, way: Way) -> Int? {
  if way.cost > @way.cost or (way.cost == @way.cost and way.length > @way.length) { return none }
  if way.cost == @way.cost and way.length == @way.length {
    // The places beyond this one only depend on its cost and length.
    @way.link = min(@way.link, way.link)
    return none
  }

  is_late = way.cost == @way.cost and @due is not :yes
  @due = if way.cost > largest_cost { :no } else if is_late { :late } else { :yes }
  @way = way
  @priority()
}

// Whether an item of this priority is the place's turn. If not, the item is out of date, and a
// later one takes its place.
pub fn Label.is_due_at(self, priority: Int) -> Bool { @priority() == priority }

// Notes that the place's links are to be followed. Returns true if that's the first time this
// round.
pub fn Label.expand(edit self, round: u32) -> Bool {
  is_new = not @was_expanded or @round != round
  @due = :no
  @was_expanded = true
  @round = round
  is_new
}
