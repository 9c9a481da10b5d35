// The best route that a search knows for one place, and whether its links are still to be followed.

// A cost is a u64, so that the sum of any two Ints fits. That sum is always below `no_cost`.
pub const no_cost = u64.max_value()
const largest_cost = u64(Int.max_value())

// A route, known by its cost, its number of links, and the link at the end away from its start. The
// rest of it is the best route to that link's other end.
pub data Way { cost: u64, length: Int, link: Int }

// A start's own route has no links, so its `link` means nothing.
pub fn Way.at_start(cost: Int) -> Way { Way { cost: u64(cost), length: 0, link: 0 } }

pub fn Way.followed_by(self, link: Int, cost: Int) -> Way {
  Way { cost: @cost + u64(cost), length: @length + 1, link }
}

pub fn Way.is_too_large(self) -> Bool { largest_cost < @cost < no_cost }

// A place is due from when its cost or length changes until its links are next followed.
type Due = no | by_cost

pub type Label {
  pub readonly way: Way = Way { cost: no_cost, length: 0, link: 0 },
  due: Due = :no,
  pub readonly was_expanded: Bool = false,
}

pub fn Label.new() -> Label { Label {} }

// Where the place belongs in the queue, if it's due.
fn Label.priority(self) -> Int? {
  match @due {
    :no => none
    :by_cost => Int(@way.cost)
  }
}

// Keeps the better of the two ways, in the same way whichever came first. Returns a priority if the
// place has to be queued.
pub fn Label.offer(edit self, way: Way) -> Int? {
  if way.cost > @way.cost or (way.cost == @way.cost and way.length > @way.length) { return none }
  if way.cost == @way.cost and way.length == @way.length {
    // The places beyond this one only depend on its cost and length.
    @way.link = min(@way.link, way.link)
    return none
  }

  queued_at = @priority()
  @way = way
  @due = if way.cost > largest_cost { :no } else { :by_cost }
  if @priority() == queued_at { none } else { @priority() }
}

// Returns true if the place's links are to be followed, now that it has been popped at this
// priority. If not, the item is out of date, and a later one takes its place.
pub fn Label.expand(edit self, priority: Int) -> Bool {
  if @priority() != priority { return false }
  @due = :no
  @was_expanded = true
  true
}
