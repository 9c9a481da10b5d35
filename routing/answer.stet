// What a finished search found.

part of routing

pub data NoSuchPlace { place: Int }

NoSuchPlace is Shown {
  fn text(self) -> Text { "the network has no place {@place}" }
}

// The search stopped at its destination, and this place is farther, if it can be reached at all.
pub data NotSearched { place: Int }

NotSearched is Shown {
  fn text(self) -> Text { "place {@place} wasn't searched" }
}

pub type Answer<V: Copy + Owned> {
  // How many places were searched, and aren't out of reach.
  pub readonly reached: Size,
  plan: Plan<V>,
  labels: List<Labels>,

  // The destination's way. If there's none, it's `no_way`, and no place is farther than that.
  goal: Way,

  // The start of each place's route. This is left empty if the question had just one.
  starts: List<Int> = [],
}
  claim @goal == @plan.goal_in(@labels)

// The way in each place's label.
spec fn Answer.ways(self) -> [Way] {
  opaque

  claim result.size == @plan.network.graph.place_count
  claim every place, way in result { way == @plan.way_in(@labels, place) }

  range_list(0, @plan.network.graph.place_count).map(place => @plan.way_in(@labels, place))
}

spec fn Plan.way_in(self, labels: [Labels], place: Int) -> Way {
  region = labels.get(@stripes.region(place)) else return no_way
  region.way(@stripes.offset(place))
}

spec fn Plan.goal_in(self, labels: [Labels]) -> Way {
  if @destination is some(place) { @way_in(labels, place) } else { no_way }
}

spec fn Answer.is_searched(self, place: Int) -> Bool {
  is_searched(@ways(), @plan.destination, place)
}

fn Answer.new(take plan: Plan<V>, take labels: List<Labels>) -> Answer<V> fails TooLarge {
  claim fails == any region in labels { region_has_too_large(region, plan.goal_in(labels)) }
  claim if succeeds {
    identical(result.plan, plan) and identical(result.labels, labels)
  }

  goal = if plan.destination is some(place) { plan.way_to(labels, place) } else { no_way }
  counts = parallel.map(labels, region => count_in_region(region, goal))
  var answer = Answer { reached: counts.sum(), plan, labels, goal }
  if answer.plan.only_start is none { answer.starts = answer.find_starts() }
  answer
}

spec fn region_has_too_large(labels: Labels, goal: Way) -> Bool {
  has_too_large(labels.whole, goal) or any page in labels.pages { has_too_large(page, goal) }
}

fn count_in_region(labels: Labels, goal: Way) -> Size fails TooLarge {
  claim fails == region_has_too_large(labels, goal)

  var reached = count_reached(labels.whole, goal)
  for page in labels.pages { reached += count_reached(page, goal) }
  reached
}

spec fn has_too_large(labels: [Label], goal: Way) -> Bool {
  any label in labels { label.way.is_too_large() and not goal.is_nearer(label.way) }
}

fn count_reached(labels: [Label], goal: Way) -> Size fails TooLarge {
  claim fails == has_too_large(labels, goal)

  var reached = 0
  for label in labels {
    if goal.is_nearer(label.way) { continue }
    if label.way.is_too_large() { fail TooLarge {} }
    reached += Int(label.way.cost != no_cost)
  }

  reached
}

// Returns a place's least cost, or none if it's out of reach.
pub fn Answer.cost(self, place: Int) -> Int? fails NoSuchPlace | NotSearched {
  claim succeeds == @is_searched(place)
  claim (fails NoSuchPlace(_)) == not (0 <= place < @ways().size)
  claim if succeeds {
    if result is some(cost) { cost == @ways()[place].cost } else { @ways()[place].cost == no_cost }
  }

  way = try @best_way(place)
  Int(way.cost)
}

// Returns the start that a place's route comes from, or leads to if the search was inward. Returns
// none if the place is out of reach.
pub fn Answer.start(self, place: Int) -> Int? fails NoSuchPlace | NotSearched {
  _ = try @best_way(place)
  @plan.only_start else @starts[place]
}

// Returns the numbers of a place's route's links in the order traveled, or none if it's out of
// reach.
pub fn Answer.route(self, place: Int) -> List<Int>? fails NoSuchPlace | NotSearched {
  spec all = @plan.network.graph.links
  spec direction = @plan.direction

  claim succeeds == @is_searched(place)
  claim (fails NoSuchPlace(_)) == not (0 <= place < @ways().size)
  claim if succeeds { (result is none) == (@ways()[place].cost == no_cost) }
  claim if succeeds and result is some(traveled) {
    toward_start = if direction is :outward { traveled.reversed() } else { traveled }
    is_traced(@ways(), all, direction, place, toward_start)
  }

  var way = try @best_way(place), links = List<Int>()
  while way.length > 0 {
    invariant follows_labels(@ways(), all, direction, place, links)
      and @ways().get(stop(all, direction, place, links, links.size)) == way

    links.push(way.link)
    way = @way_to(@place_before(way))
  }

  if @plan.direction is :outward { links.reverse() }
  links
}

// Each entry begins as the next place toward the start, and a start's is itself. Tracing a route
// points all of its places straight at the start, so long routes don't make this slow.
fn Answer.find_starts(self) -> List<Int> {
  var toward = parallel.filled_by(@plan.network.graph.place_count, place => {
    way = @way_to(place)
    if way.length == 0 { place } else { @place_before(way) }
  })

  for place in 0..toward.size {
    var start = place, at = place
    while toward[start] != start { start = toward[start] }
    while at != start { at = replace(edit toward[at], start) }
  }

  toward
}

// The next place toward the start.
fn Answer.place_before(self, way: Way) -> Int {
  @plan.network.graph.links[way.link].near_end(@plan.direction)
}

fn Answer.best_way(self, place: Int) -> Way? fails NoSuchPlace | NotSearched {
  if not (0 <= place < @plan.network.graph.place_count) { fail NoSuchPlace { place } }
  way = @way_to(place)
  if @goal.is_nearer(way) { fail NotSearched { place } }
  if way.cost == no_cost { none } else { way }
}

fn Answer.way_to(self, place: Int) -> Way { @plan.way_to(@labels, place) }

fn Plan.way_to(self, labels: [Labels], place: Int) -> Way {
  claim if place >= 0 { result == @way_in(labels, place) }

  labels[@stripes.region_of(place)].way_at(@stripes.offset_of(place))
}
