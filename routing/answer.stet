// What a finished search found.

part of routing

pub data NoSuchPlace { place: Int }

NoSuchPlace is Shown {
  fn text(self) -> Text { "the network has no place {@place}" }
}

pub type Answer<V: Copy + Owned> {
  // How many places aren't out of reach.
  pub readonly reached: Size,
  plan: Plan<V>,
  labels: List<List<Label>>,
}

fn Answer.new(take plan: Plan<V>, take labels: List<List<Label>>) -> Answer<V> fails TooLarge {
  counts = parallel.map(labels, region => count_reached(region))
  Answer { reached: counts.sum(), plan, labels }
}

fn count_reached(labels: [Label]) -> Size fails TooLarge {
  var reached = 0
  for label in labels {
    if label.way.is_too_large() { fail TooLarge {} }
    reached += Int(label.way.cost != no_cost)
  }

  reached
}

// Returns a place's least cost, or none if it's out of reach.
pub fn Answer.cost(self, place: Int) -> Int? fails NoSuchPlace {
  way = try @best_way(place)
  Int(way.cost)
}

fn Answer.best_way(self, place: Int) -> Way? fails NoSuchPlace {
  if not (0 <= place < @plan.network.graph.place_count) { fail NoSuchPlace { place } }
  way = @way_to(place)
  if way.cost == no_cost { none } else { way }
}

fn Answer.way_to(self, place: Int) -> Way {
  @labels[@plan.stripes.region_of(place)][@plan.stripes.slot_of(place)].way
}
