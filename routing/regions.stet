// A search's labels, which its workers share.
//
// They're divided into a few regions with a lock each, and a worker takes a lock once for all of
// its batch that lies in that region. The caller's test never runs under a lock, where a panic
// would end the whole program.

part of routing

// What the queue holds. It's a type of its own, so that it can't hide a caller's queue.
pub type Visit { place: Int }

// A route to a place.
type Offer { place: Int, way: Way }

// A List of Regions provides this, and the first argument picks one of them.
port Regions {
  // Returns the best route to each of these places, unless its item is out of date or the permit
  // holds it back.
  expand(region: Int, items: [Item<Visit>], edit permit: Permit) -> Expansion

  // Offers each route to its place's label, and returns the items that have to be queued.
  enter(region: Int, offers: [Offer]) -> List<Item<Visit>>

  // Returns the best route to a place so far.
  way_to(region: Int, place: Int) -> Way
}

// `redone` is how many of the places had been expanded before.
type Expansion { due: List<Offer>, held: List<Held>, redone: Size }

pub locked type Region {
  stripes: Stripes,
  labels: Labels,
  index: Frozen<LinkIndex>,

  // This keeps neighboring regions out of each other's cache lines.
  _padding: [u8; 128] = [0; 128],
}

fn new_regions(stripes: Stripes, index: Frozen<LinkIndex>, may_stop_early: Bool) -> List<Region> {
  var regions = List<Region>()
  tables = if may_stop_early {
    List.filled(stripes.region_count(), Labels.as_needed(stripes.region_size))
  } else {
    parallel.filled_by(stripes.region_count(), _ => Labels.all_at_once(stripes.region_size))
  }

  for labels in take tables { regions.push(Region { stripes, labels, index }) }
  regions
}

fn into_labels(take regions: List<Region>) -> List<Labels> {
  var labels = List<Labels>()
  for edit region in regions {
    labels.push(replace(edit region.labels, Labels.as_needed(0)))
  }

  labels
}

// Most labels were last written by another core, so a batch's are first fetched side by side.
Region is Regions {
  fn expand(edit self, _region: Int, items: [Item<Visit>], edit permit: Permit) -> Expansion {
    for item in items { @labels.prefetch(@stripes.offset_of(item.value.place)) }
    var due = List<Offer>(), held = List<Held>(), redone = 0
    due.reserve(items.size)
    index = @index.value
    for item in items {
      place = item.value.place
      edit label = @labels.at(@stripes.offset_of(place))
      if not label.is_due_at(item.priority) { continue }
      (distance, link_count) = (label.way.distance(), index.links_at(place).size)
      if permit.quota.admit(distance, link_count) {
        due.push(Offer { place, way: label.way })
        redone += Int(label.was_expanded)
        if label.expand(permit.quota.round.number) { permit.new_links += link_count }
      } else {
        held.push(Held { distance, link_count, item })
      }
    }

    Expansion { due, held, redone }
  }

  fn enter(edit self, _region: Int, offers: [Offer]) -> List<Item<Visit>> {
    for offer in offers { @labels.prefetch(@stripes.offset_of(offer.place)) }
    var found = List<Item<Visit>>()
    found.reserve(offers.size)
    for offer in offers { @enter_one(offer, edit found) }
    found
  }

  fn way_to(self, _region: Int, place: Int) -> Way { @labels.way_at(@stripes.offset_of(place)) }
}

inline fn Region.enter_one(edit self, offer: Offer, edit found: List<Item<Visit>>) {
  // The offer only changes its own place's way, even if that sets up a page.
  spec offset = (old @stripes).offset_of(offer.place)

  claim every other: Int {
    other == offset or @labels.way(other) == (old @labels).way(other)
  }

  if @labels.at(@stripes.offset_of(offer.place)).offer(offer.way) is some(priority) {
    found.push(Item { priority, value: Visit { place: offer.place } })
  }
}
