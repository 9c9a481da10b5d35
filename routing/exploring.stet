// What each of a search's workers does.

part of routing

claim never uses Status.mark_finished except [explore]

// A worker can only fail in `pop_batch`, when it has finished its last batch and handed back its
// permit. So one that's canceled leaves nothing half done, and the others can still finish.
fn explore<V: Copy + Owned>(edit worker: Worker<Visit>, plan: Plan<V>, allows: fn(V) -> Bool) {
  claim before Status.mark_finished() { last Worker<Visit>.pop_batch returned false }

  var batch = List<Item<Visit>>(), explorer = Explorer.new(plan)
  while worker.pop_batch(edit batch) {
    var permit = Pacing.permit()
    loop {
      permit.count_popped(batch.size, explorer.take_in(batch))
      worker.mark_redone(explorer.expand(edit permit))
      explorer.follow_links(allows)
      permit.count_pushed(explorer.enter_offers(edit worker))
      if not worker.try_pop_batch(edit batch) { break }
    }

    push_all(edit worker, Pacing.hand_back(permit, explorer.held))
    explorer.held.clear()
  }

  Status.mark_finished()
}

inline fn push_all(edit worker: Worker<Visit>, items: [Item<Visit>]) {
  for item in items { worker.push(item.priority, item.value) }
}

// Takes a batch through its steps, each of which fills a list that the next one empties. A step
// also starts to fetch what the next one reads, so that the cache misses overlap.
type Explorer<V: Copy + Owned> {
  plan: Plan<V>,
  index: Frozen<LinkIndex>,
  items: ByRegion<Item<Visit>>,
  due: List<Offer> = [],
  offers: ByRegion<Offer>,

  // What the permit has held back, over all of its batches.
  held: List<Held> = [],
}

fn Explorer.new(plan: Plan<V>) -> Explorer<V> {
  Explorer {
    plan,
    index: plan.network.graph.index(plan.direction),
    items: ByRegion.new(plan.stripes),
    offers: ByRegion.new(plan.stripes),
  }
}

// Sorts a batch's items by region, and returns how many links lead on from their places.
inline fn Explorer.take_in(edit self, batch: [Item<Visit>]) -> Size {
  index = @index.value
  for item in batch { index.prefetch_place(item.value.place) }
  for item in batch { @items.add(item.value.place, item) }
  for item in batch { index.prefetch_links_at(item.value.place) }
  batch.sum(item => index.links_at(item.value.place).size)
}

// Finds which of the items' places are due, and returns how many of those are being redone.
inline fn Explorer.expand(edit self, edit permit: Permit) -> Size {
  graph = @plan.network.graph.value
  index = @index.value
  var redone = 0
  @items.hand_over((region, share) => {
    expansion = Regions.expand(region, share, edit permit)
    redone += expansion.redone
    @held.extend(expansion.held)
    for here in expansion.due {
      for number in index.links_at(here.place) { graph.links.prefetch(number) }
      @due.push(here)
    }
  })

  redone
}

// Makes an offer along each link of the places that are due, and nearer than the destination.
inline fn Explorer.follow_links(edit self, allows: fn(V) -> Bool) {
  if @plan.destination is some(place) {
    goal = Regions.way_to(@plan.stripes.region_of(place), place)
    @due.retain(here => here.way.is_nearer(goal))
  }

  index = @index.value
  for here in @due {
    for number in index.links_at(here.place) {
      if @plan.offer_along(number, here.way, allows) is some(offer) {
        @offers.add(offer.place, offer)
      }
    }
  }

  @due.clear()
}

// Enters the offers in their labels, and pushes the places that they improve. Returns how many.
inline fn Explorer.enter_offers(edit self, edit worker: Worker<Visit>) -> Size {
  var pushed = 0
  @offers.hand_over((region, share) => {
    found = Regions.enter(region, share)
    pushed += found.size
    push_all(edit worker, found)
  })

  pushed
}

// Continues a way by a link, unless that's barred or goes over the budget.
inline fn Plan.offer_along(self, number: Int, way: Way, allows: fn(V) -> Bool) -> Offer? {
  link = @network.graph.links[number]
  onward = way.followed_by(number, link.cost)
  if onward.cost > @cost_limit or not allows(link.value) { return none }
  Offer { place: link.far_end(@direction), way: onward }
}

// Collects things for each region, so that its lock is taken once for them all.
type ByRegion<T: Copy + Owned> { stripes: Stripes, shares: List<List<T>>, used: List<Int> = [] }

fn ByRegion.new(stripes: Stripes) -> ByRegion<T> {
  ByRegion { stripes, shares: List.filled(stripes.region_count(), List<T>()) }
}

inline fn ByRegion.add(edit self, place: Int, take thing: T) {
  region = @stripes.region_of(place)
  if @shares[region].is_empty() { @used.push(region) }
  @shares[region].push(thing)
}

// The regions come in the order they were first used, so workers seldom line up behind each other.
inline fn ByRegion.hand_over(edit self, receive: fn(Int, [T])) {
  for region in @used {
    receive(region, @shares[region])
    @shares[region].clear()
  }

  @used.clear()
}
