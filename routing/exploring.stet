// What each of a search's workers does.

part of routing

claim never uses Status.mark_finished except [explore]

// A worker can only fail in `pop_batch`, when it has finished its last batch and handed back its
// permit. So one that's canceled leaves nothing half done, and the others can still finish.
fn explore<V: Copy + Owned>(edit worker: Worker<Visit>, plan: Plan<V>, allows: fn(V) -> Bool) {
  claim before Status.mark_finished() { last Worker<Visit>.pop_batch returned false }

  graph = plan.network.graph.value
  index = graph.index(plan.direction).value
  stripes = plan.stripes
  var batch = List<Item<Visit>>(), due = List<Offer>(), held = List<Held>()
  var items = ByRegion<Item<Visit>>.new(stripes), offers = ByRegion<Offer>.new(stripes)
  while worker.pop_batch(edit batch) {
    var permit = Pacing.permit()
    loop {
      // Each step starts to fetch what the next one reads, so that the cache misses overlap.
      for item in batch { index.prefetch_place(item.value.place) }
      for item in batch { items.add(item.value.place, item) }
      for item in batch { index.prefetch_links_at(item.value.place) }
      link_total = batch.sum(item => index.links_at(item.value.place).size)
      permit.added_items -= batch.size
      if permit.quota.links_left < link_total { Pacing.top_up(edit permit, link_total) }
      items.hand_over((region, share) => {
        expansion = Regions.expand(region, share, edit permit)
        worker.mark_redone(expansion.redone)
        held.extend(expansion.held)
        for here in expansion.due {
          for number in index.links_at(here.place) { graph.links.prefetch(number) }
          due.push(here)
        }
      })

      if plan.destination is some(place) {
        goal = Regions.way_to(stripes.region_of(place), place)
        due.retain(here => here.way.is_nearer(goal))
      }

      for here in due {
        for number in index.links_at(here.place) {
          if plan.offer_along(number, here.way, allows) is some(offer) {
            offers.add(offer.place, offer)
          }
        }
      }

      offers.hand_over((region, share) => {
        found = Regions.enter(region, share)
        permit.added_items += found.size
        for item in found { worker.push(item.priority, item.value) }
      })

      due.clear()
      if not worker.try_pop_batch(edit batch) { break }
    }

    for item in Pacing.hand_back(permit, held) { worker.push(item.priority, item.value) }
    held.clear()
  }

  Status.mark_finished()
}

// Continues a way by a link, unless that's barred or goes over the budget.
inline fn Plan.offer_along(self, number: Int, way: Way, allows: fn(V) -> Bool) -> Offer? {
  link = @network.graph.links[number]
  onward = way.followed_by(number, link.cost)
  if onward.cost > @cost_limit or not allows(link.value) { return none }
  Offer { place: link.far_end(@direction), way: onward }
}

// Collects things for each region, so that its lock is taken once for them all.
type ByRegion<T: Copy + Owned> { stripes: Stripes, shares: List<List<T>>, used: List<Int> = [] }

fn ByRegion.new(stripes: Stripes) -> ByRegion<T> {
  ByRegion { stripes, shares: List.filled(stripes.region_count(), List<T>()) }
}

inline fn ByRegion.add(edit self, place: Int, take thing: T) {
  region = @stripes.region_of(place)
  if @shares[region].is_empty() { @used.push(region) }
  @shares[region].push(thing)
}

// The regions come in the order they were first used, so workers seldom line up behind each other.
inline fn ByRegion.hand_over(edit self, receive: fn(Int, [T])) {
  for region in @used {
    receive(region, @shares[region])
    @shares[region].clear()
  }

  @used.clear()
}
