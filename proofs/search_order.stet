// Proves that in any order of the workers, the labels are settled once the work has run out.
//
// A claim can't follow several threads, but each call of a region holds a lock, so a search is a
// sequence of such calls. Each method here is what one of them does for one place, on the real
// labels and network, and may come at any time. Nothing here is built into a program.

part of routing

// Each link's value stands for what the caller's test says of it.
type SearchRun {
  plan: Plan<Bool>,
  question: Question,
  labels: List<Label>,

  // What's in the queue, held back, or in a worker's hands.
  items: List<Item<Visit>> = [],
  offers: List<Offer>,
}
  claim @plan.is_for(@question) and @question.is_valid(@labels.size)
  claim @labels.size == @plan.network.graph.place_count

  // Each way comes from a start, or from a way to the link's other end that may since have
  // improved.
  claim every place, label in @labels { label.way == no_way or @is_earned(place, label.way) }
  claim every offer in @offers { @is_earned(offer.place, offer.way) }

  // A place that's due is in the queue.
  claim every place, label in @labels {
    if label.priority() is some(priority) { @items.has(Item { priority, value: Visit { place } }) }
  }

  // Each start has been offered, and so has each link from a place that isn't due, unless
  // that leads beyond the destination.
  claim every start in @question.starts {
    start.opening_cost > @plan.cost_limit or @has_offered(start.place, start.opening_cost, 0, 0)
  }

  claim every number, link in @plan.network.graph.links {
    near = @labels[link.near_end(@plan.direction)]
    if link.value
        and near.priority() is none
        and near.way.cost <= Int.max_value()
        and near.way.cost + link.cost <= @plan.cost_limit {
      @has_offered(
        link.far_end(@plan.direction),
        near.way.cost + link.cost,
        near.way.length + 1,
        number,
      )
    }
  }

spec fn SearchRun.is_earned(self, place: Int, way: Way) -> Bool {
  0 <= place < @labels.size
    and way.cost <= @plan.cost_limit
    and way.cost < no_cost
    and if way.length == 0 {
      way.link == 0 and any start in @question.starts {
        start.place == place and start.opening_cost == way.cost
      }
    } else {
      way.length > 0
        and @plan.network.graph.links.get(way.link) is some(link)
        and link.value
        and link.far_end(@plan.direction) == place
        and @labels.get(link.near_end(@plan.direction)) is some(near)
        and near.way.cost <= Int.max_value()
        and (near.way.cost + link.cost < way.cost
          or (near.way.cost + link.cost == way.cost and near.way.length < way.length))
    }
}

spec fn SearchRun.goal(self) -> Way {
  place = @plan.destination else return no_way
  @labels.get(place)?.way else no_way
}

spec fn SearchRun.has_offered(self, place: Int, cost: Int, length: Int, link: Int) -> Bool {
  @goal().is_nearer_than(cost, length)
    or (@labels.get(place) is some(label) and label.way.is_no_worse(cost, length, link))
    or any offer in @offers {
      offer.place == place and offer.way.is_no_worse(cost, length, link)
    }
}

// Any question that isn't refused begins a run, so the claims above aren't empty.
internal fn SearchRun.start(network: Network<Bool>, question: Question) -> SearchRun {
  claim succeeds == question.is_valid(network.graph.place_count)
  claim if succeeds {
    identical(result.plan.network, network) and result.question == question
  }

  Search { plan, .. } = Search.new(network, question, 1)
  offers = question.starts
    .filter(start => start.opening_cost <= plan.cost_limit)
    .map(start => Offer { place: start.place, way: Way.at_start(start.opening_cost) })
  SearchRun { plan, question, labels: List.filled(network.graph.place_count, Label.new()), offers }
}

fn SearchRun.enter(edit self, at: Size) {
  proved require at < @offers.size
  claim not (old self).goal().is_nearer(@goal())

  offer = @offers.remove(at)
  if @labels[offer.place].offer(offer.way) is some(priority) {
    @items.push(Item { priority, value: Visit { place: offer.place } })
  }
}

fn SearchRun.expand(edit self, at: Size, round: u32) {
  proved require at < @items.size

  item = @items.remove(at)
  place = item.value.place
  if not @labels[place].is_due_at(item.priority) { return }
  _ = @labels[place].expand(round)
  @offers.append(offers_from(@plan, place, @labels[place].way))
}

// A worker doesn't follow the links of a way that's no nearer than the destination's was when it
// looked. That's as if it had made the offers, and dropped each of them.
fn SearchRun.drop(edit self, at: Size, from: Way) {
  proved require at < @offers.size and not from.is_nearer(@goal())
  proved require @offers[at].way.cost >= from.cost and @offers[at].way.length == from.length + 1

  _ = @offers.remove(at)
}

fn offers_from(plan: Plan<Bool>, place: Int, way: Way) -> List<Offer> {
  numbers = plan.network.graph.index(plan.direction).links_at(place)
  numbers.filter_map(number => plan.offer_along(number, way, is_allowed => is_allowed))
}

// The queue only finishes when no heap or worker holds anything.
internal proof fn finished_labels_are_settled(run: SearchRun) {
  spec problem = Problem { links: run.plan.network.graph.links, question: run.question }

  require run.items.is_empty() and run.offers.is_empty()

  claim problem.is_settled(run.labels.map(label => label.way))
}
