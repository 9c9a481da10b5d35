// A least-cost search of your own network, on several threads that share a MultiQueue.
//
//     network = Network.new(place_count, links)
//     var search = Search.new(network, Question { starts: [Start { place: 0 }] }, 4)
//     with routing.Searching = edit search {
//       cores.each(4, _ => routing.join((street: Street) => not street.has_stairs))
//     }
//
//     answer = search.finish()
//
// The queue's order is loose, so a place may be expanded before its best route is known. When a
// better one turns up, the place is queued and expanded again. So the answer is exact, provided
// that the queue loses nothing and doesn't finish early.
//
// Likewise the first route to a destination needn't be its best. But only a place that's nearer can
// lead to a better one, so the workers follow no others' links, and the queue soon runs out.

pub module

part routing/answer
part routing/exploring
part routing/network
part routing/pacing
part routing/regions
part proofs/best_routes
part proofs/search_order

import parallel
import tasks
import ./core/label { Label, Way, no_cost, no_way }
import ./core/labels { Labels }
import ./core/link_index { LinkIndex }
import ./core/stripes { Stripes }
import ./multiqueue { Canceled, Item, MultiQueue, Options, Positive, Worker, WorkerLost }

const regions_per_worker = 2

// A route from here costs `opening_cost` more than its links do.
pub data Start { place: Int, opening_cost: Int = 0 }

pub data Question {
  starts: List<Start>,
  direction: Direction = :outward,

  // A place whose least cost is above this is out of reach.
  budget: Int? = none,

  // If this place is reached, those that are farther aren't searched.
  destination: Int? = none,
}

// Why a network or a question was refused. A number is that of the first bad link or start.
pub type Refusal =
  | negative_place_count
  | link_names_no_place(Int)
  | negative_link_cost(Int)
  | start_names_no_place(Int)
  | negative_opening_cost(Int)
  | negative_budget
  | destination_names_no_place

Refusal is Shown {
  fn text(self) -> Text {
    match self {
      :negative_place_count => "the number of places is negative"
      :link_names_no_place(number) => "link {number} names no place"
      :negative_link_cost(number) => "link {number} has a negative cost"
      :start_names_no_place(number) => "start {number} names no place"
      :negative_opening_cost(number) => "start {number} has a negative opening cost"
      :negative_budget => "the budget is negative"
      :destination_names_no_place => "the destination names no place"
    }
  }
}

// There's no budget, and the least cost of a place that was searched is too large for an Int.
pub data TooLarge {}

TooLarge is Shown {
  fn text(self) -> Text { "the least cost of a place is too large for an integer" }
}

// The workers were canceled, or one was lost, before they had done all the work.
pub data Unfinished {}

Unfinished is Shown {
  fn text(self) -> Text { "the search was left unfinished" }
}

// Provide this around the call that starts the workers, with `edit` and a Search. A second one
// hides the first.
pub port Searching {}

// The fields are public only so that `with` can lend them. Leave them alone.
pub unique type Search<V: Copy + Owned> {
  pub plan: Plan<V>,
  pub status: LockedStatus,
  pub regions: List<Region>,
  pub pacer: Pacer,
  pub queue: MultiQueue<Visit>,
}

pub Search<V> is Searching {
  with Briefing = @plan
  with Status = edit @status
  with Regions = edit @regions
  with Pacing = edit @pacer
  with multiqueue.Queue = edit @queue
}

// What a search's workers and its answer need to know about it.
pub type Plan<V: Copy + Owned> {
  network: Network<V>,
  direction: Direction,
  cost_limit: u64,
  only_start: Int?,
  destination: Int?,
  stripes: Stripes,

  // Tells this search from others. Nothing waits on it.
  name: tasks.Notify,
}
  claim if @destination is some(place) { 0 <= place < @network.graph.place_count }

spec fn Plan.is_for(self, question: Question) -> Bool {
  @direction == question.direction
    and @destination == question.destination
    and if question.budget is some(budget) { @cost_limit == budget } else { @cost_limit == no_cost }
}

port Briefing<V: Copy + Owned> {
  plan() -> Plan<V>
}

Plan<V> is Briefing<V> {
  fn plan(self) -> Plan<V> { self }
}

// Which search is provided, and whether it's finished. It's only marked as that by a worker that
// the queue has told so.
port Status {
  name() -> tasks.Notify
  mark_finished()
}

pub locked type LockedStatus { name: tasks.Notify, is_finished: Bool = false }

LockedStatus is Status {
  fn name(self) -> tasks.Notify { @name }
  fn mark_finished(edit self) { @is_finished = true }
}

// Returns a search that's ready for exactly `worker_count` calls of `join`.
pub fn Search.new(
  network: Network<V>,
  question: Question,
  worker_count: Positive,
  options: Options = Options {},
) -> Search<V> fails Refusal uses tasks {
  claim succeeds == question.is_valid(network.graph.place_count)
  claim if succeeds { not result.status.is_finished }
  claim if succeeds {
    identical(result.plan.network, network) and result.plan.is_for(question)
  }

  place_count = network.graph.place_count
  question.check(place_count)

  stripes = Stripes.new(place_count, regions_per_worker * worker_count)
  cost_limit = if question.budget is some(budget) { u64(budget) } else { no_cost }
  index = network.graph.index(question.direction)
  var regions = new_regions(stripes, index, question.destination is not none)
  var first = List<Item<Visit>>()
  for start in question.starts {
    offer = Offer { place: start.place, way: Way.at_start(start.opening_cost) }
    if offer.way.cost <= cost_limit {
      regions[stripes.region_of(start.place)].enter_one(offer, edit first)
    }
  }

  only_start = if question.starts is [start] { some(start.place) } else { none }
  name = tasks.Notify.new()
  Question { direction, destination, .. } = question
  plan = Plan { network, direction, cost_limit, only_start, destination, stripes, name }
  pacer = if destination is none {
    Pacer.for_whole_network(first.size, network.graph.links.size)
  } else {
    Pacer.for_trip(first.size)
  }

  queue = multiqueue.new(worker_count, first, options)
  Search { plan, status: LockedStatus { name }, regions, pacer, queue }
}

spec fn Start.is_valid(self, place_count: Int) -> Bool {
  0 <= @place < place_count and @opening_cost >= 0
}

spec fn Question.is_valid(self, place_count: Int) -> Bool {
  (every start in @starts { start.is_valid(place_count) })
    and (@budget else 0) >= 0
    and if @destination is some(place) { 0 <= place < place_count }
}

fn Question.check(self, place_count: Size) fails Refusal {
  claim succeeds == @is_valid(place_count)
  claim every number, start in @starts {
    if every earlier in 0..number { @starts[earlier].is_valid(place_count) } {
      is_placed = 0 <= start.place < place_count
      (fails :start_names_no_place(named) and named == number) == not is_placed
        and (fails :negative_opening_cost(named) and named == number)
          == (is_placed and start.opening_cost < 0)
    }
  }

  claim if fails and every start in @starts { start.is_valid(place_count) } {
    if (@budget else 0) < 0 { fails :negative_budget } else { fails :destination_names_no_place }
  }

  for number, start in @starts {
    if not (0 <= start.place < place_count) { fail :start_names_no_place(number) }
    if start.opening_cost < 0 { fail :negative_opening_cost(number) }
  }

  if @budget is some(budget) and budget < 0 { fail :negative_budget }
  if @destination is some(place) and not (0 <= place < place_count) {
    fail :destination_names_no_place
  }
}

// Runs one of a search's workers. As with the queue's `join`, they have to run at the same time.
// Give them all the same test, `allows`, which says whether a link with that value may be used.
pub fn join<V: Copy + Owned>(allows: fn(V) -> Bool = allow_all) fails Canceled | WorkerLost
    uses Briefing, Pacing, Regions, Status, multiqueue.Crew, multiqueue.Heaps, multiqueue.Identity,
      tasks {
  multiqueue.join((edit worker: Worker<Visit>) => {
    // A search with another type of value hides all of the ports but this one.
    plan = Briefing<V>.plan()
    if plan.name != Status.name() { panic("a worker joined a search that's hidden by another") }
    explore(edit worker, plan, allows)
  })
}

pub fn allow_all<V: Copy + Owned>(_value: V) -> Bool { true }

// Returns the answer, once every `join` has ended.
pub fn Search.finish(take self) -> Answer<V> fails Unfinished | TooLarge {
  claim (fails Unfinished(_)) == not @status.is_finished

  if not @status.is_finished { fail Unfinished {} }
  Search { plan, regions, .. } = take self
  Answer.new(plan, into_labels(regions))
}
