// Keeps the work that a search wastes in proportion to the work that it needs.
//
// A worker that follows a place's links while nearer work is unfinished is *guessing*. The place
// may turn out to be beyond the destination, or to have a better route. Left alone, the workers
// could guess their way over the whole network while one is held up, or follow a hub's links again
// for each cheaper route to it.
//
// So a search goes in *rounds*, and each ends when the queue runs out. The nearest places at its
// start are *certain*. Others are held back if they're beyond a *horizon*, or if an *allowance*
// can't pay for their links. A round that does all the work within its horizon shows that its
// guesses were good, so it adds to the allowance, and the next horizon is wider.
//
// No worker waits here: those with nothing to do rest in the queue, which knows of cancels and
// losses. All of this only affects the speed.

part of routing

// What a link adds to the allowance, once it's known to lead on from a place that's searched. It's
// only counted once, and only followed once for certain, which gives README.md's bounds.
const guesses_per_link = 4

// A permit gets one part in this many of the allowance, beyond what its batch needs.
const parts_for_extra = 1024

// After a round that falls short of its horizon, the next goes this many times less far.
const narrowing = 16

// Once one in this many of the held items has been released, the rest may go in one pass.
const parts_for_one_pass = 32

// No place is within this, so it makes none certain, or holds them all back as a horizon.
const below_every_distance: i128 = -1

// A worker keeps one permit for as long as it finds batches without waiting, so it seldom comes
// here.
port Pacing {
  // The round can't end until this permit has been handed back.
  permit() -> Permit

  // Lends some of the allowance, for a batch whose places have this many links.
  top_up(edit permit: Permit, link_count: Size)

  // Takes back a permit, with the items that it held back. Returns any that are now to be queued.
  hand_back(take permit: Permit, held: [Held]) -> List<Item<Visit>>
}

// An item, with its place's distance and how many links lead on from there.
type Held { distance: i128, link_count: Size, item: Item<Visit> }

fn Held.is_nearer(self, other: Held) -> Bool { @distance < other.distance }

// Places are certain up to one distance, and may be guessed at up to the other. The number only
// tells a round from the last few, so it may wrap.
type Round { number: u32, certain: i128, horizon: i128 }

// How far a round goes, and how many links may still be followed as guesses.
unique type Quota { round: Round, links_left: Size = 0 }

// Returns true if a place at this distance may be expanded, and then pays for it if it's a guess.
inline fn Quota.admit(edit self, distance: i128, link_count: Size) -> Bool {
  // Nothing that's certain is held back, and no guess is free.
  claim if distance <= @round.certain {
    result and @links_left == old @links_left
  } else {
    @links_left == old @links_left - if result { link_count } else { 0 }
  }

  if distance <= @round.certain { return true }
  if distance > @round.horizon or link_count > @links_left { return false }
  @links_left -= link_count
  true
}

// What a worker may do, and what it has done.
unique type Permit {
  quota: Quota,

  // The links of the places that it was the first to expand in this round.
  new_links: Size = 0,

  // The items that it has pushed, less those that it has popped.
  added_items: Int = 0,
}

// Notes a batch that was popped, and tops up if its places' links might cost more than is left.
inline fn Permit.count_popped(edit self, item_count: Size, link_count: Size) {
  @added_items -= item_count
  if @quota.links_left < link_count { Pacing.top_up(edit self, link_count) }
}

inline fn Permit.count_pushed(edit self, item_count: Size) { @added_items += item_count }

// Knows when a round has ended, and keeps the items that are held back until then.
pub locked type Pacer {
  // How many items are in the queue, apart from those that were added under the permits that are
  // out.
  open: Int,
  permits_out: Size = 0,
  held: Heap<Held> = Heap(),
  pace: Pace,
}
  // The queue can't run out while an item is held.
  claim @held.size == 0 or @open > 0 or @permits_out > 0

fn Pacer.for_trip(open: Size) -> Pacer {
  round = Round { number: 0, certain: below_every_distance, horizon: below_every_distance }
  Pacer { open, pace: Pace { round, allowance: 0 } }
}

// With no destination, every place that's found is searched. So there's no horizon at first, and
// the allowance is as if every link had been counted. Few searches need a second round.
fn Pacer.for_whole_network(open: Size, link_count: Size) -> Pacer {
  round = Round { number: 0, certain: below_every_distance, horizon: no_way.distance() }
  Pacer { open, pace: Pace { round, allowance: guesses_per_link * link_count } }
}

Pacer is Pacing {
  fn permit(edit self) -> Permit {
    @permits_out += 1
    Permit { quota: Quota { round: @pace.round } }
  }

  // A little extra saves coming back for each batch. But a batch may be mostly out of date, so none
  // can have all of the allowance.
  fn top_up(edit self, edit permit: Permit, link_count: Size) {
    claim @pace.allowance + permit.quota.links_left
      == old @pace.allowance + old permit.quota.links_left

    available = @pace.allowance + permit.quota.links_left
    permit.quota.links_left = min(link_count + available / parts_for_extra, available / 2)
    @pace.allowance = available - permit.quota.links_left
  }

  fn hand_back(edit self, take permit: Permit, held: [Held]) -> List<Item<Visit>> {
    claim @open == old @open + permit.added_items + result.size
    claim every one in (old @held).items() + held { @held.items().has(one) or result.has(one.item) }

    // The allowance only grows once the queue has run out, and by no more than the round has
    // earned.
    claim @pace.allowance - old @pace.allowance - permit.quota.links_left
      <= if result.is_empty() {
        0
      } else {
        4 * (old @pace.new_links + permit.new_links - @pace.new_links)
      }

    for one in held { @held.push(one, Held.is_nearer) }
    @pace.settle(permit)
    @open += permit.added_items
    @permits_out -= 1
    if @permits_out > 0 or @open > 0 { return [] }
    if @open < 0 { panic("the workers popped more items than they pushed") }

    nearest = @held.peek()?.distance else return []
    @pace.end_round(nearest)
    released = @pace.begin_round(nearest, edit @held)
    @open += released.size
    released
  }
}

// Decides how far each round goes, from how the earlier ones went.
type Pace {
  round: Round,

  // How far the next horizon will be beyond the nearest held item. It doubles, so there are few
  // rounds, and yet it's never more than the distance that the search has covered.
  step: i128 = 0,

  // How many more links may be followed as guesses, and the total of this round's `new_links`.
  allowance: Size,
  new_links: Size = 0,
}
  claim @step >= 0

// Takes back what a permit didn't spend, and notes the links that it followed.
fn Pace.settle(edit self, permit: Permit) {
  @allowance += permit.quota.links_left
  @new_links += permit.new_links
}

// Rewards a round that left nothing within its horizon, and narrows the next if it did leave some.
// `nearest` is the distance of the nearest held item.
fn Pace.end_round(edit self, nearest: i128) {
  if nearest >= @round.horizon {
    @allowance += guesses_per_link * @new_links
  } else {
    @step /= narrowing
  }

  @new_links = 0
}

// Takes out the held items that the next round begins with, and sets its horizon. That stops short
// if there's more within it than half of the allowance would pay for.
fn Pace.begin_round(edit self, nearest: i128, edit held: Heap<Held>) -> List<Item<Visit>> {
  proved require held.peek()?.distance == nearest
  claim every one in (old held).items() { held.items().has(one) or result.has(one.item) }
  claim result.size > 0

  @round = Round { number: @round.number +% 1, certain: nearest, horizon: nearest + @step }
  released = release(edit held, Quota { round: @round, links_left: @allowance / 2 })
  if held.peek() is some(next) { @round.horizon = min(@round.horizon, next.distance) }
  @step = 2 * (@round.horizon - nearest) + 1
  released
}

// Takes out the nearest items, for as long as the quota admits them.
fn release(edit held: Heap<Held>, take quota: Quota) -> List<Item<Visit>> {
  claim every one in (old held).items() { held.items().has(one) or result.has(one.item) }
  claim result.size > 0 or held.items() == (old held).items()
  claim if (old held).peek() is some(nearest) and nearest.distance <= quota.round.certain {
    result.size > 0
  }

  horizon = quota.round.horizon
  many = held.size / parts_for_one_pass + 1
  var released = List<Item<Visit>>()
  while held.peek() is some(next) and quota.admit(next.distance, next.link_count) {
    released.push(next.item)
    held.pop(Held.is_nearer)

    // If there are many, and it would admit them all, one pass is faster than sorting them.
    if released.size == many and links_within(held, horizon) <= quota.links_left {
      released.append(held.unordered()
        .filter_map(one => if one.distance <= horizon { some(one.item) } else { none }))
      held.retain(one => one.distance > horizon, Held.is_nearer)
    }
  }

  released
}

fn links_within(held: Heap<Held>, horizon: i128) -> Int {
  held.unordered().sum(one => if one.distance <= horizon { one.link_count } else { 0 })
}
