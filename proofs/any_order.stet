// Proves that no order of the threads loses an item, repeats one or finishes early, and that if a
// worker dies, only what it held goes missing.
//
// A claim can't follow several threads, but each call of a heap or of the crew holds a lock, so a
// run is a sequence of such calls. Each method here is one of them, made on the real heaps, hands
// and crew, and any worker may make it at any time. It only requires what worker.stet proves of a
// worker that makes that call. Nothing here is built into a program.

part of multiqueue

// A worker is `waiting` from when it tells the crew that it's resting until it reads the progress.
// One that has been `warned` of a loss may still push.
type Phase = working | waiting | warned | stopped

// If a worker dies, it keeps its hand and its phase for good.
type Member<T: Copy + Owned> {
  hand: Hand<T> = Hand {},
  phase: Phase = :working,
  is_dead: Bool = false,
}

type QueueRun<T: Copy + Owned> {
  heaps: List<LockedHeap<T>>,
  crew: LockedCrew<T>,
  members: List<Member<T>>,
  inserted: ProofOnly<List<Item<T>>>,
  removed: ProofOnly<List<Item<T>>> = proof_only([]),

  // Whether a worker has pushed an item since it was warned.
  has_late_item: Bool = false,
}
  // Every item that was inserted has been removed once, or else is in just one heap or hand.
  claim every item: Item<T> {
    @inserted.count_of(item)
      == @removed.count_of(item) + copies_in_heaps(@heaps, item) + copies_in_hands(@members, item)
  }

  // When the queue is finished, nobody is working or died at work, and no heap or hand has an item.
  claim if @crew.progress() is :finished {
    (every heap in @heaps { heap.items.size == 0 })
      and every member in @members { member.phase != :working and member.hand.items().size == 0 }
  }

  // It's only incomplete if a worker died, and the others have done all that was left to them.
  claim if @crew.roster.has_loss {
    any member in @members { member.is_dead }
  }

  claim if @crew.roster.is_over and not @has_late_item {
    (every heap in @heaps { heap.items.size == 0 })
      and every member in @members { member.is_dead or member.hand.items().size == 0 }
  }

  // The rest are the reasons. The roster lists a worker as busy unless it's really waiting or gone.
  claim @members.size == @crew.roster.workers.size and @heaps.size == @crew.setup.heap_count
  claim if @has_late_item { @crew.progress() is :incomplete }
  claim every at, member in @members {
    is_listed_truly(member, @crew.roster.workers[at], @crew.roster)
  }

  // A heap that has items is still to be scanned by some worker, or a scan has been requested.
  claim every at, heap in @heaps {
    heap.items.size == 0
      or @has_late_item
      or @crew.roster.has_request
      or any index, member in @members {
        @crew.roster.workers[index] == :busy
          and (member.phase == :waiting or not member.hand.found_empty.has(at))
      }
  }

spec fn copies_in_hands<T: Copy + Owned>(members: [Member<T>], item: Item<T>) -> Int {
  members.sum(member => member.hand.items().count_of(item))
}

spec fn is_listed_truly<T: Copy + Owned>(
  member: Member<T>,
  activity: Activity,
  roster: Roster,
) -> Bool {
  (member.is_dead and roster.has_loss) or match member.phase {
    :working => activity == :busy
    :waiting => member.hand.items().size == 0 and activity != :left
    :warned => roster.is_over and roster.has_loss
    :stopped => member.hand.items().size == 0 and (activity == :left or roster.is_over)
  }
}

spec fn QueueRun.is_in(self, worker: Size, phase: Phase) -> Bool {
  worker < @members.size and @members[worker].phase == phase and not @members[worker].is_dead
}

spec fn QueueRun.may_push(self, worker: Size) -> Bool {
  @is_in(worker, :working) or @is_in(worker, :warned)
}

fn QueueRun.start(workers: Positive, take first: List<Item<T>>, options: Options) -> QueueRun<T> {
  spec given = old first
  MultiQueue { heaps, crew, .. } = new(workers, first, options)
  QueueRun {
    heaps,
    crew,
    members: List.filled_by(workers, _ => Member<T> {}),
    inserted: proof_only(given),
  }
}

fn QueueRun.push(edit self, worker: Size, take item: Item<T>) {
  proved require @may_push(worker)

  if @members[worker].phase is :warned { @has_late_item = true }
  @inserted = proof_only(@inserted + [item])
  @members[worker].hand.outgoing.push(item)
}

fn QueueRun.pop(edit self, worker: Size) {
  proved require @is_in(worker, :working)

  if @members[worker].hand.incoming.pop() is some(item) { @removed = proof_only(@removed + [item]) }
}

// A worker may move items within its hand, as it does when it sorts out a loan, or before it
// leaves.
fn QueueRun.rearrange(edit self, worker: Size, take hand: Hand<T>) {
  proved require @may_push(worker)
  proved require is_permutation(hand.items(), @members[worker].hand.items())
  proved require hand.found_empty == @members[worker].hand.found_empty

  @members[worker].hand = hand
}

fn QueueRun.insert(edit self, worker: Size, heap: Size) {
  proved require @may_push(worker)

  _ = @heaps[heap].insert(heap, edit @members[worker].hand)
}

fn QueueRun.note_if_empty(edit self, worker: Size, heap: Size) {
  proved require @is_in(worker, :working)

  _ = @heaps[heap].note_if_empty(heap)
}

fn QueueRun.remove(edit self, worker: Size, heap: Size, limit: Positive, rival: Int) {
  proved require @is_in(worker, :working) and @members[worker].hand.borrowed.size == 0

  @heaps[heap].remove(heap, limit, rival, edit @members[worker].hand)
}

fn QueueRun.restore(edit self, worker: Size, heap: Size) {
  proved require @is_in(worker, :working)

  _ = @heaps[heap].restore(heap, edit @members[worker].hand)
}

// `drain` may empty a heap at any time. It isn't a worker, and has a hand of its own.
fn QueueRun.drain(edit self, heap: Size) {
  var hand = Hand<T> {}
  @heaps[heap].remove_all(heap, edit hand)
  @removed = proof_only(@removed + hand.items())
}

fn QueueRun.request_scan(edit self) { @crew.request_scan() }

fn QueueRun.rest(edit self, worker: Size) {
  proved require @is_in(worker, :working)
    and @members[worker].hand.is_out_of_work(@crew.setup.heap_count)

  _ = @crew.rest(worker)
  @members[worker].phase = :waiting
}

fn QueueRun.try_resume(edit self, worker: Size) {
  proved require @is_in(worker, :waiting)

  _ = @crew.try_resume(worker)
}

fn QueueRun.resume(edit self, worker: Size) {
  proved require @is_in(worker, :waiting)

  @crew.resume(worker)
}

// Once a worker has been resumed, no other changes its activity.
fn QueueRun.read_progress(edit self, worker: Size) {
  proved require @is_in(worker, :waiting)
  proved require @crew.roster.is_over or @crew.roster.workers[worker] == :busy

  edit member = @members[worker]
  match @crew.progress() {
    :running => member.phase = :working
    :finished => member.phase = :stopped
    :incomplete => member.phase = :warned
  }

  member.hand.found_empty = proof_only([])
}

fn QueueRun.leave(edit self, worker: Size) {
  proved require @may_push(worker) or @is_in(worker, :stopped)
  proved require @members[worker].hand.items().size == 0

  @crew.leave(worker)
  @members[worker].phase = :stopped
}

// A worker may die between any two steps, even with a heap on loan. One that has left isn't lost.
fn QueueRun.die(edit self, worker: Size) {
  proved require worker < @members.size
  proved require @members[worker].phase != :stopped or @crew.progress() is :finished

  @members[worker].is_dead = true
}

// The crew only finds that out later, when another worker looks for losses.
fn QueueRun.lose(edit self, worker: Size) {
  proved require worker < @members.size and @members[worker].is_dead

  @crew.lose(worker)
  prove if @crew.roster.is_over { identical(@crew.roster, old @crew.roster) }
}

// The claims above aren't empty: here's a run that meets every requirement, and finishes.
fn a_run_can_finish() -> Bool {
  claim result

  var run = QueueRun<Int>.start(1, [], Options { heaps: 1 })
  prove run.heaps.size == 1 and run.heaps[0].items.size == 0
  run.request_scan()
  run.scan_alone(0)  // This doesn't end it, since there's a request to take up.
  run.scan_alone(0)
  run.leave(0)
  run.crew.progress() is :finished
}

// And here's one in which a worker dies with an item, and the other is warned.
fn a_run_can_be_incomplete() -> Bool {
  claim result

  var run = QueueRun<Int>.start(2, [], Options { heaps: 1 })
  prove run.heaps.size == 1 and run.heaps[0].items.size == 0
  run.push(0, Item { priority: 0, value: 0 })
  run.die(0)
  run.lose(0)
  run.scan_alone(1)  // This doesn't end it, since the loss requested another scan.
  run.scan_alone(1)
  run.members[1].phase is :warned
}

// All the other workers are gone, and this one has nothing to do.
spec fn QueueRun.is_down_to(self, worker: Size) -> Bool {
  @is_in(worker, :working)
    and (every other, activity in @crew.roster.workers { other == worker or activity == :left })
    and @members[worker].hand.items().size == 0
    and @heaps.size == 1
    and @heaps[0].items.size == 0
}

fn QueueRun.scan_alone(edit self, worker: Size) {
  proved require @is_down_to(worker)
  claim @crew.roster.has_loss == old @crew.roster.has_loss
  claim if old @crew.roster.has_request {
    @is_down_to(worker) and not @crew.roster.has_request
  } else {
    @crew.roster.is_over and @is_in(worker, if @crew.roster.has_loss { :warned } else { :stopped })
  }

  @remove(worker, 0, 1, Int.max_value())
  @rest(worker)
  @try_resume(worker)
  @read_progress(worker)
}
