// Proves that no order of the threads loses an item, repeats one or finishes early.
//
// A claim can't follow several threads, but each call of a heap or of the crew holds a lock, so a
// run is a sequence of such calls. Each method here is one of them, made on the real heaps, hands
// and crew, and any worker may make it at any time. It only requires what worker.stet proves of a
// worker that makes that call. Nothing here is built into a program.

part of multiqueue

// A worker is `waiting` from when it tells the crew that it's resting until it reads the progress.
type Phase = working | waiting | stopped

// A worker, with the round that it last read.
type Member<T: Copy + Owned> { hand: Hand<T> = Hand {}, round: Size = 0, phase: Phase = :working }

type Run<T: Copy + Owned> {
  heaps: List<LockedHeap<T>>,
  crew: LockedCrew<T>,
  members: List<Member<T>>,
  inserted: ProofOnly<List<Item<T>>>,
  removed: ProofOnly<List<Item<T>>> = proof_only([]),
}
  // Every item that was inserted has been removed once, or else is in just one heap or hand.
  claim every item: Item<T> {
    @inserted.count_of(item)
      == @removed.count_of(item) + copies_in_heaps(@heaps, item) + copies_in_hands(@members, item)
  }

  // When the queue is finished, nobody is working, and no heap or hand has an item.
  claim if @crew.roster.is_over {
    (every heap in @heaps { heap.items.size == 0 })
      and every member in @members { member.phase != :working and member.hand.items().size == 0 }
  }

  // The rest are the reasons. The roster lists a worker as busy unless it's really waiting or gone.
  claim @members.size == @crew.roster.workers.size and @heaps.size == @crew.plan.heap_count
  claim every at, member in @members {
    is_listed_truly(member, @crew.roster.workers[at], @crew.roster)
  }

  // A heap that has items is still to be searched by some worker, unless they have all left.
  claim every at, heap in @heaps {
    heap.items.size == 0
      or (not @crew.roster.is_over and every status in @crew.roster.workers { status == :left })
      or any index, member in @members {
        @crew.roster.workers[index] == :busy
          and (member.round < @crew.roster.round or not member.hand.found_empty.has(at))
      }
  }

spec fn copies_in_hands<T: Copy + Owned>(members: [Member<T>], item: Item<T>) -> Int {
  members.sum(member => member.hand.items().count_of(item))
}

spec fn is_listed_truly<T: Copy + Owned>(
  member: Member<T>,
  status: Status,
  roster: Roster,
) -> Bool {
  member.round <= roster.round and match member.phase {
    :working => status == :busy
    :waiting => member.hand.items().size == 0
      and status != :left
      and (status == :busy or member.round == roster.round)
    :stopped => member.hand.items().size == 0 and (status == :left or roster.is_over)
  }
}

spec fn Run.is_in(self, worker: Size, phase: Phase) -> Bool {
  worker < @members.size and @members[worker].phase == phase
}

fn Run.start(workers: Positive, take first: List<Item<T>>, options: Options) -> Run<T> {
  spec given = old first
  MultiQueue { heaps, crew, .. } = new(workers, first, options)
  Run {
    heaps,
    crew,
    members: List.filled_by(workers, _ => Member<T> {}),
    inserted: proof_only(given),
  }
}

fn Run.push(edit self, worker: Size, take item: Item<T>) {
  proved require @is_in(worker, :working)

  @inserted = proof_only(@inserted + [item])
  @members[worker].hand.outgoing.push(item)
}

fn Run.pop(edit self, worker: Size) {
  proved require @is_in(worker, :working)

  if @members[worker].hand.incoming.pop() is some(item) { @removed = proof_only(@removed + [item]) }
}

// A worker may move items within its hand, as it does when it sorts out a loan, or before it
// leaves.
fn Run.rearrange(edit self, worker: Size, take hand: Hand<T>) {
  proved require @is_in(worker, :working)
  proved require is_permutation(hand.items(), @members[worker].hand.items())
  proved require hand.found_empty == @members[worker].hand.found_empty

  @members[worker].hand = hand
}

fn Run.insert(edit self, worker: Size, heap: Size) {
  proved require @is_in(worker, :working)

  _ = @heaps[heap].insert(heap, edit @members[worker].hand)
}

fn Run.remove(edit self, worker: Size, heap: Size, limit: Positive, rival: Int) {
  proved require @is_in(worker, :working) and @members[worker].hand.borrowed.size == 0

  @heaps[heap].remove(heap, limit, rival, edit @members[worker].hand)
}

fn Run.restore(edit self, worker: Size, heap: Size) {
  proved require @is_in(worker, :working)

  _ = @heaps[heap].restore(heap, edit @members[worker].hand)
}

// `drain` may empty a heap at any time. It isn't a worker, and has a hand of its own.
fn Run.drain(edit self, heap: Size) {
  var hand = Hand<T> {}
  @heaps[heap].remove_all(heap, edit hand)
  @removed = proof_only(@removed + hand.items())
}

fn Run.start_round(edit self) { @crew.start_round() }

fn Run.rest(edit self, worker: Size) {
  proved require @is_in(worker, :working)
    and @members[worker].hand.is_out_of_work(@crew.plan.heap_count)

  @crew.rest(worker, @members[worker].round)
  @members[worker].phase = :waiting
}

fn Run.read_progress(edit self, worker: Size) {
  proved require @is_in(worker, :waiting)
  proved require @crew.progress() != :in_round(@members[worker].round)

  edit member = @members[worker]
  match @crew.progress() {
    :in_round(round) => (member.phase, member.round) = (:working, round)
    :finished | :incomplete => member.phase = :stopped
  }

  member.hand.found_empty = proof_only([])
}

fn Run.leave(edit self, worker: Size) {
  proved require @is_in(worker, :working) or @is_in(worker, :stopped)
  proved require @members[worker].hand.items().size == 0

  @crew.leave(worker)
  @members[worker].phase = :stopped
}

// The claims above aren't empty: here's a run that meets every requirement, and finishes.
fn a_run_can_finish() -> Bool {
  claim result

  var run = Run<Int>.start(1, [], Options { heaps: 1 })
  run.start_round()
  run.remove(0, 0, 1, Int.max_value())
  run.rest(0)  // This is out of date, so the worker searches again.
  run.read_progress(0)
  run.remove(0, 0, 1, Int.max_value())
  run.rest(0)
  run.read_progress(0)
  run.leave(0)
  run.crew.roster.is_over
}
