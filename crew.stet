// Shares a Roster between threads, and wakes the resting ones when it changes.

part of multiqueue

// T only tells the crews of two queues apart.
port Crew<T: Copy + Owned> {
  // Returns the next worker's index, or none if they have all joined.
  join() -> (Size, Plan)?

  // These change the Roster, as its methods of the same names do.
  rest(worker: Size, round: Size)
  start_round()
  leave(worker: Size)

  progress() -> Progress
  heap_count() -> Int
  add_counts(counts: Counts)
  totals() -> Counts
}

// What a worker needs to know about its queue.
type Plan {
  options: Options,
  heap_count: Positive,

  // The unit of work that made the queue.
  home: tasks.UnitId,

  // This is woken whenever the Progress changes.
  changed: tasks.Notify,
}

type Progress = in_round(Size) | finished

pub locked type LockedCrew<T: Copy + Owned> {
  plan: Plan,
  roster: Roster,
  joined: Size = 0,
  counts: Counts,
}

LockedCrew<T> is Crew<T> {
  fn join(edit self) -> (Size, Plan)? {
    // No two workers get the same index, and each is told of all the heaps and the options.
    claim (result is none) == (old @joined >= @roster.workers.size)
    claim if result is some((index, plan)) {
      index == old @joined and @joined == index + 1 and identical(plan, @plan)
    }

    index = @joined
    if index >= @roster.workers.size { return none }
    @joined += 1
    (index, @plan)
  }

  fn rest(edit self, worker: Size, round: Size) {
    @roster.rest(worker, round)
    if @roster.is_finished { @plan.changed.wake_all() }
  }

  fn start_round(edit self) {
    is_anyone_resting = @roster.workers.has(:resting)
    @roster.start_round()
    if is_anyone_resting { @plan.changed.wake_all() }
  }

  fn leave(edit self, worker: Size) {
    @roster.leave(worker)
    @plan.changed.wake_all()
  }

  fn progress(self) -> Progress {
    if @roster.is_finished { :finished } else { :in_round(@roster.round) }
  }

  fn heap_count(self) -> Int {
    claim result == @plan.heap_count

    @plan.heap_count
  }

  fn add_counts(edit self, counts: Counts) {
    @counts.inserted += counts.inserted
    @counts.removed += counts.removed
    @counts.redone += counts.redone
    @counts.shrinks += counts.shrinks
  }

  fn totals(self) -> Counts { @counts }
}
