// Shares a Roster between threads, and wakes a resting one when there's a scan to make.
//
// A worker that panics or is stopped runs no more of its code, and a `cleanup` can't call a generic
// port. So the crew notes each worker's unit of work, and has the end of that unit wake a resting
// worker, who then looks for losses. A worker that's busy at the time looks when it next rests.

part of multiqueue

// T only tells the crews of two queues apart.
port Crew<T: Copy + Owned> {
  // Returns the next worker's index, or none if they have all joined.
  join() -> (Size, Setup)?

  // These change the Roster, as its methods of the same names do. `rest` returns the worker's own
  // bell, and the one for a loss.
  rest(worker: Size) -> (tasks.Notify, tasks.Notify)
  request_scan()
  resume(worker: Size)
  leave(worker: Size)

  // Resumes a resting worker if a scan has been requested. Returns false if it's to go on
  // resting.
  try_resume(worker: Size) -> Bool

  // Tells the Roster of each worker whose unit of work has ended inside its `join`.
  look_for_losses()

  progress() -> Progress
  heap_count() -> Int
  add_counts(counts: Counts)
  totals() -> Counts
}

// What a worker needs to know about its queue.
type Setup {
  options: Options,
  heap_count: Positive,

  // The unit of work that made the queue.
  home: tasks.UnitId,

  // Tells this queue from others. Nothing waits on it.
  name: tasks.Notify,
}

// When the work runs out, the queue is `finished`, or `incomplete` if a worker was lost.
type Progress = running | finished | incomplete

// A worker's time inside its `join`.
type Shift { unit: tasks.UnitId, end_wake: tasks.EndWake }

pub locked type LockedCrew<T: Copy + Owned> {
  setup: Setup,
  roster: Roster,
  joined: Size = 0,
  shifts: Map<Size, Shift> = Map(),
  counts: Counts,

  // The first worker to join replaces these. Those that `new` makes are for the workers of
  // proofs/any_order.stet, which rest without joining.
  bells: Bells,
}

LockedCrew<T> is Crew<T> {
  fn join(edit self) -> (Size, Setup)? {
    // No two workers get the same index, and each is told of all the heaps and the options.
    claim (result is none) == (old @joined >= @roster.workers.size)
    claim if result is some((index, setup)) {
      index == old @joined and @joined == index + 1 and identical(setup, @setup)
    }

    index = @joined
    if index >= @roster.workers.size { return none }
    @joined += 1

    // A copy of a queue starts with the same bells, and a ring may only reach one worker, which
    // mustn't be the copy's. So each gets its own, while nobody can be waiting on the old ones.
    if @shifts.is_empty() { @bells = Bells.new(@roster.workers.size) }

    @shifts[index] = Shift { unit: tasks.current_unit(), end_wake: @bells.loss.wake_one_at_end() }
    (index, @setup)
  }

  fn rest(edit self, worker: Size) -> (tasks.Notify, tasks.Notify) {
    @roster.rest(worker)
    if @roster.is_over {
      for bell in @bells.calls { bell.wake_all() }
    }

    (@bells.of(worker), @bells.loss)
  }

  fn request_scan(edit self) {
    if not @roster.has_request { @ring() }
    @roster.request_scan()
  }

  fn resume(edit self, worker: Size) {
    claim @roster.is_over or @roster.workers[worker] == :busy

    @roster.resume(worker)
  }

  fn try_resume(edit self, worker: Size) -> Bool {
    claim result == (old @roster.has_request or old @roster.is_over)
    claim if result { @roster.is_over or @roster.workers[worker] == :busy }

    if not @roster.has_request { return @roster.is_over }
    @roster.resume(worker)
    true
  }

  fn leave(edit self, worker: Size) {
    if @shifts.swap_remove(worker) is some(shift) { shift.end_wake.cancel() }
    @roster.leave(worker)
    @ring()
  }

  fn look_for_losses(edit self) {
    var lost = List<Size>()
    for worker, shift in @shifts {
      if shift.unit.has_ended() { lost.push(worker) }
    }

    for worker in lost { @lose(worker) }
  }

  fn progress(self) -> Progress {
    if not @roster.is_over { return :running }
    if @roster.has_loss { :incomplete } else { :finished }
  }

  fn heap_count(self) -> Int {
    claim result == @setup.heap_count

    @setup.heap_count
  }

  fn add_counts(edit self, counts: Counts) {
    @counts.inserted += counts.inserted
    @counts.removed += counts.removed
    @counts.redone += counts.redone
    @counts.shrinks += counts.shrinks
  }

  fn totals(self) -> Counts { @counts }
}

// If no worker is resting, the next that tries to takes up the request instead.
fn LockedCrew.ring(self) {
  if @roster.workers.find(:resting) is some(worker) { @bells.of(worker).wake_one() }
}

fn LockedCrew.lose(edit self, worker: Size) {
  @shifts.swap_remove(worker)
  @roster.lose(worker)
  @ring()
}
