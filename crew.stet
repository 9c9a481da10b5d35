// Shares a Roster between threads, and wakes the resting ones when it changes.

part of multiqueue

// T only tells the crews of two queues apart.
port Crew<T: Copy + Owned> {
  // Starts a run, in which every worker is busy.
  begin() -> Plan

  // These change the Roster, as its methods of the same names do.
  rest(worker: Size, round: Size)
  start_round()
  leave(worker: Size)

  progress() -> Progress
}

// What a worker needs to know about its queue.
type Plan {
  worker_count: Int,
  heap_count: Int,
  max_buffer: Int,
  redo_tolerance: Percent,
  seed: Int,

  // This is woken whenever the Progress changes.
  changed: tasks.Notify,
} where 1 <= worker_count <= 256 and heap_count >= 1 and max_buffer >= 1

type Progress = in_round(Size) | finished

pub locked type LockedCrew<T: Copy + Owned> { plan: Plan, roster: Roster }

fn LockedCrew.new(plan: Plan) -> LockedCrew<T> { LockedCrew { plan, roster: Roster.new(0) } }

LockedCrew<T> is Crew<T> {
  fn begin(edit self) -> Plan {
    if @roster.workers.has(:busy) { panic("a queue can't have two runs at once") }
    @roster = Roster.new(@plan.worker_count)
    @plan
  }

  fn rest(edit self, worker: Size, round: Size) {
    @roster.rest(worker, round)
    if @roster.is_finished { @plan.changed.wake_all() }
  }

  fn start_round(edit self) {
    is_anyone_resting = @roster.workers.has(:resting)
    @roster.start_round()
    if is_anyone_resting { @plan.changed.wake_all() }
  }

  fn leave(edit self, worker: Size) {
    @roster.leave(worker)
    @plan.changed.wake_all()
  }

  fn progress(self) -> Progress {
    if @roster.is_finished { :finished } else { :in_round(@roster.round) }
  }
}
