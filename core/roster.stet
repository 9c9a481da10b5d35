// Decides when a queue's work is over, with no count of its items for the workers to compete for.
//
// A worker rests only when it holds nothing, and a *scan* since its own last insertion has found
// every heap empty. So whoever last put an item in a heap has since seen that heap empty, and once
// all the workers are resting there's no work anywhere.
//
// A worker that leaves early doesn't make that scan. It *requests* one instead, and the work
// isn't over until another has taken that up. A request is also how resting workers are called back
// to work. Only one takes it up, so the rest cost nothing, and if that one finds work it requests
// another. A worker that's lost is treated as one that left, except that the loss is remembered.
//
// A heap looks empty while it's on loan, but its borrower is busy, and giving it back counts as an
// insertion. proofs/any_order.stet proves this whole argument.

must only panic explicitly

pub type Activity = busy | resting | left

pub type Roster {
  pub readonly workers: List<Activity>,
  pub readonly is_over: Bool = false,

  // Whether a scan has been requested, and no worker has resumed since.
  pub readonly has_request: Bool = false,

  // Whether a worker was lost before the work was over.
  pub readonly has_loss: Bool = false,
}
  // It's never over while a worker is busy, or a scan is still to be made.
  claim if @is_over { not @workers.has(:busy) and not @has_request }

  // Nobody is left resting with no busy worker to wake them, and no request to take up.
  claim if @workers.has(:resting) { @is_over or @workers.has(:busy) or @has_request }

  claim every method except [lose] { @has_loss == old @has_loss }

// A worker counts as busy from the start, even if its thread hasn't begun yet.
pub fn Roster.new(worker_count: Size) -> Roster {
  claim result.workers.size == worker_count and not result.is_over and not result.has_loss
  claim not result.has_request and every activity in result.workers { activity == :busy }

  Roster { workers: List.filled(worker_count, Activity.busy) }
}

// Of the workers, only this one's activity has changed since `before`.
spec fn Roster.only_changes(self, before: Roster, worker: Size) -> Bool {
  @workers.size == before.workers.size and every other in 0..@workers.size {
    other == worker or @workers[other] == before.workers[other]
  }
}

// Records that a worker has scanned every heap, and found nothing.
pub fn Roster.rest(edit self, worker: Size) {
  require worker < @workers.size
  claim @only_changes(old self, worker) and @workers[worker] == :resting
  claim @has_request == old @has_request

  @workers[worker] = :resting
  @is_over = not @has_request and not @workers.has(:busy)
}

// Asks for one worker to scan the heaps afresh, unless the work is already over.
pub fn Roster.request_scan(edit self) {
  claim identical(self, Roster { ..old self, has_request: not old @is_over })

  @has_request = not @is_over
}

// Makes a worker busy again, unless the work is already over. That takes up any request, so the
// worker has to scan afresh, or else leave.
pub fn Roster.resume(edit self, worker: Size) {
  require worker < @workers.size
  claim @only_changes(old self, worker) and @is_over == old @is_over and not @has_request
  claim if @is_over { identical(self, old self) } else { @workers[worker] == :busy }

  if @is_over { return }
  @workers[worker] = :busy
  @has_request = false
}

// Records that a worker has put back all that it held, and won't take any more.
pub fn Roster.leave(edit self, worker: Size) {
  require worker < @workers.size
  claim @only_changes(old self, worker) and @is_over == old @is_over
  claim if @is_over {
    identical(self, old self)
  } else {
    @workers[worker] == :left and @has_request
  }

  if @is_over { return }
  @request_scan()
  @workers[worker] = :left
}

// Records that a worker is gone, along with whatever it held.
pub fn Roster.lose(edit self, worker: Size) {
  require worker < @workers.size
  claim if old @is_over { identical(self, old self) } else { @has_loss and not @is_over }

  if @is_over { return }
  @leave(worker)
  @has_loss = true
}
