// Decides when a queue's work is over, with no count of its items for the workers to compete for.
//
// A worker rests only when it holds nothing, and has found every heap empty since its own last
// insertion. So whoever last put an item in a heap has since seen that heap empty, and once all the
// workers are resting there's no work anywhere.
//
// A worker that leaves early doesn't make that search. It starts a new *round* instead, in which
// the others have to search again. A new round is also how resting workers are called back to work.
// A worker that's lost is treated as one that left, except that the loss is remembered.
//
// A heap looks empty while it's on loan, but its borrower is busy, and giving it back counts as an
// insertion. proofs/any_order.stet proves this whole argument.

must only panic explicitly

pub type Status = busy | resting | left

pub type Roster {
  pub readonly workers: List<Status>,
  pub readonly round: Size,
  pub readonly is_over: Bool,

  // Whether a worker was lost before the work was over.
  pub readonly has_loss: Bool = false,
}
  // It's never over while a worker is busy.
  claim if @is_over { not @workers.has(:busy) }

  // Nobody is left resting with no busy worker to wake them.
  claim if @workers.has(:resting) { @is_over or @workers.has(:busy) }

  claim every method except [lose] { @has_loss == old @has_loss }

// A worker counts as busy from the start, even if its thread hasn't begun yet.
pub fn Roster.new(worker_count: Size) -> Roster {
  claim result.workers.size == worker_count and not result.is_over and not result.has_loss
  claim every status in result.workers { status == :busy }

  Roster { workers: List.filled(worker_count, Status.busy), round: 0, is_over: false }
}

// Records that a worker found nothing in a search that it began in `round`. If that round is over,
// the search is out of date, and nothing changes.
pub fn Roster.rest(edit self, worker: Size, round: Size) {
  require worker < @workers.size
  claim @round == old @round and @workers.size == old @workers.size
  claim if round == @round { @workers[worker] == :resting } else { identical(self, old self) }
  claim every other in 0..@workers.size {
    other == worker or @workers[other] == old @workers[other]
  }

  if round != @round { return }
  @workers[worker] = :resting
  @is_over = not @workers.has(:busy)
}

// Makes each resting worker busy again, unless the work is already over.
pub fn Roster.start_round(edit self) {
  claim @is_over == old @is_over
  claim if @is_over { identical(self, old self) } else { @round > old @round }
  claim if not @is_over { @workers == (old @workers).map(woken) }

  if @is_over { return }
  @workers = @workers.map(woken)
  @round += 1
}

// Records that a worker has put back all that it held, and won't take any more.
pub fn Roster.leave(edit self, worker: Size) {
  require worker < @workers.size
  claim @is_over == old @is_over and @workers.size == old @workers.size
  claim if not @is_over { @workers[worker] == :left and @round > old @round }
  claim if not @is_over {
    every other in 0..@workers.size {
      other == worker or (@workers[other] == :busy) == (old @workers[other] != :left)
    }
  }

  if @is_over { return }
  @start_round()
  @workers[worker] = :left
}

// Records that a worker is gone, along with whatever it held.
pub fn Roster.lose(edit self, worker: Size) {
  require worker < @workers.size
  claim if old @is_over { identical(self, old self) } else { @has_loss and not @is_over }

  if @is_over { return }
  @leave(worker)
  @has_loss = true
}

fn woken(status: Status) -> Status {
  claim result == if status == :left { Status.left } else { Status.busy }

  if status is :resting { :busy } else { status }
}
