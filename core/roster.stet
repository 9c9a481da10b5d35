// Decides when a queue is finished, with no count of its items for the workers to compete for.
//
// A worker rests only when it holds nothing, and has found every heap empty since its own last
// insertion. So whoever last put an item in a heap has since seen that heap empty, and once all the
// workers are resting there's no work anywhere.
//
// A worker that leaves early doesn't make that search. It starts a new *round* instead, in which
// the others have to search again. A new round is also how resting workers are called back to work.
//
// A heap looks empty while it's on loan, but its borrower is busy, and giving it back counts as an
// insertion. proofs/any_order.stet proves this whole argument.

must only panic explicitly

pub type Status = busy | resting | left

pub type Roster {
  pub readonly workers: List<Status>,
  pub readonly round: Size,
  pub readonly is_finished: Bool,
}
  // It's never finished while a worker is busy.
  claim if @is_finished { not @workers.has(:busy) }

  // Nobody is left resting with no busy worker to wake them.
  claim if @workers.has(:resting) { @is_finished or @workers.has(:busy) }

// A worker counts as busy from the start, even if its thread hasn't begun yet.
pub fn Roster.new(worker_count: Size) -> Roster {
  claim result.workers.size == worker_count and not result.is_finished
  claim every status in result.workers { status == :busy }

  Roster { workers: List.filled(worker_count, Status.busy), round: 0, is_finished: false }
}

// Records that a worker found nothing in a search that it began in `round`. If that round is over,
// the search is out of date, and nothing changes.
pub fn Roster.rest(edit self, worker: Size, round: Size) {
  require worker < @workers.size
  claim @round == old @round and @workers.size == old @workers.size
  claim if round == @round { @workers[worker] == :resting } else { identical(self, old self) }
  claim every other in 0..@workers.size {
    other == worker or @workers[other] == old @workers[other]
  }

  if round != @round { return }
  @workers[worker] = :resting
  @is_finished = not @workers.has(:busy)
}

// Makes each resting worker busy again, unless the queue has already finished.
pub fn Roster.start_round(edit self) {
  claim @is_finished == old @is_finished
  claim if @is_finished { identical(self, old self) } else { @round > old @round }
  claim if not @is_finished { @workers == (old @workers).map(woken) }

  if @is_finished { return }
  @workers = @workers.map(woken)
  @round += 1
}

// Records that a worker has put back all that it held, and won't take any more.
pub fn Roster.leave(edit self, worker: Size) {
  require worker < @workers.size
  claim @is_finished == old @is_finished and @workers.size == old @workers.size
  claim if not @is_finished { @workers[worker] == :left and @round > old @round }
  claim if not @is_finished {
    every other in 0..@workers.size {
      other == worker or (@workers[other] == :busy) == (old @workers[other] != :left)
    }
  }

  if @is_finished { return }
  @start_round()
  @workers[worker] = :left
}

fn woken(status: Status) -> Status {
  claim result == if status == :left { Status.left } else { Status.busy }

  if status is :resting { :busy } else { status }
}
