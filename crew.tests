// When a worker is lost, the others do all the work that's left to them, and are then told.

import sim
import /test/helpers/workers {
  BadJob, Count, Ending, Starter, UpTo24, UpTo4, are_told_of_losses, isolated_ending_of, item, jobs,
  pop_all, through,
}

fn do_all(edit worker: Worker<Int>) {
  while worker.pop() is some(job) { Done.add(job.value) }
}

fn join_isolated(
  limits: tasks.Limits = tasks.Limits {},
  work: concurrent fn(edit Worker<Int>) fails BadJob | Canceled | WorkerLost,
) -> Ending {
  isolated_ending_of(limits, () => join(work))
}

// Runs the workers in many orders, as tasks and on cores, and returns their endings. They mustn't
// wait for another task, which sleeps for an hour and then cancels them.
fn beside_a_sleeper(count: UpTo4, run_worker: concurrent fn(Int) -> Ending) -> List<Ending> {
  sim.set_max_delay(0ms)
  starter = each(Starter.all)
  start = Clock.monotonic()
  endings = simulate(
    only: [],
    () => tasks.cancel_when(() => starter.endings(count, run_worker), () => _ = tasks.sleep(1h)),
  )

  expect Clock.monotonic() - start < 1h
  endings
}

test "if a job panics, the other workers do the rest and are then told" {
  sim.allow_panics(1)
  with Queue = new(4, jobs(0, 999), Options { max_buffer: 1 }), Done = Numbers {} {
    endings = beside_a_sleeper(4, _ => join_isolated((edit worker) => {
      while worker.pop() is some(job) {
        if job.value == 500 { panic("a bad job") }
        Done.add(job.value)
      }
    }))

    expect are_told_of_losses(endings, 1)
    expect Done.sorted() == through(0, 499) + through(501, 999)
    expect drain<Int>().is_empty()
  }
}

test "a worker that waits for a batch is told when another runs out of CPU time" {
  sim.allow_panics(1)
  with Queue = new(2, jobs(1, 1)) {
    endings = beside_a_sleeper(2, turn => if turn == 0 {
      join_isolated(tasks.Limits { cpu: :total(50ms) }, (edit worker) => {
        _ = worker.pop()
        _ = tasks.sleep(1m)
        var rng = random.new(0)
        while rng.below(10) < 10 {}
      })
    } else {
      _ = tasks.sleep(1s)
      join_isolated((edit worker) => {
        var batch = jobs(7, 8)
        expect worker.pop_batch(edit batch) fails WorkerLost {}
        expect batch.is_empty() and not worker.is_finished()
        _ = worker.pop()
      })
    })

    expect endings == [:stopped, :told_of_loss]
  }
}

test "a worker that joins after a loss does any work that's left, and is then told" {
  sim.allow_panics(1)

  // The lost worker holds none of ten jobs, or else the only one.
  (held, last) = each((0, 10), (1, 1))
  with Queue = new(2, jobs(1, last)), Done = Numbers {} {
    endings = beside_a_sleeper(2, turn => {
      _ = tasks.sleep(1s * turn)
      join_isolated((edit worker) => if turn == 0 {
        for _ in 0..held { _ = worker.pop() }
        panic("a bug")
      } else {
        do_all(edit worker)
      })
    })

    expect endings == [:stopped, :told_of_loss]
    expect Done.sorted() == through(held + 1, last)
  }
}

test "a panic after the finish changes nothing" {
  sim.allow_panics(1)
  with Queue = new(2, jobs(1, 10)), Done = Numbers {} {
    endings = beside_a_sleeper(2, turn => join_isolated((edit worker) => {
      do_all(edit worker)
      if turn == 0 { panic("a bug") }
      _ = tasks.sleep(1s)
      expect worker.pop() is none and worker.is_finished()
    }))

    expect endings == [:stopped, :returned]
    expect Done.sorted() == through(1, 10)
  }
}

test "a worker that fails isn't lost" {
  with Queue = new(2, jobs(1, 10)), Done = Numbers {} {
    endings = beside_a_sleeper(2, turn => join_isolated((edit worker) => if turn == 0 {
      Done.add(worker.pop()?.value else panic("there are enough jobs"))
      fail BadJob {}
    } else {
      _ = tasks.sleep(1s)
      do_all(edit worker)
      expect worker.is_finished()
    }))

    expect endings == [:failed, :returned]
    expect Done.sorted() == through(1, 10)
  }
}

fn lose_a_worker() -> Ending { join_isolated((edit _worker) => panic("a bug")) }

test "once a worker is told of a loss, its pops keep failing and its pushes are left to drain" {
  sim.allow_panics(1)
  with Queue = new<Int>(2, options: Options { max_buffer: each(1, 64) }) {
    expect lose_a_worker() == :stopped
    join((edit worker: Worker<Int>) => {
      var batch = jobs(7, 8)
      expect worker.pop() fails WorkerLost {}
      worker.push(1, 1)
      expect worker.pop() fails WorkerLost {}
      worker.push(2, 2)
      expect worker.pop_batch(edit batch) fails WorkerLost {}
      expect batch.is_empty() and not worker.is_finished()
      expect tasks.limit_waits(1s, () => {
        _ = tasks.sleep(1m)
        worker.pop()
      }) fails WorkerLost {}
    })

    expect drain<Int>() == jobs(1, 2)
  }
}

test "a loss is told to its own queue, and not to a nearer one of another type" {
  sim.allow_panics(1)
  with Queue = new<Int>(2), Queue = new<Text>(1) {
    expect lose_a_worker() == :stopped
    expect join((edit worker: Worker<Text>) => worker.pop()) is none
    expect join(pop_all) fails WorkerLost {}
  }
}

test "a loss is told to its own queue, while a worker waits in a copy of it" {
  sim.allow_panics(1)
  original = new<Int>(2)
  unlucky = each(0, 1)
  start = Clock.monotonic()
  endings = beside_a_sleeper(2, turn => with Queue = copy original {
    (waiter, _) = tasks.all(
      () => {
        ending = join_isolated((edit worker) => _ = worker.pop())
        expect turn != unlucky or Clock.monotonic() - start < 1m
        ending
      },
      () => join_isolated((edit _worker) => {
        _ = tasks.sleep(if turn == unlucky { 1s } else { 10m })
        if turn == unlucky { panic("a bug") }
      }),
    )

    waiter
  })

  expect endings[unlucky] == :told_of_loss and endings[1 - unlucky] == :returned
}

// What a worker does once it has had so many jobs, or made so many calls that may change a heap.
type Fate = stays | returns | fails_early | panics | panics_in_heap_call
type Countdown = Int where 0 <= it <= 4
data Role { fate: Fate, countdown: Countdown, is_late: Bool, is_slow: Bool }
type Roles = List<Role> where 1 <= it.size <= 4

// Every job that was inserted, and every one that was popped or was in a lost worker's hand.
locked port Ledger = Accounts { add_inserted, add_gone, inserted, gone }

type Accounts { insertions: List<Int>, removals: List<Int> = [] }

fn Accounts.add_inserted(edit self, job: Int) { @insertions.push(job) }
fn Accounts.add_gone(edit self, job: Int) { @removals.push(job) }
fn Accounts.inserted(self) -> List<Int> { @insertions }
fn Accounts.gone(self) -> List<Int> { @removals }

fn jobs_in(hand: Hand<Int>) -> List<Int> {
  var held = copy hand.outgoing, incoming = copy hand.incoming
  incoming.drain(edit held)
  held.map(job => job.value)
}

fn panic_holding(held: [Int]) {
  for job in held { Ledger.add_gone(job) }
  panic("a bug")
}

// Stops a worker between a call of a heap and whatever it should do next, as a limit might. An
// insertion isn't shown the worker's batch, so this remembers it.
type Tripwire { calls_left: Int?, batch: List<Int> = [] }

fn Tripwire.count_call(edit self, held: [Int]) {
  if @calls_left == 0 { panic_holding(held) }
  @calls_left = @calls_left.map(left => left - 1)
}

Tripwire is Heaps<Int> {
  forward top, note_if_empty, restore, remove_all

  fn insert(edit self, heap: Int, edit hand: Hand<Int>) -> Insertion {
    @batch.retain(job => not Ledger.gone().has(job) and not jobs_in(hand).has(job))
    insertion = Heaps<Int>.insert(heap, edit hand)
    @count_call(@batch + jobs_in(hand))
    insertion
  }

  fn remove(edit self, heap: Int, limit: Positive, rival: Int, edit hand: Hand<Int>) {
    Heaps<Int>.remove(heap, limit, rival, edit hand)
    @batch = jobs_in(hand)
    @count_call(jobs_in(hand))
  }
}

// Returns the worker's ending. One that `pop` has told of the finish adds itself to Finishers.
fn play(role: Role, last: UpTo24) -> Ending {
  if role.is_late { _ = tasks.sleep(1m) }
  calls_left = if role.fate is :panics_in_heap_call { some(Int(role.countdown)) } else { none }
  isolated_ending_of(() => with Heaps = Tripwire { calls_left } {
    join((edit worker: Worker<Int>) => act(edit worker, role, last))
  })
}

locked port Finishers = Count { add, total }

fn act(edit worker: Worker<Int>, role: Role, last: UpTo24) {
  var jobs_done = 0
  loop {
    if jobs_done == role.countdown {
      match role.fate {
        :returns => return
        :fails_early => fail BadJob {}
        :panics => panic_holding(jobs_in(worker.hand))
        :stays | :panics_in_heap_call => {}
      }
    }

    job = worker.pop() else return Finishers.add(1)
    Ledger.add_gone(job.value)
    for child in 2 * job.value..=min(2 * job.value + 1, last) {
      Ledger.add_inserted(child)
      worker.push(child, child)
    }

    jobs_done += 1
    if role.is_slow { _ = tasks.sleep(1s) }
  }
}

test "whoever is lost and whenever, nobody is left waiting or misled, and no other job is missed" (
  roles: Roles,
  heaps: UpTo4,
  max_buffer: UpTo4,
  last: UpTo24,
  seed: u8,
) {
  sim.allow_panics(roles.size)
  with Queue = new(roles.size, [item(1)], Options { heaps, max_buffer, seed }),
      Ledger = Accounts { insertions: [1] },
      Finishers = Count {} {
    endings = beside_a_sleeper(roles.size, turn => play(roles[turn], last))
    expect not endings.has(:canceled)
    expect if endings.has(:stopped) {
      Finishers.total() == 0
    } else {
      not endings.has(:told_of_loss)
    }

    left = drain<Int>().map(job => job.value)
    if Finishers.total() > 0 or endings.has(:told_of_loss) { expect left.is_empty() }
    expect (Ledger.gone() + left).sorted() == Ledger.inserted().sorted()
  }
}

test "if a worker is stopped while it waits, the others all get the same ending" {
  sim.allow_panics(1)
  with Queue = new(3, jobs(1, 4)), Done = Numbers {} {
    // The others join before the stop, at the same moment, or after it.
    delay = each(0s, 2s, 3s)
    endings = beside_a_sleeper(3, turn => if turn == 0 {
      isolated_ending_of(
        () => _ = tasks.all(
          () => join(do_all) catch _ {},
          () => {
            _ = tasks.sleep(2s)
            panic("a bug in another task")
          },
        )
      )
    } else {
      _ = tasks.sleep(delay)
      join_isolated(do_all)
    })

    expect endings == [:stopped, :returned, :returned]
      or endings == [:stopped, :told_of_loss, :told_of_loss]
    expect Done.sorted() == through(1, 4)
  }
}

test "waking a resting worker for a loss doesn't count as an interruption of its caller" {
  sim.allow_panics(1)
  with Queue = new<Int>(2) {
    (ending, _) = tasks.all(
      () => tasks.within(24h, () => join(pop_all) catch WorkerLost(_) { [-1] }),
      () => {
        _ = tasks.sleep(1s)
        lose_a_worker()
      },
    )

    expect ending is :whole([-1])
  }
}

// What becomes of a worker after a second's rest.
type Rest = lasts | is_canceled | is_stopped

fn rest_and_work(rest: Rest) -> Ending {
  isolated_ending_of(
    () => _ = tasks.all(
      () => tasks.limit_waits(if rest is :is_canceled { 1s } else { 24h }, () => join(do_slow_fan)),
      () => if rest is :is_stopped {
        _ = tasks.sleep(1s)
        panic("a bug in another task")
      },
    )
  )
}

// Each job takes a minute, and job 0 leads to five more.
fn do_slow_fan(edit worker: Worker<Int>) {
  while worker.pop() is some(job) {
    Done.add(job.value)
    _ = tasks.sleep(1m)
    if job.value == 0 {
      for next in 1..=5 { worker.push(next, next) }
    }
  }
}

test "with several bells, those who are left get the work and are told, whoever has gone" (
  seed: u8,
  starter: Starter,
) {
  sim.set_max_delay(0ms)
  var rng = random.new(seed)
  odds = [rng.float(), rng.float()]
  rests = List.filled_by(3 * workers_per_bell, _ => {
    if rng.chance(odds[0]) {
      Rest.is_stopped
    } else if rng.chance(odds[1]) {
      :is_canceled
    } else {
      :lasts
    }
  }) + List.filled(5, Rest.lasts)

  sim.allow_panics(rests.count(rest => rest is :is_stopped))
  start = Clock.monotonic()
  with Queue = new<Int>(rests.size + 1, options: Options { heaps: 2, max_buffer: 1 }),
      Done = Numbers {} {
    (endings, _) = tasks.all(
      () => starter.endings(rests.size, turn => rest_and_work(rests[turn])),
      () => {
        _ = tasks.sleep(2s)
        join((edit worker: Worker<Int>) => worker.push(0, 0))
      },
    )

    expect Done.sorted() == through(0, 5) and Clock.monotonic() - start < 3m
    told: Ending = if rests.has(:is_stopped) { :told_of_loss } else { :returned }
    for turn, rest in rests { expect rest != :lasts or endings[turn] == told }
  }
}
