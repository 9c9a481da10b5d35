import cores
import sim
import /test/helpers/workers { Count, Starter, UpTo24, UpTo4, UpTo40, item, jobs, through }

fn pop_all(edit worker: Worker<Int>) -> List<Int> {
  var values = List<Int>()
  while worker.pop() is some(popped) { values.push(popped.value) }
  values
}

// Job n leads to jobs 2n and 2n + 1, so job 1 leads to each of 1..=last once.
fn push_children(edit worker: Worker<Int>, job: Int, last: Int) {
  for child in 2 * job..=min(2 * job + 1, last) { worker.push(child, child) }
}

// The jobs that the workers have done.
locked port Done = Numbers { add, sorted }

type Numbers { all: List<Int> = [] }

fn Numbers.add(edit self, number: Int) { @all.push(number) }
fn Numbers.sorted(self) -> List<Int> { @all.sorted() }

locked port Results = ResultList { set, all }

type ResultList { lists: List<List<Int>> }

fn ResultList.set(edit self, index: Int, take values: List<Int>) { @lists[index] = values }
fn ResultList.all(self) -> List<List<Int>> { @lists }

// Runs each worker on a core of its own, in many different orders, and returns their results.
fn race<E: Copy>(
  workers: UpTo4,
  work: concurrent fn(edit Worker<Int>) -> List<Int> fails E,
) -> List<List<Int>> fails E {
  with Results = ResultList { lists: List.filled(workers, List<Int>()) } {
    simulate(only: [], () => cores.each(workers, _ => {
      join((edit worker: Worker<Int>) => Results.set(worker.index, work(edit worker)))
    }))

    Results.all()
  }
}

test "an empty queue is finished at once" {
  with Queue = new<Int>(3) {
    expect race(3, pop_all) == [[], [], []]
    expect counts<Int>() == Counts {}
  }
}

test "one heap and one worker give exact order" (priorities: List<Int>, max_buffer: UpTo4) {
  with Queue = new(1, priorities.map(item), Options { heaps: 1, max_buffer }) {
    expect join(pop_all) == priorities.sorted()
  }
}

test "a buffer may be larger than any list" {
  max_buffer = each(92_337_203_685_477_580, Int.max_value())
  with Queue = new(1, jobs(1, 100), Options { heaps: 2, max_buffer }) {
    expect join(pop_all).sorted() == through(1, 100)
  }
}

test "a removal takes the better top of two heaps" (priorities: List<Int>, seed: Int) {
  with Queue = new(1, priorities.map(item), Options { heaps: 2, max_buffer: 1, seed }) {
    expect join(pop_all) == priorities.sorted()
  }
}

test "workers at once remove each item exactly once" (
  workers: UpTo4,
  heaps: UpTo4,
  max_buffer: UpTo4,
  last: UpTo24,
  seed: Int,
) {
  with Queue = new(workers, [item(1)], Options { heaps, max_buffer, seed }) {
    results = race(workers, (edit worker) => {
      var done = List<Int>()
      while worker.pop() is some(job) {
        done.push(job.value)
        push_children(edit worker, job.value, last)
      }

      done
    })

    expect results.flatten().sorted() == through(1, last)
    expect counts<Int>() == Counts { inserted: last, removed: last }
    expect drain<Int>().is_empty()
  }
}

test "workers that borrow whole heaps lose nothing, and don't finish early" (seed: u8) {
  (workers, first, last) = (2, 120, 240)
  with Queue = new(workers, jobs(1, first), Options { heaps: 3, max_buffer: 16, seed }),
      Unfinished = Count { so_far: last } {
    results = race(workers, (edit worker) => {
      var done = List<Int>(), batch = List<Item<Int>>()
      while worker.pop_batch(edit batch) {
        for job in batch {
          done.push(job.value)
          if job.value + first <= last { worker.push(job.value, job.value + first) }
        }

        Unfinished.add(-batch.size)
      }

      expect Unfinished.total() == 0
      done
    })

    expect results.flatten().sorted() == through(1, last)
    expect counts<Int>() == Counts { inserted: last, removed: last }
  }
}

// Counts the jobs that have been created and not yet completed, independently of the queue.
locked port Unfinished = Count { add, total }

test "it isn't finished while a slow worker holds work" (
  heaps: UpTo4,
  max_buffer: UpTo4,
  last: UpTo24,
) {
  with Queue = new(3, [item(1)], Options { heaps, max_buffer }),
      Unfinished = Count { so_far: last } {
    results = race(3, (edit worker) => {
      if worker.index == 2 { _ = tasks.sleep(1s) }
      while worker.pop() is some(job) {
        push_children(edit worker, job.value, last)
        if job.value % 3 == 1 { _ = tasks.sleep(1s) }
        Unfinished.add(-1)
      }

      [Unfinished.total()]
    })

    expect results == [[0], [0], [0]]
  }
}

test "it isn't finished before a late worker has pushed its items" {
  with Queue = new<Int>(2) {
    (popped, _) = simulate(
      only: [],
      () => tasks.all(
        () => join(pop_all),
        () => {
          _ = tasks.sleep(1h)
          join((edit worker: Worker<Int>) => worker.push(1, 1))
        },
      ),
    )

    expect popped == [1]
  }
}

test "the others do the work that a worker leaves behind" {
  last = 7
  workers = each(2, 3)
  options = Options { heaps: each(1, 2), max_buffer: 4, seed: each(0..3) }
  with Queue = new(workers, [item(1)], options), Unfinished = Count { so_far: last } {
    results = race(workers, (edit worker) => {
      var done = List<Int>()
      while worker.pop() is some(job) {
        done.push(job.value)
        push_children(edit worker, job.value, last)
        Unfinished.add(-1)
        if worker.index > 0 { return done }
      }

      expect Unfinished.total() == 0
      done
    })

    expect results.flatten().sorted() == through(1, last)
  }
}

// A worker that leaves also wakes the others, so here they all stay.
test "every worker is told of the finish, even while the others stay in their joins" {
  sim.set_max_delay(0ms)
  start = Clock.monotonic()
  with Queue = new(3, [item(1)]) {
    results = race(3, (edit worker) => {
      _ = tasks.sleep(1s * worker.index)
      popped = pop_all(edit worker)
      expect Clock.monotonic() - start < 1m
      _ = tasks.sleep(1h)
      popped
    })

    expect results == [[1], [], []]
  }
}

test "what every worker leaves behind can be drained" {
  with Queue = new(2, jobs(1, 10), Options { heaps: each(1, 3) }) {
    popped = race(2, (edit worker) => {
      worker.push(0, 11 + worker.index)
      [worker.pop()?.value else panic("there are enough items")]
    })

    expect counts<Int>() == Counts { inserted: 12, removed: 2 }
    left = drain<Int>()
    expect left.map(job => job.priority).is_sorted()
    expect (popped.flatten() + left.map(job => job.value)).sorted() == through(1, 12)
    expect counts<Int>() == Counts { inserted: 12, removed: 12 }
  }
}

test "a drain returns all that's left, in order" (
  priorities: List<Int>,
  copies: UpTo4,
  heaps: UpTo4,
) {
  first = List.filled(40 * copies, priorities).flatten()
  with Queue = new(1, first.map(item), Options { heaps }) {
    expect drain<Int>() == first.sorted().map(item)
    expect drain<Int>().is_empty()
  }
}

data Broken { job: Int }

test "a failure stops the other workers, and loses no item" {
  with Queue = new(3, jobs(1, 9), Options { max_buffer: 2 }), Unfinished = Count { so_far: 9 } {
    expect race(3, (edit worker) => {
      while worker.pop() is some(job) {
        Unfinished.add(-1)
        if job.value == 3 { fail Broken { job: 3 } }
        _ = tasks.sleep(1s)
      }

      []
    }) fails Broken { job: 3 }

    expect drain<Int>().size == Unfinished.total()
  }
}

test "endless work ends at a deadline, as a failure" {
  with Queue = new(2, [item(1)]) {
    expect tasks.limit_waits(1m, () => cores.each(2, _ => join((edit worker: Worker<Int>) => {
      while worker.pop() is some(job) {
        _ = tasks.sleep(1s)
        worker.push(job.priority, job.value)
      }
    }))) fails Canceled {}
  }
}

test "a worker that gave up waiting counts as busy again" {
  with Queue = new<Int>(2) {
    results = race(2, (edit worker) => {
      if worker.index == 0 {
        _ = tasks.sleep(1m)
        return pop_all(edit worker)
      }

      expect tasks.limit_waits(1s, () => worker.pop()) fails Canceled {}
      _ = tasks.sleep(1h)
      worker.push(1, 1)
      []
    })

    expect results == [[1], []]
  }
}

test "buffers shrink while work is redone, and then grow back" {
  with Queue = new(1, jobs(1, 4000), Options { max_buffer: 16 }) {
    var sizes = List<Int>(), popped = 0
    join((edit worker: Worker<Int>) => {
      while worker.pop() is not none {
        popped += 1
        if popped <= 2000 { worker.mark_redone() }
        sizes.push(worker.buffer_size())
      }
    })

    sizes.dedup()
    expect sizes == [16, 8, 4, 2, 1, 2, 4, 8, 16]
    expect counts<Int>() == Counts { inserted: 4000, removed: 4000, redone: 2000, shrinks: 4 }
  }
}

test "each worker's buffers shrink just when more than the tolerated share is redone" {
  (redo_tolerance, redone, shrinks) =
    each((0, 0, 0), (0, 1, 1), (25, 64, 0), (25, 65, 1), (100, 256, 0))
  with Queue = new(2, jobs(1, 1000), Options { heaps: 1, max_buffer: 16, redo_tolerance }) {
    for _ in 0..2 {
      join((edit worker: Worker<Int>) => {
        for _ in 0..256 { _ = worker.pop() }
        worker.mark_redone(redone)
        _ = worker.pop()
        expect worker.buffer_size() == 16 >> shrinks
      })
    }

    expect counts<Int>()
      == Counts { inserted: 1000, removed: 2 * 257, redone: 2 * redone, shrinks: 2 * shrinks }
  }
}

test "a shrunken buffer holds nothing back" {
  with Queue = new(1, jobs(1, 1000), Options { heaps: 1, max_buffer: 2 }) {
    join((edit worker: Worker<Int>) => {
      while worker.buffer_size() > 1 and worker.pop() is not none { worker.mark_redone() }
      worker.push(0, 0)
      expect Heaps<Int>.top(0) == 0
      expect worker.pop() == item(0)
      next = worker.pop() else panic("there are enough items")
      expect Heaps<Int>.top(0) == next.priority + 1
    })
  }
}

test "batches and single pops can be mixed" (priorities: List<Int>, max_buffer: UpTo4, seed: u8) {
  var rng = random.new(seed), popped = List<Int>(), batch = List<Item<Int>>()
  with Queue = new(1, priorities.map(item), Options { heaps: 1, max_buffer }) {
    join((edit worker: Worker<Int>) => {
      while worker.pop_batch(edit batch) {
        expect 1 <= batch.size <= max_buffer
        for job in batch { popped.push(job.value) }
        if rng.chance(0.5) and worker.pop() is some(job) { popped.push(job.value) }
      }

      expect batch.is_empty() and worker.is_finished()
    })

    expect popped == priorities.sorted()
    expect counts<Int>().removed == priorities.size
  }
}

test "queues of two types don't disturb each other" {
  with Queue = new(1, [item(2), item(1)], Options { heaps: 1 }), Queue = new<Text>(1) {
    join((edit texts: Worker<Text>) => {
      for number in join(pop_all) { texts.push(number, "job {number}") }
    })

    expect drain<Text>().map(job => job.value) == ["job 1", "job 2"]
  }
}

test "pushes under a second queue of the same type panic, and don't end up in that queue" {
  sim.allow_panics(1)
  expect tasks.isolated(() => with Queue = new<Int>(1) {
    join((edit outer: Worker<Int>) => with Queue = new<Int>(1) {
      for job in through(1, 64) { outer.push(job, job) }
      join(pop_all)
    })
  }) fails tasks.StopReport { reason: :panic, .. }
}

type Call = push | pop | pop_batch | flush

// Makes the calls, pushing `value` each time, and returns the values that were popped.
fn make_calls(edit worker: Worker<Int>, calls: [Call], value: Int) -> List<Int> {
  var popped = List<Int>(), batch = List<Item<Int>>()
  for call in calls {
    match call {
      :push => worker.push(0, value)
      :pop => if worker.pop() is some(job) { popped.push(job.value) }
      :pop_batch => if worker.pop_batch(edit batch) { popped.append(batch.map(job => job.value)) }
      :flush => worker.flush()
    }
  }

  popped
}

// What's done with the outer queue's worker while the inner queue is provided.
type Misuse = nothing | call(Call) | swap_workers

// Each queue's items all have its own number as their value, and there are too many to run out.
test "nested queues keep their own items, or panic if a worker is used under the other one" (
  calls: List<Call>,
  misuse: Misuse,
  max_buffer: UpTo4,
) {
  sim.allow_panics(1)
  options = Options { max_buffer }
  first_count = 2 * max_buffer * (calls.size + 1)
  pushes = calls.count(call => call is :push)
  values = tasks.isolated(() => with Queue = new(1, List.filled(first_count, item(1)), options) {
    (outer_values, inner_values) = join((edit outer: Worker<Int>) => {
      earlier = make_calls(edit outer, calls, 1)
      nested = with Queue = new(1, List.filled(first_count, item(2)), options) {
        popped = join((edit inner: Worker<Int>) => {
          match misuse {
            :nothing => {}
            :call(call) => _ = make_calls(edit outer, [call], 1)
            :swap_workers => swap(edit outer, edit inner)
          }

          make_calls(edit inner, calls, 2)
        })

        popped + drain<Int>().map(job => job.value)
      }

      (earlier + make_calls(edit outer, calls, 1), nested)
    })

    some((outer_values + drain<Int>().map(job => job.value), inner_values))
  }) catch tasks.StopReport { reason: :panic, .. } {
    none
  }

  expected = (List.filled(first_count + 2 * pushes, 1), List.filled(first_count + pushes, 2))
  expect values == if misuse is :nothing { some(expected) } else { none }
}

test "a push after the finish, or one worker too many, panics and doesn't lose work quietly" {
  sim.allow_panics(2)
  with Queue = new<Int>(1) {
    expect tasks.isolated(() => join((edit worker: Worker<Int>) => {
      if worker.pop() is none { worker.push(1, 1) }
    })) fails tasks.StopReport { .. }

    expect tasks.isolated(() => join(pop_all)) fails tasks.StopReport { .. }
  }
}

test "it never finishes if a worker panicked while holding work" {
  sim.allow_panics(1)
  with Queue = new(2, [item(1)]) {
    expect tasks.isolated(() => join((edit worker: Worker<Int>) => {
      if worker.pop() is not none { panic("a bug") }
    })) fails tasks.StopReport { .. }

    expect tasks.limit_waits(1h, () => join(pop_all)) fails WorkerLost {}
  }
}

// Checks how many items go into and come out of each call of a heap.
type LightHands { most_items: Int }

fn LightHands.check(self, hand: Hand<Int>) {
  expect hand.outgoing.size + hand.incoming.size() + hand.borrowed.size <= @most_items
}

LightHands is Heaps<Int> {
  forward top, note_if_empty, remove_all

  fn insert(self, heap: Int, edit hand: Hand<Int>) -> Insertion {
    @check(hand)
    Heaps<Int>.insert(heap, edit hand)
  }

  fn remove(self, heap: Int, limit: Positive, rival: Int, edit hand: Hand<Int>) {
    Heaps<Int>.remove(heap, limit, rival, edit hand)
    @check(hand)
  }

  fn restore(self, heap: Int, edit hand: Hand<Int>) -> Bool {
    @check(hand)
    Heaps<Int>.restore(heap, edit hand)
  }
}

// All that an isolated worker holds is copied at each call, so it mustn't grow with the queue.
test "isolated workers never hold more than their two buffers" (
  starter: Starter,
  workers: UpTo4,
  heaps: UpTo40,
  max_buffer: UpTo40,
) {
  last = 1000
  with Queue = new(workers, jobs(1, last / 2), Options { heaps, max_buffer }),
      Heaps = LightHands { most_items: 2 * max_buffer } {
    starter.run(workers, _ => double_jobs_in_isolation(last))
    expect counts<Int>() == Counts { inserted: last, removed: last }
  }
}

fn double_jobs_in_isolation(last: Int) {
  tasks.isolated(() => join((edit worker: Worker<Int>) => {
    while worker.pop() is some(job) {
      if job.value <= last / 2 { worker.push(job.value, job.value + last / 2) }
    }
  }))
}

type Hundreds = Int where 1 <= it <= 100
type Doublings = Int where 0 <= it <= 20

// Returns the bytes that an isolated worker asks for, on average, each time it makes these calls.
// Before that, it pops some of a burst of items.
fn bytes_for_calls(calls: [Call], burst: Size, popped: Size, options: Options) -> Int {
  with Queue = new(1, jobs(1, burst), options) {
    tasks.isolated(() => join((edit worker: Worker<Int>) => {
      for _ in 0..popped { _ = worker.pop() }
      _ = make_calls(edit worker, calls, 0)
      sim.bytes_allocated(() => for _ in 0..100 { _ = make_calls(edit worker, calls, 0) }) / 100
    }))
  }
}

test "a burst that's over doesn't add to what an isolated worker copies" (
  hundreds: Hundreds,
  heaps: UpTo4,
  doublings: Doublings,
) {
  (burst, options) = (100 * hundreds, Options { heaps, max_buffer: 1 << doublings })
  expect bytes_for_calls([:push, :pop], burst, burst, options)
    <= 2 * bytes_for_calls([:push, :pop], 0, 0, options)
}

test "a batch that an isolated worker has yet to pop doesn't add to what its pushes copy" (
  hundreds: Hundreds,
  heaps: UpTo4,
  doublings: Doublings,
) {
  options = Options { heaps, max_buffer: 1 << doublings }

  // This allows for its spare blocks, of which there are never many.
  expect bytes_for_calls([:push, :flush], 100 * hundreds, 1, options) < 20_000
}

test "a canceled pop first shares what its worker has pushed" {
  with Queue = new<Int>(1, options: Options { heaps: 1 }) {
    join((edit worker: Worker<Int>) => {
      expect tasks.limit_waits(1s, () => {
        worker.push(7, 7)
        _ = tasks.sleep(1m)
        worker.pop()
      }) fails Canceled {}

      expect Heaps<Int>.top(0) == 7
    })
  }
}

// Notes which heaps are chosen.
port Choices = ChoiceList { add_insertion, add_look, add_removal, insertions, removals }

// A removal looks at one heap's top, and then has a second heap compare its own.
type ChoiceList { inserted: List<Int> = [], looked_at: Int = 0, compared: List<(Int, Int)> = [] }

fn ChoiceList.add_insertion(edit self, heap: Int) { @inserted.push(heap) }
fn ChoiceList.add_look(edit self, heap: Int) { @looked_at = heap }
fn ChoiceList.add_removal(edit self, heap: Int) { @compared.push((@looked_at, heap)) }
fn ChoiceList.insertions(self) -> List<Int> { @inserted }
fn ChoiceList.removals(self) -> List<(Int, Int)> { @compared }

type WatchedHeaps {}

WatchedHeaps is Heaps<Int> {
  forward note_if_empty, restore, remove_all

  fn top(self, heap: Int) -> Int? {
    Choices.add_look(heap)
    Heaps<Int>.top(heap)
  }

  fn insert(self, heap: Int, edit hand: Hand<Int>) -> Insertion {
    Choices.add_insertion(heap)
    Heaps<Int>.insert(heap, edit hand)
  }

  fn remove(self, heap: Int, limit: Positive, rival: Int, edit hand: Hand<Int>) {
    if rival < Int.max_value() { Choices.add_removal(heap) }
    Heaps<Int>.remove(heap, limit, rival, edit hand)
  }
}

// Whether each of four heaps follows each other one about equally often, as it wouldn't if one were
// favored or they took turns.
fn look_random(heaps: [Int]) -> Bool {
  var pairs = [0; 16]
  for at in 1..heaps.size { pairs[4 * heaps[at - 1] + heaps[at]] += 1 }
  pairs.all(count => heaps.size / 32 < count < heaps.size / 8)
}

type Occasion = full_buffer | flush | pop

test "an insertion goes to a random heap, whatever prompts it" {
  occasion = each(Occasion.all)
  with Queue = new<Int>(1, options: Options { heaps: 4, max_buffer: 2, seed: each(0..3) }),
      Choices = ChoiceList {},
      Heaps = WatchedHeaps {} {
    join((edit worker: Worker<Int>) => {
      for job in 0..1000 {
        worker.push(job, job)
        match occasion {
          :full_buffer => worker.push(job, job)
          :flush => worker.flush()
          :pop => _ = worker.pop()
        }

        expect Choices.insertions().size == job + 1
      }
    })

    expect look_random(Choices.insertions())
  }
}

test "the first items go to random heaps, and a removal compares two random ones" {
  with Queue = new(1, jobs(1, 1000), Options { heaps: 4, max_buffer: 1, seed: each(0..3) }),
      Choices = ChoiceList {},
      Heaps = WatchedHeaps {} {
    var homes = List.filled(1000, 0), hand = Hand<Int> {}
    for heap in 0..4 {
      Heaps<Int>.remove_all(heap, edit hand)
      hand.incoming.drain(edit hand.outgoing)
      for job in hand.outgoing { homes[job.value - 1] = heap }
      _ = Heaps<Int>.insert(heap, edit hand)
    }

    expect look_random(homes)
    _ = join(pop_all)
    pairs = Choices.removals()
    expect look_random(pairs.map(pair => pair.0)) and look_random(pairs.map(pair => pair.1))
    expect pairs.all(pair => pair.0 != pair.1) and Set.of(pairs).size == 4 * 3
  }
}

test "each worker and each seed has its own choices of heaps" {
  var sequences = Set<List<Int>>()
  for seed in 0..2 {
    with Queue = new<Int>(2, options: Options { max_buffer: 1, seed }) {
      for _ in 0..2 {
        with Choices = ChoiceList {}, Heaps = WatchedHeaps {} {
          join((edit worker: Worker<Int>) => for job in 0..20 { worker.push(job, job) })
          sequences.add(Choices.insertions())
        }
      }
    }
  }

  expect sequences.size == 4
}

test "there are four heaps for each worker, unless the options say otherwise" {
  expect new<Int>(3).heaps.size == 12
  expect new<Int>(3, options: Options { heaps: 5 }).heaps.size == 5
}
