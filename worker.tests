// Which heaps a worker chooses, and what it keeps in its buffers.

import /test/helpers/workers { UpTo4, item, jobs, pop_all, through }

// The order of removals

test "one heap and one worker give exact order" (priorities: List<Int>, max_buffer: UpTo4) {
  with Queue = new(1, priorities.map(item), Options { heaps: 1, max_buffer }) {
    expect join(pop_all) == priorities.sorted()
  }
}

test "a removal takes the better top of two heaps" (priorities: List<Int>, seed: Int) {
  with Queue = new(1, priorities.map(item), Options { heaps: 2, max_buffer: 1, seed }) {
    expect join(pop_all) == priorities.sorted()
  }
}

test "batches and single pops can be mixed" (priorities: List<Int>, max_buffer: UpTo4, seed: u8) {
  var rng = random.new(seed), popped = List<Int>(), batch = List<Item<Int>>()
  with Queue = new(1, priorities.map(item), Options { heaps: 1, max_buffer }) {
    join((edit worker: Worker<Int>) => {
      while worker.pop_batch(edit batch) {
        expect 1 <= batch.size <= max_buffer
        for job in batch { popped.push(job.value) }
        if rng.chance(0.5) and worker.pop() is some(job) { popped.push(job.value) }
      }

      expect batch.is_empty() and worker.is_finished()
    })

    expect popped == priorities.sorted()
    expect counts<Int>().removed == priorities.size
  }
}

// The choice of heaps

// Notes which heaps are chosen.
port Choices = ChoiceList { add_insertion, add_look, add_removal, insertions, removals }

// A removal looks at one heap's top, and then has a second heap compare its own.
type ChoiceList { inserted: List<Int> = [], looked_at: Int = 0, compared: List<(Int, Int)> = [] }

fn ChoiceList.add_insertion(edit self, heap: Int) { @inserted.push(heap) }
fn ChoiceList.add_look(edit self, heap: Int) { @looked_at = heap }
fn ChoiceList.add_removal(edit self, heap: Int) { @compared.push((@looked_at, heap)) }
fn ChoiceList.insertions(self) -> List<Int> { @inserted }
fn ChoiceList.removals(self) -> List<(Int, Int)> { @compared }

type WatchedHeaps {}

WatchedHeaps is Heaps<Int> {
  forward note_if_empty, restore, remove_all

  fn top(self, heap: Int) -> Int? {
    Choices.add_look(heap)
    Heaps<Int>.top(heap)
  }

  fn insert(self, heap: Int, edit hand: Hand<Int>) -> Insertion {
    Choices.add_insertion(heap)
    Heaps<Int>.insert(heap, edit hand)
  }

  fn remove(self, heap: Int, limit: Positive, rival: Int, edit hand: Hand<Int>) {
    if rival < Int.max_value() { Choices.add_removal(heap) }
    Heaps<Int>.remove(heap, limit, rival, edit hand)
  }
}

// Whether each of four heaps follows each other one about equally often, as it wouldn't if one were
// favored or they took turns.
fn look_random(heaps: [Int]) -> Bool {
  var pairs = [0; 16]
  for at in 1..heaps.size { pairs[4 * heaps[at - 1] + heaps[at]] += 1 }
  pairs.all(count => heaps.size / 32 < count < heaps.size / 8)
}

type Occasion = full_buffer | flush | pop

test "an insertion goes to a random heap, whatever prompts it" {
  occasion = each(Occasion.all)
  with Queue = new<Int>(1, options: Options { heaps: 4, max_buffer: 2, seed: each(0..3) }),
      Choices = ChoiceList {},
      Heaps = WatchedHeaps {} {
    join((edit worker: Worker<Int>) => {
      for job in 0..1000 {
        worker.push(job, job)
        match occasion {
          :full_buffer => worker.push(job, job)
          :flush => worker.flush()
          :pop => _ = worker.pop()
        }

        expect Choices.insertions().size == job + 1
      }
    })

    expect look_random(Choices.insertions())
  }
}

test "the first items go to random heaps, and a removal compares two random ones" {
  with Queue = new(1, jobs(1, 1000), Options { heaps: 4, max_buffer: 1, seed: each(0..3) }),
      Choices = ChoiceList {},
      Heaps = WatchedHeaps {} {
    var homes = List.filled(1000, 0), hand = Hand<Int> {}
    for heap in 0..4 {
      Heaps<Int>.remove_all(heap, edit hand)
      hand.incoming.drain(edit hand.outgoing)
      for job in hand.outgoing { homes[job.value - 1] = heap }
      _ = Heaps<Int>.insert(heap, edit hand)
    }

    expect look_random(homes)
    _ = join(pop_all)
    pairs = Choices.removals()
    expect look_random(pairs.map(pair => pair.0)) and look_random(pairs.map(pair => pair.1))
    expect pairs.all(pair => pair.0 != pair.1) and Set.of(pairs).size == 4 * 3
  }
}

test "each worker and each seed has its own choices of heaps" {
  var sequences = Set<List<Int>>()
  for seed in 0..2 {
    with Queue = new<Int>(2, options: Options { max_buffer: 1, seed }) {
      for _ in 0..2 {
        with Choices = ChoiceList {}, Heaps = WatchedHeaps {} {
          join((edit worker: Worker<Int>) => for job in 0..20 { worker.push(job, job) })
          sequences.add(Choices.insertions())
        }
      }
    }
  }

  expect sequences.size == 4
}

test "there are four heaps for each worker, unless the options say otherwise" {
  expect new<Int>(3).heaps.size == 12
  expect new<Int>(3, options: Options { heaps: 5 }).heaps.size == 5
}

// Buffers

test "a buffer may be larger than any list" {
  max_buffer = each(92_337_203_685_477_580, Int.max_value())
  with Queue = new(1, jobs(1, 100), Options { heaps: 2, max_buffer }) {
    expect join(pop_all).sorted() == through(1, 100)
  }
}

test "buffers shrink while work is redone, and then grow back" {
  with Queue = new(1, jobs(1, 4000), Options { max_buffer: 16 }) {
    var sizes = List<Int>(), popped = 0
    join((edit worker: Worker<Int>) => {
      while worker.pop() is not none {
        popped += 1
        if popped <= 2000 { worker.mark_redone() }
        sizes.push(worker.buffer_size())
      }
    })

    sizes.dedup()
    expect sizes == [16, 8, 4, 2, 1, 2, 4, 8, 16]
    expect counts<Int>() == Counts { inserted: 4000, removed: 4000, redone: 2000, shrinks: 4 }
  }
}

test "each worker's buffers shrink just when more than the tolerated share is redone" {
  (redo_tolerance, redone, shrinks) =
    each((0, 0, 0), (0, 1, 1), (25, 64, 0), (25, 65, 1), (100, 256, 0))
  with Queue = new(2, jobs(1, 1000), Options { heaps: 1, max_buffer: 16, redo_tolerance }) {
    for _ in 0..2 {
      join((edit worker: Worker<Int>) => {
        for _ in 0..256 { _ = worker.pop() }
        worker.mark_redone(redone)
        _ = worker.pop()
        expect worker.buffer_size() == 16 >> shrinks
      })
    }

    expect counts<Int>()
      == Counts { inserted: 1000, removed: 2 * 257, redone: 2 * redone, shrinks: 2 * shrinks }
  }
}

test "a shrunken buffer holds nothing back" {
  with Queue = new(1, jobs(1, 1000), Options { heaps: 1, max_buffer: 2 }) {
    join((edit worker: Worker<Int>) => {
      while worker.buffer_size() > 1 and worker.pop() is not none { worker.mark_redone() }
      worker.push(0, 0)
      expect Heaps<Int>.top(0) == 0
      expect worker.pop() == item(0)
      next = worker.pop() else panic("there are enough items")
      expect Heaps<Int>.top(0) == next.priority + 1
    })
  }
}

test "a canceled pop first shares what its worker has pushed" {
  with Queue = new<Int>(1, options: Options { heaps: 1 }) {
    join((edit worker: Worker<Int>) => {
      expect tasks.limit_waits(1s, () => {
        worker.push(7, 7)
        _ = tasks.sleep(1m)
        worker.pop()
      }) fails Canceled {}

      expect Heaps<Int>.top(0) == 7
    })
  }
}
