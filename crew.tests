// What the other workers are told when one is lost.

import cores
import sim

const told_of_loss = "a worker was lost with the work it held"

data BadJob {}

BadJob is Shown {
  fn text(self) -> Text { "bad job" }
}

fn through(from: Int, to: Int) -> List<Int> { List.filled_by(to - from + 1, i => from + i) }

fn jobs(from: Int, to: Int) -> List<Item<Int>> {
  through(from, to).map(job => Item { priority: job, value: job })
}

locked port Done = Numbers { add, sorted }

type Numbers { all: List<Int> = [] }

fn Numbers.add(edit self, number: Int) { @all.push(number) }
fn Numbers.sorted(self) -> List<Int> { @all.sorted() }

fn do_all(edit worker: Worker<Int>) {
  while worker.pop() is some(job) { Done.add(job.value) }
}

// Runs a worker in isolation, and returns "returned", "stopped" or the text of its failure.
fn ending_of<E: Copy + Shown>(
  limits: tasks.Limits = tasks.Limits {},
  work: concurrent fn(edit Worker<Int>) fails E,
) -> Text {
  tasks.isolated(limits, () => {
    join(work) catch e { return "{e}" }
    Text("returned")
  }) catch tasks.StopReport(_) {
    "stopped"
  }
}

locked port Endings = EndingList { set, all }

type EndingList { texts: List<Text> }

fn EndingList.set(edit self, turn: Int, take text: Text) { @texts[turn] = text }
fn EndingList.all(self) -> List<Text> { @texts }

// Runs the workers in many orders, as tasks and on cores, and returns their endings. They mustn't
// wait for another task, which sleeps for an hour and then cancels them.
fn beside_a_sleeper(count: Few, run_worker: concurrent fn(Int) -> Text) -> List<Text> {
  sim.set_max_delay(0ms)
  starter = each(Starter.all)
  start = Clock.monotonic()
  with Endings = EndingList { texts: List.filled(count, Text("")) } {
    simulate(
      only: [],
      () => tasks.cancel_when(
        () => match starter {
          :cores => cores.each(count, turn => Endings.set(turn, run_worker(turn)))
          :tasks => tasks.each_index(count, turn => Endings.set(turn, run_worker(turn)))
        },
        () => _ = tasks.sleep(1h),
      ),
    )

    expect Clock.monotonic() - start < 1h
    Endings.all()
  }
}

test "if a job panics, the other workers do the rest and are then told" {
  sim.allow_panics(1)
  with Queue = new(4, jobs(0, 999), Options { max_buffer: 1 }), Done = Numbers {} {
    endings = beside_a_sleeper(4, _ => ending_of((edit worker) => {
      while worker.pop() is some(job) {
        if job.value == 500 { panic("a bad job") }
        Done.add(job.value)
      }
    }))

    expect endings.sorted() == [told_of_loss, told_of_loss, told_of_loss, "stopped"]
    expect Done.sorted() == through(0, 499) + through(501, 999)
    expect drain<Int>().is_empty()
  }
}

test "a worker that waits for a batch is told when another runs out of CPU time" {
  sim.allow_panics(1)
  with Queue = new(2, jobs(1, 1)) {
    endings = beside_a_sleeper(2, turn => if turn == 0 {
      ending_of(tasks.Limits { cpu: :total(50ms) }, (edit worker) => {
        _ = worker.pop()
        _ = tasks.sleep(1m)
        var rng = random.new(0)
        while rng.below(10) < 10 {}
      })
    } else {
      _ = tasks.sleep(1s)
      ending_of((edit worker) => {
        var batch = jobs(7, 8), failure = ""
        _ = worker.pop_batch(edit batch) catch e {
          failure = "{e}"
          false
        }

        expect failure == told_of_loss and batch.is_empty() and not worker.is_finished()
        _ = worker.pop()
      })
    })

    expect endings == ["stopped", told_of_loss]
  }
}

test "a worker that joins after a loss does the work, and is then told" {
  sim.allow_panics(1)
  with Queue = new(2, jobs(1, 10)), Done = Numbers {} {
    endings = beside_a_sleeper(2, turn => {
      _ = tasks.sleep(1s * turn)
      ending_of((edit worker) => if turn == 0 { panic("a bug") } else { do_all(edit worker) })
    })

    expect endings == ["stopped", told_of_loss]
    expect Done.sorted() == through(1, 10)
  }
}

test "a panic after the finish changes nothing" {
  sim.allow_panics(1)
  with Queue = new(2, jobs(1, 10)), Done = Numbers {} {
    endings = beside_a_sleeper(2, turn => ending_of((edit worker) => {
      do_all(edit worker)
      if turn == 0 { panic("a bug") }
      _ = tasks.sleep(1s)
      expect worker.pop() is none and worker.is_finished()
    }))

    expect endings == ["stopped", "returned"]
    expect Done.sorted() == through(1, 10)
  }
}

test "a worker that fails isn't lost" {
  with Queue = new(2, jobs(1, 10)), Done = Numbers {} {
    endings = beside_a_sleeper(2, turn => ending_of((edit worker) => if turn == 0 {
      Done.add(worker.pop()?.value else panic("there are enough jobs"))
      fail BadJob {}
    } else {
      _ = tasks.sleep(1s)
      do_all(edit worker)
      expect worker.is_finished()
    }))

    expect endings == ["bad job", "returned"]
    expect Done.sorted() == through(1, 10)
  }
}
