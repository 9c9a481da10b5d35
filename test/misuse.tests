// A queue that's misused panics, and doesn't lose work quietly or give it to another queue.

import multiqueue { Options, Queue, Worker, drain, join, new }
import sim
import tasks
import ./helpers/workers { Call, UpTo4, item, make_calls, pop_all, through }

test "queues of two types don't disturb each other" {
  with Queue = new(1, [item(2), item(1)], Options { heaps: 1 }), Queue = new<Text>(1) {
    join((edit texts: Worker<Text>) => {
      for number in join(pop_all) { texts.push(number, "job {number}") }
    })

    expect drain<Text>().map(job => job.value) == ["job 1", "job 2"]
  }
}

test "pushes under a second queue of the same type panic, and don't end up in that queue" {
  sim.allow_panics(1)
  expect tasks.isolated(() => with Queue = new<Int>(1) {
    join((edit outer: Worker<Int>) => with Queue = new<Int>(1) {
      for job in through(1, 64) { outer.push(job, job) }
      join(pop_all)
    })
  }) fails tasks.StopReport { reason: :panic, .. }
}

// What's done with the outer queue's worker while the inner queue is provided.
type Misuse = nothing | call(Call) | swap_workers

// Each queue's items all have its own number as their value, and there are too many to run out.
test "nested queues keep their own items, or panic if a worker is used under the other one" (
  calls: List<Call>,
  misuse: Misuse,
  max_buffer: UpTo4,
) {
  sim.allow_panics(1)
  options = Options { max_buffer }
  first_count = 2 * max_buffer * (calls.size + 1)
  pushes = calls.count(call => call is :push)
  values = tasks.isolated(() => with Queue = new(1, List.filled(first_count, item(1)), options) {
    (outer_values, inner_values) = join((edit outer: Worker<Int>) => {
      earlier = make_calls(edit outer, calls, 1)
      nested = with Queue = new(1, List.filled(first_count, item(2)), options) {
        popped = join((edit inner: Worker<Int>) => {
          match misuse {
            :nothing => {}
            :call(call) => _ = make_calls(edit outer, [call], 1)
            :swap_workers => swap(edit outer, edit inner)
          }

          make_calls(edit inner, calls, 2)
        })

        popped + drain<Int>().map(job => job.value)
      }

      (earlier + make_calls(edit outer, calls, 1), nested)
    })

    some((outer_values + drain<Int>().map(job => job.value), inner_values))
  }) catch tasks.StopReport { reason: :panic, .. } {
    none
  }

  expected = (List.filled(first_count + 2 * pushes, 1), List.filled(first_count + pushes, 2))
  expect values == if misuse is :nothing { some(expected) } else { none }
}

test "a push after the finish, or one worker too many, panics and doesn't lose work quietly" {
  sim.allow_panics(2)
  with Queue = new<Int>(1) {
    expect tasks.isolated(() => join((edit worker: Worker<Int>) => {
      if worker.pop() is none { worker.push(1, 1) }
    })) fails tasks.StopReport { .. }

    expect tasks.isolated(() => join(pop_all)) fails tasks.StopReport { .. }
  }
}
