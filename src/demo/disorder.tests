type Step = insert(u8) | remove(u8)

test "rank errors agree with counting through a list" (steps: List<Step>) {
  var events = List<Event>(), waiting = List<Int>(), errors = List<Int>()
  for step in steps {
    match step {
      :insert(priority) => {
        waiting.push(priority)
        events.push(Event { change: :inserted, priority })
      }
      :remove(choice) => if not waiting.is_empty() {
        priority = waiting.remove(choice % waiting.size)
        errors.push(waiting.count(other => other < priority))
        events.push(Event { change: :removed, priority })
      }
    }
  }

  measured = measure(events)
  expect measured.removals.sum() == errors.size
  for error, count in measured.removals { expect count == errors.count(each => each == error) }
  expect measured.percentile(100) == errors.max()
}

test "a percentile is the least error that covers that share" {
  measured = Disorder { removals: [50, 0, 48, 1, 0, 1] }
  expect [50, 51, 99, 100].map(percent => measured.percentile(percent)) == [0, 2, 3, 5]
}
