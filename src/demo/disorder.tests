import multiqueue { Item }
import ./journal { Journal, Recording }

type Step = insert(u8) | remove(u8) | remove_batch(count: u8, is_sorted: Bool)

// The priorities are scaled to tie often, or to cover one, a few or many of the census's groups.
test "rank errors agree with counting through a list" (steps: List<Step>) {
  percent = each(5, 100, 300, 10_000)
  var recording = Recording.new(), waiting = List<Int>(), errors = List<Int>()
  with Journal = edit recording {
    var log = Log.new()
    for step in steps {
      match step {
        :insert(amount) => {
          priority = percent * amount / 100
          waiting.push(priority)
          log.record(:inserted, [Item { priority, value: 0 }])
        }
        :remove(choice) => if not waiting.is_empty() {
          priority = waiting.remove(choice % waiting.size)
          errors.push(waiting.count(other => other < priority))
          log.record(:removed, [Item { priority, value: 0 }])
        }
        :remove_batch(count, is_sorted) => {
          var batch = copy waiting.first_items(count)
          if is_sorted { batch.sort() }
          for priority in batch {
            waiting.remove(waiting.find(priority) else panic("it was copied from there"))
            errors.push(waiting.count(other => other < priority))
          }

          log.record(:removed, batch.map(priority => Item { priority, value: u32(0) }))
        }
      }
    }

    Journal.hand_in(edit log)
  }

  measured = measure(journal.into_logs(recording))
  expect measured.removals.sum() == errors.size
  for error, count in measured.removals { expect count == errors.count(each => each == error) }
  expect measured.percentile(100) == errors.max()
}

test "a percentile is the least error that covers that share" {
  measured = Disorder { removals: [50, 0, 48, 1, 0, 1] }
  expect [50, 51, 99, 100].map(percent => measured.percentile(percent)) == [0, 2, 3, 5]
}
