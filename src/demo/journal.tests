import random

// Some batches are too wide or too long for one entry, and the logs fill several pages.
test "a replay has every worker's batches, in the order that they were recorded" {
  var recording = Recording.new(), rng = random.new(1), expected = List<(Change, Int)>()
  with Journal = edit recording {
    var logs = List.filled_by(4, _ => Log.new())
    for turn in 0..300 {
      change = Change.all[rng.below(2)]
      count = if turn == 7 or turn == 200 { 70_000 } else { rng.below(40) }
      spread = if count > 40 { 9 } else { [1, 65_536, 65_537, 1 << 40][rng.below(4)] }
      items = List.filled_by(count, _ => Item { priority: turn + rng.below(spread), value: u32(0) })
      logs[rng.below(3)].record(change, items)
      for item in items { expected.push((change, item.priority)) }
    }

    for edit log in logs { Journal.hand_in(edit log) }
  }

  logs = into_logs(recording)
  var replayed = List<(Change, Int)>()
  replay(logs, (change, base, offsets) => {
    for offset in offsets { replayed.push((change, base + offset)) }
  })

  expect replayed == expected and highest(logs) == expected.map(event => event.1).max()
}
