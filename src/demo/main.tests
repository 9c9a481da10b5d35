import server/scenarios { read_file_bytes, run_command }
import ./samples

fn with_demo(scene: fn()) { scenarios.run(main, autostart: false, scene) }

// Returns the text of the row that has this label.
fn row(output: Str, label: Str) -> Str {
  line = output.lines().first_where(line => line.starts_with(label)) else panic("no such row")
  line[14..]
}

test "it maps a city, and agrees with the exact search" with scenarios {
  with_demo(() => {
    result = run_command("--size 20 --workers 3")
    expect result.exit_code == 0 and result.stderr == ""
    expect row(result.stdout, "City").starts_with("400 junctions")
    expect row(result.stdout, "Limits") == "6% up, 8% down, 30 mm curbs, no stairs"
    expect row(result.stdout, "MultiQueue").ends_with("on 3 threads, with the same efforts")
  })
}

test "it maps a city of one junction" with scenarios {
  with_demo(() => {
    result = run_command("--size 1")
    expect result.exit_code == 0
    expect row(result.stdout, "City") == "1 junction, 0 streets"
    expect row(result.stdout, "Reachable") == "1 junction"
    expect row(result.stdout, "Hardest") == "0 J, by 0 streets"
    expect row(result.stdout, "Items") == "1 inserted, 1 removed"

    // The map comes between a blank line and its key.
    expect result.stdout.contains("\n\n0\n0 to 9: ")
  })
}

test "an exact queue has no rank error, and a loose one has some" with scenarios {
  with_demo(() => {
    exact_order = "0 at the median, 0 at the 99th percentile, 0 at worst"
    one_heap = run_command("--size 20 --workers 1 --heaps 1 --buffer 1")
    expect row(one_heap.stdout, "Rank error") == exact_order
    expect row(run_command("--size 20 --workers 1").stdout, "Rank error") != exact_order
  })
}

// The rank errors are 99 down to 0, so each percentile has a figure of its own.
test "the rank errors that are printed are the median, the 99th percentile and the worst" {
  items = List.filled_by(100, priority => multiqueue.Item { priority, value: u32(0) })
  var recording = Recording.new()
  with Journal = edit recording {
    var log = Log.new()
    log.record(:inserted, items)
    for item in reverse items { log.record(:removed, [item]) }
    Journal.hand_in(edit log)
  }

  print_disorder(disorder.measure(journal.into_logs(recording)))
  expect Console.print.calls.size == 1
  expect Console.print(
    "Rank error    49 at the median, 98 at the 99th percentile, 99 at worst"
  ) called
}

test "it saves the map as a picture" with scenarios {
  with_demo(() => {
    expect run_command("--size 4 --out map.bmp").exit_code == 0
    expect read_file_bytes("map.bmp")?.size == 54 + 4 * 4 * 3
    expect run_command("--size 4 --out missing/map.bmp").exit_code == 1
  })
}

test "a user who can take no slope stays at the start" with scenarios {
  with_demo(() => {
    result = run_command("--size 20 --uphill 0 --downhill 0")
    expect row(result.stdout, "Reachable") == "1 junction"
    expect row(result.stdout, "Hardest") == "0 J, by 0 streets"
  })
}

test "each limit on the command line decides which places can be reached" with scenarios {
  (uphill, downhill, curb_mm) = each((2, 8, 30), (6, 2, 30), (6, 8, 0), (6, 8, 150), (12, 20, 30))
  limits = Limits { uphill, downhill, curb_mm: u8(curb_mm) }
  given = samples.Sample { city: invent.city(30, 1), limits, start: invent.quay(30, 1) }
  reached = given.plain_search().filter(effort => effort != Int.max_value())
  hardest = reached.max() else panic("the start is always reached")
  with_demo(() => {
    result = run_command("--size 30 --uphill {uphill} --downhill {downhill} --curb {curb_mm}")
    expect row(result.stdout, "Limits")
      == "{uphill}% up, {downhill}% down, {curb_mm} mm curbs, no stairs"
    expect row(result.stdout, "Reachable") == "{reached.size} junctions"
    expect row(result.stdout, "Hardest").starts_with("{hardest.with_commas()} J")
  })
}

test "a number that's out of range is refused" with scenarios {
  with_demo(() => {
    for arguments in ["--size 0", "--workers 257", "--heaps 0", "--buffer 0", "--uphill 101"] {
      result = run_command(arguments)
      expect result.exit_code == 2 and result.stdout == ""
    }
  })
}

test "wrong efforts and lost items are reported" {
  expected = samples.map_of(0, [0, 5, 7, 9])
  wrong = samples.map_of(0, [0, 6, 7, 9])
  expect check(relaxed.Search { map: wrong, counts: multiqueue.Counts {} }, expected) fails _
  lost = multiqueue.Counts { inserted: 2, removed: 1 }
  expect check(relaxed.Search { map: expected, counts: lost }, expected) fails _
}
