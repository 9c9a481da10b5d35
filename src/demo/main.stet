// Maps the effort of reaching each place in an invented city by wheelchair, using a MultiQueue.

import cli
import cores
import error
import io
import multiqueue { Positive }
import parallel
import ./city { City, Side }
import ./disorder { Disorder }
import ./effort_map { EffortMap, Summary }
import ./exact
import ./invent
import ./journal { Journal, Log, Recording }
import ./moves { Moves }
import ./picture
import ./relaxed { WorkerCount }
import ./routes { Leg, are_exact, is_least, is_route, total_effort }
import ./streets { Limits, Percent }

// Maps the effort of reaching each place in an invented city by wheelchair.
data Arguments {
  size: Side = 1000,      // junctions along each side of the city
  seed: Int = 1,          // which city to invent
  uphill: Percent = 6,    // the steepest climb, in percent
  downhill: Percent = 8,  // the steepest descent, in percent
  curb: u8 = 30,          // the highest curb, in millimeters
  workers: WorkerCount?,  // threads (default: one for each core)
  heaps: Positive?,       // heaps in the queue (default: two for each thread)
  buffer: Positive = 64,  // the most items in a thread's buffer
  redo: Percent = 10,     // the percentage of redone work that shrinks a buffer
  out: cli.File?,         // save the map as a BMP picture
}

Arguments is cli.Cli

fn main() -> u8 {
  // The map that's shown is the one that was proved exact, and the parallel search has matched it.
  claim before picture.text(shown, _, _) {
    last summarize(summarized, _, _) returned _ and identical(shown, summarized)
  }

  claim before picture.bmp(shown, _, _, _) {
    last summarize(summarized, _, _) returned _ and identical(shown, summarized)
  }

  claim before summarize(shown, _, _) {
    last relaxed.search returned latest and latest.map.efforts() == shown.efforts()
  }

  // The map and its route are for the limits that the user asked for.
  claim before summarize(_, _, used) {
    last cli.read<Arguments> returned asked
      and used == Limits { uphill: asked.uphill, downhill: asked.downhill, curb_mm: asked.curb }
  }

  claim before picture.bmp(_, _, _, drawn) {
    last summarize returned (_, safe_route) and drawn == safe_route
  }

  arguments = cli.read<Arguments>("demo") catch e { return cli.report(e) }
  limits = Limits {
    uphill: arguments.uphill,
    downhill: arguments.downhill,
    curb_mm: arguments.curb,
  }

  workers = arguments.workers else cores.count()
  options = multiqueue.Options {
    // A city's frontier is small, so fewer heaps than usual keep each one's batch near the front.
    heaps: arguments.heaps else (2 * workers),
    max_buffer: arguments.buffer,
    redo_tolerance: arguments.redo,
    seed: arguments.seed,
  }

  town = invent.city(arguments.size, arguments.seed)
  open_streets = Moves.of(town, limits)
  start = invent.quay(town.side, arguments.seed)
  print_row(
    "City",
    "{counted(town.junctions.size, "junction")}, {counted(town.street_count(), "street")}",
  )
  print_row(
    "Limits",
    "{limits.uphill}% up, {limits.downhill}% down, {limits.curb_mm} mm curbs, no stairs",
  )

  // Recording slows the workers down, so the order is measured in a search of its own.
  var recording = Recording.new()
  recorded = with Journal = edit recording { relaxed.search(open_streets, start, workers, options) }
  (map, exact_time, measured) =
    check_and_measure(recorded, journal.into_logs(recording), open_streets, start)
  (found, time) = with Journal = journal.Unrecorded {} {
    timed(() => relaxed.search(open_streets, start, workers, options))
  }

  check(found, map)

  (Summary { reachable_count, greatest_effort, .. }, route) = summarize(map, town, limits)
  print_row("Reachable", counted(reachable_count, "junction"))
  print_row("Hardest", "{greatest_effort.with_commas()} J, by {counted(route.size, "street")}")
  print_row("Exact search", "{exact_time.ms()} ms on 1 thread")
  print_row("MultiQueue", "{time.ms()} ms on {counted(workers, "thread")}, with the same efforts")
  print_counts(found.counts)
  print_disorder(measured)

  Console.print("")
  for line in picture.text(map, town, greatest_effort) { Console.print(line) }
  Console.print("0 to 9: tenths of the hardest effort    . out of reach    ~ water")
  if arguments.out is some(file) {
    io.save(file.path(), picture.bmp(map, town, greatest_effort, route))
  }

  0
}

// Returns a map's summary, and an easiest route to its hardest junction.
fn summarize(map: EffortMap, town: City, limits: Limits) -> (Summary, List<Leg>) {
  proved require are_exact(map.efforts(), map.start, town, limits)
  claim is_route(result.1, map.start, result.0.hardest, town, limits)
  claim total_effort(result.1, town, limits) == result.0.greatest_effort
  claim is_least(result.0.greatest_effort, map.start, result.0.hardest, town, limits)

  summary = map.summary()
  route =
    map.route_to(summary.hardest, town, limits) else panic("the hardest junction is reachable")
  (summary, route)
}

// Returns the exact search's map and time, and the disorder of a recorded search that agrees with
// it. The exact search only uses one core, so the record is replayed on another.
fn check_and_measure(
  take recorded: relaxed.Search,
  take logs: List<Log>,
  open_streets: Moves,
  start: Size,
) -> (EffortMap, Duration, Disorder) {
  claim if succeeds { recorded.map.efforts() == result.0.efforts() }
  claim if succeeds {
    result.0.start == start
      and are_exact(result.0.efforts(), start, open_streets.city, open_streets.limits)
  }

  ((map, time), measured) = parallel.both_complete(
    () => timed(() => exact.search(open_streets, start)),
    () => disorder.measure(logs),
  )

  check(recorded, map)
  (map, time, measured)
}

fn timed<R: Owned, E>(work: fn() -> R fails E) -> (R, Duration) fails E {
  began = Clock.monotonic()
  result = work()
  (result, Clock.monotonic() - began)
}

fn check(found: relaxed.Search, expected: EffortMap) {
  claim if succeeds {
    found.map.start == expected.start and found.map.efforts() == expected.efforts()
  }

  if not found.map.agrees_with(expected) {
    fail error.other("the efforts differ from the exact search's")
  }

  if found.counts.removed != found.counts.inserted {
    fail error.other("the queue lost or repeated an item")
  }
}

fn print_counts(counts: multiqueue.Counts) {
  print_row(
    "Items",
    "{counts.inserted.with_commas()} inserted, {counts.removed.with_commas()} removed",
  )
  print_row(
    "Redone",
    "{counted(counts.redone, "item")}, and buffers shrank {counted(counts.shrinks, "time")}",
  )
}

fn print_disorder(measured: Disorder) {
  passed = [50, 99, 100].map(percent => {
    (measured.percentile(percent) else panic("the start is always removed")).with_commas()
  })

  print_row(
    "Rank error",
    "{passed[0]} at the median, {passed[1]} at the 99th percentile, {passed[2]} at worst",
  )
}

fn counted(count: Int, noun: Str) -> Text { count.with_noun(noun, "{noun}s") }

fn print_row(label: Str, text: Str) { Console.print("{label.pad_end(14)}{text}") }
