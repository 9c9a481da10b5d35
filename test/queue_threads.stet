// Runs the queue on real threads, which the simulated tests can't, and checks that each job is done
// exactly once and that no worker is told to stop early. The many short runs are for races as a
// queue finishes, or as a worker is lost.

import cores
import multiqueue { Item, Options, Worker }
import random
import tasks
import ./helpers/checks { check }
import ./helpers/workers { Starter, are_told_of_losses, isolated_ending_of, item }

locked port Ledger = Tally { mark_done, done_count, is_each_done_once }

type Tally { times_done: List<Int>, total: Int = 0 }

fn Tally.mark_done(edit self, job: Int) {
  @times_done[job] += 1
  @total += 1
}

fn Tally.done_count(self) -> Int { @total }
fn Tally.is_each_done_once(self) -> Bool { @times_done.all(times => times == 1) }

// The jobs form a tree in which each has `fanout` children. They're texts, so that memory is handed
// from one thread to another too.
type Trial { jobs: Int, fanout: Int, workers: Int, do_some_leave: Bool, options: Options }

fn work(edit worker: Worker<Text>, trial: Trial) {
  var rng = random.stream(trial.options.seed, worker.index)
  while worker.pop() is some(popped) {
    job = popped.value.trim_prefix("the job that has the number ").to_int()
      else panic("it's garbled")
    for child in job * trial.fanout + 1..min((job + 1) * trial.fanout + 1, trial.jobs) {
      worker.push(popped.priority + rng.below(100), "the job that has the number {child}")
    }

    if rng.chance(0.1) { worker.mark_redone() }
    Ledger.mark_done(job)
    if trial.do_some_leave and worker.index > 0 and rng.chance(0.1) { return }
  }

  check(Ledger.done_count() == trial.jobs, "the queue finished early")
}

fn run(trial: Trial) {
  first = Item { priority: 0, value: Text("the job that has the number 0") }
  with multiqueue.Queue = multiqueue.new(trial.workers, [first], trial.options),
      Ledger = Tally { times_done: List.filled(trial.jobs, 0) } {
    cores.each(
      trial.workers,
      _ => multiqueue.join((edit worker: Worker<Text>) => work(edit worker, trial)),
    )
    check(Ledger.is_each_done_once(), "a job was lost or repeated")
  }
}

// Each worker needs well under a second, unless its pops get slower as the queue gets larger.
fn run_isolated(jobs: Int) {
  first =
    List.filled_by(jobs, job => Item { priority: job, value: "the job with the number {job}" })
  limits = tasks.Limits { cpu: :total(10s) }
  with multiqueue.Queue = multiqueue.new(4, first) {
    cores.each(4, _ => tasks.isolated(limits, () => multiqueue.join((edit worker: Worker<Text>) => {
      while worker.pop() is not none {}
    })))

    check(multiqueue.counts<Text>().removed == jobs, "a job was lost or repeated")
  }
}

// What a bad job does to its worker.
type Harm = panics | spins | hoards

// Each job is marked as done before it can do any harm.
fn work_until_harmed(edit worker: Worker<Int>, bad_jobs: [Int], harm: Harm) {
  while worker.pop() is some(job) {
    Ledger.mark_done(job.value)
    if not bad_jobs.has(job.value) { continue }
    var rng = random.new(0), hoard = List<List<Int>>()
    while rng.below(10) < 10 {
      match harm {
        :panics => panic("this job is meant to be bad")
        :spins => {}
        :hoards => hoard.push(List.filled(100_000, 1))
      }
    }
  }
}

// With no buffers, a lost worker only holds its bad job. If nobody were told, this would deadlock.
fn run_with_losses(workers: Int, jobs: Int, bad_jobs: [Int], harm: Harm) {
  first = List.filled_by(jobs, item)
  limits = tasks.Limits { cpu: :total(if harm is :spins { 200ms } else { 60s }), memory: 16 << 20 }
  with multiqueue.Queue = multiqueue.new(workers, first, Options { max_buffer: 1 }),
      Ledger = Tally { times_done: List.filled(jobs, 0) } {
    endings = Starter.cores.endings(workers, _ => isolated_ending_of(limits, () => {
      multiqueue.join((edit worker: Worker<Int>) => work_until_harmed(edit worker, bad_jobs, harm))
    }))

    check(Ledger.is_each_done_once(), "a job was lost or repeated")
    check(are_told_of_losses(endings, bad_jobs.size), "a worker wasn't told of a loss")
  }
}

fn main() {
  var rng = random.new(1)
  for seed in 0..2000 {
    run(Trial {
      jobs: rng.between(1, 200),
      fanout: rng.between(1, 3),
      workers: rng.between(1, 8),
      do_some_leave: rng.chance(0.5),
      options: Options { heaps: rng.between(1, 12), max_buffer: rng.between(1, 8), seed },
    })
  }

  // These have batches that are large enough for workers to borrow heaps.
  for seed in 0..500 {
    workers = rng.between(2, 8)
    heaps = workers + rng.between(1, 4)
    run(Trial {
      jobs: rng.between(500, 3000),
      fanout: rng.between(2, 200),
      workers,
      do_some_leave: rng.chance(0.5),
      options: Options { heaps, max_buffer: rng.between(16, 200), seed },
    })
  }

  for _ in 0..500 {
    (workers, jobs) = (rng.between(2, 8), rng.between(1, 50))
    bad_jobs = Set.of(List.filled_by(rng.between(1, workers - 1), _ => rng.below(jobs))).keys()
    run_with_losses(workers, jobs, bad_jobs, :panics)
  }

  // These have enough workers to rest on several bells.
  for seed in 0..20 {
    workers = rng.between(33, 100)
    options = Options { max_buffer: rng.between(1, 8), seed }
    run(Trial {
      jobs: 500,
      fanout: rng.between(1, 3),
      workers,
      do_some_leave: seed % 2 == 0,
      options,
    })

    run_with_losses(workers, 50, [rng.below(50)], :panics)
  }

  for harm in Harm.all { run_with_losses(4, 1000, [500, 999], harm) }
  run(Trial { jobs: 1_000_000, fanout: 3, workers: 4, do_some_leave: false, options: Options {} })
  run_isolated(3_000_000)
}
