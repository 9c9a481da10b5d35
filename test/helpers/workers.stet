// Helps the tests and the scripts to make jobs, start workers and see how they ended.

import cores
import multiqueue { Canceled, Item, Worker, WorkerLost }
import tasks

// The ranges of generated numbers of workers, heaps and so on.
pub type UpTo4 = Int where 1 <= it <= 4
pub type UpTo24 = Int where 1 <= it <= 24
pub type UpTo40 = Int where 1 <= it <= 40

// Lists `first..=last`.
pub fn through(first: Int, last: Int) -> List<Int> {
  List.filled_by(last - first + 1, at => first + at)
}

// A job's number is both its priority and its value.
pub fn item(job: Int) -> Item<Int> { Item { priority: job, value: job } }
pub fn jobs(first: Int, last: Int) -> List<Item<Int>> { through(first, last).map(item) }

pub fn pop_all(edit worker: Worker<Int>) -> List<Int> {
  var values = List<Int>()
  while worker.pop() is some(popped) { values.push(popped.value) }
  values
}

pub type Call = push | pop | pop_batch | flush

// Makes the calls, pushing `value` each time, and returns the values that were popped.
pub fn make_calls(edit worker: Worker<Int>, calls: [Call], value: Int) -> List<Int> {
  var popped = List<Int>(), batch = List<Item<Int>>()
  for call in calls {
    match call {
      :push => worker.push(0, value)
      :pop => if worker.pop() is some(job) { popped.push(job.value) }
      :pop_batch => if worker.pop_batch(edit batch) { popped.append(batch.map(job => job.value)) }
      :flush => worker.flush()
    }
  }

  popped
}

// Whether each worker has a core of its own, or they're all tasks on one.
pub type Starter = cores | tasks

pub fn Starter.run<E: Copy>(self, count: Int, run_worker: concurrent fn(Int) fails E) fails E {
  match self {
    :cores => cores.each(count, run_worker)
    :tasks => tasks.each_index(count, run_worker)
  }
}

// A job's own failure.
pub data BadJob {}

// How a worker's `join` ended.
pub type Ending = returned | failed | canceled | told_of_loss | stopped

pub fn ending_of(join: fn() fails BadJob | Canceled | WorkerLost) -> Ending {
  join() catch e {
    return match e {
      BadJob(_) => :failed
      Canceled(_) => :canceled
      WorkerLost(_) => :told_of_loss
    }
  }

  :returned
}

pub fn isolated_ending_of(
  limits: tasks.Limits = tasks.Limits {},
  join: concurrent fn() fails BadJob | Canceled | WorkerLost,
) -> Ending {
  tasks.isolated(limits, () => ending_of(join)) catch tasks.StopReport(_) { :stopped }
}

locked port Endings = EndingList { set, all }

type EndingList { endings: List<Ending?> }

fn EndingList.set(edit self, turn: Int, ending: Ending) { @endings[turn] = ending }
fn EndingList.all(self) -> List<Ending?> { @endings }

// Like `run`, but returns each worker's ending.
pub fn Starter.endings(self, count: Int, run_worker: concurrent fn(Int) -> Ending) -> List<Ending> {
  with Endings = EndingList { endings: List.filled(count, none) } {
    @run(count, turn => Endings.set(turn, run_worker(turn)))
    Endings.all().map(ending => ending else panic("every worker has ended"))
  }
}

// Whether `lost` of the workers were stopped, and all the others were told so.
pub fn are_told_of_losses(endings: [Ending], lost: Int) -> Bool {
  endings.count(ending => ending is :stopped) == lost
    and endings.all(ending => ending is :stopped | :told_of_loss)
}

// A number that workers add to, behind a port such as `locked port Calls = Count { add, total }`.
pub data Count { so_far: Int = 0 }

pub fn Count.add(edit self, change: Int) { @so_far += change }
pub fn Count.total(self) -> Int { @so_far }
