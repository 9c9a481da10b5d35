// How a worker with nothing to do rests, and is called back.
//
// A worker *scans* the heaps by trying each in turn, and rests if they're all empty. It's called
// back by a *request* for another scan, which only one worker takes up. A worker makes a request
// for just two reasons: it has put items in a heap that was found empty, or it took up a request
// and isn't going back to rest. The crew also makes one when a worker leaves or is lost.

part of multiqueue

claim never uses Crew.request_scan except [announce_items, Worker.find_work]
claim never uses Crew.rest except [Worker.rest]

// A worker that takes up a request has to scan afresh, so no other function may end its rest.
claim never uses Crew.resume except [Worker.rest]
claim never uses Crew.try_resume except [Worker.rest]
claim never uses Crew.progress except [Worker.rest]

// Call this when a heap has gained items. Whoever found it empty may be resting.
inline fn announce_items<T: Copy + Owned>(was_found_empty: Bool) {
  claim if was_found_empty { Crew<T>.request_scan called }

  if was_found_empty { Crew<T>.request_scan() }
}

// Scans and rests in turn, until it has taken a batch, it's canceled or the work is over.
inline fn Worker.find_work(edit self) {
  proved require @hand.incoming.is_empty()
  claim @hand.has_same_balance(old @hand) and @hand.incoming.size() <= @buffer.items
  claim @follows_crew(old self) and @keeps_ending(old self)

  // No call is dropped while there may be work.
  claim if @progress is :running {
    after Crew<T>.rest(_) returned _ { Crew<T>.request_scan called }
  }

  // The roster relies on this order: flush, find every heap empty, and only then rest.
  var was_called_back = false
  while @progress is :running and tasks.may_wait() and not @try_refill() {
    @rest()
    was_called_back = @progress is :running
  }

  // It may be the only one that was woken, and it hasn't found the heaps empty since.
  if was_called_back { Crew<T>.request_scan() }
}

// Waits until it takes up a request for a scan, or all the work is over.
fn Worker.rest(edit self) {
  proved require @hand.is_out_of_work(@setup.heap_count) and @progress == :running
  claim @hand.has_same_balance(old @hand) and @hand.items().size == 0
  claim before Crew<T>.rest(worker) { worker == old @index }
  claim before Crew<T>.resume(worker) { worker == old @index }
  claim before Crew<T>.try_resume(worker) { worker == old @index }

  // The next scan starts afresh.
  claim @hand.found_empty.size == 0
    and last Crew<T>.progress returned latest
    and latest == @progress

  // It only goes on once it no longer counts as resting.
  claim Crew<T>.resume called or Crew<T>.try_resume returned true

  (bell, loss) = Crew<T>.rest(@index)
  loop {
    has_resumed = tasks.cancel_on_wake(loss, () => bell.wait_until(() => {
      Crew<T>.look_for_losses()
      Crew<T>.try_resume(@index)
    }))

    if has_resumed { break }

    // A canceled worker goes back to its caller, who may push more, so it mustn't count as resting.
    // It may also be the only one that was woken for a loss.
    if not tasks.may_wait() {
      Crew<T>.look_for_losses()
      Crew<T>.resume(@index)
      break
    }
  }

  @progress = Crew<T>.progress()
  @hand.found_empty = proof_only([])
}

// A resting worker waits on a *bell*, which it shares with about this many others. Ringing that
// wakes one of them on each core, so a core that's busy can't hold up a request. But if they all
// shared one, hundreds of threads could be woken for each.
const workers_per_bell = 32

type Bells {
  calls: List<tasks.Notify>,

  // Every resting worker also waits on this one, which rings when a worker is lost.
  loss: tasks.Notify,
}

fn Bells.new(worker_count: Size) -> Bells {
  calls = List.filled_by(worker_count.ceil_div(workers_per_bell), _ => tasks.Notify.new())
  Bells { calls, loss: tasks.Notify.new() }
}

// It's random, so that a bell's workers are on many cores, in whatever order they joined.
fn Bells.of(self, worker: Size) -> tasks.Notify {
  var rng = random.stream(0, worker)
  @calls[rng.below(@calls.size)]
}
