// How a worker with nothing to do rests, and is called back.

part of multiqueue

// Waits until it takes up a request for a scan, or all the work is over.
fn Worker.rest(edit self) {
  proved require @hand.is_out_of_work(@setup.heap_count) and @progress == :running
  claim @hand.has_same_balance(old @hand) and @hand.items().size == 0
  claim before Crew<T>.rest(worker) { worker == old @index }
  claim before Crew<T>.resume(worker) { worker == old @index }
  claim before Crew<T>.try_resume(worker) { worker == old @index }

  // The next scan starts afresh.
  claim @hand.found_empty.size == 0
    and last Crew<T>.progress returned latest
    and latest == @progress

  // It only goes on once it no longer counts as resting.
  claim Crew<T>.resume called or Crew<T>.try_resume returned true

  bell = Crew<T>.rest(@index)
  loop {
    has_resumed = tasks.cancel_on_wake(@setup.loss, () => bell.wait_until(() => {
      Crew<T>.look_for_losses()
      Crew<T>.try_resume(@index)
    }))

    if has_resumed { break }

    // A canceled worker goes back to its caller, who may push more, so it mustn't count as resting.
    // It may also be the only one that was woken for a loss.
    if not tasks.may_wait() {
      Crew<T>.look_for_losses()
      Crew<T>.resume(@index)
      break
    }
  }

  @progress = Crew<T>.progress()
  @hand.found_empty = proof_only([])
}
