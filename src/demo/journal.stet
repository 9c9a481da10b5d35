// A record of a queue's insertions and removals, in the order that they happened.
//
// Each worker writes a log of its own. All that they share is a counter, which gives each batch its
// turn, so that recording disturbs the search as little as it can.

import multiqueue { Item }

// A log grows a page at a time, so that its worker never stops to copy it.
const page_size = 1 << 16

pub type Change = inserted | removed

pub port Journal {
  // Returns none if nothing is being recorded.
  next_turn() -> Size?
  hand_in(edit log: Log)
}

pub locked type Recording { turns: Size = 0, logs: List<Log> = [] }

pub fn Recording.new() -> Recording { Recording {} }

pub Recording is Journal {
  fn next_turn(edit self) -> Size? {
    @turns += 1
    @turns - 1
  }

  fn hand_in(edit self, edit log: Log) { @logs.push(replace(edit log, Log.new())) }
}

// For a search that's being timed. It has no lock for the workers to compete for.
pub data Unrecorded {}

pub Unrecorded is Journal {
  fn next_turn(self) -> Size? { none }
  fn hand_in(self, edit _log: Log) {}
}

pub type Log { pages: List<Page>, highest: Size }

// An entry stands for the next `count` of its page's offsets, which are priorities less its base.
type Page { entries: List<Entry> = [], offsets: List<u16> = [] }
type Entry { turn: Size, base: Size, count: u16, change: Change }

pub fn Log.new() -> Log { Log { pages: [Page {}], highest: 0 } }

// Record an insertion before it's made, and a removal after, so that no item is removed first.
pub fn Log.record(edit self, change: Change, items: [Item<u32>]) {
  if items.is_empty() { return }
  if Journal.next_turn() is some(turn) { @add(turn, change, items) }
}

// A batch that's too wide or too long for one entry is halved.
simd fn Log.add(edit self, turn: Size, change: Change, items: [Item<u32>]) {
  claim terminates

  var low = Int.max_value(), high = 0
  for item in items {
    (low, high) = (min(low, item.priority), max(high, item.priority))
  }

  if items.size > 1 and max(high - low, items.size) > u16.max_value() {
    // allow(deep-input): each call has half as many items
    @add(turn, change, items[..items.size / 2])
    @add(turn, change, items[items.size / 2..])
    return
  }

  if @pages[@pages.size - 1].offsets.size + items.size > page_size {
    @pages.push(Page {})
    @pages[@pages.size - 1].offsets.reserve_exact(page_size)
  }

  @highest = max(@highest, high)
  edit page = @pages[@pages.size - 1]
  page.entries.push(Entry { turn, base: low, count: u16(items.size), change })
  for item in items { page.offsets.push(u16(item.priority - low)) }
}

// The highest priority that was recorded, or 0 if none was.
pub fn highest(logs: [Log]) -> Size { logs.map(log => log.highest).max() else 0 }

pub fn into_logs(take recording: Recording) -> List<Log> { take recording.logs }

// How far a replay has got in one log.
type Bookmark { turn: Size, log: Size, page: Size = 0, entry: Size = 0, offset: Size = 0 }

fn is_earlier(a: Bookmark, b: Bookmark) -> Bool { a.turn < b.turn }

// Calls `visit` with each batch in order. Its priorities are the base plus each of the offsets.
pub inline fn replay(logs: [Log], visit: fn(Change, Size, [u16])) {
  var bookmarks = Heap<Bookmark>()
  for index, log in logs {
    first = log.pages[0].entries.first() else continue
    bookmarks.push(Bookmark { turn: first.turn, log: index }, is_earlier)
  }

  while bookmarks.pop(is_earlier) is some(mark) {
    pages = logs[mark.log].pages
    page = pages[mark.page]
    entry = page.entries[mark.entry]
    end = mark.offset + entry.count
    visit(entry.change, entry.base, page.offsets[mark.offset..end])
    if page.entries.get(mark.entry + 1) is some(next) {
      moved = Bookmark { ..mark, turn: next.turn, entry: mark.entry + 1, offset: end }
      bookmarks.push(moved, is_earlier)
    } else if pages.get(mark.page + 1) is some(next) {
      moved = Bookmark { turn: next.entries[0].turn, log: mark.log, page: mark.page + 1 }
      bookmarks.push(moved, is_earlier)
    }
  }
}
