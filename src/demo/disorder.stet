// Measures how far out of order a queue's removals were, by recording them and replaying the
// record.
//
// A removal's *rank error* is how many more urgent items it passed over, including those in the
// workers' insertion buffers. It's always 0 for an exact queue on one thread.

import multiqueue { Item }

pub type Change = inserted | removed
pub data Event { change: Change, priority: Size }

// Record an insertion before it's made, and a removal after, so that no item is removed first.
pub port Journal {
  record(change: Change, items: [Item<u32>])
}

pub locked type Recording { pub events: List<Event> = [] }

pub Recording is Journal {
  fn record(edit self, change: Change, items: [Item<u32>]) {
    for item in items { @events.push(Event { change, priority: item.priority }) }
  }
}

// For a search that's being timed. It has no lock for the workers to compete for.
pub data Unrecorded {}

pub Unrecorded is Journal {
  fn record(self, _change: Change, _items: [Item<u32>]) {}
}

// How many removals had each rank error, from 0 up to the worst.
pub data Disorder { removals: List<Int> }

pub fn measure(events: [Event]) -> Disorder {
  highest = events.max_by(event => event.priority)?.priority else return Disorder { removals: [] }
  var waiting = Census.new(highest), removals = List<Int>()
  for event in events {
    match event.change {
      :inserted => waiting.add(event.priority, 1)
      :removed => {
        waiting.add(event.priority, -1)
        rank_error = waiting.count_below(event.priority)
        removals.grow_to(rank_error + 1, 0)
        removals[rank_error] += 1
      }
    }
  }

  Disorder { removals }
}

// The least rank error that this share of the removals were within, or none if there were none.
pub fn Disorder.percentile(self, percent: multiqueue.Percent) -> Int? {
  wanted = (@removals.sum() * percent).ceil_div(100)
  var seen = 0
  for rank_error, count in @removals {
    seen += count
    if seen >= wanted { return rank_error }
  }

  none
}

// Counts the waiting items by priority, in a Fenwick tree. Node n covers the lowest_bit(n)
// priorities just below n.
type Census { nodes: List<Int> }

fn Census.new(highest: Size) -> Census { Census { nodes: List.filled(highest + 1, 0) } }

fn Census.add(edit self, priority: Size, change: Int) {
  var node: Int = priority + 1
  while node < @nodes.size {
    @nodes[node] += change
    node += lowest_bit(node)
  }
}

fn Census.count_below(self, priority: Size) -> Int {
  var node: Int = priority, count = 0
  while node > 0 {
    count += @nodes[node]
    node -= lowest_bit(node)
  }

  count
}

fn lowest_bit(n: Int) -> Int { n & -n }
