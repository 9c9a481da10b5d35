// Where a heap keeps its items, and how it takes them from the front.

part of quickheap

// Its rules are in `is_valid`, and not on the type, since a split or a filing breaks them for a
// while.
type Bands<T: Owned> {
  // The items that aren't in a band yet, and the least of their priorities.
  inbox: List<Block<T>> = [],
  inbox_floor: Int = Int.max_value(),

  // Band i has the items of open[i] and full[i], and the last band is the front. None of its items
  // is below floors[i], and none in a later band is above that. A band may be empty.
  floors: List<Int> = [],
  open: List<Block<T>> = [],
  full: List<List<Block<T>>> = [],

  // Whether the front is a single block, with its most urgent item last.
  is_front_sorted: Bool = false,
}

spec fn copies_in<T: Owned>(blocks: [Block<T>], item: Item<T>) -> Int {
  claim result >= 0

  blocks.sum(block => block.count_of(item))
}

spec fn filed_copies<T: Owned>(open: [Block<T>], full: [List<Block<T>>], item: Item<T>) -> Int {
  claim result >= 0

  copies_in(open, item) + full.sum(blocks => copies_in(blocks, item))
}

// How many times an item is held.
spec fn Bands.copies(self, item: Item<T>) -> Int {
  copies_in(@inbox, item) + filed_copies(@open, @full, item)
}

spec fn Bands.items(self) -> [Item<T>] {
  opaque

  claim every item: Item<T> { result.count_of(item) == @copies(item) }

  joined(@inbox) + joined(@open) + joined_all(@full)
}

spec fn joined<T: Owned>(blocks: [Block<T>]) -> [Item<T>] {
  claim every item: Item<T> { result.count_of(item) == copies_in(blocks, item) }

  if blocks.size == 0 { [] } else { joined(blocks[..blocks.size - 1]) + blocks[blocks.size - 1] }
}

spec fn joined_all<T: Owned>(full: [List<Block<T>>]) -> [Item<T>] {
  claim every item: Item<T> {
    result.count_of(item) == full.sum(blocks => copies_in(blocks, item))
  }

  if full.size == 0 {
    []
  } else {
    joined_all(full[..full.size - 1]) + joined(full[full.size - 1])
  }
}

spec fn are_falling(floors: [Int]) -> Bool {
  every later in 0..floors.size {
    every earlier in 0..later { floors[earlier] >= floors[later] }
  }
}

spec fn belongs_in(floors: [Int], band: Int, priority: Int) -> Bool {
  0 <= band < floors.size
    and floors[band] <= priority
    and (band == 0 or priority <= floors[band - 1])
}

// Each item is in the band for its priority.
spec fn are_filed<T: Owned>(floors: [Int], open: [Block<T>], full: [List<Block<T>>]) -> Bool {
  open.size == floors.size
    and full.size == floors.size
    and are_falling(floors)
    and every band in 0..floors.size {
      (every block in full[band] { block.size > 0 }) and every item: Item<T> {
        if open[band].count_of(item) > 0 or copies_in(full[band], item) > 0 {
          belongs_in(floors, band, item.priority)
        }
      }
    }
}

spec fn Bands.is_valid(self) -> Bool {
  front = @floors.size - 1
  are_filed(@floors, @open, @full)
    and (every item: Item<T> {
      if copies_in(@inbox, item) > 0 { @inbox_floor <= item.priority }
    })
    and (if @is_front_sorted {
      front >= 0 and @full[front].size == 0 and is_in_reverse(@open[front])
    })
}

spec fn Bands.has_same_items(self, other: Bands<T>) -> Bool {
  every item: Item<T> { @copies(item) == other.copies(item) }
}

// The front is one block, and no other item is more urgent than any of its items.
spec fn Bands.is_front_ready(self) -> Bool {
  front = @floors.size - 1
  @is_valid()
    and front >= 0
    and @open[front].size > 0
    and @full[front].size == 0
    and every item: Item<T> {
      if @copies(item) > @open[front].count_of(item) {
        front > 0 and item.priority >= @floors[front - 1]
      }
    }
}

fn Bands.front_bounds(self) -> Span {
  front = @floors.size - 1
  Span { low: @floors[front], high: if front > 0 { @floors[front - 1] } else { Int.max_value() } }
}

inline fn Bands.add_band(edit self, floor: Int, take block: Block<T>) {
  @floors.push(floor)
  @open.push(block)
  @full.push([])
}

// Moves the `count` most urgent items to the end of `out`, with the most urgent first.
inline fn Bands.pop_into(edit self, count: Size, edit out: Batch<T>, edit spares: Spares<T>) {
  spec had = (old out).items()

  proved require @is_valid()
  claim @is_valid()
    and @has_given(old self, had, out.items())
    and out.items().size == had.size + count

  if count > leaf_size / 2 {
    for block in @open.last_items(2) { prefetch(block) }
  }

  var wanted: Int = count
  while wanted > 0 {
    invariant @is_valid() and @has_given(old self, had, out.items())
    invariant wanted >= 0 and out.items().size + wanted == had.size + count

    @prepare_front(edit spares)
    spec midway = self
    spec so_far = out.items()
    wanted -= @take_from_front(wanted, edit out)
    proof gifts_add_up(old self, midway, self, had, so_far, out.items())
  }
}

// Since `before`, these bands have only moved their most urgent items to a batch, in order. The
// batch `had` some items, and now `has` these.
spec fn Bands.has_given(self, before: Bands<T>, had: [Item<T>], has: [Item<T>]) -> Bool {
  has.size >= had.size
    and identical(has[..had.size], had)
    and is_in_order(has[had.size..])
    and (every item: Item<T> {
      has[had.size..].count_of(item) + @copies(item) == before.copies(item)
    })
    and every given in has[had.size..] {
      every item: Item<T> {
        if @copies(item) > 0 { given.priority <= item.priority }
      }
    }
}

proof fn gifts_add_up<T: Owned>(
  first: Bands<T>,
  midway: Bands<T>,
  last: Bands<T>,
  had: [Item<T>],
  so_far: [Item<T>],
  has: [Item<T>],
) {
  require midway.has_given(first, had, so_far) and last.has_given(midway, so_far, has)
  claim last.has_given(first, had, has)

  earlier = so_far[had.size..]
  later = has[so_far.size..]
  prove identical(has[had.size..], earlier + later)
}

// Returns how many it took.
inline fn Bands.take_from_front(edit self, wanted: Size, edit out: Batch<T>) -> Size {
  spec had = (old out).items()

  proved require @is_front_ready()
  claim result <= wanted and out.items().size == had.size + result
  claim @is_valid() and @has_given(old self, had, out.items())

  front = @floors.size - 1
  taken = min(wanted, @open[front].size)
  if taken < wanted and front >= 2 { prefetch(@open[front - 2]) }
  if @is_front_sorted or @open[front].size == 1 {
    out.take_last(edit @open[front], taken)
  } else {
    out.take_most_urgent(edit @open[front], taken, @front_bounds())
    @is_front_sorted = true
  }

  spec given = out.items()[had.size..]
  prove every item: Item<T> {
    given.count_of(item) + @open[front].count_of(item) == (old @open)[front].count_of(item)
  }

  prove all_precede(given, @open[front]) and is_in_order(given)
  prove every item in given { (old @open)[front].count_of(item) > 0 }
  prove every item in given { front == 0 or item.priority <= @floors[front - 1] }

  prove every item: Item<T> {
    if @copies(item) > 0 {
      @open[front].count_of(item) > 0 or (front > 0 and item.priority >= @floors[front - 1])
    }
  }

  taken
}

fn Bands.find_lowest(edit self, edit spares: Spares<T>) -> Int {
  proved require @is_valid()
  claim @is_valid() and @has_same_items(old self)
  claim every item: Item<T> {
    if @copies(item) > 0 { result <= item.priority }
  }

  claim any item: Item<T> { @copies(item) > 0 and item.priority == result }

  @prepare_front(edit spares)
  front = @open[@open.size - 1]
  if @is_front_sorted { front[front.size - 1].priority } else { no_span.covering(front).low }
}

// Makes the front a single block that holds the heap's most urgent items. The heap can't be empty.
inline fn Bands.prepare_front(edit self, edit spares: Spares<T>) {
  proved require @is_valid()
  claim @is_front_ready() and @has_same_items(old self)

  loop {
    invariant @is_valid() and @has_same_items(old self)

    is_inbox_due = @floors.size < 2 or @inbox_floor < @front_bounds().high
    if is_inbox_due and not @inbox.is_empty() { @file_inbox(edit spares) }
    front = @floors.size - 1
    if not @full[front].is_empty() {
      @split_front(edit spares)
    } else if @open[front].is_empty() {
      spares.put(@open.remove(front))
      @floors.truncate(front)
      @full.truncate(front)
      @is_front_sorted = false
    } else {
      return
    }
  }
}
