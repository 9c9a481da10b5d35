// How items get into a heap's inbox, and from there to their bands.

part of quickheap

// With more bands than this, a binary search is faster than comparing an item with every floor.
const max_scanned_bands = 192

// Moves all of `items` to the inbox. None has a priority below `least`.
inline fn Bands.post(edit self, edit items: List<Item<T>>, least: Int, edit spares: Spares<T>) {
  proved require @is_valid() and every item in items { least <= item.priority }
  claim @is_valid() and items.size == 0
  claim every item: Item<T> {
    @copies(item) == (old self).copies(item) + (old items).count_of(item)
  }

  @inbox_floor = min(@inbox_floor, least)

  // A block of their own would be mostly wasted on a few items.
  are_few = items.size < block_size / 2
  if are_few and edit @inbox.last() is some(block) and block.size + items.size <= block_size {
    while items.pop() is some(item) { block.push(item) }
  } else {
    @inbox.push(replace(edit items, spares.get()))
  }
}

// Moves all of another heap's blocks to the inbox. None has a priority below `least`.
inline fn Bands.post_all(edit self, take other: Bands<T>, least: Int) {
  spec given = old other

  proved require @is_valid()
  proved require every item: Item<T> {
    if other.copies(item) > 0 { least <= item.priority }
  }

  claim @is_valid()
  claim every item: Item<T> {
    @copies(item) == (old self).copies(item) + given.copies(item)
  }

  @inbox_floor = min(@inbox_floor, least)
  while other.inbox.pop() is some(block) { @inbox.push(block) }
  while other.open.pop() is some(block) { @inbox.push(block) }
  while other.full.pop() is some(full) {
    invariant every item: Item<T> {
      @copies(item) + other.copies(item) == (old self).copies(item) + given.copies(item)
    }

    @inbox.append(full)
  }
}

// Moves each item of the inbox to its band.
simd fn Bands.file_inbox(edit self, edit spares: Spares<T>) {
  proved require @is_valid()
  claim @is_valid() and @has_same_items(old self) and @inbox.size == 0

  if @floors.is_empty() { @add_band(@inbox_floor, spares.get()) }
  front = @floors.size - 1
  front_size = @open[front].size
  @floors[front] = min(@floors[front], @inbox_floor)
  if @inbox[0].size >= 8 {
    for band in max(front - block_size, 0)..=front by 2 { @open.prefetch(band) }
  }

  prefetch(@inbox[@inbox.size - 1])
  spec was_front = @open[front]
  var bands = [0; block_size]
  while @inbox.pop() is some(popped) {
    invariant are_filed(@floors, @open, @full) and @has_same_items(old self)
    invariant every item: Item<T> {
      if copies_in(@inbox, item) > 0 { @inbox_floor <= item.priority }
    }

    invariant has_only_grown(was_front, @open[front], @full[front])

    var items = popped
    if @inbox.last() is some(next) { prefetch(next) }

    // A large buffer's list isn't reused, or in time every block would take that much memory.
    is_reusable = items.size <= block_size
    spec filing = items
    spec was = self
    while not items.is_empty() {
      invariant items.size <= filing.size and identical(items, filing[..items.size])
      invariant every item: Item<T> {
        filed_copies(@open, @full, item) + items.count_of(item)
          == filed_copies(was.open, was.full, item) + filing.count_of(item)
      }

      file_last_items(edit items, @floors, edit @open, edit @full, edit bands, edit spares)
    }

    if is_reusable { spares.put(items) }
  }

  @inbox_floor = Int.max_value()
  if @open[front].size != front_size or not @full[front].is_empty() { @is_front_sorted = false }
}

// A band that `was` one block is either unchanged, or larger.
spec fn has_only_grown<T: Owned>(was: Block<T>, open: Block<T>, full: [Block<T>]) -> Bool {
  full.size > 0 or open.size > was.size or identical(open, was)
}

// Moves as many items as a block holds from the end of a list to their bands.
inline fn file_last_items<T: Owned>(
  edit items: List<Item<T>>,
  floors: [Int],
  edit open: [Block<T>],
  edit full: [List<Block<T>>],
  edit bands: [Int; block_size],
  edit spares: Spares<T>,
) {
  spec front = floors.size - 1

  proved require front >= 0 and are_filed(floors, open, full)
  proved require every item in items { floors[front] <= item.priority }
  claim are_filed(floors, open, full)
  claim items.size <= old items.size and identical(items, (old items)[..items.size])
  claim every item: Item<T> {
    filed_copies(open, full, item) + items.count_of(item)
      == filed_copies(old open, old full, item) + (old items).count_of(item)
  }

  claim has_only_grown((old open)[front], open[front], full[front])
    and full[front].size >= (old full)[front].size

  count = min(items.size, block_size)
  find_bands(floors[..floors.size - 1], items.last_items(count), edit bands)
  for at in reverse 0..count {
    invariant are_filed(floors, open, full)
    invariant items.size == old items.size - count + at
      and identical(items, (old items)[..items.size])

    band = bands[at]
    add_to(
      band,
      items.pop() else panic("there are that many items"),
      edit open,
      edit full,
      edit spares,
    )
    open[band].prefetch(open[band].size + 4)
  }
}

inline fn add_to<T: Owned>(
  band: Int,
  take item: Item<T>,
  edit open: [Block<T>],
  edit full: [List<Block<T>>],
  edit spares: Spares<T>,
) {
  proved require 0 <= band < open.size and full.size == open.size
  claim every each: Item<T> {
    filed_copies(open, full, each)
      == filed_copies(old open, old full, each) + Int(identical(each, item))
  }

  claim every other in 0..open.size {
    other == band
      or (identical(open[other], (old open)[other]) and identical(full[other], (old full)[other]))
  }

  claim every each: Item<T> {
    open[band].count_of(each) + copies_in(full[band], each)
      == (old open)[band].count_of(each)
        + copies_in((old full)[band], each)
        + Int(identical(each, item))
  }

  claim if every block in (old full)[band] { block.size > 0 } {
    every block in full[band] { block.size > 0 }
  }

  claim full[band].size >= (old full)[band].size
    and (full[band].size > 0 or open[band].size > (old open)[band].size)

  if open[band].size == block_size { seal(edit open[band], edit full[band], edit spares) }
  open[band].push(item)
}

fn seal<T: Owned>(edit open: Block<T>, edit full: List<Block<T>>, edit spares: Spares<T>) {
  full.push(replace(edit open, spares.get()))
}

// Whether exactly the first `count` of some falling floors are above a priority.
spec fn are_above(floors: [Int], count: Int, priority: Int) -> Bool {
  0 <= count <= floors.size
    and (count == 0 or priority < floors[count - 1])
    and (count == floors.size or floors[count] <= priority)
}

// An item's band is the number of floors that are above it.
inline fn find_bands<T: Owned>(floors: [Int], items: [Item<T>], edit bands: [Int; block_size]) {
  require items.size <= block_size
  proved require are_falling(floors)
  claim every at, item in items { are_above(floors, bands[at], item.priority) }

  if floors.size > max_scanned_bands or items.size < 8 {
    for at, item in items {
      bands[at] = floors.partition_point(floor => item.priority < floor)
    }

    return
  }

  var priorities = [0; block_size]
  for at, item in items { priorities[at] = item.priority }
  for start in 0..block_size by 32 {
    invariant every k in 0..min(start, items.size) {
      are_above(floors, bands[k], items[k].priority)
    }

    if start >= items.size { break }
    var row = [0; 32]
    for k in 0..32 { row[k] = priorities[start + k] }
    counts = count_above(floors, row)
    for k in 0..32 { bands[start + k] = counts[k] }
  }
}

inline fn count_above(floors: [Int], row: [Int; 32]) -> [Int; 32] {
  proved require are_falling(floors)
  claim every k in 0..32 { are_above(floors, result[k], row[k]) }

  var counts = [0; 32]
  for floor in floors {
    for k in 0..32 { counts[k] += Int(row[k] < floor) }
  }

  counts
}
