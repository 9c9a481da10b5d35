// How a heap's front is split into narrower bands.

part of quickheap

// A band is split straight into *leaves*, which are meant to fit in one block, if there wouldn't be
// too many. A larger one is split into parts that can be.
const leaf_size = 32
const max_leaves = 96
const part_size = 700
const max_parts = 48

spec fn are_within<T: Owned>(blocks: [Block<T>], span: Span) -> Bool {
  every item: Item<T> {
    if copies_in(blocks, item) > 0 { span.low <= item.priority <= span.high }
  }
}

// A band for this span can go in front of those that have these floors.
spec fn fits_before(floors: [Int], span: Span) -> Bool {
  span.low <= span.high and (floors.size == 0 or span.high <= floors[floors.size - 1])
}

// Replaces the front, which has more than one block, with bands of equal widths.
simd fn Bands.split_front(edit self, edit spares: Spares<T>) {
  proved require @is_valid() and @floors.size > 0 and @full[@floors.size - 1].size > 0
  claim @is_valid() and @has_same_items(old self)

  bounds = @front_bounds()
  front = @floors.size - 1
  var source = @full.remove(front)
  source.push(@open.remove(front))
  @floors.truncate(front)
  span = span_to_split(source, bounds)
  if span.width() == 0 {
    @add_level_bands(source, span)
  } else {
    @add_equal_bands(source, span, edit spares)
  }
}

// Equal priorities are in order however they're divided, so each block becomes a band.
inline fn Bands.add_level_bands(edit self, take source: List<Block<T>>, span: Span) {
  spec given = old source

  proved require are_filed(@floors, @open, @full) and fits_before(@floors, span)
  proved require are_within(source, span) and span.low == span.high
  claim are_filed(@floors, @open, @full)
  claim every item: Item<T> {
    @copies(item) == (old self).copies(item) + copies_in(given, item)
  }

  while source.pop() is some(block) {
    invariant are_filed(@floors, @open, @full)
      and fits_before(@floors, span)
      and are_within(source, span)
    invariant every item: Item<T> {
      @copies(item) + copies_in(source, item) == (old self).copies(item) + copies_in(given, item)
    }

    @add_band(span.low, block)
  }
}

inline fn Bands.add_equal_bands(
  edit self,
  take source: List<Block<T>>,
  span: Span,
  edit spares: Spares<T>,
) {
  spec given = old source

  proved require are_filed(@floors, @open, @full) and fits_before(@floors, span)
  proved require are_within(source, span)
  claim are_filed(@floors, @open, @full)
  claim every item: Item<T> {
    @copies(item) == (old self).copies(item) + copies_in(given, item)
  }

  most_bands = band_count(source.sum(block => block.size))
  width_bits = (span.width() / u64(most_bands)).bit_width()
  last_part = span.width() >> width_bits
  spec first = @floors.size
  for done in 0..Int(last_part) + 1 {
    invariant are_filed(@floors, @open, @full) and @has_same_items(old self)
    invariant @floors.size == first + done and identical(@floors[..first], old @floors)
    invariant every band in first..@floors.size {
      @floors[band] == span.low + ((last_part + first - band) << width_bits)
    }

    @add_band(span.priority_at((last_part - u64(done)) << width_bits), spares.get())
  }

  spread(source, span, width_bits, @floors, edit @open, edit @full, edit spares)
}

// Moves each item to one of the last few bands, which divide the span into equal widths.
inline fn spread<T: Owned>(
  take source: List<Block<T>>,
  span: Span,
  width_bits: Int,
  floors: [Int],
  edit open: [Block<T>],
  edit full: [List<Block<T>>],
  edit spares: Spares<T>,
) {
  spec given = old source

  proved require are_filed(floors, open, full) and are_within(source, span) and width_bits >= 0
  proved require every priority in span.low..=span.high {
    belongs_in(floors, floors.size - 1 - ((priority - span.low) >> width_bits), priority)
  }

  claim are_filed(floors, open, full)
  claim every item: Item<T> {
    filed_copies(open, full, item)
      == filed_copies(old open, old full, item) + copies_in(given, item)
  }

  front = open.size - 1
  while source.pop() is some(popped) {
    var block = popped
    if source.last() is some(next) { prefetch(next) }
    while block.pop() is some(item) {
      invariant are_filed(floors, open, full) and span.covers(block)
      invariant every each: Item<T> {
        filed_copies(open, full, each) + copies_in(source, each) + block.count_of(each)
          == filed_copies(old open, old full, each) + copies_in(given, each)
      }

      band = front - Int(span.offset_of(item.priority) >> width_bits)
      add_to(band, item, edit open, edit full, edit spares)
    }

    spares.put(block)
  }
}

// Returns a span that covers the blocks' items, and that they fill well enough for a split of it to
// separate some. If one block shows that the band's bounds will do, that saves reading the rest.
inline fn span_to_split<T: Owned>(source: [Block<T>], bounds: Span) -> Span {
  proved require source.size >= 2
    and source[source.size - 2].size > 0
    and are_within(source, bounds)
  claim are_within(source, result) and result.low <= result.high <= bounds.high

  prefetch(source[source.size - 1])
  var span = no_span.covering(source[source.size - 2])
  if span.width() > bounds.width() / 2 { return bounds }
  for at, block in source {
    invariant are_within(source[..at], span) and span.low <= span.high <= bounds.high

    if source.get(at + 1) is some(next) { prefetch(next) }
    span = span.covering(block)
  }

  span
}

// A band's width is rounded up to a power of two, so with fewer than three, one of them could be as
// wide as the band that was split, and the splitting would never end.
fn band_count(size: Size) -> Int {
  claim 3 <= result <= max_leaves

  if size <= leaf_size * max_leaves {
    max(size.ceil_div(leaf_size), 3)
  } else {
    min(size.ceil_div(part_size), max_parts)
  }
}
