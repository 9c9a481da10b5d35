// Chooses how many items a worker buffers. Larger buffers mean less locking, but they loosen the
// order, so that more work is done too early and has to be redone.

// Fewer removals than this would be too noisy to judge by.
const sample_size = 256

pub type Percent = Int where 0 <= it <= 100

pub type BufferSize {
  pub readonly items: Int,
  pub readonly max_items: Int,
  pub readonly redo_tolerance: Percent,

  // The sample so far: how many items were removed, and how many of those redid earlier work.
  pub readonly removed: Size,
  pub readonly redone: Size,
}
  claim 1 <= @items <= @max_items

pub fn BufferSize.new(max_items: Int, redo_tolerance: Percent) -> BufferSize {
  require max_items >= 1
  claim result.items == max_items and result.max_items == max_items
  claim result.redo_tolerance == redo_tolerance

  BufferSize { items: max_items, max_items, redo_tolerance, removed: 0, redone: 0 }
}

pub fn BufferSize.count_removed(edit self, count: Size) { @removed += count }
pub fn BufferSize.count_redone(edit self, count: Size) { @redone += count }

// Once the sample is large enough, halves the size if too much was redone, or doubles it if at most
// half that much was. The gap between the two keeps the size from swinging back and forth.
pub fn BufferSize.adjust(edit self) {
  spec is_judged = old @removed >= 256
  spec allowed = old @removed * old @redo_tolerance

  claim @max_items == old @max_items and @redo_tolerance == old @redo_tolerance
  claim (@items < old @items) == (is_judged and 100 * old @redone > allowed and old @items > 1)
  claim (@items > old @items)
    == (is_judged and 200 * old @redone <= allowed and old @items < @max_items)

  claim if is_judged { @removed == 0 and @redone == 0 } else { identical(self, old self) }

  if @removed < sample_size { return }
  limit = i128(@removed) * @redo_tolerance
  if 100 * i128(@redone) > limit {
    @items = @items.ceil_div(2)
  } else if 200 * i128(@redone) <= limit {
    @items += min(@items, @max_items - @items)
  }

  @removed = 0
  @redone = 0
}
