// A region's labels, by their slots. A search that may stop early keeps them in pages, so that it
// only has to set up those that it comes to. Any other keeps them in one list, which is faster.

import ./label { Label, Way, no_way }

const page_size = 256

// One of the two lists is empty. So is each page, until it's set up.
pub type Labels { pub readonly whole: List<Label>, pub readonly pages: List<List<Label>> }

pub fn Labels.all_at_once(size: Size) -> Labels {
  Labels { whole: List.filled(size, Label.new()), pages: [] }
}

pub fn Labels.as_needed(size: Size) -> Labels {
  Labels { whole: [], pages: List.filled(size.ceil_div(page_size), List<Label>()) }
}

pub spec fn Labels.way(self, slot: Int) -> Way {
  if @whole.get(slot) is some(label) { return label.way }
  page = @pages.get(slot / page_size) else return no_way
  page.get(slot % page_size)?.way else no_way
}

pub inline fn Labels.way_at(self, slot: Int) -> Way {
  claim result == @way(slot)

  if 0 <= slot < @whole.size { return @whole[slot].way }
  page = @pages[slot / page_size]
  if page.is_empty() { no_way } else { page[slot % page_size].way }
}

// Sets up the slot's page, if that's still to be done.
pub inline fn Labels.at(edit self, slot: Int) -> edit Label {
  if 0 <= slot < @whole.size { return @whole[slot] }
  edit page = @pages[slot / page_size]
  if page.is_empty() { page = List.filled(page_size, Label.new()) }
  page[slot % page_size]
}

pub inline fn Labels.prefetch(self, slot: Int) {
  if 0 <= slot < @whole.size { return @whole.prefetch(slot) }
  @pages[slot / page_size].prefetch(slot % page_size)
}
