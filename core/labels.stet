// A region's labels, by their places' offsets. A search that may stop early keeps them in pages, so
// that it only has to set up those that it comes to. Any other keeps them in one list, which is
// faster.

import ./label { Label, Way, no_way }

const page_size = 256

// One of the two lists is empty. So is each page, until it's set up.
pub type Labels { pub readonly whole: List<Label>, pub readonly pages: List<List<Label>> }

pub fn Labels.all_at_once(size: Size) -> Labels {
  Labels { whole: List.filled(size, Label.new()), pages: [] }
}

pub fn Labels.as_needed(size: Size) -> Labels {
  Labels { whole: [], pages: List.filled(size.ceil_div(page_size), List<Label>()) }
}

pub spec fn Labels.way(self, offset: Int) -> Way {
  if @whole.get(offset) is some(label) { return label.way }
  page = @pages.get(offset / page_size) else return no_way
  page.get(offset % page_size)?.way else no_way
}

pub inline fn Labels.way_at(self, offset: Int) -> Way {
  claim result == @way(offset)

  if 0 <= offset < @whole.size { return @whole[offset].way }
  page = @pages[offset / page_size]
  if page.is_empty() { no_way } else { page[offset % page_size].way }
}

// Sets up the offset's page, if that's still to be done.
pub inline fn Labels.at(edit self, offset: Int) -> edit Label {
  if 0 <= offset < @whole.size { return @whole[offset] }
  edit page = @pages[offset / page_size]
  if page.is_empty() { page = List.filled(page_size, Label.new()) }
  page[offset % page_size]
}

pub inline fn Labels.prefetch(self, offset: Int) {
  if 0 <= offset < @whole.size { return @whole.prefetch(offset) }
  @pages[offset / page_size].prefetch(offset % page_size)
}
