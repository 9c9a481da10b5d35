type Offset = Int where 0 <= it < 1000

test "each offset has a label of its own, however they're set up" (offsets: List<Offset>) {
  var labels = each(Labels.all_at_once(1000), Labels.as_needed(1000))
  for offset in offsets { _ = labels.at(offset).offer(Way.at_start(offset)) }
  for offset in 0..1000 {
    expect labels.way_at(offset) == if offsets.has(offset) { Way.at_start(offset) } else { no_way }
  }
}

test "a page is only set up once one of its labels is edited" {
  var labels = Labels.as_needed(1_000_000)
  labels.prefetch(0)
  _ = labels.at(999_999).offer(Way.at_start(0))
  expect labels.way_at(0) == no_way and labels.pages.sum(page => page.size) == 256
}
