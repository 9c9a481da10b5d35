// Lists the links that have an end at each place.

// The numbers of place p's links are those from firsts[p] up to firsts[p + 1].
pub type LinkIndex { firsts: List<Int>, numbers: List<Int> }

// Files link n under the place ends[n], by a counting sort.
pub fn LinkIndex.new(place_count: Size, ends: [Int]) -> LinkIndex {
  var firsts = List.filled(place_count + 1, 0)
  for place in ends { firsts[place] += 1 }
  for place in 0..place_count { firsts[place + 1] += firsts[place] }

  // Each place's entry is now where its links end, and moves back as they're filed.
  var numbers = List.filled(ends.size, 0)
  for number, place in reverse ends {
    firsts[place] -= 1
    numbers[firsts[place]] = number
  }

  LinkIndex { firsts, numbers }
}

pub fn LinkIndex.links_at(self, place: Int) -> [Int] {
  @numbers[@firsts[place]..@firsts[place + 1]]
}

// These start to fetch what `links_at` reads. The second reads what the first has fetched.
pub fn LinkIndex.prefetch_place(self, place: Int) { @firsts.prefetch(place) }
pub fn LinkIndex.prefetch_links_at(self, place: Int) { @numbers.prefetch(@firsts[place]) }
