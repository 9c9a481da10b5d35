// Lists the links that have an end at each place.

// The numbers of place p's links are those from firsts[p] up to firsts[p + 1].
pub type LinkIndex { firsts: List<Int>, numbers: List<Int> }

pub spec fn LinkIndex.lists(self, place: Int, number: Int) -> Bool {
  0 <= place < @firsts.size - 1
    and any at in @firsts[place]..@firsts[place + 1] { @numbers.get(at) == number }
}

// Files link n under the place ends[n], by a counting sort.
pub fn LinkIndex.new(place_count: Size, ends: [Int]) -> LinkIndex {
  proved require every place in ends { 0 <= place < place_count }
  claim every place: Int {
    every number: Int { result.lists(place, number) == (ends.get(number) == place) }
  }

  var firsts = List.filled(place_count + 1, 0)
  for done, place in ends {
    invariant every each in 0..=place_count { firsts[each] == ends[..done].count_of(each) }

    firsts[place] += 1
  }

  for place in 0..place_count {
    invariant every each in 0..=place { firsts[each] == first_of(ends, each + 1) }
    invariant every each in place + 1..=place_count { firsts[each] == ends.count_of(each) }

    firsts[place + 1] += firsts[place]
  }

  // Each place's entry is now where its links end, and moves back as they're filed.
  var numbers = List.filled(ends.size, 0)
  for number, place in reverse ends {
    invariant every each in 0..=place_count {
      firsts[each] == first_of(ends, each) + ends[..number].count_of(each)
    }

    invariant every each in 0..place_count {
      every at in firsts[each]..first_of(ends, each + 1) {
        numbers.get(at) is some(filed) and ends.get(filed) == each
      }
    }

    invariant every filed in number..ends.size {
      any at in firsts[ends[filed]]..first_of(ends, ends[filed] + 1) { numbers.get(at) == filed }
    }

    firsts[place] -= 1
    numbers[firsts[place]] = number
  }

  LinkIndex { firsts, numbers }
}

// How many links belong to earlier places.
spec fn first_of(ends: [Int], place: Int) -> Int {
  claim result >= 0

  if place <= 0 { 0 } else { first_of(ends, place - 1) + ends.count_of(place - 1) }
}

proof fn firsts_rise(ends: [Int], earlier: Int, later: Int) {
  about first_of(ends, earlier), first_of(ends, later)

  require earlier <= later

  claim first_of(ends, earlier) <= first_of(ends, later)
}

pub fn LinkIndex.links_at(self, place: Int) -> [Int] {
  claim every number: Int { result.has(number) == @lists(place, number) }

  @numbers[@firsts[place]..@firsts[place + 1]]
}

// These start to fetch what `links_at` reads. The second reads what the first has fetched.
pub fn LinkIndex.prefetch_place(self, place: Int) { @firsts.prefetch(place) }
pub fn LinkIndex.prefetch_links_at(self, place: Int) { @numbers.prefetch(@firsts[place]) }
