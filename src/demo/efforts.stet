// The least effort that's known for each of some places, in four bytes each.

import ./grid { Slot, Steps }

pub const unreachable = Int.max_value()

// An entry is twice the effort, plus 1 once the place has been expanded. An effort of `too_large`
// or more is entered as that, and kept in `large`. Even the largest city's are a hundredth of it.
const too_large = (1 << 31) - 1
const never_reached = u32(2 * too_large)

pub type Efforts { entries: List<u32>, large: Map<Int, Int> }
  claim every _, effort in @large { too_large <= effort < unreachable }

pub spec fn Efforts.effort(self, place: Int) -> Int {
  claim 0 <= result <= unreachable

  entry = @entries.get(place) else return unreachable
  if entry / 2 < too_large { Int(entry / 2) } else { @large.get(place) else unreachable }
}

pub spec fn Efforts.is_expanded(self, place: Int) -> Bool {
  @entries.get(place) is some(entry) and entry % 2 == 1
}

pub fn Efforts.new(size: Size) -> Efforts {
  claim every place: Int {
    result.effort(place) == unreachable and not result.is_expanded(place)
  }

  Efforts { entries: List.filled(size, never_reached), large: Map() }
}

pub inline fn Efforts.get(self, place: Int) -> Int {
  claim result == @effort(place)

  effort = Int(@entries[place] >> 1)
  if effort < too_large { effort } else { @large_effort(place) }
}

fn Efforts.large_effort(self, place: Int) -> Int { @large.get(place) else unreachable }

// Records the effort and returns true, if it's less than the place has.
pub inline fn Efforts.improve(edit self, place: Int, effort: Size) -> Bool {
  claim result == (effort < (old self).effort(place))
  claim every at: Int {
    @effort(at) == if result and at == place { effort } else { (old self).effort(at) }
  }

  claim every at: Int { @is_expanded(at) == (old self).is_expanded(at) }

  if effort >= too_large { return @improve_large(place, effort) }
  entry = @entries[place]
  improved = u32(2 * effort) | (entry & 1)
  @entries[place] = min(entry, improved)
  improved < entry
}

fn Efforts.improve_large(edit self, place: Int, effort: Size) -> Bool {
  proved require effort >= too_large

  if effort >= @get(place) { return false }
  @large[place] = effort
  true
}

// Returns true if the place had been expanded before.
pub inline fn Efforts.mark_expanded(edit self, place: Int) -> Bool {
  claim result == (old self).is_expanded(place)
  claim every at: Int {
    @is_expanded(at) == (at == place or (old self).is_expanded(at))
  }

  claim every at: Int { @effort(at) == (old self).effort(at) }

  entry = @entries[place]
  @entries[place] = entry | 1
  entry & 1 == 1
}

// Starts to fetch the entries for a place and its neighbors. Of the two that are north and south of
// it, at most one is in another cache line, and the sum of their steps leads there.
pub inline fn Efforts.prefetch_around(self, place: Slot, steps: Steps) {
  @entries.prefetch(place + steps[0])
  @entries.prefetch(place + steps[2])
  @entries.prefetch(place + steps[1] + steps[3])
}

// Whether two runs of places have the same efforts.
pub fn Efforts.agree(self, from: Size, other: Efforts, other_from: Size, count: Size) -> Bool {
  claim result == every at in 0..count { @effort(from + at) == other.effort(other_from + at) }

  if @large.is_empty() and other.large.is_empty() {
    return differences(@entries[from..from + count], other.entries[other_from..other_from + count])
      < 2
  }

  for at in 0..count {
    if @get(from + at) != other.get(other_from + at) { return false }
  }

  true
}

// The bits that differ in any pair of entries.
simd fn differences(these: [u32], those: [u32]) -> u32 {
  require these.size == those.size
  claim (result < 2) == every at in 0..these.size { these[at] / 2 == those[at] / 2 }

  var bits: u32 = 0
  for at in 0..these.size { bits |= these[at] ^ those[at] }
  bits
}

pub data Survey { reached: Int = 0, greatest: Int = 0 }

// Counts the places in a run that have been reached, and finds their greatest effort.
pub simd fn Efforts.survey(self, from: Size, count: u32) -> Survey {
  var reached = 0, greatest: u32 = 0
  for entry in @entries[from..from + count] {
    reached += Int(entry < never_reached)
    greatest = max(greatest, if entry < never_reached { entry >> 1 } else { 0 })
  }

  var survey = Survey { reached, greatest }
  for place, effort in @large {
    if from <= place < from + count and @entries[place] >= never_reached {
      survey = Survey { reached: survey.reached + 1, greatest: max(survey.greatest, effort) }
    }
  }

  survey
}
