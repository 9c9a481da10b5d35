// The least effort that's known for each of some slots, in four bytes each. A slot is known here by
// its offset in its region.

import ./grid { Slot, Steps }

pub const unreachable = Int.max_value()

// An entry is twice the effort, plus 1 once the slot has been expanded. An effort of `too_large`
// or more is entered as that, and kept in `large`. Even the largest city's are a hundredth of it.
const too_large = (1 << 31) - 1
const never_reached = u32(2 * too_large)

pub type Efforts { entries: List<u32>, large: Map<Int, Int> }
  claim every _, effort in @large { too_large <= effort < unreachable }

pub spec fn Efforts.effort(self, offset: Int) -> Int {
  claim 0 <= result <= unreachable

  entry = @entries.get(offset) else return unreachable
  if entry / 2 < too_large { Int(entry / 2) } else { @large.get(offset) else unreachable }
}

pub spec fn Efforts.is_expanded(self, offset: Int) -> Bool {
  @entries.get(offset) is some(entry) and entry % 2 == 1
}

pub fn Efforts.new(size: Size) -> Efforts {
  claim every offset: Int {
    result.effort(offset) == unreachable and not result.is_expanded(offset)
  }

  Efforts { entries: List.filled(size, never_reached), large: Map() }
}

pub inline fn Efforts.get(self, offset: Int) -> Int {
  claim result == @effort(offset)

  effort = Int(@entries[offset] >> 1)
  if effort < too_large { effort } else { @large_effort(offset) }
}

fn Efforts.large_effort(self, offset: Int) -> Int { @large.get(offset) else unreachable }

// Records the effort and returns true, if it's less than the slot has.
pub inline fn Efforts.improve(edit self, offset: Int, effort: Size) -> Bool {
  claim result == (effort < (old self).effort(offset))
  claim every at: Int {
    @effort(at) == if result and at == offset { effort } else { (old self).effort(at) }
  }

  claim every at: Int { @is_expanded(at) == (old self).is_expanded(at) }

  if effort >= too_large { return @improve_large(offset, effort) }
  entry = @entries[offset]
  improved = u32(2 * effort) | (entry & 1)
  @entries[offset] = min(entry, improved)
  improved < entry
}

fn Efforts.improve_large(edit self, offset: Int, effort: Size) -> Bool {
  proved require effort >= too_large

  if effort >= @get(offset) { return false }
  @large[offset] = effort
  true
}

// Returns true if the slot had been expanded before.
pub inline fn Efforts.mark_expanded(edit self, offset: Int) -> Bool {
  claim result == (old self).is_expanded(offset)
  claim every at: Int {
    @is_expanded(at) == (at == offset or (old self).is_expanded(at))
  }

  claim every at: Int { @effort(at) == (old self).effort(at) }

  entry = @entries[offset]
  @entries[offset] = entry | 1
  entry & 1 == 1
}

// Starts to fetch the entries for a slot and its neighbors. Of the two that are north and south
// of it, at most one is in another cache line, and the sum of their steps leads there.
pub inline fn Efforts.prefetch_around(self, offset: Slot, steps: Steps) {
  @entries.prefetch(offset + steps[0])
  @entries.prefetch(offset + steps[2])
  @entries.prefetch(offset + steps[1] + steps[3])
}

// Whether two runs of slots have the same efforts.
pub fn Efforts.agree(self, from: Size, other: Efforts, other_from: Size, count: Size) -> Bool {
  claim result == every at in 0..count { @effort(from + at) == other.effort(other_from + at) }

  if @large.is_empty() and other.large.is_empty() {
    return differences(@entries[from..from + count], other.entries[other_from..other_from + count])
      < 2
  }

  for at in 0..count {
    if @get(from + at) != other.get(other_from + at) { return false }
  }

  true
}

// The bits that differ in any pair of entries.
simd fn differences(these: [u32], those: [u32]) -> u32 {
  require these.size == those.size
  claim (result < 2) == every at in 0..these.size { these[at] / 2 == those[at] / 2 }

  var bits: u32 = 0
  for at in 0..these.size { bits |= these[at] ^ those[at] }
  bits
}

pub data Survey { reached: Int = 0, greatest: Int = 0 }

// Counts the slots in a run that have been reached, and finds their greatest effort.
pub simd fn Efforts.survey(self, from: Size, count: u32) -> Survey {
  var reached = 0, greatest: u32 = 0
  for entry in @entries[from..from + count] {
    reached += Int(entry < never_reached)
    greatest = max(greatest, if entry < never_reached { entry >> 1 } else { 0 })
  }

  var survey = Survey { reached, greatest }
  for offset, effort in @large {
    if from <= offset < from + count and @entries[offset] >= never_reached {
      survey = Survey { reached: survey.reached + 1, greatest: max(survey.greatest, effort) }
    }
  }

  survey
}
