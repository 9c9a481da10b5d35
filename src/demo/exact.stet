// Dijkstra's search on one thread, which the parallel search has to agree with.
//
// It uses Dial's buckets in place of a heap. A bucket's range of efforts is no wider than the
// easiest street, so no junction in it can lead to another, and they can be taken in any order.

part proofs/exact

import ./effort_map { EffortMap }
import ./efforts { Efforts, unreachable }
import ./grid
import ./layout { Layout }
import ./moves { Arrival, Moves, leg_of, move_is_a_street, street_is_a_move }
import ./routes { Leg, are_exact }

// A bucket is expanded this many junctions at a time, so that their arrivals stay in the cache.
const chunk_size = 32

// The buckets form a ring, which reaches further than any one street does.
type Ring { width_bits: Size, size: Size } where size >= 1

fn Ring.new(moves: Moves) -> Ring {
  claim result.suits(moves)

  width_bits = moves.easiest.bit_width() - 1
  Ring { width_bits, size: 1 << u32((moves.hardest >> width_bits) + 1).bit_width() }
}

pub fn search(moves: Moves, start: Size) -> EffortMap {
  require start < moves.grid.junction_count()
  claim result.start == start and result.grid.side == moves.grid.side
  claim are_exact(result.efforts(), start, moves.city, moves.limits)

  table = search_slots(moves, u32(moves.grid.slot_of(start)))
  spec found = table
  map = EffortMap.new(start, moves.grid, Layout.new(moves.grid.slot_count(), 1), [table])
  proof finished_search_is_exact(found, moves, start, map.efforts())
  map
}

fn search_slots(moves: Moves, start: u32) -> Efforts {
  claim is_sound(result, moves, start)
  claim every slot: u32 {
    result.effort(slot) == unreachable or result.is_expanded(slot)
  }

  ring = Ring.new(moves)
  var buckets = List.filled(ring.size, List<u32>())
  var found = [Arrival { priority: 0, value: 0 }; 4 * chunk_size]
  var table = Efforts.new(moves.grid.slot_count()), waiting = 1, now = 0
  _ = table.improve(start, 0)
  buckets[0].push(start)
  spec var level = 0
  while waiting > 0 {
    invariant is_sound(table, moves, start) and is_queued(table, ring, buckets, level)
    invariant level >= 0
      and now == level % ring.size
      and waiting == buckets.sum(bucket => bucket.size)

    spec due = buckets[now]
    waiting -= buckets[now].size
    for chunk in 0..buckets[now].size.ceil_div(chunk_size) {
      invariant is_sound(table, moves, start) and is_queued(table, ring, buckets, level)
      invariant buckets[now] == due and waiting + due.size == buckets.sum(bucket => bucket.size)
      invariant every at in 0..min(chunk * chunk_size, due.size) { table.is_expanded(due[at]) }

      spec table_before = table
      spec buckets_before = buckets
      count = expand(
        edit table,
        moves,
        buckets[now][chunk * chunk_size..],
        edit found,
        proof_only(Stage { ring, level, start }),
      )
      file(found[..count], ring, edit buckets)
      proof queue_is_kept(table_before, table, ring, buckets_before, buckets, found[..count], level)
      waiting += count
    }

    proof level_is_done(table, ring, buckets, level)
    buckets[now].clear()
    now = (now + 1) % ring.size
    spec level += 1
  }

  table
}

inline fn file(arrivals: [Arrival], ring: Ring, edit buckets: [List<u32>]) {
  proved require buckets.size == ring.size and ring.is_round()
  proved require every arrival in arrivals { arrival.priority >= 0 }
  claim are_filed(arrivals, ring, old buckets, buckets)
  claim buckets.sum(bucket => bucket.size)
    == (old buckets).sum(bucket => bucket.size) + arrivals.size

  for at, arrival in arrivals {
    invariant are_filed(arrivals[..at], ring, old buckets, buckets)

    buckets[ring.bucket_for(arrival.priority)].push(arrival.value)
  }
}

inline fn Ring.bucket_for(self, effort: Int) -> Int {
  proved require @is_round() and effort >= 0
  claim result == @level(effort) % @size

  (effort >> @width_bits) & (@size - 1)
}

// Expands the first chunk of the slots while it fetches the next. Writes the arrivals that are the
// best so far to `out`, and returns how many there are.
simd fn expand(
  edit table: Efforts,
  moves: Moves,
  slots: [u32],
  edit out: [Arrival; 4 * chunk_size],
  stage: ProofOnly<Stage>,
) -> Int {
  proved require stage.ring.suits(moves) and is_sound(table, moves, stage.start)
  proved require is_up_to(table, stage.ring, stage.level)
  proved require every slot in slots { is_due(table, stage.ring, slot, stage.level) }
  claim 0 <= result <= out.size and is_sound(table, moves, stage.start)
  claim has_advanced(old table, table, stage.ring, out[..result], stage.level)
  claim every slot in slots[..min(slots.size, chunk_size)] { table.is_expanded(slot) }

  count = follow_all(edit table, moves, slots, edit out)
  spec marked = table
  spec arrivals = out[..count]
  kept = keep_best(edit table, edit out[..count])
  proof expansion_is_sound(
    old table,
    marked,
    table,
    moves,
    slots[..min(slots.size, chunk_size)],
    arrivals,
    out[..kept],
    stage,
  )
  kept
}

// Marks the first chunk of the slots as expanded, and writes the arrivals from those that weren't.
inline fn follow_all(
  edit table: Efforts,
  moves: Moves,
  slots: [u32],
  edit out: [Arrival; 4 * chunk_size],
) -> Int {
  claim 0 <= result <= out.size
  claim has_followed(old table, table, moves, slots[..min(slots.size, chunk_size)], out[..result])

  var count = 0
  for at, slot in slots.first_items(chunk_size) {
    invariant 0 <= count <= 4 * at
      and has_followed(old table, table, moves, slots[..at], out[..count])

    if slots.get(at + chunk_size) is some(later) {
      table.prefetch_around(later, moves.grid.steps_from(later))
      moves.prefetch(later)
    }

    spec earlier = out[..count]
    was_expanded = table.mark_expanded(slot)
    count += moves.follow(slot, table.get(slot), edit out[count..count + 4]) * Int(not was_expanded)
    spec added = out[earlier.size..count]
    prove was_expanded or every way in 0..4 {
      moves.cost(slot, way) == 0
        or any arrival in added { moves.gives(arrival, slot, way, (old table).effort(slot)) }
    }
  }

  count
}

// Enters the arrivals in the table, moves those that improved it to the start, and counts them.
inline fn keep_best(edit table: Efforts, edit arrivals: [Arrival]) -> Int {
  claim 0 <= result <= arrivals.size
    and has_entered(old table, table, old arrivals, arrivals[..result])

  var kept = 0
  for at in 0..arrivals.size {
    invariant 0 <= kept <= at and arrivals[at..] == (old arrivals)[at..]

    // Those before `at` are in the table, and the first `kept` are the ones that improved it.
    invariant has_entered(old table, table, (old arrivals)[..at], arrivals[..kept])

    arrival = arrivals[at]
    arrivals[kept] = arrival
    kept += Int(table.improve(arrival.value, arrival.priority))
  }

  kept
}
