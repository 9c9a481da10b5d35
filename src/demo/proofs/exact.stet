// Why the exact search is exact.
//
// An effort's *level* is the number of whole buckets below it. The search expands the levels in
// order, and each move leads to a higher level, so a slot's effort never changes once it's
// expanded.

part of exact

// How far a search has got.
spec data Stage { ring: Ring, level: Int, start: u32 }

spec fn Ring.level(self, effort: Int) -> Int {
  opaque

  effort >> @width_bits
}

spec fn Ring.is_round(self) -> Bool {
  any bits in 0..33 { @size == 1 << bits }
}

// A bucket is no wider than the easiest move, and the ring is longer than the hardest.
spec fn Ring.suits(self, moves: Moves) -> Bool {
  @width_bits < 16
    and 1 << @width_bits <= moves.easiest
    and (moves.hardest >> @width_bits) + 1 < @size
    and @is_round()
}

proof fn levels_are_in_order(ring: Ring, less: Int, more: Int) {
  about ring.level(less), ring.level(more)

  require 0 <= less <= more

  claim 0 <= ring.level(less) <= ring.level(more)
}

proof fn a_move_stays_in_the_ring(ring: Ring, moves: Moves, effort: Int, cost: Int) {
  require ring.suits(moves) and effort >= 0 and moves.easiest <= cost <= moves.hardest
  claim ring.level(effort) < ring.level(effort + cost) < ring.level(effort) + ring.size
}

// The level that a bucket is for, while the search is at `level`.
spec fn Ring.level_in(self, bucket: Int, level: Int) -> Int {
  now = level % @size
  level + bucket - now + if bucket < now { @size } else { 0 }
}

proof fn a_level_has_one_bucket(ring: Ring, level: Int, later: Int) {
  require 0 <= level <= later < level + ring.size
  claim 0 <= later % ring.size < ring.size and ring.level_in(later % ring.size, level) == later
}

// Each effort comes from a move, and no move from an expanded slot would improve on one.
spec fn is_sound(table: Efforts, moves: Moves, start: u32) -> Bool {
  table.effort(start) == 0
    and (every slot: u32 {
      slot == start or table.effort(slot) == unreachable or is_earned(table, moves, slot)
    })
    and every slot: u32 {
      if table.is_expanded(slot) { is_spent(table, moves, slot) }
    }
}

spec fn is_earned(table: Efforts, moves: Moves, slot: u32) -> Bool {
  any from: u32 {
    any way in 0..4 {
      moves.cost(from, way) > 0
        and moves.to(from, way) == slot
        and table.effort(from) + moves.cost(from, way) <= table.effort(slot)
    }
  }
}

spec fn is_spent(table: Efforts, moves: Moves, slot: u32) -> Bool {
  table.effort(slot) != unreachable and every way in 0..4 {
    if moves.cost(slot, way) > 0 {
      table.effort(moves.to(slot, way)) != unreachable
        and table.effort(moves.to(slot, way)) <= table.effort(slot) + moves.cost(slot, way)
    }
  }
}

// It has been reached, at this level or an earlier one.
spec fn is_due(table: Efforts, ring: Ring, slot: u32, level: Int) -> Bool {
  table.effort(slot) != unreachable and ring.level(table.effort(slot)) <= level
}

// Every slot at an earlier level has been expanded, and none at a later one.
spec fn is_up_to(table: Efforts, ring: Ring, level: Int) -> Bool {
  every slot: u32 {
    if table.is_expanded(slot) {
      is_due(table, ring, slot, level)
    } else {
      not is_due(table, ring, slot, level - 1)
    }
  }
}

// Each slot that's still to be expanded is in the bucket for its level. It may be in later ones
// too.
spec fn is_queued(table: Efforts, ring: Ring, buckets: [List<u32>], level: Int) -> Bool {
  buckets.size == ring.size
    and is_up_to(table, ring, level)
    and (every slot: u32 {
      table.is_expanded(slot) or table.effort(slot) == unreachable or any at, bucket in buckets {
        bucket.has(slot) and ring.level_in(at, level) == ring.level(table.effort(slot))
      }
    })
    and every at, bucket in buckets {
      every slot in bucket { is_due(table, ring, slot, ring.level_in(at, level)) }
    }
}

// The table has only marked these slots, and these are the arrivals from those that were unmarked.
spec fn has_followed(
  was: Efforts,
  table: Efforts,
  moves: Moves,
  slots: [u32],
  arrivals: [Arrival],
) -> Bool {
  (every slot: u32 { table.effort(slot) == was.effort(slot) })
    and (every slot: u32 {
      table.is_expanded(slot) == (was.is_expanded(slot) or slots.has(slot))
    })
    and (every arrival in arrivals {
      any slot in slots {
        not was.is_expanded(slot)
          and any way in 0..4 { moves.gives(arrival, slot, way, was.effort(slot)) }
      }
    })
    and every slot in slots {
      every way in 0..4 {
        was.is_expanded(slot)
          or moves.cost(slot, way) == 0
          or any arrival in arrivals { moves.gives(arrival, slot, way, was.effort(slot)) }
      }
    }
}

// Each effort is unchanged, or has fallen to that of one of the `kept` arrivals.
spec fn has_improved(was: Efforts, table: Efforts, kept: [Arrival]) -> Bool {
  every slot: u32 {
    table.effort(slot) == was.effort(slot)
      or (table.effort(slot) < was.effort(slot) and any arrival in kept {
        arrival.value == slot and arrival.priority == table.effort(slot)
      })
  }
}

spec fn is_entered(table: Efforts, arrival: Arrival) -> Bool {
  table.effort(arrival.value) <= arrival.priority < unreachable
}

spec fn has_entered(was: Efforts, table: Efforts, arrivals: [Arrival], kept: [Arrival]) -> Bool {
  has_improved(was, table, kept)
    and (every slot: u32 { table.is_expanded(slot) == was.is_expanded(slot) })
    and (every arrival in arrivals { is_entered(table, arrival) })
    and every arrival in kept { arrivals.has(arrival) }
}

// Some slots of this level have been expanded, and they led to these arrivals at later levels.
spec fn has_advanced(
  was: Efforts,
  table: Efforts,
  ring: Ring,
  kept: [Arrival],
  level: Int,
) -> Bool {
  has_improved(was, table, kept)
    and is_up_to(table, ring, level)
    and (every slot: u32 {
      if was.is_expanded(slot) { table.is_expanded(slot) }
    })
    and every arrival in kept {
      is_entered(table, arrival) and level < ring.level(arrival.priority) < level + ring.size
    }
}

proof fn expansion_is_sound(
  was: Efforts,
  marked: Efforts,
  table: Efforts,
  moves: Moves,
  slots: [u32],
  arrivals: [Arrival],
  kept: [Arrival],
  stage: Stage,
) {
  spec ring = stage.ring
  spec level = stage.level

  require ring.suits(moves) and is_sound(was, moves, stage.start) and is_up_to(was, ring, level)
  require every slot in slots { is_due(was, ring, slot, level) }
  require has_followed(was, marked, moves, slots, arrivals)
    and has_entered(marked, table, arrivals, kept)

  claim is_sound(table, moves, stage.start) and has_advanced(was, table, ring, kept, level)

  prove every slot in slots {
    every way in 0..4 {
      if not was.is_expanded(slot) and moves.cost(slot, way) > 0 {
        level < ring.level(was.effort(slot) + moves.cost(slot, way)) < level + ring.size
      }
    }
  } by {
    a_move_stays_in_the_ring(ring, moves, was.effort(slot), moves.cost(slot, way))
  }

  prove every arrival in arrivals { level < ring.level(arrival.priority) < level + ring.size }
  prove every slot: u32 { table.effort(slot) <= was.effort(slot) }

  prove every slot: u32 {
    if is_due(was, ring, slot, level) { table.effort(slot) == was.effort(slot) }
  }

  prove every slot: u32 {
    if table.is_expanded(slot) { is_spent(table, moves, slot) }
  }
}

// The buckets have gained just these arrivals, each in the bucket for its level.
spec fn are_filed(
  arrivals: [Arrival],
  ring: Ring,
  were: [List<u32>],
  buckets: [List<u32>],
) -> Bool {
  buckets.size == were.size and every at, bucket in buckets {
    bucket
      == were[at] + arrivals
        .filter(arrival => ring.level(arrival.priority) % ring.size == at)
        .map(arrival => arrival.value)
  }
}

proof fn queue_is_kept(
  was: Efforts,
  table: Efforts,
  ring: Ring,
  were: [List<u32>],
  buckets: [List<u32>],
  kept: [Arrival],
  level: Int,
) {
  require level >= 0 and is_queued(was, ring, were, level)
  require has_advanced(was, table, ring, kept, level) and are_filed(kept, ring, were, buckets)
  claim is_queued(table, ring, buckets, level)
    and buckets[level % ring.size] == were[level % ring.size]

  prove every arrival in kept {
    at = ring.level(arrival.priority) % ring.size
    0 <= at < ring.size
      and ring.level_in(at, level) == ring.level(arrival.priority)
      and buckets[at].has(arrival.value)
  } by {
    a_level_has_one_bucket(ring, level, ring.level(arrival.priority))
  }
}

proof fn level_is_done(table: Efforts, ring: Ring, buckets: [List<u32>], level: Int) {
  spec now = level % ring.size

  require level >= 0 and is_queued(table, ring, buckets, level)
  require every slot in buckets[now] { table.is_expanded(slot) }

  claim is_queued(table, ring, buckets.with_item_at(now, []), level + 1)
  claim (now + 1) % ring.size == (level + 1) % ring.size
}

proof fn finished_search_is_exact(table: Efforts, moves: Moves, start: Size, efforts: [Int]) {
  spec slots = moves.grid

  require start < slots.junction_count() and 0 <= slots.slot(start) < 1 << 30
  require is_sound(table, moves, u32(slots.slot(start)))
  require every slot: u32 { table.effort(slot) == unreachable or table.is_expanded(slot) }
  require efforts.size == slots.junction_count()
  require every junction, effort in efforts { effort == table.effort(slots.slot(junction)) }

  claim are_exact(efforts, start, moves.city, moves.limits)

  prove every junction in 0..efforts.size {
    0 <= slots.slot(junction) < 1 << 30 and slots.junction_at(slots.slot(junction)) == junction
  } by {
    grid.slot_is_its_own(slots, junction)
  }

  prove every leg: Leg {
    routes.is_no_shortcut(leg, efforts, moves.city, moves.limits)
  } by {
    street_is_a_move(moves, leg)
  }

  prove every from: u32 {
    every way in 0..4 {
      every goal in 0..efforts.size {
        if moves.cost(from, way) > 0
            and moves.to(from, way) == slots.slot(goal)
            and table.effort(from) + moves.cost(from, way) <= efforts[goal] {
          any leg: Leg {
            routes.accounts_for(leg, goal, efforts, moves.city, moves.limits)
          }
        }
      }
    }
  } by {
    move_is_a_street(moves, from, way)
    if slots.junction_at(from) is some(junction) {
      street_is_a_move(moves, leg_of(junction, way))
      prove routes.accounts_for(leg_of(junction, way), goal, efforts, moves.city, moves.limits)
    }
  }

  routes.settled_efforts_are_exact(efforts, start, moves.city, moves.limits)
}
