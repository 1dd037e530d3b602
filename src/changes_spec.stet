// What a list of changes has to say. changes.stet is proved to agree with this.
import ./changes { Change, CrossingChange, Field }
import ./timing { Conflict, Crossing, Layout, MovementId, Phase, Timing }

pub spec fn phase_at(timing: Timing, ring: Int, position: Int) -> Phase? {
  if ring == 1 { timing.ring1.get(position - 1) } else { timing.ring2.get(position - 1) }
}

// Each position that differs has an entry.
pub spec fn misses_nothing(changes: [Change], before: Timing, after: Timing) -> Bool {
  every ring in 1..=2 {
    every position: Int {
      if phase_at(before, ring, position) != phase_at(after, ring, position) {
        any change in changes { change.ring == ring and change.phase == position }
      }
    }
  }
}

// It shows what each timing has at its position, and those differ.
pub spec fn is_real(change: Change, before: Timing, after: Timing) -> Bool {
  change.before == phase_at(before, change.ring, change.phase)
    and change.after == phase_at(after, change.ring, change.phase)
    and change.before != change.after
}

// So no position is listed twice.
pub spec fn is_in_order(changes: [Change]) -> Bool {
  every i in 1..changes.size {
    (first, next) = (changes[i - 1], changes[i])
    first.ring < next.ring or (first.ring == next.ring and first.phase < next.phase)
  }
}

pub spec fn names_what_differs(fields: [Field], before: Phase?, after: Phase?) -> Bool {
  (some(one), some(other)) = (before, after) else return fields.size == 0
  fields.has(:movement_id) == (one.movement_id != other.movement_id)
    and fields.has(:green) == (one.green != other.green)
    and fields.has(:yellow) == (one.yellow != other.yellow)
    and fields.has(:all_red) == (one.all_red != other.all_red)
    and fields.has(:walk) == (one.walk != other.walk)
    and fields.has(:barrier_after) == (one.barrier_after != other.barrier_after)
}

// All of the above, for the first `count` positions of one ring.
pub spec fn covers_ring(
  changes: [Change],
  ring: Int,
  earlier: [Phase],
  later: [Phase],
  count: Int,
) -> Bool {
  is_in_order(changes)
    and (every change in changes {
      change.ring == ring
        and 1 <= change.phase <= count
        and change.before == earlier.get(change.phase - 1)
        and change.after == later.get(change.phase - 1)
        and change.before != change.after
        and names_what_differs(change.fields, change.before, change.after)
    })
    and every i in 0..count {
      if earlier.get(i) != later.get(i) {
        any change in changes { change.phase == i + 1 }
      }
    }
}

// A reviewer who is shown no changes isn't approving different timings, and two versions that are
// the same never look different.
pub proof fn no_changes_means_the_same(before: Timing, after: Timing) {
  claim changes.between(before, after).is_empty() == (before == after)
}

// Nobody is left to compare two phases by eye. This fails if a phase gains a field that `Field`
// doesn't have.
pub proof fn changed_phases_name_a_field(before: Timing, after: Timing) {
  claim every change in changes.between(before, after) {
    change.before is none or change.after is none or change.fields.size > 0
  }
}

// ## Layouts

// Each movement whose crossing differs has an entry that shows both sides, by rising id. No other
// has.
pub spec fn lists_crossings(
  listed: [CrossingChange],
  before: Map<MovementId, Crossing>,
  after: Map<MovementId, Crossing>,
) -> Bool {
  (every id: MovementId {
    if before.get(id) != after.get(id) {
      any change in listed { change.movement_id == id }
    }
  })
    and (every change in listed {
      change.before == before.get(change.movement_id)
        and change.after == after.get(change.movement_id)
        and change.before != change.after
    })
    and every i in 1..listed.size { listed[i - 1].movement_id < listed[i].movement_id }
}

// It has just the pairs that are in `these` and not in `others`, in an intersection's order.
pub spec fn lists_pairs_only_in(
  listed: [Conflict],
  these: Set<Conflict>,
  others: Set<Conflict>,
) -> Bool {
  (every pair: Conflict {
    listed.has(pair) == (these.has(pair) and not others.has(pair))
  })
    and every i in 1..listed.size {
      (first, next) = (listed[i - 1], listed[i])
      first.first_id < next.first_id
        or (first.first_id == next.first_id and first.second_id < next.second_id)
    }
}

// A reviewer who is shown three empty lists isn't approving a loosened layout.
pub proof fn no_changes_means_the_same_layout(before: Layout, after: Layout) {
  claim {
    found = changes.between_layouts(before, after)
    if found.crossings.is_empty()
        and found.conflicts_added.is_empty()
        and found.conflicts_removed.is_empty() {
      (every id: MovementId { before.crossings.get(id) == after.crossings.get(id) })
        and every pair: Conflict { before.conflicts.has(pair) == after.conflicts.has(pair) }
    }
  }
}
