// What differs between two versions. Phases are matched by their ring and their position in it, and
// crossings by their movement.
import json { Json }
import ./changes_spec {
  covers_ring, is_in_order, is_real, lists_crossings, lists_pairs_only_in, misses_nothing,
  names_what_differs,
}
import ./timing { Conflict, Crossing, Layout, MovementId, Phase, Ring, RingNumber, Timing }

// A change lists these in this order.
pub type Field = movement_id | green | yellow | all_red | walk | barrier_after
pub Field is Json

// A side is none where its ring has no phase at that position, and then there are no fields.
pub data Change is Json {
  ring: RingNumber,
  phase: Int,  // The first is 1.
  before: Phase?,
  after: Phase?,
  fields: List<Field>,
}

pub fn between(before: Timing, after: Timing) -> List<Change> {
  claim misses_nothing(result, before, after)
  claim is_in_order(result)
  claim every change in result {
    is_real(change, before, after)
      and names_what_differs(change.fields, change.before, change.after)
  }

  in_ring(1, before.ring1, after.ring1) + in_ring(2, before.ring2, after.ring2)
}

fn in_ring(ring: RingNumber, earlier: Ring, later: Ring) -> List<Change> {
  claim covers_ring(result, ring, earlier, later, max(earlier.size, later.size))

  var changes = List<Change>()
  for i in 0..max(earlier.size, later.size) {
    (before, after) = (earlier.get(i), later.get(i))
    if before == after { continue }
    changes.push(Change { ring, phase: i + 1, before, after, fields: differing(before, after) })
  }

  changes
}

fn differing(before: Phase?, after: Phase?) -> List<Field> {
  claim names_what_differs(result, before, after)

  (some(one), some(other)) = (before, after) else return []
  Field.all.filter(field => match field {
    :movement_id => one.movement_id != other.movement_id
    :green => one.green != other.green
    :yellow => one.yellow != other.yellow
    :all_red => one.all_red != other.all_red
    :walk => one.walk != other.walk
    :barrier_after => one.barrier_after != other.barrier_after
  })
}

// A side is none where the movement has no crossing.
pub data CrossingChange is Json { movement_id: MovementId, before: Crossing?, after: Crossing? }

pub data LayoutChanges is Json {
  crossings: List<CrossingChange>,
  conflicts_added: List<Conflict>,
  conflicts_removed: List<Conflict>,
}

pub fn between_layouts(before: Layout, after: Layout) -> LayoutChanges {
  claim lists_crossings(result.crossings, before.crossings, after.crossings)
  claim lists_pairs_only_in(result.conflicts_added, after.conflicts, before.conflicts)
  claim lists_pairs_only_in(result.conflicts_removed, before.conflicts, after.conflicts)

  LayoutChanges {
    crossings: in_crossings(before.crossings, after.crossings),
    conflicts_added: only_in(after.conflicts, before.conflicts),
    conflicts_removed: only_in(before.conflicts, after.conflicts),
  }
}

fn in_crossings(
  earlier: Map<MovementId, Crossing>,
  later: Map<MovementId, Crossing>,
) -> List<CrossingChange> {
  claim lists_crossings(result, earlier, later)

  var changed = Set.of(earlier.keys()).union(Set.of(later.keys()))
  prove every id: MovementId { changed.has(id) == (earlier.has(id) or later.has(id)) }
  changed.retain(id => earlier.get(id) != later.get(id))
  prove every id: MovementId { changed.has(id) == (earlier.get(id) != later.get(id)) }

  ids = changed.keys().sorted()
  prove every i in 1..ids.size { ids[i - 1] < ids[i] }
  prove every id: MovementId { ids.has(id) == (earlier.get(id) != later.get(id)) }
  ids.map(id => CrossingChange { movement_id: id, before: earlier.get(id), after: later.get(id) })
}

fn only_in(these: Set<Conflict>, others: Set<Conflict>) -> List<Conflict> {
  claim lists_pairs_only_in(result, these, others)

  these.difference(others).keys().sorted_by(pair => (pair.first_id, pair.second_id))
}
