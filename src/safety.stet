// Finds all that makes a plan unsafe.
import ./faults {
  BarrierMissed, Fault, Overlap, Place, ShortClearance, ShortYellow, UnservedMovement,
  WalkOutlastsGreen, WrongTotal,
}
import ./safety_spec {
  are_kept_apart, barriers_are_met, has_barrier_at, has_enough_yellow, has_no_overlap, in_conflict,
  is_safe, leaves_nobody_out, phases_agree, rings_agree, suits_its_movement, time_after, total,
  walk_fits_green,
}
import ./timing { Conflict, MovementId, Phase, RingNumber, Seconds, Site, Timing }

// Only this module can make one, and nothing else is ever saved or approved.
pub type SafePlan { pub readonly timing: Timing, pub readonly site: Site }
  claim is_safe(@timing, @site)

pub data Unsafe { faults: List<Fault> }

pub fn certify(timing: Timing, site: Site) -> SafePlan {
  claim succeeds == is_safe(timing, site)
  claim if succeeds { result.timing == timing and result.site == site }

  found = faults_of(timing, site)
  if not found.is_empty() { fail Unsafe { faults: found } }
  SafePlan { timing, site }
}

pub fn faults_of(timing: Timing, site: Site) -> List<Fault> {
  claim result.is_empty() == is_safe(timing, site)

  total_faults(1, timing.ring1, site)
    + total_faults(2, timing.ring2, site)
    + barrier_faults(1, timing.ring1, timing.ring2)
    + barrier_faults(2, timing.ring2, timing.ring1)
    + overlap_faults(timing, site)
    + phase_faults(1, timing.ring1, site)
    + phase_faults(2, timing.ring2, site)
    + interval_faults(1, timing.ring1)
    + interval_faults(2, timing.ring2)
    + disagreement_faults(timing)
    + unserved_faults(timing, site)
}

// Phase i runs from `result[i]` until `result[i + 1]`.
fn boundaries(ring: [Phase]) -> List<Seconds> {
  claim result.size == ring.size + 1
  claim every i in 0..=ring.size { result[i].units == time_after(ring, i) }

  var times: List<Seconds> = [0]
  for at, phase in ring { times.push(times[at] + phase.duration()) }

  times
}

fn total_faults(number: RingNumber, ring: [Phase], site: Site) -> List<Fault> {
  claim result.is_empty() == (total(ring) == site.cycle.units)

  end = boundaries(ring)[ring.size]
  if end == site.cycle { return [] }
  [:wrong_total(WrongTotal { ring: number, total: end, cycle: site.cycle })]
}

fn reaches_barrier(ring: [Phase], time: Seconds) -> Bool {
  claim result == has_barrier_at(ring, time.units)

  times = boundaries(ring)
  for i, phase in ring {
    if phase.barrier_after and times[i + 1] == time { return true }
  }

  false
}

fn barrier_faults(number: RingNumber, ring: [Phase], other: [Phase]) -> List<Fault> {
  claim result.is_empty() == barriers_are_met(ring, other)

  times = boundaries(ring)
  var found = List<Fault>()
  for i, phase in ring {
    if phase.barrier_after and not reaches_barrier(other, times[i + 1]) {
      after = Place.of(number, i, phase)
      found.push(:barrier_missed(BarrierMissed { after, at: times[i + 1] }))
    }
  }

  found
}

fn is_marked(site: Site, a: MovementId, b: MovementId) -> Bool {
  claim result == in_conflict(site, a, b)

  site.layout.conflicts.has(Conflict { first_id: a, second_id: b })
    or site.layout.conflicts.has(Conflict { first_id: b, second_id: a })
}

// A ring runs one phase at a time, so only phases of different rings can overlap.
fn overlap_faults(timing: Timing, site: Site) -> List<Fault> {
  claim result.is_empty() == has_no_overlap(timing, site)

  (times1, times2) = (boundaries(timing.ring1), boundaries(timing.ring2))
  var found = List<Fault>()
  for i, one in timing.ring1 {
    spec was_empty = found.is_empty()
    for j, other in timing.ring2 {
      // A fault is added for just those phases so far that clash with this one.
      invariant found.is_empty()
        == (was_empty and every done in 0..j { are_kept_apart(timing, site, i, done) })

      (from, until) = (max(times1[i], times2[j]), min(times1[i + 1], times2[j + 1]))
      if from < until and is_marked(site, one.movement_id, other.movement_id) {
        (first, second) = (Place.of(1, i, one), Place.of(2, j, other))
        found.push(:overlap(Overlap { first, second, from, until }))
      }
    }
  }

  found
}

fn phase_faults(number: RingNumber, ring: [Phase], site: Site) -> List<Fault> {
  claim result.is_empty() == ring.all(phase => suits_its_movement(phase, site))

  var found = List<Fault>()
  for i, phase in ring {
    if phase_fault(Place.of(number, i, phase), phase, site) is some(fault) { found.push(fault) }
  }

  found
}

fn phase_fault(place: Place, phase: Phase, site: Site) -> Fault? {
  claim (result is none) == suits_its_movement(phase, site)

  if not site.movements.has(phase.movement_id) { return :unknown_movement(place) }
  crossing = site.layout.crossings.get(phase.movement_id) else {
    return if phase.walk is none { none } else { :walk_without_crossing(place) }
  }

  walk = phase.walk else return :walk_missing(place)
  (clearance, duration) = (crossing.clearance(), phase.duration())
  if walk + clearance <= duration { return none }
  :short_clearance(ShortClearance { in_phase: place, walk, clearance, duration })
}

const min_yellow: Seconds = 3

fn interval_faults(number: RingNumber, ring: [Phase]) -> List<Fault> {
  claim result.is_empty() == ring.all(phase => has_enough_yellow(phase) and walk_fits_green(phase))

  var found = List<Fault>()
  for i, phase in ring {
    in_phase = Place.of(number, i, phase)
    if phase.yellow < min_yellow {
      found.push(:short_yellow(ShortYellow { in_phase, yellow: phase.yellow, minimum: min_yellow }))
    }

    if phase.walk is some(walk) and walk > phase.green {
      found.push(:walk_outlasts_green(WalkOutlastsGreen { in_phase, walk, green: phase.green }))
    }
  }

  found
}

fn disagreement_faults(timing: Timing) -> List<Fault> {
  claim result.is_empty() == rings_agree(timing)

  (times1, times2) = (boundaries(timing.ring1), boundaries(timing.ring2))
  var found = List<Fault>()
  for i, one in timing.ring1 {
    spec was_empty = found.is_empty()
    for j, other in timing.ring2 {
      // A fault is added for just those phases so far that disagree with this one.
      invariant found.is_empty()
        == (was_empty and every done in 0..j { phases_agree(timing, i, done) })

      if one.movement_id != other.movement_id { continue }
      (from, until) = (max(times1[i], times2[j]), min(times1[i + 1], times2[j + 1]))
      run_as_one = (times1[i], one.green, one.yellow, one.all_red, one.walk)
        == (times2[j], other.green, other.yellow, other.all_red, other.walk)
      if from < until and not run_as_one {
        (first, second) = (Place.of(1, i, one), Place.of(2, j, other))
        found.push(:rings_disagree(Overlap { first, second, from, until }))
      }
    }
  }

  found
}

fn unserved_faults(timing: Timing, site: Site) -> List<Fault> {
  claim result.is_empty() == leaves_nobody_out(timing, site)

  site.movements.keys()
    .filter(id => is_left_out(timing, site, id))
    .sorted()
    .map(movement_id => Fault.unserved_movement(UnservedMovement { movement_id }))
}

fn is_left_out(timing: Timing, site: Site, id: MovementId) -> Bool {
  timing.ring1.all(phase => phase.movement_id != id)
    and timing.ring2.all(phase => phase.movement_id != id)
    and (site.layout.crossings.has(id)
      or site.layout.conflicts.any(pair => pair.first_id == id or pair.second_id == id))
}
