// What it means for a plan to be safe. This is written from SPEC.md and NOTES.md, and safety.stet
// is proved to agree with it. Times are exact counts of tenths of a second, from the start of the
// cycle.
import ./timing { Conflict, MovementId, Phase, Site, Timing }

pub spec fn length(phase: Phase) -> Int {
  phase.green.units + phase.yellow.units + phase.all_red.units
}

pub spec fn total(phases: [Phase]) -> Int { phases.sum(phase => length(phase)) }

// When the first `count` phases of a ring are over, which is when the next one starts.
pub spec fn time_after(ring: [Phase], count: Int) -> Int {
  require 0 <= count <= ring.size

  total(ring[..count])
}

pub spec fn has_barrier_at(ring: [Phase], time: Int) -> Bool {
  any i in 0..ring.size { ring[i].barrier_after and time_after(ring, i + 1) == time }
}

// Whenever `ring` reaches a barrier, so does `other`.
pub spec fn barriers_are_met(ring: [Phase], other: [Phase]) -> Bool {
  every i in 0..ring.size {
    if ring[i].barrier_after { has_barrier_at(other, time_after(ring, i + 1)) }
  }
}

pub spec fn in_conflict(site: Site, a: MovementId, b: MovementId) -> Bool {
  site.layout.conflicts.has(Conflict { first_id: a, second_id: b })
    or site.layout.conflicts.has(Conflict { first_id: b, second_id: a })
}

// If phase i of ring 1 conflicts with phase j of ring 2, one is over before the other starts.
pub spec fn are_kept_apart(timing: Timing, site: Site, i: Int, j: Int) -> Bool {
  require 0 <= i < timing.ring1.size, 0 <= j < timing.ring2.size

  not in_conflict(site, timing.ring1[i].movement_id, timing.ring2[j].movement_id)
    or time_after(timing.ring1, i + 1) <= time_after(timing.ring2, j)
    or time_after(timing.ring2, j + 1) <= time_after(timing.ring1, i)
}

pub spec fn has_no_overlap(timing: Timing, site: Site) -> Bool {
  every i in 0..timing.ring1.size {
    every j in 0..timing.ring2.size { are_kept_apart(timing, site, i, j) }
  }
}

// The phase is for one of the intersection's movements, and has a walk signal just if that has a
// crossing. Then length / speed <= the time that's left, which is multiplied out to be exact.
pub spec fn suits_its_movement(phase: Phase, site: Site) -> Bool {
  site.movements.has(phase.movement_id) and match site.layout.crossings.get(phase.movement_id) {
    none => phase.walk is none
    some(crossing) => phase.walk is some(walk)
      and 10 * crossing.length.units <= (length(phase) - walk.units) * crossing.walking_speed.units
  }
}

pub spec fn has_enough_yellow(phase: Phase) -> Bool { phase.yellow.units >= 30 }

pub spec fn walk_fits_green(phase: Phase) -> Bool {
  if phase.walk is some(walk) { walk.units <= phase.green.units } else { true }
}

pub spec fn have_same_times(one: Phase, other: Phase) -> Bool {
  one.green == other.green
    and one.yellow == other.yellow
    and one.all_red == other.all_red
    and one.walk == other.walk
}

// If phase i of ring 1 and phase j of ring 2 serve one movement, either one is over before the
// other starts, or they run as one.
pub spec fn phases_agree(timing: Timing, i: Int, j: Int) -> Bool {
  require 0 <= i < timing.ring1.size, 0 <= j < timing.ring2.size

  timing.ring1[i].movement_id != timing.ring2[j].movement_id
    or time_after(timing.ring1, i + 1) <= time_after(timing.ring2, j)
    or time_after(timing.ring2, j + 1) <= time_after(timing.ring1, i)
    or (time_after(timing.ring1, i) == time_after(timing.ring2, j)
      and have_same_times(timing.ring1[i], timing.ring2[j]))
}

pub spec fn rings_agree(timing: Timing) -> Bool {
  every i in 0..timing.ring1.size {
    every j in 0..timing.ring2.size { phases_agree(timing, i, j) }
  }
}

pub spec fn needs_a_phase(site: Site, movement: MovementId) -> Bool {
  site.layout.crossings.has(movement)
    or any pair in site.layout.conflicts { pair.first_id == movement or pair.second_id == movement }
}

pub spec fn has_a_phase(timing: Timing, movement: MovementId) -> Bool {
  (any phase in timing.ring1 { phase.movement_id == movement })
    or (any phase in timing.ring2 { phase.movement_id == movement })
}

pub spec fn leaves_nobody_out(timing: Timing, site: Site) -> Bool {
  every movement in site.movements {
    if needs_a_phase(site, movement) { has_a_phase(timing, movement) }
  }
}

pub spec fn is_safe(timing: Timing, site: Site) -> Bool {
  total(timing.ring1) == site.cycle.units
    and total(timing.ring2) == site.cycle.units
    and barriers_are_met(timing.ring1, timing.ring2)
    and barriers_are_met(timing.ring2, timing.ring1)
    and has_no_overlap(timing, site)
    and timing.ring1.all(phase => suits_its_movement(phase, site))
    and timing.ring2.all(phase => suits_its_movement(phase, site))
    and timing.ring1.all(phase => has_enough_yellow(phase) and walk_fits_green(phase))
    and timing.ring2.all(phase => has_enough_yellow(phase) and walk_fits_green(phase))
    and rings_agree(timing)
    and leaves_nobody_out(timing, site)
}

// ## The harm that a safe plan never does

// Whether a ring is giving `movement` its green, yellow or all-red at this time.
spec fn serves(ring: [Phase], movement: MovementId, time: Int) -> Bool {
  any i in 0..ring.size {
    ring[i].movement_id == movement and time_after(ring, i) <= time < time_after(ring, i + 1)
  }
}

// Each ring starts over as soon as it ends, whatever the other is doing.
spec fn may_go(timing: Timing, movement: MovementId, time: Int) -> Bool {
  (total(timing.ring1) > 0 and serves(timing.ring1, movement, time % total(timing.ring1)))
    or (total(timing.ring2) > 0 and serves(timing.ring2, movement, time % total(timing.ring2)))
}

// However long a safe plan runs, conflicting traffic is never let in at the same moment, whether by
// two rings or by one.
pub proof fn nobody_collides(timing: Timing, site: Site, a: MovementId, b: MovementId, time: Size) {
  require is_safe(timing, site), a != b, in_conflict(site, a, b)
  claim not (may_go(timing, a, time) and may_go(timing, b, time))
}

// Whenever someone steps off the curb during the walk signal, they've walked the whole crossing by
// the end of the phase. Both sides are in millimeters.
pub proof fn nobody_is_stranded(timing: Timing, site: Site, phase: Phase, steps_off: Size) {
  require is_safe(timing, site), timing.ring1.has(phase) or timing.ring2.has(phase)
  claim if phase.walk is some(walk) and steps_off <= walk.units {
    site.layout.crossings.get(phase.movement_id) is some(crossing)
      and (length(phase) - steps_off) * crossing.walking_speed.units >= 10 * crossing.length.units
  }
}

type Light = green | yellow | red

// What phase i of a ring shows its movement at this time in the cycle, if it's running then.
spec fn light_at(ring: [Phase], i: Int, time: Int) -> Light? {
  require 0 <= i < ring.size

  elapsed = time - time_after(ring, i)
  if elapsed < 0 or elapsed >= length(ring[i]) { return none }
  if elapsed < ring[i].green.units { return :green }
  if elapsed < ring[i].green.units + ring[i].yellow.units { :yellow } else { :red }
}

spec fn says_walk_at(ring: [Phase], i: Int, time: Int) -> Bool {
  require 0 <= i < ring.size

  ring[i].walk is some(walk) and 0 <= time - time_after(ring, i) < walk.units
}

// Whenever a driver sees a green, nothing that conflicts is let in for the next 3 s, even as the
// cycle starts over.
pub proof fn drivers_have_time_to_stop(
  timing: Timing,
  site: Site,
  ring: [Phase],
  i: Size,
  other: MovementId,
  time: Size,
  later: Size,
) {
  require is_safe(timing, site), ring == timing.ring1 or ring == timing.ring2, i < ring.size
  require other != ring[i].movement_id, in_conflict(site, ring[i].movement_id, other)
  require light_at(ring, i, time) == some(Light.green), time <= later <= time + 30
  claim not may_go(timing, other, later)

  // The yellow isn't over by then, so the driver's own movement still has the intersection.
  prove time_after(ring, i + 1) <= total(ring)

  nobody_collides(timing, site, ring[i].movement_id, other, later)
}

// Nobody is told to walk while the traffic beside them has a yellow or a red.
pub proof fn walk_is_only_on_green(timing: Timing, site: Site, ring: [Phase], i: Size, time: Size) {
  require is_safe(timing, site), ring == timing.ring1 or ring == timing.ring2, i < ring.size
  claim if says_walk_at(ring, i, time) { light_at(ring, i, time) == some(Light.green) }
}

// While both rings are serving a movement, they show it the same light and the same walk signal.
pub proof fn no_signal_is_mixed(timing: Timing, site: Site, i: Size, j: Size, time: Size) {
  require is_safe(timing, site), i < timing.ring1.size, j < timing.ring2.size
  require timing.ring1[i].movement_id == timing.ring2[j].movement_id
  claim if light_at(timing.ring1, i, time) is some(one)
      and light_at(timing.ring2, j, time) is some(other) {
    one == other and says_walk_at(timing.ring1, i, time) == says_walk_at(timing.ring2, j, time)
  }
}

spec fn gives_walk(ring: [Phase], movement: MovementId) -> Bool {
  any i in 0..ring.size {
    ring[i].movement_id == movement and says_walk_at(ring, i, time_after(ring, i))
  }
}

// Each of the intersection's crosswalks gets a walk signal in every cycle.
pub proof fn nobody_waits_forever(timing: Timing, site: Site, movement: MovementId) {
  require is_safe(timing, site), site.movements.has(movement), site.layout.crossings.has(movement)
  claim gives_walk(timing.ring1, movement) or gives_walk(timing.ring2, movement)
}
