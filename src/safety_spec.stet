// What it means for a plan to be safe. This is written from SPEC.md, and safety.stet is proved to
// agree with it. Times are exact counts of tenths of a second, from the start of the cycle.
import ./timing { Phase, Site, Timing }

pub spec fn length(phase: Phase) -> Int {
  phase.green.units + phase.yellow.units + phase.all_red.units
}

pub spec fn total(phases: [Phase]) -> Int { phases.sum(phase => length(phase)) }

// When the first `count` phases of a ring are over, which is when the next one starts.
pub spec fn time_after(ring: [Phase], count: Int) -> Int {
  require 0 <= count <= ring.size
  total(ring[..count])
}

pub spec fn has_barrier_at(ring: [Phase], time: Int) -> Bool {
  any i in 0..ring.size { ring[i].barrier_after and time_after(ring, i + 1) == time }
}

// Whenever `ring` reaches a barrier, so does `other`.
pub spec fn barriers_are_met(ring: [Phase], other: [Phase]) -> Bool {
  every i in 0..ring.size {
    if ring[i].barrier_after { has_barrier_at(other, time_after(ring, i + 1)) }
  }
}

pub spec fn is_safe(timing: Timing, site: Site) -> Bool {
  total(timing.ring1) == site.cycle.units
    and total(timing.ring2) == site.cycle.units
    and barriers_are_met(timing.ring1, timing.ring2)
    and barriers_are_met(timing.ring2, timing.ring1)
}
