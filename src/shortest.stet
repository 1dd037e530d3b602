// How short a plan's cycle could get, if only its greens were changed.
import ./shortest_spec { floor, last_cut, least_length, least_total }
import ./timing { Phase, Seconds, Site, Timing }

// The rings cross each barrier together, so each part takes as long as its needier ring.
pub fn cycle(timing: Timing, site: Site) -> Seconds {
  claim result.units == floor(timing.ring1, timing.ring2, site)

  needed_by(timing.ring1, timing.ring2, site)
}

fn needed_by(one: [Phase], other: [Phase], site: Site) -> Seconds {
  claim result.units == floor(one, other, site)
  claim terminates
  decreases one.size + other.size

  if one.is_empty() and other.is_empty() { return 0 }
  (i, j) = (last_part_start(one), last_part_start(other))

  // allow(deep-input): There is one call for each part, and a ring has at most 64 phases.
  needed_by(one[..i], other[..j], site)
    + max(part_need(one[i..], site), part_need(other[j..], site))
}

// How many phases come before the part that the ring ends with.
fn last_part_start(ring: [Phase]) -> Size {
  claim result == last_cut(ring)

  for count in reverse 1..ring.size {
    if ring[count - 1].barrier_after { return count }
  }

  0
}

fn part_need(part: [Phase], site: Site) -> Seconds {
  claim result.units == least_total(part, site)

  var need: Seconds = 0
  for phase in part { need += phase_need(phase, site) }

  need
}

const min_green: Seconds = 0.1

// A walk signal has to fit in the green, but its clearance may run through the yellow and all-red.
fn phase_need(phase: Phase, site: Site) -> Seconds {
  claim result.units == least_length(phase, site)

  change: Seconds = phase.yellow + phase.all_red
  walk = phase.walk else return min_green + change
  crossing = site.layout.crossings.get(phase.movement_id) else return walk + change
  walk + max(crossing.clearance(), change)
}
