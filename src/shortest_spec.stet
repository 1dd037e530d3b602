// What a plan's shortest cycle is, in tenths of a second, and why no greens can get below it.
// shortest.stet is proved to agree with this.
import ./safety_spec {
  barriers_are_met, has_barrier_at, is_safe, length, suits_its_movement, time_after, total,
  walk_fits_green,
}
import ./timing { Phase, Site, Timing }

pub spec fn least_length(phase: Phase, site: Site) -> Int {
  change = phase.yellow.units + phase.all_red.units
  walk = phase.walk else return 1 + change
  crossing = site.layout.crossings.get(phase.movement_id) else return walk.units + change
  speed = crossing.walking_speed.units
  walk.units + max(change, (10 * crossing.length.units + speed - 1) / speed)
}

pub spec fn least_total(phases: [Phase], site: Site) -> Int {
  phases.sum(phase => least_length(phase, site))
}

// How many of the first `count` phases come before the last barrier among them.
spec fn up_to_barrier(ring: [Phase], count: Int) -> Int {
  require count <= ring.size
  claim result == 0 or (0 < result <= count and ring[result - 1].barrier_after)
  claim every i in result..count { not ring[i].barrier_after }

  if count <= 0 { return 0 }
  if ring[count - 1].barrier_after { count } else { up_to_barrier(ring, count - 1) }
}

// A barrier at the very end of a ring starts no part.
pub spec fn last_cut(ring: [Phase]) -> Int { up_to_barrier(ring, ring.size - 1) }

pub spec fn floor(one: [Phase], other: [Phase], site: Site) -> Int {
  decreases one.size + other.size

  if one.size == 0 and other.size == 0 { return 0 }
  (i, j) = (last_cut(one), last_cut(other))
  floor(one[..i], other[..j], site)
    + max(least_total(one[i..], site), least_total(other[j..], site))
}

spec fn differ_only_in_greens(ring: [Phase], changed: [Phase]) -> Bool {
  ring.size == changed.size
    and every i in 0..ring.size { changed[i] == Phase { ..ring[i], green: changed[i].green } }
}

// Nobody is put off a cycle that other greens would have suited.
pub proof fn no_greens_beat_the_floor(timing: Timing, changed: Timing, site: Site) {
  require differ_only_in_greens(timing.ring1, changed.ring1)
  require differ_only_in_greens(timing.ring2, changed.ring2)
  require is_safe(changed, site)
  claim floor(timing.ring1, timing.ring2, site) <= site.cycle.units

  floor_ignores_greens(timing.ring1, timing.ring2, changed.ring1, changed.ring2, site)
  floor_fits(changed.ring1, changed.ring2, site)
}

// ## Lemmas

proof fn barriers_ignore_greens(ring: [Phase], changed: [Phase], count: Int) {
  require differ_only_in_greens(ring, changed), count <= ring.size
  claim up_to_barrier(ring, count) == up_to_barrier(changed, count)
}

proof fn needs_ignore_greens(ring: [Phase], changed: [Phase], site: Site) {
  require differ_only_in_greens(ring, changed)
  claim least_total(ring, site) == least_total(changed, site)

  if ring.size > 0 {
    needs_ignore_greens(ring[..ring.size - 1], changed[..ring.size - 1], site)
  }
}

proof fn floor_ignores_greens(
  one: [Phase],
  other: [Phase],
  new_one: [Phase],
  new_other: [Phase],
  site: Site,
) {
  require differ_only_in_greens(one, new_one), differ_only_in_greens(other, new_other)
  claim floor(one, other, site) == floor(new_one, new_other, site)
  decreases one.size + other.size

  if one.size == 0 and other.size == 0 { return }
  (i, j) = (last_cut(one), last_cut(other))
  barriers_ignore_greens(one, new_one, one.size - 1)
  needs_ignore_greens(one[i..], new_one[i..], site)
  needs_ignore_greens(other[j..], new_other[j..], site)
  floor_ignores_greens(one[..i], other[..j], new_one[..i], new_other[..j], site)
}

spec fn has_room(ring: [Phase], site: Site) -> Bool {
  every i in 0..ring.size {
    suits_its_movement(ring[i], site) and walk_fits_green(ring[i])
  }
}

spec fn are_in_step(one: [Phase], other: [Phase]) -> Bool {
  total(one) == total(other) and barriers_are_met(one, other) and barriers_are_met(other, one)
}

proof fn part_fits(part: [Phase], site: Site) {
  require has_room(part, site)
  claim least_total(part, site) <= total(part)

  if part.size > 0 { part_fits(part[..part.size - 1], site) }
}

// Each phase boundary is before or after this one in time, as it is in order.
proof fn times_are_ordered(ring: [Phase], at: Int) {
  require 0 <= at <= ring.size
  claim every k in 0..=ring.size {
    (if k < at { time_after(ring, k) < time_after(ring, at) })
      and (if at < k { time_after(ring, at) < time_after(ring, k) })
  }
}

proof fn cut_is_no_later(one: [Phase], other: [Phase]) {
  require total(one) == total(other), barriers_are_met(one, other)
  claim time_after(one, last_cut(one)) <= time_after(other, last_cut(other))

  times_are_ordered(other, last_cut(other))
}

proof fn earlier_barriers_are_met(one: [Phase], other: [Phase], i: Int, j: Int) {
  require 0 <= i <= one.size, 0 <= j <= other.size
  require barriers_are_met(one, other), time_after(one, i) == time_after(other, j)
  claim barriers_are_met(one[..i], other[..j])

  times_are_ordered(one, i)
}

// The rings' last parts start together, so they're equally long, and the rest are in step too.
proof fn floor_fits(one: [Phase], other: [Phase], site: Site) {
  require are_in_step(one, other), has_room(one, site), has_room(other, site)
  claim floor(one, other, site) <= total(one)
  decreases one.size + other.size

  if one.size == 0 and other.size == 0 { return }
  (i, j) = (last_cut(one), last_cut(other))

  // Neither ring's last part starts later than the other's.
  cut_is_no_later(one, other)
  cut_is_no_later(other, one)

  earlier_barriers_are_met(one, other, i, j)
  floor_fits(one[..i], other[..j], site)
  part_fits(one[i..], site)
  part_fits(other[j..], site)
}
