import ./timing { Crossing, Interval, Layout }

// Movement 1's crossing takes 18.1 s, once that's rounded up.
const site = Site {
  intersection_id: 1,
  cycle: 60,
  movements: Set.of([1, 2]),
  layout: Layout {
    crossings: Map.of_pairs([(1, Crossing { length: 21.61, walking_speed: 1.2 })]),
    conflicts: Set(),
  },
}

// It needs 3.1 s more than its all-red.
fn phase(all_red: Interval, barrier_after: Bool = false) -> Phase {
  Phase { movement_id: 2, green: 10, yellow: 3, all_red, barrier_after }
}

fn walking(all_red: Interval) -> Phase { Phase { ..phase(all_red), movement_id: 1, walk: 7 } }

test "a walk signal is followed by its clearance or by the yellow and all-red, whichever is longer" {
  expect needed_by([walking(15)], [phase(0)], site) == 25.1
  expect needed_by([walking(15.1)], [phase(0)], site) == 25.1
  expect needed_by([walking(15.2)], [phase(0)], site) == 25.2
}

test "each part takes its needier ring, and a barrier at the end adds nothing" {
  at_end = each(false, true)
  expect needed_by([phase(9), phase(1, at_end)], [phase(2), phase(7, at_end)], site) == 16.2
  expect needed_by([phase(9, true), phase(1, at_end)], [phase(2, true), phase(7, at_end)], site)
    == 22.2
}

test "the rings' parts are paired in order, however many phases each has" {
  one = [phase(0), phase(0, true), phase(9, true), phase(1)]
  other = [phase(1, true), phase(0), phase(0), phase(0, true), phase(2)]
  expect needed_by(one, other, site) == 23.4  // 6.2 + 12.1 + 5.1
}

// A plan from before a walk signal had to fit in its green can need more than the longest cycle.
expect needed_by([Phase { ..walking(3000), walk: 3000 }], [phase(0)], site) == 6003
