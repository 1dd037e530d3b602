import ./timing { Crossing, Layout, PositiveInterval }

// A phase with 3 s of yellow and 2 s of all-red.
fn phase(movement_id: Int, green: PositiveInterval) -> Phase {
  Phase { movement_id, green, yellow: 3, all_red: 2 }
}

fn Phase.then_barrier(self) -> Phase { Phase { ..self, barrier_after: true } }

fn conflicts(pairs: [(Int, Int)]) -> Set<Conflict> {
  Set.of(pairs.map(((first_id, second_id)) => Conflict { first_id, second_id }))
}

// Movements have their usual numbers. Each left turn, 1 and 5, crosses the oncoming traffic, 2 and
// 6. The side street, 4 and 8, crosses all of those.
const crossroads = Site {
  intersection_id: 1,
  cycle: 60,
  movements: Set.of([1, 2, 4, 5, 6, 8]),
  layout: Layout {
    crossings: Map(),
    conflicts: conflicts([
      (1, 2),
      (5, 6),
      (1, 4),
      (2, 4),
      (4, 5),
      (4, 6),
      (1, 8),
      (2, 8),
      (5, 8),
      (6, 8),
    ]),
  },
}

fn with_conflicts(pairs: [(Int, Int)]) -> Site {
  Site { ..crossroads, layout: Layout { ..crossroads.layout, conflicts: conflicts(pairs) } }
}

// The barrier is at 40 s.
const usual = Timing {
  ring1: [phase(1, 10), phase(2, 20).then_barrier(), phase(4, 15)],
  ring2: [phase(5, 10), phase(6, 20).then_barrier(), phase(8, 15)],
}

fn messages(timing: Timing, site: Site = crossroads) -> List<Text> {
  faults_of(timing, site).map(fault => fault.message())
}

fn unserved(ids: [Int]) -> List<Text> {
  ids.map(id => "Movement {id} has a crossing or a conflict, so it needs a phase.")
}

expect messages(usual).is_empty()

test "a ring may be neither a tenth longer nor a tenth shorter than the cycle" {
  var timing = usual
  timing.ring1[2].green = 15.1
  timing.ring2[2].all_red = 1.9
  expect messages(timing) == [
    "Ring 1 takes 60.1 s, but the cycle is 60.0 s.",
    "Ring 2 takes 59.9 s, but the cycle is 60.0 s.",
  ]
}

expect messages(Timing { ring1: [phase(1, 55)], ring2: [] })
  == ["Ring 2 takes 0.0 s, but the cycle is 60.0 s."] + unserved([2, 4, 5, 6, 8])

test "rings of the right length still have to reach a barrier together" {
  var timing = usual
  timing.ring2[1].green = 20.1
  timing.ring2[2].green = 14.9
  expect messages(timing, with_conflicts([])) == [
    "The barrier after phase 2 of ring 1 is at 40.0 s, when the other ring isn't at one.",
    "The barrier after phase 2 of ring 2 is at 40.1 s, when the other ring isn't at one.",
  ]
}

test "a barrier has to be in both rings" {
  var timing = usual
  timing.ring2[0].barrier_after = true
  expect messages(timing)
    == ["The barrier after phase 1 of ring 2 is at 15.0 s, when the other ring isn't at one."]
}

test "conflicting phases may touch, but not share even a tenth of all-red" {
  site = with_conflicts([each((1, 6), (6, 1))])
  expect messages(usual, site).is_empty()

  var timing = usual
  timing.ring1[0].all_red = 2.1
  timing.ring1[1].green = 19.9
  expect messages(timing).is_empty()
  expect messages(timing, site) == [
    "Movements 1 and 6 conflict, but phase 1 of ring 1 and phase 2 of ring 2 overlap from 15.0 s to 15.1 s.",
  ]
}

test "every turn of a movement is checked, and so are plans with no barrier" {
  timing = Timing {
    ring1: [phase(2, 15), phase(4, 15), phase(2, 15)],
    ring2: [phase(6, 15), phase(8, 35)],
  }

  expect messages(timing)
    == [
      "Movements 2 and 8 conflict, but phase 3 of ring 1 and phase 2 of ring 2 overlap from 40.0 s to 60.0 s.",
    ] + unserved([1, 5])
}

fn with_crossing(crossing: Crossing) -> Site {
  Site {
    ..crossroads,
    layout: Layout { ..crossroads.layout, crossings: Map.of_pairs([(6, crossing)]) },
  }
}

test "clearance may use up the rest of its phase, but not a centimeter more" {
  var timing = usual
  timing.ring2[1].walk = 7
  expect messages(timing, with_crossing(Crossing { length: 21.6, walking_speed: 1.2 })).is_empty()
  expect messages(timing, with_crossing(Crossing { length: 21.61, walking_speed: 1.2 })) == [
    "Pedestrians need 18.1 s after the 7.0 s walk signal, but phase 2 of ring 2 lasts only 25.0 s.",
  ]
}

test "the clearance check can't be dodged by leaving out the walk time or the crossing" {
  expect messages(usual, with_crossing(Crossing { length: 1, walking_speed: 1 }))
    == ["Movement 6 has a crossing, so phase 2 of ring 2 needs a walk time."]

  var timing = usual
  timing.ring1[0].walk = 7
  expect messages(timing)
    == ["Movement 1 has no crossing, so phase 1 of ring 1 can't have a walk time."]
}

expect messages(Timing { ring1: [phase(2, 55)], ring2: [phase(9, 55)] })
  == ["Movement 9, in phase 1 of ring 2, isn't one of this intersection's."]
    + unserved([1, 4, 5, 6, 8])

test "one fault of a phase doesn't hide another" {
  var timing = usual
  timing.ring1[0] = Phase { movement_id: 1, green: 10, yellow: 0, all_red: 5, walk: 11 }
  expect messages(timing) == [
    "Movement 1 has no crossing, so phase 1 of ring 1 can't have a walk time.",
    "A phase needs at least 3.0 s of yellow, but phase 1 of ring 1 has 0.0 s.",
    "The 11.0 s walk signal outlasts the 10.0 s green in phase 1 of ring 1.",
  ]
}

test "one ring may take a movement over just as the other leaves it, but not a tenth sooner" {
  site = with_conflicts([])
  var timing = Timing { ring1: [phase(2, 25), phase(1, 25)], ring2: [phase(5, 25), phase(2, 25)] }
  expect messages(timing, site).is_empty()

  timing.ring2 = [phase(5, 24.9), phase(2, 25.1)]
  expect messages(timing, site) == [
    "Movement 2 has both phase 1 of ring 1 and phase 2 of ring 2 from 29.9 s to 30.0 s, so they have to start together and have the same times.",
  ]
}

test "unserved movements are listed once each by rising id, apart from those that need no phase" {
  crossing = Crossing { length: 9, walking_speed: 1 }
  site = Site {
    ..crossroads,
    movements: Set.of([8, 6, 5, 4, 2, 1]),
    layout: Layout {
      crossings: Map.of_pairs([(8, crossing), (4, crossing)]),
      conflicts: conflicts([(4, 6), (2, 4)]),
    },
  }

  expect messages(Timing { ring1: [phase(1, 55)], ring2: [phase(1, 55)] }, site)
    == unserved([2, 4, 6, 8])
}

expect Crossing { length: 1000, walking_speed: 0.01 }.clearance() == 100_000
expect Crossing { length: 0.01, walking_speed: 10 }.clearance() == 0.1
