import json
import ./scenes { junction_plan, near_copies, split_plan }

test "each field is named alone when only it differs, however slightly" {
  named = near_copies()[..6].map(copied => between(split_plan(), copied)[0].fields)
  expect named == Field.all.map(field => List.filled(1, field))
}

test "fields are named in order, and a walk that only one side has is among them" {
  walking = Phase {
    movement_id: 1,
    green: 30,
    yellow: 4.5,
    all_red: 2,
    walk: 7,
    barrier_after: true,
  }

  other = Phase { movement_id: 2, green: 20, yellow: 3, all_red: 0 }
  for (before, after) in [(walking, other), (other, walking)] {
    expect json.encode(differing(before, after))
      == `["movement_id","green","yellow","all_red","walk","barrier_after"]`
  }
}

test "a phase that only one side has is listed without the other side, and with no fields" {
  one = Timing { ring1: [], ring2: [Phase { movement_id: 2, green: 20, yellow: 3, all_red: 0 }] }
  empty = Timing { ring1: [], ring2: [] }
  phase = json.encode(one.ring2[0])
  expect json.encode(between(empty, one))
    == `[{"ring":2,"phase":1,"after":` + phase + `,"fields":[]}]`
  expect json.encode(between(one, empty))
    == `[{"ring":2,"phase":1,"before":` + phase + `,"fields":[]}]`
}

test "a phase that's put in early shows those after it as changed" {
  var longer = junction_plan()
  longer.ring1.insert(0, Phase { movement_id: 2, green: 5, yellow: 3, all_red: 2 })
  expect between(junction_plan(), longer).map(change => (change.ring, change.phase))
    == [(1, 1), (1, 2), (1, 3)]
}

test "a timing has no changes from itself" (timing: Timing) {
  expect between(timing, timing).is_empty()
}
