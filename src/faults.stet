// The ways that a plan can be unsafe, each with the figures that an engineer needs to mend it.
import format
import json { Json }
import ./timing { MovementId, Phase, RingNumber, Seconds }

pub type Fault =
  | wrong_total(WrongTotal)
  | barrier_missed(BarrierMissed)
  | overlap(Overlap)
  | short_clearance(ShortClearance)
  | walk_missing(Place)
  | walk_without_crossing(Place)
  | unknown_movement(Place)
  | short_yellow(ShortYellow)
  | walk_outlasts_green(WalkOutlastsGreen)
  | rings_disagree(Overlap)
  | unserved_movement(UnservedMovement)

pub Fault is Json { tag = :member("rule") }

pub data WrongTotal { ring: RingNumber, total: Seconds, cycle: Seconds }
pub data BarrierMissed { after: Place, at: Seconds }
pub data Overlap { first: Place, second: Place, from: Seconds, until: Seconds }
pub data ShortClearance { in_phase: Place, walk: Seconds, clearance: Seconds, duration: Seconds }
pub data ShortYellow { in_phase: Place, yellow: Seconds, minimum: Seconds }
pub data WalkOutlastsGreen { in_phase: Place, walk: Seconds, green: Seconds }
pub data UnservedMovement { movement_id: MovementId }

// Where a phase is in its plan. Phases are counted from 1 in each ring.
pub data Place { ring: RingNumber, phase: Int, movement_id: MovementId }

pub fn Place.of(ring: RingNumber, index: Size, phase: Phase) -> Place {
  Place { ring, phase: index + 1, movement_id: phase.movement_id }
}

fn Place.words(self) -> Text { "phase {@phase} of ring {@ring}" }

pub fn Fault.message(self) -> Text {
  match self {
    :wrong_total(f) => "Ring {f.ring} takes {f.total} s, but the cycle is {f.cycle} s."
    :barrier_missed(f) =>
      "The barrier after {f.after.words()} is at {f.at} s, when the other ring isn't at one."
    :overlap(f) =>
      "Movements {f.first.movement_id} and {f.second.movement_id} conflict, but {f.first.words()} "
        + "and {f.second.words()} overlap from {f.from} s to {f.until} s."
    :short_clearance(f) => "Pedestrians need {f.clearance} s after the {f.walk} s walk signal, but "
      + "{f.in_phase.words()} lasts only {f.duration} s."
    :walk_missing(place) =>
      "Movement {place.movement_id} has a crossing, so {place.words()} needs a walk time."
    :walk_without_crossing(place) =>
      "Movement {place.movement_id} has no crossing, so {place.words()} can't have a walk time."
    :unknown_movement(place) =>
      "Movement {place.movement_id}, in {place.words()}, isn't one of this intersection's."
    :short_yellow(f) =>
      "A phase needs at least {f.minimum} s of yellow, but {f.in_phase.words()} has {f.yellow} s."
    :walk_outlasts_green(f) =>
      "The {f.walk} s walk signal outlasts the {f.green} s green in {f.in_phase.words()}."
    :rings_disagree(f) =>
      "Movement {f.first.movement_id} has both {f.first.words()} and {f.second.words()} from "
        + "{f.from} s to {f.until} s, so they have to start together and have the same times."
    :unserved_movement(f) =>
      "Movement {f.movement_id} has a crossing or a conflict, so it needs a phase."
  }
}

// A fault as a client is sent it.
pub data Explained is Json { fault: format.Flat<Fault>, message: Text }

pub fn explain(faults: [Fault]) -> List<Explained> {
  faults.map(fault => Explained { fault: format.Flat(fault), message: fault.message() })
}
