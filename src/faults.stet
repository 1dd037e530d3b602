// The ways that a plan can be unsafe, each with the figures that an engineer needs to mend it.
import json { Json }
import ./timing { MovementId, Phase, Seconds }

pub type Fault = wrong_total(WrongTotal) | barrier_missed(BarrierMissed) | overlap(Overlap)
pub Fault is Json { tag = :member("rule") }

pub data WrongTotal { ring: RingNumber, total: Seconds, cycle: Seconds }
pub data BarrierMissed { after: Place, at: Seconds }
pub data Overlap { first: Place, second: Place, from: Seconds, until: Seconds }

pub type RingNumber = Int where 1 <= it <= 2

// Where a phase is in its plan. Phases are counted from 1 in each ring.
pub data Place { ring: RingNumber, phase: Int, movement_id: MovementId }

pub fn Place.of(ring: RingNumber, index: Size, phase: Phase) -> Place {
  Place { ring, phase: index + 1, movement_id: phase.movement_id }
}

fn Place.words(self) -> Text { "phase {@phase} of ring {@ring}" }

pub fn Fault.message(self) -> Text {
  match self {
    :wrong_total(f) => "Ring {f.ring} takes {f.total} s, but the cycle is {f.cycle} s."
    :barrier_missed(f) =>
      "The barrier after {f.after.words()} is at {f.at} s, when the other ring isn't at one."
    :overlap(f) =>
      "Movements {f.first.movement_id} and {f.second.movement_id} conflict, but {f.first.words()} "
        + "and {f.second.words()} overlap from {f.from} s to {f.until} s."
  }
}
