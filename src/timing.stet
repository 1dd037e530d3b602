// What a timing plan says, and the facts about its intersection that it's checked against.
import json { Json }
import sql { Row }

// Signal controllers count in tenths of a second.
pub type Seconds = Decimal(1)
pub type Interval = Seconds where 0 <= it <= 3600
pub type PositiveInterval = Seconds where 0 < it <= 3600

pub type MovementId = Int

// One movement's turn. It has the intersection from the start of its green to the end of its
// all-red.
pub data Phase is Json, Row {
  movement_id: MovementId,
  green: PositiveInterval,
  yellow: Interval,
  all_red: Interval,
  walk: PositiveInterval? = none,  // The walk signal starts with the green.
  barrier_after: Bool = false,
}

pub fn Phase.duration(self) -> Seconds { @green + @yellow + @all_red }

// The first phase starts with the cycle, and each of the others as the one before it ends.
pub type Ring = List<Phase> where it.size <= 64

pub type RingNumber = Int where 1 <= it <= 2

pub data Timing is Json { ring1: Ring, ring2: Ring }

// Two movements that can't go together. Their order means nothing.
pub data Conflict is Json, Row { first_id: MovementId, second_id: MovementId }

pub type Hundredths = Decimal(2)
pub type Meters = Hundredths where 0 < it <= 1000
pub type MetersPerSecond = Hundredths where 0 < it <= 10

// A crosswalk that people use during a movement's phases.
pub data Crossing is Json { length: Meters, walking_speed: MetersPerSecond }

// The length divided by the walking speed, rounded up to a tenth of a second.
pub fn Crossing.clearance(self) -> Seconds {
  claim result.units * @walking_speed.units >= 10 * @length.units
  claim (result.units - 1) * @walking_speed.units < 10 * @length.units

  Seconds.units((10 * @length.units).ceil_div(@walking_speed.units))
}

// An intersection's crossings and conflicts. Each version keeps the one that it was drafted under.
pub data Layout { crossings: Map<MovementId, Crossing>, conflicts: Set<Conflict> }

// All that a plan is checked against.
pub data Site {
  intersection_id: Int,
  cycle: PositiveInterval,
  movements: Set<MovementId>,
  layout: Layout,
}
