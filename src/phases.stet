// A version's timings are stored as a row for each phase.
import sql { Row }
import server/db { Tx }
import ./access { Member }
import ./timing { Phase, Ring, RingNumber, Timing }
import ./versions { Version }

pub data PhaseRow is Row {
  version_id: Int,
  intersection_id: Int,
  ring: RingNumber,
  position: Int,
  phase: Phase,
}

pub fn rows_for(version: Version, timing: Timing) -> List<PhaseRow> {
  claim every each in result { each.version_id == version.id.value }

  // They're in the order in which `timing_of` asks for them, so they come back as they are here.
  claim every i in 1..result.size {
    result[i - 1].ring < result[i].ring
      or (result[i - 1].ring == result[i].ring and result[i - 1].position < result[i].position)
  }

  phase_rows(version, 1, timing.ring1) + phase_rows(version, 2, timing.ring2)
}

fn phase_rows(version: Version, ring: RingNumber, phases: Ring) -> List<PhaseRow> {
  (version_id, intersection_id) = (version.id.value, version.intersection_id)
  List.filled_by(phases.size, i => PhaseRow {
    version_id,
    intersection_id,
    ring,
    position: i + 1,
    phase: phases[i],
  })
}

pub fn timing_of(member: Member, edit tx: Tx, version: Version) -> Timing {
  rows = tx.all<PhaseRow>(
    "select * from {access.phases(member)} where version_id = {version.id} order by ring, position"
  )
  timing_in(rows)
}

fn timing_in(rows: [PhaseRow]) -> Timing {
  Timing { ring1: ring_in(rows, 1), ring2: ring_in(rows, 2) }
}

fn ring_in(rows: [PhaseRow], ring: RingNumber) -> Ring {
  rows.filter(each => each.ring == ring).map(each => each.phase)
}

// No phase is lost, changed, reordered or moved to the other ring on its way to rows and back.
pub proof fn timing_reads_back(version: Version, timing: Timing) {
  claim timing_in(rows_for(version, timing)) == timing
}
