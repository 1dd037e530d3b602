// An intersection's movements, with their crossings and which of them conflict.
import error
import format
import json { Json }
import sql { Row }
import server/db { Tx }
import server/http { Created }
import server/row_ids { Id }
import server/verbs { Verbs }
import ./access { Bearer, Engineer, Member, Movements }
import ./corridors { Intersection }
import ./edits
import ./lapses { Lapsed }
import ./names { Name }
import ./timing { Conflict, Crossing, Layout, Meters, MetersPerSecond, Site }
import ./versions { Version }

pub fn add_routes(edit router: http.Router<Bearer>) {
  router.query("GET /intersections/:id", show_intersection)
  router.change("POST /intersections/:id/movements", add_movement)
  router.change("PUT /movements/:id/crossing", put_crossing)
  router.change("DELETE /movements/:id/crossing", remove_crossing)
  router.change("PUT /intersections/:id/conflicts/:one/:other", mark_conflict)
  router.change("DELETE /intersections/:id/conflicts/:one/:other", unmark_conflict)
}

data Movement is Json { id: Id<Movements>, name: Text, crossing: Crossing? }

data MovementRow is Row {
  id: Id<Movements>,
  intersection_id: Int,
  name: Text,
  crossing_length: Meters?,
  walking_speed: MetersPerSecond?,
}

// A constraint has the two columns null together.
fn MovementRow.crossing(self) -> Crossing? {
  Crossing { length: try @crossing_length, walking_speed: try @walking_speed }
}

fn MovementRow.movement(self) -> Movement {
  Movement { id: @id, name: @name, crossing: @crossing() }
}

fn movements_at(member: Member, edit tx: Tx, id: Int) -> List<MovementRow> {
  tx.all<MovementRow>(
    "select * from {access.movements(member)} where intersection_id = {id} order by id"
  )
}

fn conflicts_at(member: Member, edit tx: Tx, id: Int) -> List<Conflict> {
  tx.all<Conflict>("""
    select first_id, second_id from {access.conflicts(member)} where intersection_id = {id}
    order by first_id, second_id
    """)
}

// What the intersection's plans are checked against, as it is now.
pub fn site_of(member: Member, edit tx: Tx, id: Int) -> Site {
  intersection = corridors.find_intersection(member, edit tx, id)
  movements = movements_at(member, edit tx, id)
  layout = Layout {
    crossings: Map.of_pairs(movements.filter_map(row => (row.id.value, try row.crossing()))),
    conflicts: Set.of(conflicts_at(member, edit tx, id)),
  }

  Site {
    intersection_id: id,
    cycle: corridors.find(member, edit tx, intersection.corridor_id).cycle,
    movements: Set.of(movements.map(row => row.id.value)),
    layout,
  }
}

// The first three lists have an item for each crossing, and the others for each conflict.
data LayoutRow is Row {
  crossed_ids: List<Int>,
  crossing_lengths: List<Meters>,
  walking_speeds: List<MetersPerSecond>,
  first_ids: List<Int>,
  second_ids: List<Int>,
}

// The layout that the version was drafted under, which a trigger has saved. It's none for a version
// that had already ended when layouts began to be saved.
pub fn of_version(member: Member, edit tx: Tx, version: Version) -> Layout? {
  saved = try tx.one<LayoutRow>(
    "select * from {access.version_layouts(member)} where version_id = {version.id}"
  )

  var layout = Layout { crossings: Map(), conflicts: Set() }
  for i, id in saved.crossed_ids {
    (length, walking_speed) = (saved.crossing_lengths[i], saved.walking_speeds[i])
    layout.crossings[id] = Crossing { length, walking_speed }
  }

  for i, first_id in saved.first_ids {
    layout.conflicts.add(Conflict { first_id, second_id: saved.second_ids[i] })
  }

  layout
}

data IntersectionInFull is Json {
  intersection: format.Flat<Intersection>,
  movements: List<Movement>,
  conflicts: List<Conflict>,
}

fn show_intersection(member: Member, edit tx: Tx, id: Int) -> IntersectionInFull {
  IntersectionInFull {
    intersection: format.Flat(corridors.find_intersection(member, edit tx, id)),
    movements: movements_at(member, edit tx, id).map(row => row.movement()),
    conflicts: conflicts_at(member, edit tx, id),
  }
}

data NewMovement is Json { name: Name, crossing: Crossing? = none }
data AddedMovement is Json { movement: format.Flat<Movement>, lapsed: format.Flat<Lapsed> }

fn add_movement(
  engineer: Engineer,
  edit tx: Tx,
  id: Int,
  new: NewMovement,
) -> Created<AddedMovement> {
  intersection = corridors.find_intersection(engineer.member, edit tx, id)
  added = tx.execute_one<MovementRow>("""
    insert into {access.movements_to_edit(engineer)}
      (intersection_id, name, crossing_length, walking_speed)
    values ({intersection.id}, {new.name}, {new.crossing?.length}, {new.crossing?.walking_speed})
    on conflict (intersection_id, name) do nothing returning *
    """)
    else fail names.taken()

  // No saved plan has a phase for it, which only matters if it has a crossing.
  lapsed = if new.crossing is none {
    edits.record(engineer, edit tx, engineer.id, [id])
    Lapsed {}
  } else {
    edits.record_and_lapse(engineer, edit tx, [id])
  }

  Created(AddedMovement { movement: format.Flat(added.movement()), lapsed: format.Flat(lapsed) })
}

fn put_crossing(engineer: Engineer, edit tx: Tx, id: Int, crossing: Crossing) -> Lapsed {
  set_crossing(engineer, edit tx, id, crossing)
}

fn remove_crossing(engineer: Engineer, edit tx: Tx, id: Int) -> Lapsed {
  set_crossing(engineer, edit tx, id, none)
}

fn set_crossing(engineer: Engineer, edit tx: Tx, id: Int, crossing: Crossing?) -> Lapsed {
  rows = access.movements_to_edit(engineer)
  movement = error.found(tx.find<MovementRow>(rows, id))
  if movement.crossing() == crossing { return Lapsed {} }

  tx.save(rows, movement, MovementRow {
    ..copy movement,
    crossing_length: crossing?.length,
    walking_speed: crossing?.walking_speed,
  })

  edits.record_and_lapse(engineer, edit tx, [movement.intersection_id])
}

// Returns the pair as it's stored, with the lower id first.
fn pair_at(member: Member, edit tx: Tx, id: Int, one: Int, other: Int) -> Conflict {
  if one == other {
    fail error.bad_request("A movement can't conflict with itself.")
  }

  found = tx.all<Int>("""
    select id from {access.movements(member)}
    where intersection_id = {id} and id in ({one}, {other}) order by id
    """)
  [first_id, second_id] = found else fail error.not_found()
  Conflict { first_id, second_id }
}

fn mark_conflict(engineer: Engineer, edit tx: Tx, id: Int, one: Int, other: Int) -> Lapsed {
  pair = pair_at(engineer.member, edit tx, id, one, other)
  added = tx.execute_and_count("""
    insert into {access.conflicts_to_edit(engineer)} (intersection_id, first_id, second_id)
    values ({id}, {pair.first_id}, {pair.second_id}) on conflict do nothing
    """)
  if added == 0 { Lapsed {} } else { edits.record_and_lapse(engineer, edit tx, [id]) }
}

fn unmark_conflict(engineer: Engineer, edit tx: Tx, id: Int, one: Int, other: Int) -> Lapsed {
  pair = pair_at(engineer.member, edit tx, id, one, other)
  tx.must_change("""
    delete from {access.conflicts_to_edit(engineer)}
    where intersection_id = {id} and first_id = {pair.first_id} and second_id = {pair.second_id}
    """)
  edits.record_and_lapse(engineer, edit tx, [id])
}
