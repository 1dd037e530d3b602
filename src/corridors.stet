// Corridors, and the intersections along them.
import error
import format
import json { Json }
import sql { Row }
import server/db { Page, Tx }
import server/http { Created }
import server/owned
import server/row_ids { Id }
import server/verbs { Verbs }
import ./access { Bearer, Corridors, Engineer, Intersections, Member }
import ./edits
import ./lapses { Lapsed }
import ./names { Name }
import ./retimings
import ./timing { PositiveInterval }

pub fn add_routes(edit router: http.Router<Bearer>) {
  router.change("POST /corridors", add_corridor)
  router.query("GET /corridors", list_corridors)
  router.query("GET /corridors/:id", show_corridor)
  router.change("PUT /corridors/:id/cycle", set_cycle)
  router.change("POST /corridors/:id/intersections", add_intersection)
}

pub data Corridor is Json, Row { id: Id<Corridors>, name: Text, cycle: PositiveInterval }
pub data Intersection is Json, Row { id: Id<Intersections>, corridor_id: Int, name: Text }

pub fn find(member: Member, edit tx: Tx, id: Int) -> Corridor {
  error.found(tx.find<Corridor>(access.corridors(member), id))
}

pub fn find_intersection(member: Member, edit tx: Tx, id: Int) -> Intersection {
  error.found(tx.find<Intersection>(access.intersections(member), id))
}

pub fn intersections_of(member: Member, edit tx: Tx, id: Int) -> List<Intersection> {
  tx.all<Intersection>(
    "select * from {access.intersections(member)} where corridor_id = {id} order by id"
  )
}

data NewCorridor is Json { name: Name, cycle: PositiveInterval }

fn add_corridor(engineer: Engineer, edit tx: Tx, new: NewCorridor) -> Created<Corridor> {
  added = tx.execute_one<Corridor>("""
    insert into {access.corridors_to_edit(engineer)} (name, cycle, cycle_set_by)
    values ({new.name}, {new.cycle}, {engineer.id}) on conflict (name) do nothing returning *
    """)
  Created(added else fail names.taken())
}

fn list_corridors(member: Member, edit tx: Tx, paging: owned.Wanted<100>) -> Page<Corridor> {
  tx.page<Corridor>(access.corridors(member), "id", paging.page())
}

data CorridorInFull is Json { corridor: format.Flat<Corridor>, intersections: List<Intersection> }

fn show_corridor(member: Member, edit tx: Tx, id: Int) -> CorridorInFull {
  CorridorInFull {
    corridor: format.Flat(find(member, edit tx, id)),
    intersections: intersections_of(member, edit tx, id),
  }
}

pub data NewCycle is Json { cycle: PositiveInterval }

fn set_cycle(engineer: Engineer, edit tx: Tx, id: Int, new: NewCycle) -> Lapsed {
  corridor = find(engineer.member, edit tx, id)
  if corridor.cycle == new.cycle { return Lapsed {} }
  open = retimings.open_on(engineer.member, edit tx, id)
  if open?.cycle == some(new.cycle) {
    fail error.conflict(
      "This corridor has an open retiming for that cycle. Activate or cancel it.",
      code: "retiming_open",
    )
  }

  tx.must_change("""
    update {access.corridors_to_edit(engineer)}
    set cycle = {new.cycle}, cycle_set_by = {engineer.id} where id = {id}
    """)
  if open is some(retiming) { _ = retimings.close(engineer, edit tx, retiming, :cancelled) }
  intersections = intersections_of(engineer.member, edit tx, id)
  edits.record_and_lapse(engineer, edit tx, intersections.map(each => each.id.value))
}

data NewIntersection is Json { name: Name }

// The first release didn't record who set a cycle.
data CorridorRow is Row { id: Id<Corridors>, cycle_set_by: Int? }

fn add_intersection(
  engineer: Engineer,
  edit tx: Tx,
  id: Int,
  new: NewIntersection,
) -> Created<Intersection> {
  corridor = error.found(tx.find<CorridorRow>(access.corridors(engineer.member), id))
  added = tx.execute_one<Intersection>("""
    insert into {access.intersections_to_edit(engineer)} (corridor_id, name)
    values ({corridor.id}, {new.name}) on conflict (corridor_id, name) do nothing returning *
    """)
    else fail names.taken()

  // Its first plan will rest on a cycle that somebody has already set.
  if corridor.cycle_set_by is some(editor_id) {
    edits.record(engineer, edit tx, editor_id, [added.id.value])
  }

  Created(added)
}
