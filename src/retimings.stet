// A retiming gathers reviewed plans for a corridor's next cycle, while the present one runs on.
import error
import format
import json { Json }
import sql { Row }
import server/db { Page, Tx }
import server/http { Created }
import server/owned
import server/row
import server/row_ids { Id }
import server/verbs { Verbs }
import ./access { Bearer, Engineer, Member, Planner, Retimings }
import ./corridors { NewCycle }
import ./in_force
import ./lapses { Lapsed }
import ./layouts
import ./timing { PositiveInterval, Site }

pub fn add_routes(edit router: http.Router<Bearer>) {
  router.change("POST /corridors/:id/retimings", add_retiming)
  router.query("GET /corridors/:id/retimings", list_retimings)
  router.query("GET /retimings/:id", show_retiming)
  router.change("POST /retimings/:id/cancel", cancel)
}

pub type Status = open | activated | cancelled
pub Status is Json
pub Status is Row

pub data Retiming is Json, Row {
  id: Id<Retimings>,
  corridor_id: Int,
  cycle: PositiveInterval,
  opener_id: Int,
  status: Status,
}

pub fn find(member: Member, edit tx: Tx, id: Int) -> Retiming {
  error.found(tx.find<Retiming>(access.retimings(member), id))
}

pub fn open_on(member: Member, edit tx: Tx, corridor_id: Int) -> Retiming? {
  tx.one<Retiming>(
    "select * from {access.retimings(member)} where corridor_id = {corridor_id} and status = 'open'"
  )
}

pub fn Retiming.must_be_open(self) {
  if @status != :open {
    fail error.conflict("That retiming is {@status}.", code: "not_open")
  }
}

// What the retiming's plans for an intersection are checked against. It has to be open.
pub fn site_of(member: Member, edit tx: Tx, retiming: Retiming, intersection_id: Int) -> Site {
  intersection = corridors.find_intersection(member, edit tx, intersection_id)
  if intersection.corridor_id != retiming.corridor_id { fail error.not_found() }
  retiming.must_be_open()
  Site { ..layouts.site_of(member, edit tx, intersection_id), cycle: retiming.cycle }
}

// The intersections that have ever had an approved version, and have no staged one.
pub fn missing_from(member: Member, edit tx: Tx, retiming: Retiming) -> List<Int> {
  if retiming.status != :open { return [] }
  tx.all<Int>("""
    select id from {access.intersections(member)} place
    where corridor_id = {retiming.corridor_id}
      and exists (select 1 from {in_force.ever(member)} where intersection_id = place.id)
      and not exists (select 1 from {access.versions(member)}
        where intersection_id = place.id and status = 'staged')
    order by id
    """)
}

pub data InFull is Json { retiming: format.Flat<Retiming>, missing_intersection_ids: List<Int> }

fn in_full(member: Member, edit tx: Tx, retiming: Retiming) -> InFull {
  InFull {
    retiming: format.Flat(retiming),
    missing_intersection_ids: missing_from(member, edit tx, retiming),
  }
}

fn add_retiming(engineer: Engineer, edit tx: Tx, id: Int, new: NewCycle) -> Created<InFull> {
  corridor = corridors.find(engineer.member, edit tx, id)
  if open_on(engineer.member, edit tx, id) is not none {
    fail error.conflict("This corridor already has an open retiming.", code: "retiming_open")
  }

  if corridor.cycle == new.cycle {
    fail error.conflict("This corridor already has that cycle.", code: "same_cycle")
  }

  added = row.required(tx.execute_one<Retiming>("""
    insert into {access.retimings_to_edit(engineer)} (corridor_id, cycle, opener_id, status)
    values ({id}, {new.cycle}, {engineer.id}, 'open') returning *
    """))
  Created(in_full(engineer.member, edit tx, added))
}

fn list_retimings(
  planner: Planner,
  edit tx: Tx,
  id: Int,
  paging: owned.Wanted<100>,
) -> Page<InFull> {
  corridor = corridors.find(planner.member, edit tx, id)
  rows = access.retimings(planner.member).where("corridor_id = {corridor.id}")
  page = tx.page<Retiming>(rows, "id", paging.page())
  Page { items: page.items.map(each => in_full(planner.member, edit tx, each)), next: page.next }
}

fn show_retiming(planner: Planner, edit tx: Tx, id: Int) -> InFull {
  retiming = find(planner.member, edit tx, id)
  in_full(planner.member, edit tx, retiming)
}

pub data Closed is Json { retiming: format.Flat<InFull>, lapsed: format.Flat<Lapsed> }

pub fn Closed.of(closed: Retiming, lapsed: Lapsed) -> Closed {
  Closed {
    retiming: format.Flat(InFull { retiming: format.Flat(closed), missing_intersection_ids: [] }),
    lapsed: format.Flat(lapsed),
  }
}

// Gives an open retiming its final status. The caller has to lapse its versions that are in
// progress.
pub fn close(engineer: Engineer, edit tx: Tx, retiming: Retiming, status: Status) -> Retiming {
  closed = Retiming { ..copy retiming, status }
  tx.save(access.retimings_to_edit(engineer), retiming, closed)
  closed
}

fn cancel(engineer: Engineer, edit tx: Tx, id: Int) -> Closed {
  retiming = find(engineer.member, edit tx, id)
  retiming.must_be_open()
  lapsed = lapses.in_retiming(engineer, edit tx, id)
  Closed.of(close(engineer, edit tx, retiming, :cancelled), lapsed)
}
