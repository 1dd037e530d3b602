// Several people draft, review, edit and retime at random while their roles change. Every reply is
// compared with a plain model of SPEC.md and NOTES.md. All that it shares with the server is the
// proved checker, which it gives its own record of each site.
import json { Json }
import keys
import random { Rng }
import sim
import server/scenarios { Reply, TestClient, kill, start }
import ./access { Role }
import ./lifecycle { Status }
import ./safety
import ./scenes { add_junction, add_person, admin, expect_refused, with_junction }
import ./timing {
  Conflict, Crossing, Layout, Meters, Phase, PositiveInterval, Seconds, Site, Timing,
}

with scenarios
with keys.Keys, KeyChecks = scenes.test_keys()

// ## The model

data Person { id: Int, client: TestClient, roles: List<Role> }

// A draft or an edit.
data Work { by: Int, version_id: Int? }

data Junction {
  site: Site,
  history: List<Work>,
  approvals: List<Int> = [],  // the versions that have been in force, in that order
}

data Retiming { id: Int, cycle: PositiveInterval, opener_id: Int }

data Version {
  id: Int,
  intersection_id: Int,
  status: Status,
  author_id: Int,
  contributor_ids: List<Int>,
  shown_ids: List<Int> = [],  // the contributors that a technician sees
  timing: Timing,
  site: Site,  // as it was when this was drafted
  retiming_id: Int?,
}

fn Version.is_undecided(self) -> Bool { @status is :draft | :submitted }
fn Version.is_in_progress(self) -> Bool { @is_undecided() or @status == :staged }
fn Version.is_live(self) -> Bool { @is_in_progress() or @status == :approved }

// Each list is in order of id, from 1. There's one corridor.
data City {
  people: List<Person>,
  cycle_set_by: Int,
  junctions: List<Junction>,
  versions: List<Version> = [],
  movement_count: Int = 3,
  approval_count: Int = 0,
  retiming: Retiming? = none,  // the open one
  retiming_count: Int = 0,
  activation_count: Int = 0,
}

// The last person is only ever a reviewer, so there's always someone who may approve.
fn City.outsider(self) -> Person { @people[@people.size - 1] }

// What `add_junction` lays out.
fn new_junction(id: Int, cycle: PositiveInterval, north: Int, makers: [Int]) -> Junction {
  Junction {
    site: Site {
      intersection_id: id,
      cycle,
      movements: Set.of([north, north + 1, north + 2]),
      layout: Layout {
        crossings: Map.of_pairs([(north, Crossing { length: 21.6, walking_speed: 1.2 })]),
        conflicts: Set.of([north, north + 1].map(first_id => Conflict {
          first_id,
          second_id: north + 2,
        })),
      },
    },
    history: makers.map(by => Work { by, version_id: none }),
  }
}

// Goes back through the work at a junction, as far as the draft of the last approval that has held.
fn City.unapproved_workers(self, at: Int) -> List<Int> {
  held = @junctions[at].approvals.filter(id => @versions[id - 1].status != :lapsed)
  var ids = List<Int>()
  for _, work in reverse @junctions[at].history {
    if work.version_id is some(id) and held.last() == some(id) { break }
    ids.push_unique(work.by)
  }

  ids.sorted()
}

// Records an edit, and returns the ids of the versions that it ends.
fn City.lapse(edit self, at: Int, editor_id: Int) -> List<Int> {
  @junctions[at].history.push(Work { by: editor_id, version_id: none })
  @lapse_where(version => version.intersection_id == at + 1 and version.is_live())
}

fn City.lapse_where(edit self, is_ended: fn(Version) -> Bool) -> List<Int> {
  var ids = List<Int>()
  for edit version in @versions {
    if is_ended(version) {
      version.status = :lapsed
      ids.push(version.id)
    }
  }

  ids
}

fn City.put_in_force(edit self, id: Int) {
  intersection_id = @versions[id - 1].intersection_id
  for edit other in @versions {
    if other.intersection_id == intersection_id and other.status == :approved {
      other.status = :superseded
    }
  }

  @versions[id - 1].status = :approved
  @junctions[intersection_id - 1].approvals.push(id)
}

fn City.staged_at(self, intersection_id: Int) -> Int? {
  @versions.first_where(
    each => each.intersection_id == intersection_id and each.status == :staged
  )?.id
}

fn City.missing(self) -> List<Int> {
  if @retiming is none { return [] }
  @junctions
    .filter(junction => not junction.approvals.is_empty())
    .map(junction => junction.site.intersection_id)
    .filter(id => @staged_at(id) is none)
}

// ## Steps
// Each sends a request, checks the reply, and changes the model to match.

fn pick<T: Copy + Owned>(edit rng: Rng, choices: [T]) -> T { choices[rng.below(choices.size)] }

fn is_rare(edit rng: Rng) -> Bool { rng.below(8) == 0 }

// Usually someone who has the role.
fn City.someone(self, edit rng: Rng, role: Role) -> Person {
  holders = @people.filter(person => person.roles.has(role))
  if holders.is_empty() or is_rare(edit rng) {
    pick(edit rng, @people)
  } else {
    pick(edit rng, holders)
  }
}

// Usually one that's waiting for the next step.
fn City.some_version(self, edit rng: Rng, status: Status) -> Version? {
  if @versions.is_empty() { return none }
  waiting = @versions.filter(version => version.status == status)
  if waiting.is_empty() or is_rare(edit rng) {
    pick(edit rng, @versions)
  } else {
    pick(edit rng, waiting)
  }
}

fn is_refused(who: Person, role: Role, reply: Reply) -> Bool {
  if who.roles.has(role) { return false }
  expect reply.status() == 403
  true
}

// Each has room for a turn of every movement that a run adds. With three, a change of cycle may be
// to neither the present one nor the retiming's.
const cycles: [PositiveInterval] = [1200, 1500, 1800]

// It's safe more often than not.
fn some_plan(edit rng: Rng, site: Site) -> Timing {
  cycle = if is_rare(edit rng) { cycles[0] } else { site.cycle }
  green = pick<PositiveInterval>(edit rng, [19.9, 20, 25, 30])
  ids = site.movements.keys()
  (first, last) = (pick(edit rng, ids), pick(edit rng, ids))
  beside = if rng.below(3) == 0 { pick(edit rng, ids) } else { first }
  skipped = if is_rare(edit rng) { pick(edit rng, ids) } else { first }

  // Both rings go on with these.
  var rest = ids.filter(id => id != skipped).map(id => turn(site, id, 22, false))
  rest.push(turn(site, last, cycle - green - 10 - rest.sum(phase => phase.duration()), false))
  Timing {
    ring1: [turn(site, first, green, true)] + rest,
    ring2: [turn(site, beside, green, not is_rare(edit rng))] + rest,
  }
}

fn turn(site: Site, movement_id: Int, green: PositiveInterval, barrier_after: Bool) -> Phase {
  walk: PositiveInterval? = if site.layout.crossings.has(movement_id) { 7 } else { none }
  Phase { movement_id, green, yellow: 3, all_red: 2, walk, barrier_after }
}

// Sometimes returns an earlier version's timings, and usually ones that no edit has made unsafe.
fn some_copy(edit rng: Rng, earlier: [Version], site: Site) -> Timing? {
  var timings = earlier.map(version => version.timing)
  if not is_rare(edit rng) {
    timings.retain(timing => safety.faults_of(timing, site).is_empty())
  }

  if timings.is_empty() or rng.below(3) > 0 { return none }
  pick(edit rng, timings)
}

fn City.draft(edit self, edit rng: Rng, who: Person, at: Int, retiming: Retiming? = none) {
  earlier = @versions.filter(version => version.intersection_id == at + 1)
  site = Site { ..@junctions[at].site, cycle: retiming?.cycle else @junctions[at].site.cycle }
  timing = some_copy(edit rng, earlier, site) else some_plan(edit rng, site)
  prefix = if retiming is some(its) { "/retimings/{its.id}" } else { "" }
  reply = who.client.post("{prefix}/intersections/{at + 1}/versions", json.encode(timing))
  if is_refused(who, :engineer, reply) { return }
  if not safety.faults_of(timing, site).is_empty() {
    expect reply.status() == 422
    return
  }

  retiming_id = retiming?.id
  for edit version in @versions {
    is_same_kind = version.intersection_id == at + 1 and version.retiming_id == retiming_id
    if is_same_kind and version.is_in_progress() { version.status = :replaced }
  }

  id = @versions.size + 1
  expect reply.status() == 201 and reply.int_at("id") == id
  @versions.push(Version {
    id,
    intersection_id: at + 1,
    status: :draft,
    author_id: who.id,
    contributor_ids: [],
    timing,
    site,
    retiming_id,
  })

  @junctions[at].history.push(Work { by: who.id, version_id: id })
  var ids = @unapproved_workers(at)
  if retiming is some(its) {
    ids.push_unique(its.opener_id)
    for version in earlier {
      if version.retiming_id == retiming_id { ids.push_unique(version.author_id) }
    }
  }

  @versions[id - 1].shown_ids = ids.sorted()
  for version in earlier {
    if version.timing == timing { ids.push_unique(version.author_id) }
  }

  @versions[id - 1].contributor_ids = ids.sorted()
}

fn City.submit(edit self, edit rng: Rng, version: Version) {
  who = if is_rare(edit rng) { pick(edit rng, @people) } else { @people[version.author_id - 1] }
  status = who.client.post("/versions/{version.id}/submit", "").status()
  is_allowed = who.roles.has(:engineer) and who.id == version.author_id
  expect status == if not is_allowed { 403 } else if version.status == :draft { 200 } else { 409 }
  if status == 200 { @versions[version.id - 1].status = :submitted }
}

fn City.review(edit self, edit rng: Rng, who: Person, version: Version) {
  decision = if rng.below(4) == 0 { "reject" } else { "approve" }
  body = json.object().put("decision", decision).finish()
  reply = who.client.post("/versions/{version.id}/review", body)
  status = reply.status()
  is_allowed = who.roles.has(:reviewer) and not version.contributor_ids.has(who.id)
  expect status
    == if not is_allowed { 403 } else if version.status == :submitted { 201 } else { 409 }
  if status != 201 { return }

  var lapsed = List<Int>()
  if decision == "reject" {
    @versions[version.id - 1].status = :rejected
  } else if version.retiming_id is not none {
    @versions[version.id - 1].status = :staged
  } else {
    @put_in_force(version.id)
    @approval_count += 1
    staged = @staged_at(version.intersection_id)
    lapsed = @lapse_where(each => some(each.id) == staged)
  }

  expect_lapsed(reply, lapsed)
}

fn expect_lapsed(reply: Reply, ids: [Int]) {
  expect reply.json_at("lapsed_version_ids") == json.encode(ids.sorted())
}

fn City.set_cycle(edit self, edit rng: Rng, who: Person) {
  cycle = pick(edit rng, cycles)
  reply = who.client.put("/corridors/1/cycle", json.object().put("cycle", cycle).finish())
  if is_refused(who, :engineer, reply) { return }
  if @retiming?.cycle == some(cycle) { return expect_refused(reply, 409, "retiming_open") }

  var lapsed = List<Int>()
  for at in 0..@junctions.size {
    if @junctions[at].site.cycle == cycle { continue }
    @junctions[at].site.cycle = cycle
    @cycle_set_by = who.id
    @retiming = none
    lapsed.append(@lapse(at, who.id))
  }

  expect_lapsed(reply, lapsed)
}

fn some_crossing(edit rng: Rng) -> Crossing? {
  if rng.below(3) == 0 { return none }
  Crossing { length: pick<Meters>(edit rng, [2, 21.6, 24]), walking_speed: 1.2 }
}

fn City.set_crossing(edit self, edit rng: Rng, who: Person, at: Int) {
  (id, crossing) = (pick(edit rng, @junctions[at].site.movements.keys()), some_crossing(edit rng))
  reply = match crossing {
    some(new) => who.client.put("/movements/{id}/crossing", json.encode(new))
    none => who.client.delete("/movements/{id}/crossing")
  }

  if is_refused(who, :engineer, reply) { return }
  edit crossings = @junctions[at].site.layout.crossings
  if crossings.get(id) == crossing { return expect_lapsed(reply, []) }
  if crossing is some(new) { crossings[id] = new } else { _ = crossings.swap_remove(id) }
  expect_lapsed(reply, @lapse(at, who.id))
}

fn City.set_conflict(edit self, edit rng: Rng, who: Person, at: Int) {
  var ids = @junctions[at].site.movements.keys()
  rng.shuffle(edit ids)
  pair = Conflict { first_id: min(ids[0], ids[1]), second_id: max(ids[0], ids[1]) }
  method = if rng.below(2) == 0 { "PUT" } else { "DELETE" }
  reply = who.client.call(method, "/intersections/{at + 1}/conflicts/{ids[0]}/{ids[1]}", "")
  if is_refused(who, :engineer, reply) { return }

  edit conflicts = @junctions[at].site.layout.conflicts
  if method == "PUT" {
    if conflicts.has(pair) { return expect_lapsed(reply, []) }
    conflicts.add(pair)
  } else {
    expect reply.status() == if conflicts.has(pair) { 200 } else { 404 }
    if not conflicts.has(pair) { return }
    conflicts.swap_remove(pair)
  }

  expect_lapsed(reply, @lapse(at, who.id))
}

fn City.add_movement(edit self, edit rng: Rng, who: Person, at: Int) {
  (id, crossing) = (@movement_count + 1, some_crossing(edit rng))
  body = json.object().put("name", "{id}").put("crossing", crossing).finish()
  reply = who.client.post("/intersections/{at + 1}/movements", body)
  if is_refused(who, :engineer, reply) { return }

  expect reply.int_at("id") == id
  @movement_count = id
  edit junction = @junctions[at]
  junction.site.movements.add(id)
  if crossing is some(new) {
    junction.site.layout.crossings[id] = new
    expect_lapsed(reply, @lapse(at, who.id))
  } else {
    junction.history.push(Work { by: who.id, version_id: none })
    expect_lapsed(reply, [])
  }
}

fn City.add_intersection(edit self, who: Person) {
  if @junctions.size == 3 or not who.roles.has(:engineer) { return }
  id = add_junction(who.client, 1, "{@junctions.size + 1}")
  @junctions.push(new_junction(id, @junctions[0].site.cycle, @movement_count + 1, [
    @cycle_set_by,
    who.id,
  ]))
  @movement_count += 3
}

fn City.set_roles(edit self, edit rng: Rng) {
  edit person = @people[rng.below(@people.size - 1)]
  person.roles = List<Role>()
  for role in Role.all {
    if rng.below(3) > 0 { person.roles.push(role) }
  }

  body = json.object().put("roles", person.roles).finish()
  expect admin().put("/accounts/{person.id}/roles", body).status() == 200
}

fn City.take_step(edit self, edit rng: Rng) {
  (engineer, at) = (@someone(edit rng, :engineer), rng.below(@junctions.size))
  match rng.below(60) {
    0..=12 => @draft(edit rng, engineer, at)
    13..=27 => {
      version = @some_version(edit rng, :draft) else return
      @submit(edit rng, version)
    }
    28..=47 => {
      version = @some_version(edit rng, :submitted) else return
      who = if rng.below(3) == 0 { @outsider() } else { @someone(edit rng, :reviewer) }
      @review(edit rng, who, version)
    }
    48 => @set_cycle(edit rng, engineer)
    49 | 50 => @set_crossing(edit rng, engineer, at)
    51 | 52 => @set_conflict(edit rng, engineer, at)
    53 | 54 => @add_movement(edit rng, engineer, at)
    55 => @add_intersection(engineer)
    56 => {
      kill()
      start([])
    }
    else => @set_roles(edit rng)
  }
}

fn City.open_retiming(edit self, edit rng: Rng, who: Person) {
  cycle = pick(edit rng, cycles)
  reply = who.client.post("/corridors/1/retimings", json.object().put("cycle", cycle).finish())
  if is_refused(who, :engineer, reply) { return }
  if @retiming is not none { return expect_refused(reply, 409, "retiming_open") }
  if cycle == @junctions[0].site.cycle { return expect_refused(reply, 409, "same_cycle") }

  @retiming_count += 1
  expect reply.status() == 201 and reply.int_at("id") == @retiming_count
  @retiming = Retiming { id: @retiming_count, cycle, opener_id: who.id }
}

fn City.cancel(edit self, who: Person) {
  reply = who.client.post("/retimings/{@retiming_count}/cancel", "")
  if is_refused(who, :engineer, reply) { return }
  retiming = @retiming.take() else return expect_refused(reply, 409, "not_open")
  expect_lapsed(
    reply,
    @lapse_where(each => each.retiming_id == some(retiming.id) and each.is_in_progress()),
  )
}

fn City.activate(edit self, who: Person) {
  reply = who.client.post("/retimings/{@retiming_count}/activate", "")
  if is_refused(who, :engineer, reply) { return }
  if not @missing().is_empty() {
    expect reply.json_at("missing_intersection_ids") == json.encode(@missing())
    return expect_refused(reply, 409, "not_ready")
  }

  retiming = @retiming.take() else return expect_refused(reply, 409, "not_open")
  @cycle_set_by = retiming.opener_id
  if @versions.any(version => version.status == :staged) { @activation_count += 1 }
  for at in 0..@junctions.size {
    @junctions[at].site.cycle = retiming.cycle
    match @staged_at(at + 1) {
      some(id) => @put_in_force(id)
      none => @junctions[at].history.push(Work { by: retiming.opener_id, version_id: none })
    }
  }

  expect_lapsed(reply, @lapse_where(version => version.is_undecided()))
}

fn City.take_retiming_step(edit self, edit rng: Rng) {
  engineer = @someone(edit rng, :engineer)
  if @retiming_count == 0 { return @open_retiming(edit rng, engineer) }
  match rng.below(20) {
    0 => @open_retiming(edit rng, engineer)
    1 => @cancel(engineer)
    2..=7 => @activate(engineer)
    else => {
      retiming = @retiming else return @open_retiming(edit rng, engineer)
      for at in 0..@junctions.size {
        if @missing().has(at + 1) or rng.below(4) == 0 {
          @try_to_stage(edit rng, engineer, at, retiming)
        }
      }
    }
  }
}

// Left to the other steps, a retiming would seldom have a staged version everywhere at once.
fn City.try_to_stage(edit self, edit rng: Rng, who: Person, at: Int, retiming: Retiming) {
  next = @versions.size
  @draft(edit rng, who, at, retiming)
  if @versions.size == next or is_rare(edit rng) { return }
  @submit(edit rng, @versions[next])
  reviewer = if rng.below(3) > 0 { @outsider() } else { @someone(edit rng, :reviewer) }
  @review(edit rng, reviewer, @versions[next])
}

// ## What's looked at after each step

data Listed is Json {
  id: Int,
  status: Status,
  author_id: Int,
  contributor_ids: List<Int>,
  retiming_id: Int?,
}

data ListedPage is Json { items: List<Listed>, next: Text? }

fn expect_listed(client: TestClient, versions: [Version]) {
  var page = json.decode<ListedPage>(client.get("/versions").body), listed = page.items
  while page.next is some(after) {
    page = json.decode<ListedPage>(client.get("/versions?after={after}").body)
    listed.extend(page.items)
  }

  expect listed == versions.map(each => Listed {
    id: each.id,
    status: each.status,
    author_id: each.author_id,
    contributor_ids: each.contributor_ids,
    retiming_id: each.retiming_id,
  })
}

// What a technician would put on the street is safe there, and was approved by someone else.
fn City.check_street(self, technician: TestClient, at: Int) {
  reply = technician.get("/intersections/{at + 1}/approved")
  version = @versions.first_where(
    each => each.intersection_id == at + 1 and each.status == :approved
  ) else {
    expect reply.status() == 404
    return
  }

  timing = json.decode<Timing>(reply.json_at("timing"))
  expect reply.int_at("id") == version.id and timing == version.timing
  expect safety.faults_of(timing, @junctions[at].site).is_empty()
  expect not version.contributor_ids.has(reply.int_at("review.reviewer_id"))
}

fn City.check_retiming(self) {
  if @retiming_count == 0 { return }
  reply = @outsider().client.get("/retimings/{@retiming_count}")
  expect (reply.text_at("status") == "open") == (@retiming is not none)
  expect reply.json_at("missing_intersection_ids") == json.encode(@missing())
}

// Whatever roles someone has had, they see what their present ones allow.
fn City.check_view(self, edit rng: Rng) {
  (who, version) = (pick(edit rng, @people), @some_version(edit rng, :approved) else return)
  reply = who.client.get("/versions/{version.id}")
  if who.roles.is_empty() {
    expect reply.status() == 403
  } else if who.roles == [:technician] and version.status != :approved {
    expect reply.status() == 404
  } else {
    expect reply.json_at("timing") == json.encode(version.timing)
  }
}

data Change is Json { ring: Int, phase: Int, before: Phase?, after: Phase?, fields: List<Text> }

// Compares the phases as JSON, a field at a time.
fn changes_between(from: Timing, to: Timing) -> List<Change> {
  var changes = List<Change>()
  for (ring, earlier, later) in [(1, from.ring1, to.ring1), (2, from.ring2, to.ring2)] {
    for phase in 1..=64 {
      (before, after) = (earlier.get(phase - 1), later.get(phase - 1))
      var fields = List<Text>()
      if before is some(one) and after is some(other) {
        (was, now) = (json.parse(json.encode(one)), json.parse(json.encode(other)))
        for name in ["movement_id", "green", "yellow", "all_red", "walk", "barrier_after"] {
          if was.at(name).json() != now.at(name).json() { fields.push(name) }
        }
      }

      if not fields.is_empty() or (before is none) != (after is none) {
        changes.push(Change { ring, phase, before, after, fields })
      }
    }
  }

  changes
}

data CrossingChange is Json { movement_id: Int, before: Crossing?, after: Crossing? }

data LayoutChanges is Json {
  crossings: List<CrossingChange>,
  conflicts_added: List<Conflict>,
  conflicts_removed: List<Conflict>,
}

// Tries every movement in the city, and every pair of them.
fn City.layout_changes(self, from: Layout, to: Layout) -> LayoutChanges {
  var found = LayoutChanges { crossings: [], conflicts_added: [], conflicts_removed: [] }
  for id in 1..=@movement_count {
    (before, after) = (from.crossings.get(id), to.crossings.get(id))
    if before != after {
      found.crossings.push(CrossingChange { movement_id: id, before, after })
    }

    for second_id in id + 1..=@movement_count {
      pair = Conflict { first_id: id, second_id }
      if to.conflicts.has(pair) and not from.conflicts.has(pair) {
        found.conflicts_added.push(pair)
      }

      if from.conflicts.has(pair) and not to.conflicts.has(pair) {
        found.conflicts_removed.push(pair)
      }
    }
  }

  found
}

data Comparison is Json {
  version_id: Int,
  cycle: Seconds,
  from_version_id: Int?,
  from_cycle: Seconds?,
  changes: List<Change>,
  layout_changes: LayoutChanges?,
}

fn Version.cycle(self) -> Seconds { @timing.ring1.sum(phase => phase.duration()) }

// The plan that this version took over from, or else the one that it would take over from.
fn City.last_in_force_before(self, version: Version) -> Int? {
  approvals = @junctions[version.intersection_id - 1].approvals
  approvals[..approvals.find(version.id) else approvals.size].last()
}

// Asking leaves the model as it was, so later steps would show if it had counted as work.
fn City.check_changes(self, edit rng: Rng) {
  (who, status) = (pick(edit rng, @people), pick(edit rng, Status.all))
  version = @some_version(edit rng, if rng.below(2) == 0 { status } else { :approved }) else return
  from_id: Int? = if rng.below(2) == 0 { 1 + rng.below(@versions.size + 1) } else { none }
  query = if from_id is some(id) { "?from={id}" } else { "" }
  reply = who.client.get("/versions/{version.id}/changes{query}")
  if who.roles.is_empty() {
    expect reply.status() == 403
    return
  }

  there = @versions.filter(each => each.intersection_id == version.intersection_id)
  readable = there.filter(each => who.roles != [:technician] or each.status == :approved)
  sought = from_id else @last_in_force_before(version)
  from = readable.first_where(each => some(each.id) == sought)
  if not readable.has(version) or (from_id is not none and from is none) {
    expect reply.status() == 404
    return
  }

  expect json.decode_strict<Comparison>(reply.body) == Comparison {
    version_id: version.id,
    cycle: version.cycle(),
    from_version_id: from?.id,
    from_cycle: from?.cycle(),
    changes: if from is some(other) { changes_between(other.timing, version.timing) } else { [] },
    layout_changes: from.map(other => @layout_changes(other.site.layout, version.site.layout)),
  }
}

const newcomers: [[Role]] = [
  [:engineer, :reviewer],
  [:engineer, :reviewer],
  [:engineer],
  [:technician],
  [:reviewer],
]

test "long runs of drafts, reviews, edits and role changes go as the model says" (seed: sim.Seed) {
  set_time_limit(5m)
  with_junction(ann => {
    var people: List<Person> = [Person { id: 1, client: ann, roles: [:engineer] }]
    for roles in newcomers {
      id = people.size + 1
      people.push(Person { id, client: add_person("person {id}", roles), roles })
    }

    _ = ann.put("/corridors/1/cycle", json.object().put("cycle", cycles[0]).finish())
    var city = City { people, cycle_set_by: 1, junctions: [new_junction(1, cycles[0], 1, [1])] }
    var rng = random.new(seed)
    var asking_rng = random.new(seed + 1000)  // so that asking doesn't change which steps are taken
    tom = add_person("tom", [:technician])
    for step in 0..1000 {
      // A run that has had few approvals or no activation by chance goes on for longer.
      if step >= 200 and city.approval_count >= 2 and city.activation_count >= 1 { break }
      city.take_step(edit rng)
      if rng.below(4) == 0 { city.take_retiming_step(edit rng) }
      city.check_retiming()
      expect_listed(city.outsider().client, city.versions)
      approved = city.versions.filter(version => version.status == :approved)
      expect_listed(tom, approved.map(each => Version { ..each, contributor_ids: each.shown_ids }))
      city.check_street(tom, rng.below(city.junctions.size))
      city.check_view(edit rng)
      city.check_changes(edit asking_rng)
    }

    expect city.approval_count >= 2 and city.activation_count >= 1  // or the run showed little
  })
}
