# Corridor Timing Plan Registry

This HTTP service keeps a city's traffic signal timings, and stops an unsafe or unreviewed one from
reaching the street. An engineer drafts a timing plan for an intersection, and the service checks
that it's safe. A reviewer who had no part in it then approves it, and a technician reads the
approved plan to set up the signals. The data is kept in Postgres.

[SPEC.md](SPEC.md) is the brief, and [NOTES.md](NOTES.md) has the rules that must always hold. This
page ends with [what's proved and what's only tested](#whats-proved-and-whats-tested).

## What a timing plan is

- A **corridor** is a street whose signals all repeat after the same number of seconds, which is its
  **cycle**.
- A **movement** is one stream of traffic through an intersection, such as the northbound lanes. It
  may have a **crossing**, which is a crosswalk that people use while that traffic goes.
- Two movements **conflict** if they mustn't go at once. An intersection's crossings and conflicts
  are its **layout**.
- A **phase** is one movement's turn. It has a green, then a yellow, and then an **all-red** in which
  the intersection clears. If the movement has a crossing, the phase also has a **walk** time.
- A **ring** is a list of phases that run one after another and fill the cycle. A plan has two rings
  that run side by side, so that two movements can go at once.
- A **barrier** is a point that both rings have to reach at the same moment, as when the main street
  gives way to the side street.
- A **version** is a plan as it was saved. Its timings never change, so an edit is a new version. The
  one that's approved now is **in force**. If the cycle or the layout changes, a version **lapses**,
  and has to be drafted and approved again.

The example below uses this plan. Its second ring has nothing of its own to serve after the barrier,
so it repeats the first ring's phase.

```text
        0 s                                 35 s                     60 s
ring 1  | northbound, with its walk signal  || Oak                   |
ring 2  | southbound                        || Oak                   |
                                          barrier
```

## From a draft to the street

You need Stet, Postgres 14 or later, curl and openssl. Run all of the commands on this page in one
terminal, from the top of this repository. These build the server, start it in the background on a
new, empty development database, and wait until it answers:

```sh
stet build
export ADMIN_TOKEN=$(openssl rand -hex 16)
DATABASE_URL= DATA=$(mktemp -d) kit/bin/with-database tmp/main > tmp/server.log 2>&1 &
server=$!
curl -s --retry 60 --retry-delay 1 --retry-connrefused 127.0.0.1:8080/healthz; echo
```

The admin adds three people. Ann lays out an intersection and drafts the plan, Rae approves it, and
Tom reads it. Last, Rae asks which of the corridor's plans would fail at a cycle of 90 s.

```sh
api() {
  curl -s -X "$2" "127.0.0.1:8080$3" -d "${4:-}" \
    -H "Authorization: Bearer $1" -H 'Content-Type: application/json'
  echo
}
token() { api "$ADMIN_TOKEN" POST "/accounts/$1/token" | cut -d '"' -f 4; }

api "$ADMIN_TOKEN" POST /accounts '{"name": "Ann", "roles": ["engineer"]}'
api "$ADMIN_TOKEN" POST /accounts '{"name": "Rae", "roles": ["reviewer"]}'
api "$ADMIN_TOKEN" POST /accounts '{"name": "Tom", "roles": ["technician"]}'
ann=$(token 1) rae=$(token 2) tom=$(token 3)

api "$ann" POST /corridors '{"name": "Main Street", "cycle": 60}'
api "$ann" POST /corridors/1/intersections '{"name": "Main and Oak"}'
api "$ann" POST /intersections/1/movements \
  '{"name": "northbound", "crossing": {"length": 21.6, "walking_speed": 1.2}}'
api "$ann" POST /intersections/1/movements '{"name": "southbound"}'
api "$ann" POST /intersections/1/movements '{"name": "Oak"}'
api "$ann" PUT /intersections/1/conflicts/1/3
api "$ann" PUT /intersections/1/conflicts/2/3

api "$ann" POST /intersections/1/versions '{
  "ring1": [
    {"movement_id": 1, "green": 30, "yellow": 3, "all_red": 2, "walk": 7, "barrier_after": true},
    {"movement_id": 3, "green": 20, "yellow": 3, "all_red": 2}],
  "ring2": [
    {"movement_id": 2, "green": 30, "yellow": 3, "all_red": 2, "barrier_after": true},
    {"movement_id": 3, "green": 20, "yellow": 3, "all_red": 2}]}'
api "$ann" POST /versions/1/submit
api "$rae" POST /versions/1/review '{"decision": "approve", "comment": "Matches the counts."}'

api "$tom" GET /intersections/1/approved
api "$rae" GET '/corridors/1/cycle-check?cycle=90'
```

The next two sections go on from here. When you've finished, stop the server with `kill $server`.

Times are in seconds, to a tenth. A crossing's length is in meters and its walking speed in meters a
second, to a hundredth. An unsafe plan gets 422, with each of its faults:

```json
{"error": "The plan isn't safe.", "code": "unsafe_plan", "faults": [
  {"rule": "wrong_total", "message": "Ring 1 takes 61.0 s, but the cycle is 60.0 s.",
   "ring": 1, "total": 61.0, "cycle": 60.0}]}
```

The other rules are `barrier_missed`, `overlap`, `short_clearance`, `walk_missing`,
`walk_without_crossing`, `unknown_movement`, and these:

| Rule | What's wrong | Its fields |
|-|-|-|
| `short_yellow` | A phase has under 3.0 s of yellow | `in_phase`, `yellow`, `minimum` |
| `walk_outlasts_green` | A walk time is longer than its phase's green | `in_phase`, `walk`, `green` |
| `rings_disagree` | Both rings serve a movement at once, in phases that start apart or have different times | `first`, `second`, `from`, `until` |
| `unserved_movement` | A movement with a crossing or a conflict has no phase | `movement_id` |

To retire a movement, remove its crossing and its conflicts. Plans may then leave it out.

## Retiming a corridor

Setting a corridor's cycle directly leaves technicians with no approved plan on it. A **retiming**
has plans for the new cycle reviewed first, and puts them into effect together. A version that isn't
part of one is an **everyday** version. Going on from above, this takes the corridor to 90 s:

```sh
api "$ann" POST /corridors/1/retimings '{"cycle": 90}'
api "$ann" POST /retimings/1/intersections/1/versions '{
  "ring1": [
    {"movement_id": 1, "green": 50, "yellow": 3, "all_red": 2, "walk": 7, "barrier_after": true},
    {"movement_id": 3, "green": 30, "yellow": 3, "all_red": 2}],
  "ring2": [
    {"movement_id": 2, "green": 50, "yellow": 3, "all_red": 2, "barrier_after": true},
    {"movement_id": 3, "green": 30, "yellow": 3, "all_red": 2}]}'
api "$ann" POST /versions/2/submit
api "$rae" POST /versions/2/review '{"decision": "approve"}'
api "$ann" POST /retimings/1/activate
```

1. **Choose a cycle.** The cycle report gives each plan a `shortest_cycle`, below which no change to
   its greens alone could make it safe. It's `too_short` if the proposed cycle is below that.
2. **Open a retiming.** That gets 409 `retiming_open` if the corridor has one open, or else
   `same_cycle` for its present cycle. A retiming has an `id`, `corridor_id`, `cycle`, `opener_id`
   and `status`, which is `open`, `activated` or `cancelled`.
3. **Stage a plan for each of its `missing_intersection_ids`,** which are those that have ever had an
   approved version and have no staged one. Its versions have a `retiming_id`, and approval makes
   them `staged`, which technicians can't see. Neither its opener nor anyone who has drafted in it at
   that intersection may review one. Everyday work goes on at the present cycle, but **approving an
   everyday version lapses the staged one there,** whatever their timings, so it's missing again. That
   makes nobody a contributor, and the retiming's draft or submitted version stays.
4. **Activate it,** which gets 409 `not_ready` while any is missing. The corridor takes the cycle,
   staged versions supersede the approved ones, and all its drafts and submitted versions lapse.

Cancelling lapses only the retiming's own versions. A change to a cycle or a layout lapses them where
it lapses any others, and a change of cycle also cancels the retiming. Once that's closed, checking,
drafting, activating or cancelling in it gets 409 `not_open`.

Setting the corridor's cycle to its open retiming's own gets 409 `retiming_open`, and changes
nothing. Activate or cancel the retiming instead.

## What changed in a version

`GET /versions/:id/changes` compares a version with the one most recently put in force at its
intersection, even if that has lapsed. One that has ever been in force itself is compared with the
one in force before it. A version comes into force by an everyday approval or an activation, and
never by staging. `?from=` takes the id of any version there to compare with instead, and gets 404
if that's unknown or at another intersection. Going on from above,
`api "$rae" GET /versions/2/changes` has four changes, of which this is the second:

```json
{"version_id": 2, "cycle": 90.0, "from_version_id": 1, "from_cycle": 60.0, "changes": [
  {"ring": 1, "phase": 2, "fields": ["green"],
   "before": {"movement_id": 3, "green": 20.0, "yellow": 3.0, "all_red": 2.0, "barrier_after": false},
   "after": {"movement_id": 3, "green": 30.0, "yellow": 3.0, "all_red": 2.0, "barrier_after": false}}],
 "layout_changes": {"crossings": [], "conflicts_added": [], "conflicts_removed": []}}
```

Phases are matched by their ring and their position in it, counted from 1. **So a phase that's put
in early shows those after it as changed too.** There's an entry for each position that differs,
ring 1 first. Its `fields` are those that differ among `movement_id`, `green`, `yellow`, `all_red`,
`walk` and `barrier_after`, in that order. Where only one version has a phase, the other side is
left out and `fields` is empty.

`layout_changes` compares the layouts that the two versions were drafted under:
- `crossings` has each movement whose crossing differs, by rising id, as in `{"movement_id": 1,
  "before": {"length": 21.60, "walking_speed": 1.20}, "after": {"length": 2.16, "walking_speed": 1.20}}`.
  A side with no crossing is left out.
- `conflicts_added` and `conflicts_removed` have pairs such as `{"first_id": 2, "second_id": 3}`, in
  the order that an intersection shows them.

**The layout of some old versions is unknown,** since earlier releases didn't save it. A version that
was approved, a draft, submitted or staged at the upgrade counts as having the layout of that moment.
For any other from before then, `layout_changes` is left out, which doesn't mean that the layout is
unchanged.

When there's nothing to compare with, the `from_` fields and `layout_changes` are left out, and
`changes` is empty. That's so where no other version was in force before, and **for a technician, who
can read no version there but the approved one.** It doesn't mean that the plan is unchanged. A
technician gets 404 for any `from` but the version itself.

## Routes

A person may have several roles. The admin has none, and only manages accounts.

| Who | Route | What it does |
|-|-|-|
| Admin | `POST /accounts`, `GET /accounts` | Adds or lists accounts |
| | `PUT /accounts/:id/roles` | Sets `{"roles": […]}` |
| | `POST`, `DELETE /accounts/:id/token` | Replaces or revokes a token |
| Engineer | `POST /corridors`, `POST /corridors/:id/intersections` | Adds one |
| | `POST /intersections/:id/movements` | Adds one, which is † if it has a crossing |
| | `PUT /corridors/:id/cycle` † | Sets `{"cycle": 90}` |
| | `PUT`, `DELETE /movements/:id/crossing` † | Sets or removes a crossing |
| | `PUT`, `DELETE /intersections/:id/conflicts/:one/:other` † | Marks or unmarks two movements |
| | `POST /intersections/:id/check` | Lists a plan's faults, and saves nothing |
| | `POST /intersections/:id/versions` | Saves a plan as the next draft. This is how to edit one |
| | `POST /versions/:id/submit` | Submits a draft |
| | `POST /corridors/:id/retimings` | Opens a retiming for `{"cycle": 90}` |
| | `POST /retimings/:id/intersections/:intersection/check`, `…/versions` | Checks or drafts a plan at its cycle |
| | `POST /retimings/:id/activate`, `…/cancel` | Closes it, and replies with its fields and `lapsed_version_ids` |
| Reviewer | `POST /versions/:id/review` | Decides to `approve` or `reject`, and replies with the version's fields and `lapsed_version_ids` |
| Either | `GET /corridors/:id/cycle-check?cycle=` | Sorts approved plans into `failing` and `passing` |
| | `GET /corridors/:id/retimings`, `/retimings/:id` | Reads those |
| Any role | `GET /corridors`, `/corridors/:id`, `/intersections/:id`, `/people` | Reads those |
| | `GET /versions?intersection_id=&status=&retiming_id=`, `/versions/:id` | Technicians get only approved ones |
| | `GET /versions/:id/changes?from=` | Compares two versions that the caller can read |
| | `GET /intersections/:id/approved` | Reads the version that's approved now |

**Taking access away waits for that person's writes that are under way.** By the time the admin is
answered, each write that needed the token or the role has taken effect, or else gets 401 or 403 and
changes nothing.

† This ends the approval of the plans that it touches, and replies with their `lapsed_version_ids`.
Like drafting a version or adding a movement, it makes the caller one of the next version's
`contributor_ids`, who may not review it. For a new movement with no crossing, `lapsed_version_ids`
is empty.

A new version's contributors also include everyone who has ever drafted exactly the same timings at
that intersection. **Near copies aren't recognized,** even if they differ only by a tenth of a second,
by a barrier or by swapping the rings. A technician isn't shown anyone who is a contributor only for
this reason, since that would tell them what a hidden version said.

A version goes from `draft` to `submitted`, and then to `approved` or `rejected`. A retiming's is
`staged` before it's approved. Until it's approved or rejected, it's `replaced` if another is drafted,
though an everyday version and a retiming's never replace each other. An approved version stands
until another is approved, and is then `superseded`. A version is `lapsed` after a † change, as a
retiming closes, or if it's staged when an everyday one is approved.

Lists have 100 to a page, so pass a page's `next` as `?after=`. To retry a write safely, send it with
the same `Idempotency-Key` header each time.

## Limits

- A corridor may have 200 intersections, an intersection 64 movements, and a ring 64 phases. A time
  may be up to an hour, a crossing up to 1,000 m, and a walking speed up to 10 m/s.
- An `Idempotency-Key` lasts a day. Within that day, a write that's repeated with it isn't done
  again, apart from issuing a token. After that it is, so a repeated draft could replace a
  colleague's newer one.
- `/healthz` says `ok` even while the database is unreachable.
- A misspelled query name, such as `?form=` for `?from=`, is ignored.
- A reviewer can't take back an approval, even a staged one. To keep a staged version from taking
  effect, an engineer can draft another or cancel the retiming.
- Where a plan has lapsed, a technician gets a plain 404, as for an intersection that doesn't exist.
  The cycle report leaves that intersection out.
- The admin is trusted, since they can issue anyone's token or give one person two accounts.

## Running it on your own database

`stet build` writes the server to tmp/main. Start it with `DATABASE_URL` set to the address of a
Postgres database, where it makes its own tables, and `ADMIN_TOKEN` set to a secret of at least 16
bytes. It listens on `HOST` and `PORT`, which default to 127.0.0.1 and 8080.

### Upgrading

An upgrade changes no version's status, timings or contributors.

1. **Stop the old release first,** since it would go on approving plans by its own rules. It won't
   start again once the database has newer rules.
2. **Run each corridor's cycle report at its present cycle,** as in
   `GET /corridors/1/cycle-check?cycle=60`. A plan that's `failing` breaks a newer safety rule.
   Technicians still get it until another is approved, so draft its replacement. A waiting version
   that breaks a rule can be submitted and rejected, but approving it gets 422.
3. **Check by hand who worked on any version that's still waiting from the first release.** That
   didn't record who edited a cycle or a layout, so those edits bar nobody from reviewing. Nor does
   a version from before the rule on copies bar everyone who once drafted the same timings.
4. **Check the versions that are already staged,** which `GET /versions?status=staged` lists. Earlier
   releases left one staged when an everyday version was approved there later, and activating it
   would undo that approval. To have it reviewed again, draft it again in its retiming.

## What's proved, and what's tested

What's proved holds for every input, and `stet prove` checks it. What's tested has held for the inputs
that `stet test --scripts` tries.

**The safety checker is proved** to pass a plan if and only if all of these hold
([src/safety_spec.stet](src/safety_spec.stet)):
- Each ring adds up to the cycle, and the rings reach each barrier together.
- No conflicting phases overlap, and overlapping phases of one movement start together and have the
  same times.
- Each phase is for a movement of the intersection, has at least 3.0 s of yellow, and has a walk
  time just when that movement has a crossing.
- Each walk time fits in its green, and leaves time to cross before the phase ends.
- Each of the intersection's movements that has a crossing or a conflict has a phase.

So however long a plan that passed runs:
- Two conflicting movements never have a green, a yellow or an all-red at the same moment.
- Someone who steps off during the walk signal, at the given speed, is across by the end of the phase.
- For 3 s after any moment of a green, nothing that conflicts with it is let in.
- Each crosswalk gets a walk signal in every cycle, and only during a green.
- While both rings serve a movement, they show it the same light and the same walk signal.

The checker knows only the conflicts, crossings and walking speeds that engineers have entered. It
allows a green or a walk signal as short as 0.1 s, and an all-red of 0. A plan that an earlier
release approved may not pass it (see [Upgrading](#upgrading)).

**Two things are proved of a plan's shortest cycle** ([src/shortest_spec.stet](src/shortest_spec.stet)):
- It's the sum, over the stretches between barriers, of the least time in which both rings could
  finish their phases.
- No change to the greens alone makes the plan safe at a shorter cycle. There may be none that makes
  it safe at that cycle, either.

**The changes between two timings are proved exact** ([src/changes_spec.stet](src/changes_spec.stet)):
- Each position that differs is listed once, in order, with the phase that each timing has there.
  No other is listed.
- Where both have a phase, the fields that are named are exactly those that differ. Elsewhere, none is.

**So are the changes between two layouts,** in the same file:
- Each movement whose crossing differs is listed once, by rising id, with the crossing that each
  layout has. No other is listed.
- The conflicts that are added and removed are exactly those that only one layout has, in order.

So an empty `changes` means "the same as `from_version_id`", and so does an empty list in
`layout_changes`. If the reply has no `from_version_id`, nothing was compared.

**These rules of saving, reviewing and activating are proved** ([src/main.stet](src/main.stet)). Each
goes by what the request read from the database, in the same transaction:
- A plan is saved only if it's safe with its intersection's cycle, crossings and conflicts. In a
  retiming, the cycle is the retiming's, which has to be open.
- A review is saved only for a submitted version, and only by someone who isn't among its listed
  contributors. An approving review is saved only if the plan is still safe.
- Activation approves a plan only if it's safe, and only once an open retiming has been found with
  nothing listed as missing. It isn't proved that the plans are that retiming's and were reviewed,
  or that they all take effect together with the new cycle. The database checks those.
- Turning a plan into rows and back gives the same plan ([src/phases.stet](src/phases.stet)).

The proofs stop at SQL. They don't show that the right rows are read or written, that the checker is
given the intersection's true layout, that the list of contributors is right, or that a good request
is accepted. Nor do they stop a route from marking a version approved, or changing its timings, with
a statement of its own. The checks below cover those.

**The database checks these at each commit** ([src/database.stet](src/database.stet)), and tests try
that by writing to the tables directly:
- A new version's stored phases meet all of the safety rules, against the stored crossings and
  conflicts. A test compares that check with the proved checker on 600 plans.
- No version stays a draft, submitted, staged or approved once its cycle, a crossing or a conflict
  has changed, or a movement with a crossing has been added.
- Whatever sets a cycle, adds a movement or changes a crossing or a conflict records an editor, and
  that record never changes. An activation records the opener where nothing was staged.
- A new version lists everyone who has drafted or edited there since the last approved version, and
  everyone who has ever drafted the same timings there. In a retiming, it also lists the opener and
  everyone who has drafted in it there.
- A version is staged or approved only with a review by someone who isn't on that list.
- Every approved version has its corridor's cycle. A retiming's are in progress only while it's open,
  and approved only once it's activated.
- No approval leaves another version staged at its intersection.
- An activation gives the corridor its cycle, and leaves an approved plan wherever there ever was one.
- No retiming is cancelled as its corridor takes its cycle.
- A saved version's timings, its saved layout and its review never change.

**The rest is only tested:**
- Tests check sign-in and roles, and that the author, editor or reviewer who is recorded is the
  caller. Each route is tried with a token or a role that's taken away while the request is on its
  way, and each that saves with one that's taken away in the middle of its transaction.
  `test/lost_access.py` races the admin with the built server's writes, and revokes a token that
  eight clients keep using.
- They check that good requests are accepted, and that a version reads back as it was sent. 128 runs
  of 200 or more steps compare the server with a plain model, as six people draft, review, edit and
  retime while their roles change. Another search sends about 16,000 generated requests, and fails
  on any 500.
- They check what a technician sees. Scenes are played with and without a draft or a submitted,
  staged, replaced, rejected or lapsed version, with different timings in earlier versions, and with
  different cycles in a retiming. A technician has to get the same bytes from every GET route. The
  approved version does show that others came before it, by its `id`, its `number`, its
  `contributor_ids` and its review's `id`. And since its reviewer was allowed to approve it, a
  technician can tell that they never drafted its timings.
- They check which faults are listed, their order and their wording, what the `check` routes reply,
  and the cycle report.
- They check which two versions a comparison reads, their cycles, the saving and reading of their
  layouts, its JSON and the order of its `fields`, and that asking isn't work. The compiler checks
  that its route saves nothing.
- They check that blank names are refused, and that an upgrade leaves saved versions and names as
  they were.
- They check which intersections a retiming lists as missing, and which versions it lapses.
- They try races, lost replies and crashes, including during an activation.
- `slow/largest_corridor.sh` runs a corridor of 200 intersections through the built server, and
  `stet test --scripts` runs the same steps with 40.
