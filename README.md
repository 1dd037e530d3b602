# Corridor Timing Plan Registry

An HTTP service on Postgres where traffic engineers draft signal timing plans, have them checked for
safety, and submit them for independent approval. Technicians read the approved versions.
[NOTES.md](NOTES.md) has the open questions about the spec, and what was decided.

## Running it

Build it with `stet build`, which writes tmp/main. It needs Postgres 14 or later, and makes its own
tables. It listens on `HOST` and `PORT`, which default to 127.0.0.1:8080.

    export ADMIN_TOKEN=$(openssl rand -hex 16)
    DATABASE_URL=postgres://… tmp/main

To try it on a development database, run `kit/bin/with-database tmp/main` instead.

## From a draft to the street

On an empty database, with the same `ADMIN_TOKEN`:

```sh
api() { curl -s "127.0.0.1:8080$3" -X "$2" -H "Authorization: Bearer $1" ${4:+--json "$4"}; echo; }
token() { api "$ADMIN_TOKEN" POST "/accounts/$1/token" | cut -d '"' -f 4; }

api "$ADMIN_TOKEN" POST /accounts '{"name": "Ann", "roles": ["engineer"]}'
api "$ADMIN_TOKEN" POST /accounts '{"name": "Rae", "roles": ["reviewer"]}'
api "$ADMIN_TOKEN" POST /accounts '{"name": "Tom", "roles": ["technician"]}'
ann=$(token 1) rae=$(token 2) tom=$(token 3)

api "$ann" POST /corridors '{"name": "Main Street", "cycle": 60}'
api "$ann" POST /corridors/1/intersections '{"name": "Main and Oak"}'
api "$ann" POST /intersections/1/movements \
  '{"name": "northbound", "crossing": {"length": 21.6, "walking_speed": 1.2}}'
api "$ann" POST /intersections/1/movements '{"name": "southbound"}'
api "$ann" POST /intersections/1/movements '{"name": "Oak"}'
api "$ann" PUT /intersections/1/conflicts/1/3
api "$ann" PUT /intersections/1/conflicts/2/3

api "$ann" POST /intersections/1/versions '{
  "ring1": [
    {"movement_id": 1, "green": 30, "yellow": 3, "all_red": 2, "walk": 7, "barrier_after": true},
    {"movement_id": 3, "green": 20, "yellow": 3, "all_red": 2}],
  "ring2": [
    {"movement_id": 2, "green": 30, "yellow": 3, "all_red": 2, "barrier_after": true},
    {"movement_id": 3, "green": 20, "yellow": 3, "all_red": 2}]}'
api "$ann" POST /versions/1/submit
api "$rae" POST /versions/1/review '{"decision": "approve", "comment": "Matches the counts."}'

api "$tom" GET /intersections/1/approved
api "$rae" GET '/corridors/1/cycle-check?cycle=90'
```

Times are in seconds, to a tenth. A crossing's length is in meters and its walking speed in meters a
second, to a hundredth. An unsafe plan gets 422, with each of its faults:

```json
{"error": "The plan isn't safe.", "code": "unsafe_plan", "faults": [
  {"rule": "wrong_total", "message": "Ring 1 takes 61.0 s, but the cycle is 60.0 s.",
   "ring": 1, "total": 61.0, "cycle": 60.0}]}
```

The other rules are `barrier_missed`, `overlap`, `short_clearance`, `walk_missing`,
`walk_without_crossing` and `unknown_movement`.

## Routes

A person may have several roles. The admin has none, and only manages accounts.

| Who | Route | What it does |
|-|-|-|
| Admin | `POST /accounts`, `GET /accounts` | Adds or lists accounts |
| | `PUT /accounts/:id/roles` | Sets `{"roles": […]}` |
| | `POST`, `DELETE /accounts/:id/token` | Replaces or revokes a token |
| Engineer | `POST /corridors`, `POST /corridors/:id/intersections` | Adds one |
| | `POST /intersections/:id/movements` | Adds one, with or without a crossing |
| | `PUT /corridors/:id/cycle` † | Sets `{"cycle": 90}` |
| | `PUT`, `DELETE /movements/:id/crossing` † | Sets or removes a crossing |
| | `PUT`, `DELETE /intersections/:id/conflicts/:one/:other` † | Marks or unmarks two movements |
| | `POST /intersections/:id/check` | Lists a plan's faults, and saves nothing |
| | `POST /intersections/:id/versions` | Saves a plan as the next draft. This is how to edit one |
| | `POST /versions/:id/submit` | Submits a draft |
| Reviewer | `POST /versions/:id/review` | Decides to `approve` or `reject` |
| Either | `GET /corridors/:id/cycle-check?cycle=` | Sorts approved plans into `failing` and `passing` |
| Any role | `GET /corridors`, `/corridors/:id`, `/intersections/:id`, `/people` | Reads those |
| | `GET /versions?intersection_id=&status=`, `/versions/:id` | Technicians get only approved ones |
| | `GET /intersections/:id/approved` | Reads the version that's approved now |

† This ends the approval of the plans that it touches, and replies with their `lapsed_version_ids`.

A version goes from `draft` to `submitted`, and then to `approved` or `rejected`. It's `replaced` if
another is drafted before it's decided, `superseded` when a newer one is approved, and `lapsed`
after a † change. Lists have 100 to a page, so pass a page's `next` as `?after=`. A write that's
repeated with the same `Idempotency-Key` header is done once, apart from issuing a token.

A corridor may have 200 intersections, an intersection 64 movements, and a ring 64 phases. A time
may be up to an hour, a crossing up to 1,000 m, and a walking speed up to 10 m/s.

## What's proved, and what's tested

**Proved,** for any plan, cycle, crossings and conflicts that the checker is given
([src/safety_spec.stet](src/safety_spec.stet)):
- It passes a plan if and only if each ring adds up to the cycle, the rings reach each barrier
  together, no conflicting phases overlap, each phase is for a movement of the intersection and has
  a walk time just when that has a crossing, and each clearance fits after its walk signal.
- However long a plan that passed runs, two conflicting movements never have a green, a yellow or an
  all-red at the same moment.
- In such a plan, someone who steps off during the walk signal, at the given speed, is across by the
  end of the phase.

**Checked by the database at each commit,** and tested:
- A version is approved only with a review by someone who isn't listed as its contributor.
- A saved version's timings and its review never change.
- No version stays approved once its cycle, a crossing or a conflict has changed.

**Only tested:** loading an intersection's facts for the checker, storing and reading back timings,
which faults are listed and their wording, who counts as a contributor, the cycle report, sign-in,
roles, and what a technician sees. The tests include races, lost replies and crashes.

The admin is trusted, since they can issue anyone's token or give one person two accounts.
