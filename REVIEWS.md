# Reviews

## 2027-01-07, of a0b47fd

P is README.md's 60 s plan for Main and Oak.

### Bugs
1. **An activation goes through after its caller's token or role has been taken away.** It's minor,
   since the window is short and only reviewed plans take effect.
   - **Input:** A 60 s corridor has 200 intersections like Main and Oak, each with P approved and a
     plan staged in a retiming for 61 s. Ann sends `POST /retimings/:id/activate`. 0.2 s later, the
     admin sends `DELETE /accounts/:id/token` for her.
   - **Right answer:** Rule 7 of NOTES.md says that nobody acts with a token or a role that has been
     taken away, "even by a request that they'd started to send". So if the admin is answered while
     the retiming is still open, the activation has to get 401 and change nothing. It would also do
     for the admin's answer to come only once the activation is over.
   - **What it did:** The admin got 204 at 0.21 s. After that, Ann's `GET /corridors` got 401, the
     retiming read as `open`, and a technician got the 60 s plan. At 0.98 s her activation got 200,
     and the technician then got the 61 s plan. Replacing her token or setting her roles to `[]`
     went the same way. It happened in 6 tries of 6, and in 6 of 6 with 20 intersections and a
     delay of 0.02 s. With the largest layouts, an activation runs for 2 s or more. I didn't see it
     in 100 tries with a review, which takes only milliseconds.

### For the owner to decide
Each of these follows from README.md or NOTES.md, but could hurt someone. I saw each one happen.
1. **Activation undoes a later safety fix, with no warning.** Stage a 90 s plan with 3 s yellows, and
   then approve an everyday plan that raises the southbound yellow to 4.5 s. Activation gets 200 and
   puts it back to 3 s. The staged plan's default comparison lists only greens. Should an everyday
   approval send a staged plan back for review?
2. **A technician is always told `"changes": []`,** even when that yellow has just changed. The reply
   looks like a first version's, and the ticket asked for a comparison. This is NOTES.md's open
   question. Should they see the plan that was last in force, or be told that the list is withheld?
3. **Saving a draft twice hides its changes from the default comparison.** With a 4.5 s yellow
   approved, draft one of 3 s twice and submit the second. The reviewer gets `"changes": []`, against
   the first draft. Should the default be the approved version?
4. **Someone can approve their own rejected plan, barely changed.** A lead who is an engineer and a
   reviewer drafts a plan, which is rejected, and another is approved. A colleague then submits the
   lead's plan with its rings swapped, or with a barrier at the end of both. The street would see
   the very same signals, but the lead's approval gets 201. So it does with 0.1 s more of walk. An
   exact copy gets 403.
5. **One engineer's slip takes away a whole corridor's approved plans.** Set the cycle to 600 and
   back to 60. Technicians get 404 until each plan is approved again, and the cycle report lists
   nothing as failing, since it leaves out intersections with no approved plan.
6. **Some plans that no signal should run are called safe.** One with a 0.1 s green, a 0.1 s walk
   signal and no all-red was approved. So was one that leaves 7 s to cross 21.6 m, after the walking
   speed was given as 3.5, which is the usual figure in feet a second. Should the limits be tighter?
7. **The cycle report fails every plan at any other cycle,** so `failing` tells a reviewer nothing
   there. Only `too_short` tells the plans apart, and `false` doesn't promise that any greens work.
8. **An upgrade leaves old harm in place.** A plan with no yellow that the first release approved
   still goes to technicians, with no sign of that. And someone who laid out an intersection under
   that release could approve its waiting plan after the upgrade.

### What else I tried, and found right
All of it was through the running server, on Postgres.
- **Edges and odd input:** clearance and overlap to a tenth of a second, numbers in odd forms,
  unknown and repeated fields, odd names and comments, and bad queries. Nothing got a 500.
- **Strangers and repeats:** no token, a wrong one, the admin, and a technician asking for hidden
  versions. An idempotency key was reused with another body, by another person, and after a demotion.
- **Callers at once:** 40 rounds of races among reviews, edits, drafts, repeats, and opening,
  cancelling and activating a retiming, and then 16 clients drafting and approving together.
- **A restart:** killing the server during an activation left all 200 old plans in force. Sending it
  again with the same key activated it once.
- **Comparisons:** all 1,600 pairs of 40 random plans matched a separate model.
- **Size:** with 3,000 versions at one intersection, drafting and approving took under 0.1 s, and
  paging missed none. With 200 intersections, each with 64 movements, 2,016 conflicts (loaded by
  SQL) and 128 phases, the cycle report took 1.3 s and an activation 2.1 s. In 2 of 5 tries while
  someone else kept saving plans, once on another corridor, that activation got 503 after 7 to
  10 s. Sending it again once they'd stopped worked, so I don't count that as a bug.

## 2027-01-07, second review, of 413998a

The code is the same as above, so I looked where that review didn't. P is the same plan.

### Bugs
1. **An approval or a change of cycle goes through after its caller's role has been taken away.**
   This breaks the same rule as the bug above, which is still open. But it isn't only activation, as
   that review and README.md's "Only tested" suggest, and it isn't only reviewed plans that take
   effect. It's still minor, since the window is under 0.1 s.
   - **Input, for an approval:** Ann submits P. Rae sends `POST /versions/:id/review` to approve it.
     1 ms later, the admin sends `PUT /accounts/:id/roles` for Rae, with `{"roles": []}`.
   - **Input, for a cycle:** A corridor has 20 intersections like Main and Oak, each with an approved
     plan. Bob, an engineer, sends `PUT /corridors/:id/cycle` with another cycle. 2 ms later, the
     admin sets his roles to `[]`.
   - **Right answer:** By rule 7 of NOTES.md, if the admin is answered before the write has taken
     effect, it has to get 403 and change nothing. It would also do for the admin's answer to wait.
   - **What it did:** The admin got 200. After that, Rae's `GET /corridors` got 403, and the version
     still read as `submitted`. Then her review got 201, and a technician got the plan. That happened
     in 190 tries of 200. Likewise Bob got 403 on a read while a technician still got the approved
     plan, and then his change got 200 and lapsed all 20 plans. That happened in 10 tries of 10, and
     in 10 of 10 with 200 intersections and a delay of 10 ms.
   - Revoking the token, in place of the role, went right on these two routes, in 400 tries with a
     review and 8 with a cycle. So a test of the fix needs both.

I found no other bug.

### For the owner to decide
These are beside the eight above. I saw each one happen.
1. **A reviewer isn't shown that the layout was loosened.** With P approved, a lead who is an
   engineer and a reviewer unmarks southbound's conflict with Oak, and shortens the crossing from
   21.6 m to 2.16 m. Ann drafts P again, and Rae gets `"changes": []`. The lead is listed as a
   contributor, but no route says what they edited, or gives the earlier layout. Once Rae approves,
   the lead's edits count as reviewed. The lead then approved Ann's plan that has southbound and Oak
   green together, and leaves 5 s to cross. Should a comparison list the layout's changes too?
2. **A reviewer can't take back a mistaken approval, even while it's only staged.** Rejecting it gets
   409, and cancelling the retiming gets 403. Any engineer can still activate it, even after that
   reviewer's role has been taken away. Only an engineer can stop it.
3. **Setting the cycle to an open retiming's own cycle throws everything away.** It's an easy slip
   for someone who means to activate. It got 200, cancelled the retiming, and lapsed both the staged
   plan and the approved one, which all need drafting and reviewing again. Should it get 409?
4. **A technician isn't told that the plan on the street has lapsed.** They get the very same 404 as
   for an intersection that doesn't exist, even if that plan may no longer be safe.
5. **An `Idempotency-Key` lasts only a day,** which is the server library's rule, though README.md
   says "done once" with no limit. With its record aged by SQL, a repeated draft was saved again, and
   replaced a colleague's submitted version.
6. **A misspelled query name is ignored.** `/changes?form=1` gets 200 with the default comparison,
   and only `from_version_id` shows that. `/versions?intersection=1` lists every intersection's.
7. **`/healthz` says `ok` while the database is unreachable,** though reading a plan gets 503.

### What else I tried, and found right
All of it was through the built server, on Postgres 15.
- **Upgrades from five earlier builds,** from the first release to the one before comparisons, with
  rows that each had saved itself, including an open retiming. All versions read back the same, an
  old idempotency key still worked, and each corridor could then be retimed. The four builds from
  before retimings refused the upgraded database. The last still starts, and has the same tables.
- **A failing database:** two copies of the server did 120 retimings while a proxy cut 661 of their
  connections. Each write was retried with its key, and none was lost or done twice. The server also
  came back by itself after an outage, and worked on after `pg_dump` and `pg_restore`.
- **Two copies at once:** starting together on an empty database, repeating each other's writes, and
  racing for the 200th intersection and the 64th movement.
- **Safety:** 9,000 random plans, with many ties and near misses, against a separate checker that
  steps through each tenth of a second. It agreed with `check` and with saving on all of them, and
  the database accepted all 984 safe ones. A plan with 703 faults got them all in its 422.
- **Long histories:** 40 retimings of 200 intersections, and then a city of 322,400 versions (copied
  by SQL). No request that I timed took over 1.3 s. With 1,500 nearly equal plans of 128 phases by
  someone else, a draft took 0.2 s. Activating 200 ordinary plans worked in 10 tries of 10 while
  three clients kept drafting.
- **README.md's examples,** run as they're written, apart from the port.
