# Reviews

## 2027-01-07, of a0b47fd

P is README.md's 60 s plan for Main and Oak.

### Bugs
1. **An activation goes through after its caller's token or role has been taken away.** It's minor,
   since the window is short and only reviewed plans take effect.
   - **Input:** A 60 s corridor has 200 intersections like Main and Oak, each with P approved and a
     plan staged in a retiming for 61 s. Ann sends `POST /retimings/:id/activate`. 0.2 s later, the
     admin sends `DELETE /accounts/:id/token` for her.
   - **Right answer:** Rule 7 of NOTES.md says that nobody acts with a token or a role that has been
     taken away, "even by a request that they'd started to send". So if the admin is answered while
     the retiming is still open, the activation has to get 401 and change nothing. It would also do
     for the admin's answer to come only once the activation is over.
   - **What it did:** The admin got 204 at 0.21 s. After that, Ann's `GET /corridors` got 401, the
     retiming read as `open`, and a technician got the 60 s plan. At 0.98 s her activation got 200,
     and the technician then got the 61 s plan. Replacing her token or setting her roles to `[]`
     went the same way. It happened in 6 tries of 6, and in 6 of 6 with 20 intersections and a
     delay of 0.02 s. With the largest layouts, an activation runs for 2 s or more. I didn't see it
     in 100 tries with a review, which takes only milliseconds.

### For the owner to decide
Each of these follows from README.md or NOTES.md, but could hurt someone. I saw each one happen.
1. **Activation undoes a later safety fix, with no warning.** Stage a 90 s plan with 3 s yellows, and
   then approve an everyday plan that raises the southbound yellow to 4.5 s. Activation gets 200 and
   puts it back to 3 s. The staged plan's default comparison lists only greens. Should an everyday
   approval send a staged plan back for review?
2. **A technician is always told `"changes": []`,** even when that yellow has just changed. The reply
   looks like a first version's, and the ticket asked for a comparison. This is NOTES.md's open
   question. Should they see the plan that was last in force, or be told that the list is withheld?
3. **Saving a draft twice hides its changes from the default comparison.** With a 4.5 s yellow
   approved, draft one of 3 s twice and submit the second. The reviewer gets `"changes": []`, against
   the first draft. Should the default be the approved version?
4. **Someone can approve their own rejected plan, barely changed.** A lead who is an engineer and a
   reviewer drafts a plan, which is rejected, and another is approved. A colleague then submits the
   lead's plan with its rings swapped, or with a barrier at the end of both. The street would see
   the very same signals, but the lead's approval gets 201. So it does with 0.1 s more of walk. An
   exact copy gets 403.
5. **One engineer's slip takes away a whole corridor's approved plans.** Set the cycle to 600 and
   back to 60. Technicians get 404 until each plan is approved again, and the cycle report lists
   nothing as failing, since it leaves out intersections with no approved plan.
6. **Some plans that no signal should run are called safe.** One with a 0.1 s green, a 0.1 s walk
   signal and no all-red was approved. So was one that leaves 7 s to cross 21.6 m, after the walking
   speed was given as 3.5, which is the usual figure in feet a second. Should the limits be tighter?
7. **The cycle report fails every plan at any other cycle,** so `failing` tells a reviewer nothing
   there. Only `too_short` tells the plans apart, and `false` doesn't promise that any greens work.
8. **An upgrade leaves old harm in place.** A plan with no yellow that the first release approved
   still goes to technicians, with no sign of that. And someone who laid out an intersection under
   that release could approve its waiting plan after the upgrade.

### What else I tried, and found right
All of it was through the running server, on Postgres.
- **Edges and odd input:** clearance and overlap to a tenth of a second, numbers in odd forms,
  unknown and repeated fields, odd names and comments, and bad queries. Nothing got a 500.
- **Strangers and repeats:** no token, a wrong one, the admin, and a technician asking for hidden
  versions. An idempotency key was reused with another body, by another person, and after a demotion.
- **Callers at once:** 40 rounds of races among reviews, edits, drafts, repeats, and opening,
  cancelling and activating a retiming, and then 16 clients drafting and approving together.
- **A restart:** killing the server during an activation left all 200 old plans in force. Sending it
  again with the same key activated it once.
- **Comparisons:** all 1,600 pairs of 40 random plans matched a separate model.
- **Size:** with 3,000 versions at one intersection, drafting and approving took under 0.1 s, and
  paging missed none. With 200 intersections, each with 64 movements, 2,016 conflicts (loaded by
  SQL) and 128 phases, the cycle report took 1.3 s and an activation 2.1 s. In 2 of 5 tries while
  someone else kept saving plans, once on another corridor, that activation got 503 after 7 to
  10 s. Sending it again once they'd stopped worked, so I don't count that as a bug.
