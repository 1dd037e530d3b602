# Notes

## What must always hold
1. No plan that breaks a safety rule is saved or approved, and no plan that keeps them all is called
   unsafe. These are the safety rules:
   - Two movements that are marked as conflicting never have the intersection at the same time.
   - Both rings cross each barrier together, and each takes exactly the corridor's cycle, or in a
     retiming, the retiming's.
   - Someone who steps off the curb as the walk signal ends is across before the phase ends.
   - Every phase is for one of the intersection's movements, and has at least 3.0 s of yellow.
   - A phase has a walk time just if its movement has a crossing, and that's no longer than its
     green.
   - Phases of the two rings that serve one movement and overlap in time start together, and have
     the same green, yellow, all-red and walk.
   - A movement that has a crossing or a marked conflict has a phase in at least one ring.
2. Nobody reviews their own work. That's a draft, an edit to the cycle or the layout, or a new
   version whose exact timings they once drafted at that intersection.
3. What was approved never changes, and any edit needs fresh approval.
4. A technician is only ever shown a version that's approved now, and no reply to them tells what
   any other says. Until a retiming is activated, nothing done in it changes which timings they get,
   or tells them its cycle or timings.
5. Nobody acts with a token or a role that has been taken away, even by a request that they'd
   started to send. Once the admin is told that it's gone, nothing more takes effect by it.
6. An upgrade takes no approved plan away from technicians. It changes no version's status, timings
   or contributors, and all that was saved still reads back.
7. A retiming takes effect wholly or not at all, even in a race or a crash. It never takes away an
   intersection's approved plan without giving it another, and every approved plan has its
   corridor's cycle.
8. Activation approves only timings that an independent reviewer approved, and that are safe at the
   new cycle with the layout as it stands.
9. No version stays staged once a later approval has changed the plan in force there, unless that
   approval came before the upgrade that brought this rule.
10. A comparison lists every difference between the two timings, and between the two layouts if both
    are known, and nothing that's the same in both. Unless a reviewer asks for another version, it's
    with the plan last in force.
11. Asking for a comparison changes nothing, and isn't work on any plan.

## Other rules

### Checking a plan
- A conflicting phase may start at the very moment that another's all-red ends.
- The walk signal starts with its phase's green. Clearance may run through the yellow and the
  all-red, and is rounded up to a tenth of a second.
- A movement may have several phases, in either ring.
- A plan gets one fault for each pair of phases that disagree, and one for each unserved movement,
  by rising id.
- The cycle report judges plans as they were approved, and stretches no green. So every plan fails
  under any cycle but the present one.

### Versions
- Any engineer may draft an intersection's next version, even if that replaces a colleague's. Only
  its author submits it. It gets one review, which is final.
- Everyday versions and a retiming's are numbered together, as they're drafted. So the one that a
  version is compared with may have a higher number. An empty `?from=` is the same as none.
- A change to the cycle or the layout lapses a version even if its plan would still pass, and
  changing it back revives nothing. Setting what's already there lapses nothing, and isn't work.

### Whose work a version is
- Work counts from when the intersection's last approved version was drafted, even if it was later
  undone. An approval that has lapsed doesn't count as the last. A draft of either kind is work on
  the next version of both kinds.
- A retiming's version is the last approved one only from activation, and then even if a superseded
  one has a higher number. So whoever drafted there after it was drafted has work on the next.
- Whoever set a corridor's cycle has work on the first plan of any intersection that's added later.
  So has whoever added its movements, so a small office needs one reviewer who stays out of both.
- From activation, a retiming's opener counts as having set the cycle, except where a version was
  staged. There they may review the next plan, even once the activated one has lapsed. Activating or
  cancelling isn't work.

### Retimings
- A retiming stays open after a change to a layout.
- An intersection whose approved version has lapsed still needs a staged one. A version that was
  only ever staged doesn't count as approved.
- In a closed retiming, another corridor's intersection gets 404, and not 409.

### Names
- A corridor, an intersection, a movement or an account can't be renamed or removed.
- A name is kept as it's written and compared exactly, so "Main", "main" and "Main " are three names.
  A new one can't be empty or only white space, which includes Unicode's spaces and the zero-width
  ones.
