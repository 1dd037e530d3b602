# Notes

## Open questions about the spec
None.

## What must always hold
1. Two movements that we marked as conflicting never have the intersection at the same time.
2. Both rings cross each barrier together, and each takes exactly the corridor's cycle, or in a
   retiming, the retiming's.
3. Someone who steps off the curb as the walk signal ends is across before the phase ends.
4. Nobody approves their own work, whether that was a draft or an edit to the cycle or the layout.
5. What was approved never changes, and any edit needs fresh approval.
6. A technician is only ever shown a version that's approved now, and no reply to them tells what
   any other says.
7. Nobody acts with a token or a role that has been taken away, even by a request that they'd
   started to send. Once the admin is told that it's gone, nothing more takes effect by it.
8. No plan that breaks a safety rule is saved or approved, and no plan that keeps them all is called
   unsafe. The safety rules are 1 to 3, and these:
   - Every phase is for one of the intersection's movements, and has at least 3.0 s of yellow.
   - A phase has a walk time just if its movement has a crossing, and that's no longer than its
     green.
   - Phases of the two rings that serve one movement and overlap in time start together, and have
     the same green, yellow, all-red and walk.
   - A movement that has a crossing or a marked conflict has a phase in at least one ring.
9. Nobody reviews a new version whose exact timings they once drafted at that intersection.
10. An upgrade takes no approved plan away from technicians. It changes no version's status, timings
    or contributors, and all that was saved still reads back.
11. A retiming takes effect wholly or not at all, even in a race or a crash. It never takes away an
    intersection's approved plan without giving it another, and every approved plan has its
    corridor's cycle.
12. Activation approves only timings that an independent reviewer approved, and that are safe at the
    new cycle with the layout as it stands.
13. Until activation, nothing done in a retiming changes which timings technicians get, or tells
    them its cycle or timings.
14. A comparison lists every difference between the two timings, and between the two layouts if both
    are known, and nothing that's the same in both.
15. Asking for a comparison changes nothing, and isn't work on any plan.
16. No version stays staged once a later approval has changed the plan in force there, unless that
    approval came before the upgrade that brought this rule.
17. Unless they ask for another, a reviewer is shown every difference from the plan last in force,
    in its timings and, where known, its crossings and conflicts.

## Other rules
- A phase holds the intersection from the start of its green to the end of its all-red. A
  conflicting phase may start at the very moment that it ends.
- An all-red may be 0.
- The walk signal starts with its phase's green. Clearance may run through the yellow and the
  all-red, and is rounded up to a tenth of a second.
- A movement may have several phases, in either ring. So where one ring has nothing of its own to
  serve, it can repeat the other's phase. A movement with no crossing and no conflict needs none.
- All of a plan's faults are listed. There's one for each pair of phases that disagree, and one for
  each unserved movement, by rising id.
- The cycle report judges plans as they were approved, and stretches no green. So every plan fails
  under any cycle but the present one.
- A plan's `shortest_cycle` is only a floor. There may be no greens that make it safe at that cycle.
- An intersection has one plan. At most one everyday version of it is a draft or submitted, and at
  most one in a retiming is a draft, submitted or staged. Any engineer may draft the next of either
  kind, which replaces only the one of that kind. Even a draft has to be safe.
- Only its author submits a version. It gets one review, which is final.
- A version is the work of everyone who, since the last approved version at that intersection was
  drafted, has drafted one there, added a movement, or changed the cycle, a crossing or a conflict.
  None of them may approve or reject it, even if the change was undone. A lapsed approval doesn't
  count as the last. At a new intersection, whoever set the corridor's cycle is one of them.
- Laying out an intersection is work too, so whoever added its movements can't review its first
  plan. A small office needs one reviewer who stays out of that.
- A new version is also the work of everyone who has ever drafted the same timings there, whatever
  became of their version. Each ring has to have the same phases in the same order, equal in every
  field. A technician isn't shown anyone who is a contributor for that reason alone.
- A retiming's version is also the work of its opener, and of everyone who has drafted in that
  retiming at that intersection. A draft of either kind is work on the next version of both kinds.
- A retiming's version is the last approved one only from activation, and then even if a superseded
  one has a higher number. So whoever drafted there after it was drafted has work on the next.
- On activation, the opener counts as having set the cycle at each intersection that had no staged
  version, and at any that's added later. Activating or cancelling isn't work.
- A retiming's opener may review the next plan once the activated one has lapsed, since an
  independent reviewer approved that cycle there.
- A technician may know that other versions exist. An approved version's number, ids and
  contributors show that some were drafted before it, though not what they said.
- Everyday versions and a retiming's are numbered together, as they're drafted. So the one that a
  version is compared with may have a higher number. An empty `?from=` is the same as none.
- An approved version stands while a newer one is in progress, and until that's approved.
- A version that was approved before a safety rule came in stands even if it breaks that rule, and
  the cycle report lists it as failing. One that was still waiting can be submitted and rejected,
  but approving it gets 422 and changes nothing.
- A change to the cycle, a crossing or a conflict ends an approval at once, even if the plan would
  still pass, and makes drafts and submitted and staged versions lapse too. So does adding a
  movement with a crossing. Changing it back revives nothing. Setting what's already there, or
  adding a movement without a crossing, lapses nothing.
- A corridor has at most one open retiming. It stays open after a change to a layout. Changing the
  cycle directly cancels it, but is refused if that's to the retiming's own cycle.
- A retiming needs a staged version wherever one was ever approved, even if that has lapsed. A
  version that was only ever staged doesn't count as approved.
- In a closed retiming, another corridor's intersection still gets 404, and not 409.
- A corridor, an intersection, a movement or an account can't be renamed or removed. Names are
  compared exactly, so "Main", "main" and "Main " are three names.
- A new name can't be empty or only white space, which includes Unicode's spaces and the zero-width
  ones. Any other is kept as it's written, and so is a blank one that's already saved.
