# Notes

## Open questions about the spec
1. **Should a proposed cycle length stretch a plan's greens?** The spec says that a ring's total has
   to equal the cycle, and gives no way to rescale. So plans are judged as they were approved, and
   every one of them fails under any cycle but the present one. The answer says by how much.
2. **May pedestrian clearance run into the yellow and the all-red?** "Within its phase" is read as
   green, yellow and all-red together. A city that wants it over by the end of the green or the
   yellow needs a stricter rule. The walk signal itself may outlast the green and the yellow too, as
   with a 17 s walk on a 1 s green.
3. **Is a change to the cycle, a conflict or a crossing an "edit"?** It's taken as one, which is the
   safer reading. It ends the approval at once, even if the plan would still pass, and technicians
   then have no approved version there until a new one is approved.
4. **Is there a least yellow or all-red, and does every movement need a phase?** The spec gives no
   such rules, so either time may be 0 and a movement may go unserved. Reviewers have to judge that.
5. **Is laying out an intersection one's "own work"?** It's taken as such, just as changing it is,
   since a wrong crossing is as harmful when it's first entered. So whoever set the cycle or added
   the movements can't review the first plan there, and a small office needs one reviewer who stays
   out of it.
6. **May a technician know that other versions exist?** An approved version's number, ids and
   contributors show that some were drafted before it, though not what they said. They're left in.
7. **If both rings serve a movement at once, must they agree?** They needn't. So a plan can be
   approved in which one ring shows a movement green while the other shows it red. Nothing that
   conflicts goes then, but the plan doesn't say what that signal shows. The alternative is to
   refuse such phases unless they start together and have the same times.
8. **Does work stop being one's own once any later version is approved?** It does, even if that
   version didn't use it. Someone can then approve a colleague's exact copy of their own rejected
   timings, or the first plan to use a movement and crossing that they added. The alternative is to
   bar them from any version with the same timings, or with a phase for that movement, until someone
   else has approved one.

## What must always hold
1. Two movements that we marked as conflicting never have the intersection at the same time.
2. Both rings cross each barrier together, and each takes exactly the corridor's cycle.
3. Someone who steps off the curb as the walk signal ends is across before the phase ends.
4. Nobody approves their own work, whether that was a draft or an edit to the cycle or the layout.
5. What was approved never changes, and any edit needs fresh approval.
6. A technician is only ever shown a version that's approved now, and no reply to them tells what
   any other says.
7. Nobody acts with a token or a role that has been taken away, even by a request that they'd
   started to send.

## Other rules
- A phase holds the intersection from the start of its green to the end of its all-red. A
  conflicting phase may start at the very moment that it ends.
- The walk signal starts with its phase's green. A phase has a walk time if its movement has a
  crossing, and otherwise has none. Clearance is rounded up to a tenth of a second.
- A movement may have several phases, in either ring. So where one ring has nothing of its own to
  serve, it can repeat the other's movement.
- An intersection has one plan, with at most one version that's a draft or submitted. Any engineer
  may draft the next, which replaces that one. Even a draft has to be safe.
- Only its author submits a version. It gets one review, which is final.
- A version is the work of everyone who, since the last approved version at that intersection was
  drafted, has drafted one there, added a movement, or changed the cycle, a crossing or a conflict.
  None of them may approve or reject it, even if the change was undone. A lapsed approval doesn't
  count as the last. At a new intersection, whoever set the corridor's cycle is one of them.
- An approved version stands while a newer one is in progress, and until that's approved.
- A change to the cycle, a crossing or a conflict makes drafts and submitted versions lapse too.
  Changing it back revives nothing. Setting what's already there, or adding a movement, lapses
  nothing.
- A corridor, an intersection, a movement or an account can't be renamed or removed. Names are
  compared exactly, so "Main", "main" and "Main " are three names.
