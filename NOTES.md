# Notes

## Open questions
None.

## Rules that must always hold
1. Exactly one station has control, and it changes hands only when that station offers it and the station that it was offered to accepts.
2. Only the joystick at the station in control moves the ship. The one exception is that the instructor places it to begin an exercise.
3. No thruster pushes while it points into its forbidden sector, even as it swivels through.
4. Adding sideways force to a request never costs me any of its turn, however short the power is.
5. The thrusters never draw more power than there is, and a pod never swivels faster than it can.
6. The reply tells me exactly what part of my request isn't being met.
7. A datagram that arrives twice, or after a newer one, changes nothing.
8. Once the pods are at rest, the thrusters never push me ahead or astern by over 20 kN more than I asked for in that direction.
9. A trembling hand never keeps a pod in its forbidden sector, however many bow thrusters are tripped. From rest at any request, on full power, a forward force that wanders in a band of 20 kN and a turn that wanders in a band of 1,000 kN·m put no pod there for more than 10 seconds in all.
10. No part of the hull is ever over 1 cm beyond the quay's face, at any speed and in any weather.
11. I'm told `damaged` exactly when I've touched above 15 cm/s in this exercise, and `docked` only when I've earned it.
12. Beginning an exercise never changes who has control, and never makes a pod jump.
13. A tripped thruster gives no push and draws no power until it's restored.
14. Only the instructor trips or restores a thruster, and that never changes who has control or what they've asked for.
15. A reply is never over 2,000 bytes.
16. With all three bow thrusters tripped, I'm never pushed ahead or astern unasked by more than 20 kN, or 1 kN for each 100 kN·m of the turn that I asked for, whichever is more. That holds even while the pods swivel, and the turn may wait for it. Unasked means outside the span from zero to my forward request.
17. Once the pods are at rest, a turn that they could give with ease is met, however small it is.
18. A hand that moves by more than a tremble gets its answer at once, whether it jumps or moves smoothly, except where that would break rule 4.
19. At rest, on any power, the turn is met or is at least 95% of the hardest that the thrusters could give on that power at any angles.

## Other rules
- Holding the heading means meeting the turn that's asked for, even when that's zero. Nothing steers back to a compass heading.
- Rule 4 compares a request with the same one without its sideways force, sent at the same moment. A later request, a cut in power, a trip or a restore may cost turn while the pods come around.
- Forward force may send a pod across its sector, which can cost part of a hard turn for seven seconds.
- A station that goes silent keeps control, and its request stands.
- A datagram with a wild `seq` isn't "a newer one" in rule 7, so lower numbers still work. It's never forgotten.
- A request stands until the station in control sends another, even across a handover, so that the ship doesn't lurch.
- Thrust changes at once. Only swiveling takes time.
- A pod takes the shorter way around, even if that's through its forbidden sector, unless it's bound.
- A pod that enters its sector, or turns back inside it, is bound: it carries on through and then keeps out, going the long way around if it must. A forward force that would call it back isn't aimed for, so up to 20 kN may go unmet. That keeps rule 9.
- A pod is freed at once by a trip, a restore or a change in power, and by a request that's over 20 kN forward or 1,000 kN·m from the last one, or from the one that bound it. Time doesn't free it.
- A new request that's over 20 kN sideways from either of those frees it too, but not one with no sideways force, or one for which the pods would have to wait for the turn. Those would break rule 4. Repeating a request frees nothing.
- A pod that's freed inside its sector carries on through while the stern's force leans the way that it's going, however slightly.
- The pods swivel for sideways force only once the turn can be met in full at every step of the way. Until then they go where they would without it.
- With nothing asked of them, or no power, the pods stop where they are, or at an edge of a forbidden sector if they're in it.
- The bow thrusters that work share their load equally, and have no forbidden sector. Their push acts 120 m ahead of the middle, whichever are tripped.
- With all three tripped, the turn still comes first. So sideways force goes unmet, and any turn brings an unasked one. Forward force may give way to lessen that, by up to three times what it saves.
- While the pods swivel, the thrusters give a force only if it's at least three times the unasked force that comes with it.
- Within rule 8, the turn comes before both forces. A turn that needs rule 8's 20 kN uses it.
- Until the pods come around, even a moderate turn can push the ship sideways against the joystick, since the turn comes first.
- A turn beyond what the thrusters can give may take all of the force astern.
- A hard turn brings an unasked sideways force even at rest. With the pods pointing ahead, it also kicks the ship ahead until they come to rest, within rule 16.
- A pod doesn't cross its sector just to turn the ship harder, unless a trip would otherwise leave the turn short of rule 19's 95%. It doesn't set out to cross for a force, if the turn would then be met less well.
- When both forces can't be met, the thrusters give the most in total, which may not be in the joystick's proportions.
- The pods are aimed to push together, and never against each other. So near the thrusters' limits, some force may be unmet that other angles could give.
- After a stall, the ship makes up the lost time under its standing request, and then takes the commands that were waiting.
- A restart forgets every `seq`, so a late datagram from before it counts as new.
- Consoles that share a station's name count as one station, with one run of `seq`.
- The server exits with 2 if CONSOLES names an unknown console, or has no token for `center`.
- A corner within 1 mm of the quay's face is touching it. Leaning on the quay, however hard, isn't a touch.
- A ship that's placed on the face while moving toward it touches at that speed, in its first step. One that's placed up to 1 cm beyond the face is put back on it in that step.
- `docked` goes by the gaps and `ahead_m` as they're shown, to the centimeter, and by the exact speed.
- The gaps are always those of the berth's `side` of the ship, so a ship that lies the wrong way around is never `docked`.
- A station's exercise is `not_the_instructor`, even if it's also inside the quay.
- A station's `trip` or `restore` is `malformed`, and not `not_the_instructor`, if it names no bow thruster.
