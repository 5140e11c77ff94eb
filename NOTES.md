# Notes

## Open questions
None.

## Rules that must always hold
1. Exactly one station has control, and it changes hands only when that station offers it and the station that it was offered to accepts.
2. Only the joystick at the station in control moves the ship. The one exception is that the instructor places it to begin an exercise.
3. No thruster pushes while it points into its forbidden sector, even as it swivels through.
4. Adding sideways force to a request never costs me any of its turn, however short the power is. That compares it with the same request without its sideways force, sent at the same moment. A later request, a cut in power, a trip or a restore may cost turn while the pods come around.
5. The thrusters never draw more power than there is, and a pod never jumps or swivels faster than it can.
6. The reply tells me exactly what part of my request isn't being met.
7. A datagram that arrives twice, or after a newer one, changes nothing. One whose `seq` was refused for being too high doesn't count as newer, so lower numbers still work.
8. Once the pods are at rest, I'm never pushed ahead or astern unasked by more than 20 kN. Unasked means outside the span from zero to my forward request. With all three bow thrusters tripped, there's a limit even while the pods swivel, and the turn may wait for it: 20 kN, or 1 kN for each 100 kN·m of the turn that I asked for, whichever is more.
9. A trembling hand never keeps a pod in its forbidden sector, however many bow thrusters are tripped. From rest at any request, on full power, a forward force that wanders in a band of 20 kN and a turn that wanders in a band of 1,000 kN·m put no pod there for more than 10 seconds in all.
10. No part of the hull is ever over 1 cm beyond the quay's face, at any speed and in any weather.
11. I'm told `damaged` exactly when I've touched above 15 cm/s in this exercise, and `docked` only when I've earned it.
12. Only the instructor trips or restores a thruster, and a tripped one gives no push and draws no power until it's restored.
13. A reply is never over 2,000 bytes.
14. Once the pods are at rest, on any power, the turn is met or is at least 95% of the hardest that the thrusters could give on that power at any angles. One that they could give with ease is met, however small it is.
15. A hand that moves by more than a tremble gets its answer at once, whether it jumps or moves smoothly, except where that would break rule 4.

## Other rules

### Consoles
- A request stands until the station in control sends another, even across a handover, so that the ship doesn't lurch. A station that goes silent keeps control.
- Consoles that share a station's name count as one station, with one run of `seq`.
- After a stall, the ship makes up the lost time under its standing request, and then takes the commands that were waiting.
- A station's exercise is `not_the_instructor`, even if it's also inside the quay. But its `trip` or `restore` is `malformed` if it names no bow thruster.
- The server exits with 2 if CONSOLES names an unknown console, or has no token for `center`.

### When a request can't be met
- Holding the heading means meeting the turn that's asked for, even when that's zero. Nothing steers back to a compass heading.
- Within rule 8, the turn comes before both forces. So a turn that needs rule 8's 20 kN uses it, a hard one brings an unasked sideways force even at rest, and one that's beyond the thrusters may take all of the force astern.
- With all three bow thrusters tripped, sideways force goes unmet, and any turn brings an unasked one. Forward force may give way to lessen that, by up to three times what it saves.
- While the pods swivel, the thrusters give a force only if it's at least three times the unasked force that comes with it.
- When both forces can't be met, the thrusters give the most in total, which may not be in the joystick's proportions.
- The pods are aimed to push together, and never against each other. So near the thrusters' limits, some force may be unmet that other angles could give.

### Where the pods go
- Thrust changes at once. Only swiveling takes time.
- The pods swivel for sideways force only once the turn can be met in full at every step of the way. Until then they go where they would without it.
- With nothing asked of them, or no power, the pods stop where they are, or at an edge of a forbidden sector if they're in it.
- Forward force may send a pod across its sector, which can cost part of a hard turn for seven seconds. But a pod doesn't set out to cross for a force if the turn would then be met less well. Nor does it cross just to turn the ship harder, unless a trip would otherwise leave the turn short of rule 14's 95%.
- A free pod takes the shorter way around, even through its sector. One that enters its sector, or turns back inside it, is bound, which keeps rule 9:
  - It carries on through and then keeps out, going the long way around if it must. A forward force that would call it back isn't aimed for.
  - It's freed at once by a trip, a restore or a change in power, and by a request that's over 20 kN forward or 1,000 kN·m from the last one, or from the one that bound it.
  - A request that's over 20 kN sideways from either of those frees it too, unless it has no sideways force or the pods would have to wait for the turn. Those would break rule 4.
  - Neither time nor a repeated request frees it.
  - If it's freed inside its sector, it carries on through while the stern's force leans the way that it's going, however slightly.

### At the quay
- A corner within 1 mm of the quay's face is touching it. Leaning on the quay, however hard, isn't a touch.
- A ship that's placed on the face while moving toward it touches at that speed, in its first step. One that's placed up to 1 cm beyond the face is put back on it in that step.
- `docked` goes by the gaps and `ahead_m` as they're shown, to the centimeter, and by the exact speed. A ship that lies the wrong way around is never `docked`.
