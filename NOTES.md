# Notes

## Open questions
- **Does "holding the heading" mean an autopilot?** It's taken to mean that the turning moment that the joystick asks for is met first, even when that is zero. Nothing steers back to a compass heading, so the officer has to counter the wind's turning effect.
- **What is rule 4 measured against?** The same request without its sideways force, sent at the same moment. Pods that have gone abeam for one request may still be worse placed for the next, or for a later cut in power. With 1,200 kN sideways and 60,000 kN·m, a cut to 2 MW leaves up to a fifth of the turn unmet for the 20 seconds that they take to come around. The alternative is to refuse such sideways force even on full power.
- **Where does forward force rank?** The spec puts only heading above sideways. Here the turn comes before both forces, and they share what's left. But forward force may send a pod across its sector, which can cost part of a hard turn for seven seconds. The alternative is to go without that force for as long as the turn needs the pod.
- **What if the station in control goes silent?** The spec allows no way to change hands but an offer and an acceptance, so it keeps control, and its last request stands.
- **Is a datagram with a wild `seq` "a newer one" in rule 7?** No, or it would lock its console out. It's refused, and so are its copies, but lower numbers still work.
- **Which should give way after 100 wild numbers?** Memory is bounded, so either some good numbers are lost or a copy may be obeyed. Here each further wild number rules out all those above it. A console that then climbs that far, which is at least a billion, can neither steer nor hand over until a restart. The alternative is to forget wild numbers after a few minutes, and have rule 7 cover them only that long.
- **Should there be a quay?** The spec names none, so the water is open, and the consoles draw the berth.

## Rules that must always hold
1. Exactly one station has control, and it changes hands only when that station offers it and the station that it was offered to accepts.
2. Only the joystick at the station in control moves the ship.
3. No thruster pushes while it points into its forbidden sector, even as it swivels through.
4. Adding sideways force to a request never costs me any of its turn, however short the power is.
5. The thrusters never draw more power than there is, and a pod never swivels faster than it can.
6. The reply tells me exactly what part of my request isn't being met.
7. A datagram that arrives twice, or after a newer one, changes nothing.
8. Once the pods are at rest, the thrusters never push me ahead or astern by over 20 kN more than I asked for in that direction.
9. A trembling hand never keeps a pod in its forbidden sector. From rest in a sideways walk of 600 to 1,600 kN, on full power and with no turn, a forward force that wanders in any band of 20 kN puts no pod there for more than 10 seconds in all.

## Other rules
- A request stands until the station in control sends another, even across a handover, so that the ship doesn't lurch.
- Thrust changes at once. Only swiveling takes time.
- A pod takes the shorter way around, even if that's through its forbidden sector.
- A pod that has entered its sector carries on through while the stern's force leans the way that it's going, however slightly. No request is smoothed or delayed for that.
- The pods swivel for sideways force only once the turn can be met in full at every step of the way. Until then they go where they would without it.
- With nothing asked of them, or no power, the pods stop where they are, or at the edge of a forbidden sector if they're in it.
- The three bow thrusters always share their load equally, and have no forbidden sector.
- While the pods swivel, the thrusters give a force only if it's at least three times the unasked force that comes with it.
- Within rule 8, the turn comes before both forces. At rest it's met, or is at least 95% of the hardest that the thrusters could give on that power at any angles. A turn that needs rule 8's 20 kN uses it.
- A hard turn brings an unasked sideways force. With the pods pointing ahead, it also kicks the ship ahead until they come to rest.
- A pod doesn't cross its sector just to turn the ship harder, though the far side may give up to 5% more. Nor does it set out to cross for a force, if the turn would then be met less well.
- When both forces can't be met, the thrusters give the most in total, which may not be in the joystick's proportions.
- The pods are aimed to push together, and never against each other. So near the thrusters' limits, some force may be unmet that other angles could give.
- After a stall, the ship makes up the lost time under its standing request, and then takes the commands that were waiting.
- A restart forgets every `seq`, so a late datagram from the last exercise counts as new.
- Consoles that share a station's name count as one station, with one run of `seq`.
- The server exits with 2 if CONSOLES names an unknown console, or has no token for `center`.
