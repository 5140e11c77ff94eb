# Notes

## Open questions
- **Does "holding the heading" mean an autopilot?** It's taken to mean that the turning moment that the joystick asks for is met first, even when that is zero. Nothing steers back to a compass heading, so the officer has to counter the wind's turning effect.
- **What is rule 4 measured against?** The same request without its sideways force, sent at the same moment. Pods that have gone abeam for one request may still be worse placed for the next, or for a later cut in power.
- **Where does forward force rank?** The spec puts only heading above sideways. Here the turn comes before both forces, and they share what's left.
- **What if the station in control goes silent?** The spec allows no way to change hands but an offer and an acceptance, so it keeps control, and its last request stands.
- **Is a datagram with a wild `seq` "a newer one" in rule 7?** No, or it would lock its console out. It's refused, and so are its copies, but lower numbers still work.
- **Should there be a quay?** The spec names none, so the water is open, and the consoles draw the berth.

## Rules that must always hold
1. Exactly one station has control, and it changes hands only when that station offers it and the station that it was offered to accepts.
2. Only the joystick at the station in control moves the ship.
3. No thruster pushes while it points into its forbidden sector, even as it swivels through.
4. Asking to move sideways never costs me the heading, however short the power is.
5. The thrusters never draw more power than there is, and a pod never swivels faster than it can.
6. The reply tells me exactly what part of my request isn't being met.
7. A datagram that arrives twice, or after a newer one, changes nothing.

## Other rules
- A request stands until the station in control sends another, even across a handover, so that the ship doesn't lurch.
- Thrust changes at once. Only swiveling takes time.
- A pod takes the shorter way around, even if that's through its forbidden sector.
- The pods swivel for sideways force only once the turn can be met in full at every step of the way. Until then they go where they would without it.
- With nothing asked of them, the pods stop where they are, or at the edge of a forbidden sector if they're in it.
- The three bow thrusters always share their load equally, and have no forbidden sector.
- While the pods swivel, the thrusters give a force only if it's at least three times the unasked force that comes with it.
- The turn is met even at the price of an unasked force, so a hard turn with the pods pointing ahead kicks the ship ahead and sideways until they come around. The last few percent of the hardest turn keep pushing it ahead or astern, by up to 330 kN.
- A pod doesn't cross its sector just to turn the ship harder, though the far side may give up to 2% more. Nor does it cross for a force, if the turn would then be met less well.
- When both forces can't be met, the thrusters give the most in total, which may not be in the joystick's proportions.
- Once a console has sent 100 different `seq`s that were too high, each further one also rules out all those above it, so that memory stays bounded.
- Consoles that share a station's name count as one station, with one run of `seq`.
- The server exits with 2 if CONSOLES names an unknown console, or has no token for `center`.
