# Reviews

## 2027-01-08, after trips were added
One small bug, and three gaps for the owner. Requests are (forward kN, sideways kN, turn kN·m), and each figure is from the built server.

### Bug
**With all three bow thrusters tripped, a very small turn is never given.** It does little harm, since the most that was seen missing is 13 kN·m, and `unmet` shows it.
- Input: on a fresh ship, send (0, 600, 0) and wait 30 seconds. Trip `bow_1`, `bow_2` and `bow_3`, send (0, 0, 12), and wait 40 seconds.
- Right answer: a `delivered` turn of 12. NOTES.md says that at rest the turn is met, or is at least 95% of the hardest that the thrusters could give, and makes no exception for a small one.
- What it did: `delivered` is (0, 0, 0), and both pods are `idle` at their targets, 110° and 70°. (0, 0, 13) does the same, while (0, 0, 14) is met.

### For the owner to decide
NOTES.md or README.md allows each of these, but they could hurt a user.
1. **Should a gentle turn kick the ship ahead when all three are tripped?** On a fresh ship, trip all three and send (-300, 0, 7000). The officer asked for astern and gets 778 kN ahead, which is 309 a second later and 68 after six seconds. With none tripped, the same request gave 0, 0 and 37 at those times. The kick was accepted for a hard turn, and this is 2% of the hardest.
2. **Should rule 9 cover a hand that also asks for a little turn?** Trip all three, send (0, 600, -5000), and wait 30 seconds. Then change between (-10, 600, -5000) and (10, 600, -5000) every half second. A pod is `in_forbidden_sector` for 55 seconds of 60, though the turn is still met. With no turn, or with none tripped, no pod goes there. A turn on the spot does it even with none tripped: 55 seconds for (±10, 0, -10000). Rule 9 begins with "never", but its figures cover only a walk with no turn.
3. **Should a datagram from before a restart be able to steer?** `center` sends (1600, 0, 0) with `seq` 5000, and the server is restarted. `center` starts again at 1, and then a copy of the old datagram arrives. It's obeyed, and the officer's (0, 0, 0) with `seq` 2 is `out_of_order`. The ship stays at full ahead until the console takes up `last_seq`.

The owner has already settled the silent station and the `seq` ceiling, so they aren't asked again.

### What else was tried, with no bug found
- On the built server: strangers and near-miss tokens, datagrams of 1,199 to 5,000 bytes, long and odd text in names, numbers at and past their limits, 3,000 trips and restores in bursts, 500 races of a withdrawal against two acceptances with every datagram sent twice, a stall of 31 seconds over an open offer, bad values of CONSOLES, and README.md's example.
- 10,000 random pairs of requests, on any power and with any number tripped, against separate models of the hardest turn and the best forces. The pods always came to rest, and no command or step took over 40 ms. Only the bug above broke the 95% rule. Near the thrusters' limits, the forces can fall well short of what other angles could give, as NOTES.md says.
- 2,240 trembling hands, with any number tripped. None of the 842 that rule 9's figures cover kept a pod in its sector.
- 1,943 random five-minute runs at a quay, up to the strongest weather. No corner passed the face, and steps ten times finer changed no gentle touch by over 2 cm/s.

## 2027-01-08, a second look at the same code
One new bug, and three more gaps for the owner. The code hasn't changed, so the findings above still stand. The figures in the bug and the gaps are from the built server.

### Bug
**With two or three bow thrusters tripped, a hand that trembles in a hard turn keeps a pod stopped, which loses up to half of the turn and pushes the ship ahead.** `unmet` shows it, but it lasts as long as the tremble does.
- Input: on a fresh ship, send (-300, 0, 0) and wait 31 seconds. Trip `bow_1` and `bow_2`, send (0, 0, 227000), and wait 25 seconds. Then change between (0, 0, 228000) and (0, 0, 227000) every half second, for a minute.
- Right answer: the pod crosses its sector once at most, and then the turn is met, with no more than 20 kN ahead. Each of those requests gets that when it's held steady. Rule 9 says that a trembling hand never keeps a pod in its sector, and SPEC.md puts the heading first. Rule 9's figures don't cover a turn, but unlike in the first review's question 2, the turn here is lost.
- What it did: `port_pod` was `in_forbidden_sector` for 54 seconds of 60, and never got across. On average, `delivered` had a turn of 142,000 and 217 kN ahead.
- With all three tripped, 191,000 and 192,000 do the same, and the turn averages 106,000. So do 191,607 and 191,608, a tremble of 1 kN·m. With none tripped, 191,000 and 192,000 are both met.

### For the owner to decide
NOTES.md allows each of these, but they could hurt a user.
1. **Should a moderate turn push the ship sideways against the joystick?** With nothing tripped, send (0, 600, 0) and wait 30 seconds. Then send (0, -600, 50000), as if to check the walk and straighten up. The officer asked for port, and gets 417 kN to starboard for 12 seconds, which adds about 6 cm/s toward a quay there. A touch above 15 does damage. With no turn, there's no such push. NOTES.md warns of one only in a hard turn, and this is 16% of the hardest.
2. **With all three tripped, should a hand that trembles about the center drive the ship ahead?** On a fresh ship, trip all three, and change between (0, 0, 1000) and (0, 0, -1000) every half second. The pods never come to rest, so rule 8 never applies, and the kick in the first review's question 1 never ends. It averages 167 kN, and in a minute the ship has gone 5.4 m ahead and is making 0.35 knots. A docking allows 5 m and 0.1 knots. With none tripped, the ship doesn't move.
3. **Should full astern give nothing astern when the joystick is also hard over?** On a fresh ship, (-1600, 0, 400000) comes to rest at 20 kN ahead, with a turn of 309,101. If the pods were pointing astern beforehand, it gives 329 kN astern and a turn of 307,514. So all of the braking is given up for 0.5% more turn, though both turns are well over NOTES.md's 95%.

### What else was tried, with no bug found
On the built server:
- Odd JSON: numbers such as 5e-324, -0.0 and 1e999, a repeated key, deep nesting, an empty datagram, and wrong shapes of `berth` and `thruster`. A misspelled `berth` key gives `ok` and open water. A whole number with a point is taken in an exercise, but is `malformed` as `available_kw`.
- Joysticks and trips that queued up during 20 stalls, which were all taken in order, and a second server on the same port.
- 16,000 random joysticks, on short and full power and with any number tripped. The slowest reply took 3.4 ms.

Through a caller that runs the same modules without the clock:
- 1,500 requests in a row with none tripped, against the code from before trips were added. The thrusts and angles were identical, as the ticket asks.
- 2,500 requests, each from six starting angles. With power and pod thrust to spare, force went unmet only where the bow was flat out or all tripped. Forward force can give way to lessen an unasked sideways one with two tripped as well, though NOTES.md says so only of three.
- 2,200 hands that tremble in forward force, sideways force, turn or all three, mostly in hard turns. Only the bug above cost over 1% of a hard turn on average.
- 700 changes of forward force in a turn, and 500 swivels with no turn, against NOTES.md's seven seconds and its three times the unasked force. The turn stayed short for longer just twice, where rule 8 ruled out the push ahead that it needed.
- 120 dockings, each also turned, mirrored and moved to the chart's corners. The verdicts, times, gaps and touches agreed, and none was `docked` early.
- A week of the strongest wind and current, in open water and along a quay.
