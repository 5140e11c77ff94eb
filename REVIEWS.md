# Reviews

## 2027-01-08, after trips were added
One small bug, and three gaps for the owner. Requests are (forward kN, sideways kN, turn kN·m), and each figure is from the built server.

### Bug
**With all three bow thrusters tripped, a very small turn is never given.** It does little harm, since the most that was seen missing is 13 kN·m, and `unmet` shows it.
- Input: on a fresh ship, send (0, 600, 0) and wait 30 seconds. Trip `bow_1`, `bow_2` and `bow_3`, send (0, 0, 12), and wait 40 seconds.
- Right answer: a `delivered` turn of 12. NOTES.md says that at rest the turn is met, or is at least 95% of the hardest that the thrusters could give, and makes no exception for a small one.
- What it did: `delivered` is (0, 0, 0), and both pods are `idle` at their targets, 110° and 70°. (0, 0, 13) does the same, while (0, 0, 14) is met.

### For the owner to decide
NOTES.md or README.md allows each of these, but they could hurt a user.
1. **Should a gentle turn kick the ship ahead when all three are tripped?** On a fresh ship, trip all three and send (-300, 0, 7000). The officer asked for astern and gets 778 kN ahead, which is 309 a second later and 68 after six seconds. With none tripped, the same request gave 0, 0 and 37 at those times. The kick was accepted for a hard turn, and this is 2% of the hardest.
2. **Should rule 9 cover a hand that also asks for a little turn?** Trip all three, send (0, 600, -5000), and wait 30 seconds. Then change between (-10, 600, -5000) and (10, 600, -5000) every half second. A pod is `in_forbidden_sector` for 55 seconds of 60, though the turn is still met. With no turn, or with none tripped, no pod goes there. A turn on the spot does it even with none tripped: 55 seconds for (±10, 0, -10000). Rule 9 begins with "never", but its figures cover only a walk with no turn.
3. **Should a datagram from before a restart be able to steer?** `center` sends (1600, 0, 0) with `seq` 5000, and the server is restarted. `center` starts again at 1, and then a copy of the old datagram arrives. It's obeyed, and the officer's (0, 0, 0) with `seq` 2 is `out_of_order`. The ship stays at full ahead until the console takes up `last_seq`.

The owner has already settled the silent station and the `seq` ceiling, so they aren't asked again.

### What else was tried, with no bug found
- On the built server: strangers and near-miss tokens, datagrams of 1,199 to 5,000 bytes, long and odd text in names, numbers at and past their limits, 3,000 trips and restores in bursts, 500 races of a withdrawal against two acceptances with every datagram sent twice, a stall of 31 seconds over an open offer, bad values of CONSOLES, and README.md's example.
- 10,000 random pairs of requests, on any power and with any number tripped, against separate models of the hardest turn and the best forces. The pods always came to rest, and no command or step took over 40 ms. Only the bug above broke the 95% rule. Near the thrusters' limits, the forces can fall well short of what other angles could give, as NOTES.md says.
- 2,240 trembling hands, with any number tripped. None of the 842 that rule 9's figures cover kept a pod in its sector.
- 1,943 random five-minute runs at a quay, up to the strongest weather. No corner passed the face, and steps ten times finer changed no gentle touch by over 2 cm/s.
