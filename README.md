# Ship Thruster Console

This is a simulated cruise ship on which officers practice docking. It's a server, and their training consoles send it commands over UDP.

The main command is the joystick, which asks for a forward force, a sideways force and a turn. The server divides that request among three bow thrusters and two slowly swiveling stern pods, and moves the hull against wind and current in real time. Each reply gives the ship's position, each thruster's state and the part of the request that isn't being met.

One bridge station has control at a time, and hands it to another by an offer and an acceptance. An instructor sets the weather and the power, can trip a bow thruster, and sets exercises at a quay, where each docking gets a verdict.

## Running it

Run these in order, in one bash shell at the top of the project. First build the server, give each console a token, and start it:

    stet build
    token() { od -An -N16 -tx1 /dev/urandom | tr -d ' '; }
    CENTER=$(token) WING=$(token) INSTRUCTOR=$(token)
    CONSOLES=center:$CENTER,port_wing:$WING,instructor:$INSTRUCTOR tmp/main --listen 127.0.0.1:9000 &
    sleep 1  # It prints a line once it's listening.

The shell can then play the consoles. `ask` sends one command with a console's token, and prints the reply. Here the center station asks for 600 kN to port:

    exec 3<>/dev/udp/127.0.0.1/9000
    ask() { printf '{"token":"%s",%s}' "$1" "$2" >&3; timeout 2 head -n 1 <&3; }
    ask $CENTER '"seq":1,"command":"joystick","forward_kn":0,"sideways_kn":-600,"turn_knm":0'
    sleep 20  # The reply's `effort` shows the request as `unmet` until the pods come around.
    ask $CENTER '"command":"status"'

The center hands control to the port wing, and the request stands:

    ask $CENTER '"seq":2,"command":"offer","to":"port_wing"'
    ask $WING '"seq":1,"command":"accept","offer":1'

For an exercise, the instructor places the ship a meter off a berth, which that request then walks it into:

    BERTH='"berth":{"north_m":0,"east_m":0,"heading_deg":0,"side":"port"}'
    ask $INSTRUCTOR '"seq":1,"command":"exercise","north_m":0,"east_m":1,"heading_deg":0,"forward_knots":0,'$BERTH
    sleep 50  # It touches at about 11 cm/s after 18 seconds, and is `docked` 30 seconds later.
    ask $WING '"command":"status"'

The instructor raises a wind and trips a bow thruster, whose load the other two take up. The last line stops the server:

    ask $INSTRUCTOR '"seq":2,"command":"wind","knots":15,"from_deg":270'
    ask $INSTRUCTOR '"seq":3,"command":"trip","thruster":"bow_2"'
    ask $INSTRUCTOR '"seq":4,"command":"restore","thruster":"bow_2"'
    kill $!

## Commands

A console sends each command as one datagram, which holds a JSON object of up to 1,200 bytes with its `token` and a `command`. One that's larger, isn't JSON or has no valid token gets no reply. Tokens travel in the clear, so keep the server on a network that you trust.

The bridge stations are `center`, which starts with control, `port_wing` and `starboard_wing`. The `instructor` sets the conditions, trips thrusters and begins exercises.

| `command` | Sender | Other fields |
|-|-|-|
| `status` | Any console | |
| `joystick` | The station in control | `forward_kn` and `sideways_kn`, up to ±100,000, and `turn_knm`, up to ±10,000,000. All are whole numbers |
| `offer` | The station in control | `to`, another station. It replaces any open offer, and lapses after 30 seconds |
| `withdraw` | The station in control, while its offer is open | |
| `accept` | The station that has the offer | `offer`, the offer's `id` |
| `wind` | The instructor | `knots`, up to 100, and `from_deg` |
| `current` | The instructor | `knots`, up to 10, and `toward_deg` |
| `power` | The instructor | `available_kw`, a whole number up to 18,000 |
| `trip`, `restore` | The instructor | `thruster`, which is `bow_1`, `bow_2` or `bow_3` |
| `exercise` | The instructor | `north_m` and `east_m`, up to ±10,000, `heading_deg`, 0 to 360, and `forward_knots`, 0 to 10. An optional `berth` has its own first three, and a `side`. All numbers but `forward_knots` are whole |

Ahead, starboard and clockwise are positive.

Every command but `status` also has a `seq`. Each console starts at 1 and counts up, since a command whose `seq` isn't above that console's last is refused as `out_of_order`. So if a reply is lost, it's safe to send the same datagram again. A console that restarts can read `last_seq` from a `status`. A `seq` may skip numbers, within the [limits below](#warnings-and-limits).

## Replies

Every reply is one JSON object with the whole state. With a berth it can pass 1,500 bytes, so a console should have room for 2,000. The server sends nothing unasked, so consoles poll with `status` to see offers and movement.

| Field | What it holds |
|-|-|
| `result` | `ok`, `out_of_order`, `not_in_control`, `already_in_control`, `no_such_offer`, `not_a_station`, `not_the_instructor`, `inside_the_quay`, or `malformed` with a `detail` beside it |
| `last_seq` | The highest `seq` that this console has used. A refused command counts, unless it's `malformed` or `out_of_order` |
| `time_ms` | Time since the start, in steps of 100 |
| `control` | The `holder`, and any open `offer`, with its `id`, `to` and `expires_in_ms` |
| `position` | `north_m`, `east_m` and `heading_deg` |
| `motion` | `forward_knots` and `sideways_knots` over the ground, and `turn_deg_per_min` |
| `effort` | `requested`, `delivered` and `unmet`, each with the joystick's three fields. `unmet` is requested minus delivered, so it also shows a push that wasn't asked for |
| `power` | `used_kw` and `available_kw` |
| `thrusters` | For each, its `name`, `thrust_kn`, `power_kw`, `angle_deg`, a pod's `target_deg`, and a `state`: `idle`, `pushing`, `swiveling` (when it may also push), `in_forbidden_sector` or `tripped` |
| `wind`, `current` | As the instructor set them |
| `docking` | While there's a berth, as under [Exercises](#exercises) |

## The ship

The ship starts at rest at the origin, heading north, in open water and a calm, with 18 MW and nothing tripped. Its figures are plausible, and aren't from a real one.

| Thruster | Position | Most thrust | Direction |
|-|-|-|-|
| `bow_1` to `bow_3` | 120 m ahead of the middle | 300 kN each, at 2.2 MW | Fixed at 90°, with negative thrust to port |
| `port_pod` | 130 m astern, 9 m to port | 800 kN, at 5.5 MW | Swivels 6° a second. Forbidden between 250° and 290° |
| `starboard_pod` | 130 m astern, 9 m to starboard | The same | The same, but forbidden between 70° and 110° |

A thruster's angle is the way it pushes the ship, clockwise from the bow. In its forbidden sector, a pod's wash would hit the other pod, so it swivels through with its propeller stopped. The bow thrusters have no such sector. When the thrusters or the power can't meet a whole request, the turn comes first.

The instructor may trip any of the bow thrusters, or all three. A tripped one stops at once, and those that still work share the bow's load equally, each within its limit. A trip lasts until the instructor restores that thruster, which then takes its share again at once. Tripping one that's tripped, or restoring one that isn't, is `ok` and only uses up its `seq`. With all three tripped, a turn may wait for the pods to come around, so that it doesn't drive the ship ahead or astern.

## Exercises

An exercise places the ship's middle, going straight ahead over the ground and not turning, and replaces any earlier one. Control, an open offer, the request, the pods, power, trips, weather, each `seq` and `time_ms` all carry on. Without a `berth`, the water is open.

A `berth` has the `north_m`, `east_m` and `heading_deg` at which the ship should end, and the `side` that goes to the quay, `port` or `starboard`. The quay's face is straight and endless, and runs along that heading, 18 m to that side.

The hull has six corners: the bow and the stern, 145 m from the middle, and four shoulders, 70 m ahead or astern and 18 m to either side. An exercise that would put one over 1 cm beyond the face is refused as `inside_the_quay`. A corner that reaches the face stops closing, without a bounce. The quay pushes only straight out, so the ship can pivot, slide along or leave. It gives no shelter, and its push is no part of `effort`.

While there's a berth, every reply has `docking`:

| Field | What it holds |
|-|-|
| `berth` | As it was set |
| `fore_gap_m`, `aft_gap_m` | From the face to the two shoulders on the berth's `side` of the ship, to the centimeter |
| `fore_closing_cm_s`, `aft_closing_cm_s` | How fast those gaps shrink, to a tenth. They're negative when opening |
| `ahead_m` | How far the ship's middle is past the berth's, along the berth's heading, to the centimeter |
| `hardest_touch_cm_s` | The fastest that any corner was closing as it met the face in this exercise, rounded up to a tenth |
| `verdict` | `under_way`, `docked` or `damaged` |
| `elapsed_ms` | Time since the exercise began, which stops when the verdict first changes |

The ship is `docked` after 30 unbroken seconds with both gaps at most 0.5 m, `ahead_m` within 5 m either way, and its middle moving at no more than 0.1 knots over the ground. It stays so if it then leaves. It's `damaged` by any touch above 15 cm/s, even after `docked`, and stays so until the next exercise, though it still answers the joystick.

## Warnings and limits

**A turn can push the ship against the joystick.** The turn comes first, so until the pods come around, even a moderate one can push the ship sideways the wrong way. Take care with that beside a quay: after a walk of 600 kN to starboard, asking for 600 kN to port with a turn of 50,000 kN·m begins with 417 kN to starboard. A turn can also kick the ship ahead or astern until the pods come to rest, and while any bow thruster works, that kick has no limit.

**A very small move of the joystick may not be answered in full.** From rest, a trembling hand sends a pod across its sector once at most. The pod then keeps to that side until either force has moved by more than 20 kN, or the turn by more than 1,000 kN·m, whether in one jump or in small steps. Up to 20 kN of forward force may go unmet meanwhile. So that sideways force never costs any turn, there are two exceptions: a move in the sideways force doesn't free the pod if it's to zero, or if the pods would have to wait for the turn before they could go for it. NOTES.md says what else frees it.

**Nothing is saved.** A restart puts the ship back at the start and forgets every `seq`, so a late datagram from before it counts as new, and may be obeyed.

**A `seq` may be at most a billion above that console's last.** One that was refused for being too high stays refused, and after 100 of those, each further one also rules out all above it. That sets a ceiling, which is over a billion. A console that climbs to its ceiling can neither steer nor hand over until the server is restarted.

## What's proved, and what isn't

`stet prove --thorough` checks the proofs, which hold for every input. `stet test --thorough --scripts` runs the tests, which try chosen and random ones.

The proofs measure force, turn and power by the program's own formulas, which are only tested, against figures worked by hand and the table of thrusters above. They cover calls that return: nothing proves that the program can't panic, and overflow and ranges are checked at run time.

These are proved of the commands:
- Exactly one station has control. Only it can make an offer, and control changes hands just when the station that was named accepts that offer. An offer lapses after 30 seconds of the ship's time, and its `id` is never used again.
- The request is always the last one taken from the station that had control. The power limit, the wind and the current stay as the instructor last set them.
- A bow thruster is tripped from when the instructor trips it until the instructor restores it. Neither command changes control, an open offer or the request, and one that's needless leaves the ship just as it was.
- Whether a well-formed command was obeyed or refused, a copy of it changes nothing, and nor does a command whose `seq` isn't above its console's last. A restart forgets every `seq`, so a copy from before it may be obeyed.
- A command that's in order is obeyed just when the table of commands allows it, and it isn't an exercise that's inside the quay.
- No command but an exercise places the ship, changes the berth or wipes a verdict. An exercise leaves control, an open offer and the thrusters just as they were.
- There's no reply, and no command is passed on, unless the token check has passed. One that's passed on goes as it was read, in the name of that token's console, and after the ship has been told to catch up with real time.

These are proved of the thrusters and the hull:
- A tripped thruster gives no thrust and draws no power, and the bow thrusters that work all give the same thrust.
- A pod swivels at most 0.6° in a step of 100 ms, no command moves it, and it's never aimed into its forbidden sector.
- While the request, the power and the trips stay the same, the pods' targets change at most once.
- A trembling hand never keeps a pod in its sector. From rest, while the power and the trips stay the same, forces that each wander in a band of 20 kN and a turn that wanders in a band of 1,000 kN·m put no pod there for more than 10 seconds in all.
- A pod that has set out across its sector is free to cross back once the forward force is over 20 kN, or the turn over 1,000 kN·m, from the request that sent it. The pods are also freed by a new request that's over 20 kN sideways from each one that sent them, unless it has no sideways force or they would have to wait for the turn.
- The only thrust that the hull is given is what the thrusters deliver.

These are proved of a docking, given each step's gaps, speed and touch, which are only tested:
- It starts `under_way`, and every step of the ship is judged.
- It's `damaged` just when a touch in this exercise was above 15 cm/s.
- Otherwise it's `docked` just when the ship has been alongside for 30 unbroken seconds in this exercise. The limits of what counts as alongside are only tested.
- Its time stops when the verdict first changes.

That no corner is over 1 cm beyond the face is checked at every placing and after every step, and it's proved that the ship is never in a state that fails the check. A step that failed it would stop the server, and none has in tests, which go up to the strongest wind and current.

A formula and a numerical search propose each setting of the thrusters, and each way for the pods to go. These rules are checked on every proposal, and one that fails gives way to a safe one. It's proved that what's in use always meets them, whichever bow thrusters are tripped:
- No pod pushes while it points into its forbidden sector.
- The thrusters draw no more power than there is.
- Whenever both pods are at their targets, the forward force is between zero and the one asked for, to within 20 kN.
- With all three bow thrusters tripped, that holds while they swivel too, to within 20 kN or 1 kN for each 100 kN·m of the turn that's asked for, whichever is more. With any bow thruster working there's no such limit, and a turn can kick the ship ahead or astern until the pods come to rest.
- Sideways force costs no turn. From any state, and at every step until the request, the power or a trip changes, the turn is either met to within 0.5 kN·m, or is at least as close as it would be if that request had asked for no sideways force.
- To within 0.5 kN·m, the thrusters never turn the ship the wrong way, and give no turn when none is asked for.

These are proved of the reply's JSON:
- `unmet` is exactly `requested` minus `delivered`, and those are the standing request and what the thrusters give, to the nearest kN or kN·m.
- It has the right `holder`, `power` and thrusts, and each pod's own angle and target.
- A bow thruster is `tripped` just when it's tripped, and then shows no thrust and no power.
- It has `docking` just when there's a berth, with the right `berth`, `verdict` and `elapsed_ms`.

These are only tested:
- That a moderate request is met, and that the other bow thrusters take up a tripped one's load.
- That the pods come to rest where the turn is met, however small it is, or else is at least 95% of the hardest that they could give, on any power.
- That keeping a pod out of its sector in a tremble costs at most 20 kN of forward force, and how soon a freed pod answers a larger change.
- The hull's motion and the weather's effect on it, where an exercise places it, where its corners are, how the quay stops them and how hard they touch.
- Which tokens pass, that no reply gives one away, and reading datagrams and passing them on.
- The reply's size, sending it, and its other fields, such as `result` and the thrusters' names.
- Keeping the ship's time in step with real time.

## The code

SPEC.md says what the program is for, and NOTES.md has the rules that it must keep. The code is in src/.

| Job | Where it's done |
|-|-|
| Serving | main.stet has the socket and the clock. protocol.stet reads a datagram, and reply.stet writes the reply. |
| Obeying a command | session.stet checks its `seq` by numbering.stet, and passes it to ship.stet, which holds the whole ship. control.stet hands control over. |
| Running the thrusters | thrusters.stet says what they can do. propulsion.stet keeps the standing request, and works out the pods' targets and the thrusts at each change and each step. |
| Aiming the pods | aiming.stet chooses their targets, and its opening comment leads to a module for each stage. |
| Swiveling the pods | track.stet takes them to their targets. binding.stet keeps a tremble from calling one back across its sector, and says what frees it. |
| Setting the thrusts | allocation.stet chooses them, by the order in priorities.stet and within limits.stet. turning.stet has the formula for a turn alone. |
| Moving the hull | hull.stet moves it under thrust, wind and current, and contact.stet stops it at the quay's face. |
| Exercises | exercise.stet places the ship, quay.stet measures how it lies to a berth, and docking.stet gives the verdict. |

A module's tests are beside it. Those in src/scenes/ run the whole server on a simulated network and clock, with a file for each subject, and test/run.stet runs the built one on real sockets. Most claims are beside the code that they're about. src/proofs/ has the longer arguments, that sideways force costs no turn and that a tremble keeps no pod in its sector.
