fn pods(port: Angle, starboard: Angle) -> Pods<Angle> { Pods { port, starboard } }

// Returns how many steps it took, and how many of them the starboard pod spent in its sector.
fn go(edit track: Track, starboard: Angle) -> (Int, Int) {
  var steps = 0, in_sector = 0
  while track.present.starboard != starboard {
    track = track.step(Effort {}, pods(0, starboard))
    steps += 1
    if 700 < track.present.starboard < 1100 { in_sector += 1 }
  }

  (steps, in_sector)
}

test "a pod that has crossed its sector comes back the long way, until it's freed" {
  var track = Track(pods(0, 700), pods(0, 700))
  expect go(edit track, 1100) == (67, 66)

  var freed = Track(track.previous, track.present)
  expect go(edit track, 700) == (534, 0)
  expect go(edit freed, 700) == (67, 66)
}

test "a pod carries on through its sector, even if its target moves behind it" {
  var track = Track(pods(0, 1100), pods(0, 1100))
  track = track.step(Effort {}, pods(0, 700))
  expect go(edit track, 2400) == (383, 65)
}
