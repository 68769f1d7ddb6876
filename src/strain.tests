import ./cues { LoneCue, crossing }
import ./space { Point }

fn frames(first: Int, last: Int) -> List<Int> { List.filled_by(last - first + 1, at => first + at) }

test "the quickest move is near one limit or the other all the way" {
  // It gains 2 mm a frame up to 40, so its step into frame 18 is the first of 36 mm.
  end = each(
    Point { x: -9000, y: 0, z: 6000 },
    Point { x: -3000, y: 6000, z: 6000 },
    Point { x: -3000, y: 0, z: 0 },
  )
  cue = LoneCue { ..crossing(169), end }
  flown = cue.flown()
  expect Kind.speed.near_frames(flown) == frames(18, 152)
  expect Kind.acceleration.near_frames(flown) == frames(0, 19) + frames(150, 169)
  expect Kind.speed.peak(flown) == 40 and Kind.acceleration.peak(flown) == 2
}

test "a slow move is near neither" {
  cue = LoneCue { ..crossing(1000), limits: Limits { speed: 40, acceleration: 3 } }
  flown = cue.flown()
  expect Kind.all.all(kind => kind.near_frames(flown).is_empty())
  expect Kind.speed.peak(flown) == 8
}
