type SmallLimit = Int where 1 <= it <= 6
type SmallPosition = Int where -25 <= it <= 25

// Tries every step from every state, a frame at a time, until the winch can stop at `end`.
fn shortest_by_search(limits: Limits, start: Int, end: Int) -> Int {
  var states = Set.of([(start, 0)]), frames = 0
  while not states.any(
    ((position, speed)) => position == end and speed.abs() <= limits.acceleration
  ) {
    var next = Set<(Int, Int)>()
    for (position, speed) in states {
      for step in -limits.speed..=limits.speed {
        if (step - speed).abs() <= limits.acceleration { next.add((position + step, step)) }
      }
    }

    states = next
    frames += 1
  }

  frames
}

test "the shortest duration is the one that a search finds" (
  speed: SmallLimit,
  acceleration: SmallLimit,
  start: SmallPosition,
  end: SmallPosition,
) {
  limits = Limits { speed, acceleration }
  expect limits.shortest_duration(start, end) == shortest_by_search(limits, start, end)
}

test "shortest durations worked out by hand" {
  limits = Limits { speed: 3, acceleration: 1 }
  expect limits.shortest_duration(7, 7) == 0
  expect limits.shortest_duration(0, 4) == 3    // 1 2 1
  expect limits.shortest_duration(0, -15) == 7  // 1 2 3 3 3 2 1
  expect limits.shortest_duration(0, 16) == 8
}

test "the longest move, at the lowest limits and the highest" {
  expect Limits { speed: 1, acceleration: 1 }.shortest_duration(-max_mm, max_mm) == max_frames
  expect Limits { speed: max_mm, acceleration: 1 }.shortest_duration(-max_mm, max_mm) == 89_442
  expect Limits { speed: max_mm, acceleration: max_mm }.shortest_duration(max_mm, -max_mm) == 2
}
