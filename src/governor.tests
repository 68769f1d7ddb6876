import ./checks

type SmallLimit = Int where 1 <= it <= 12
type Small = Int where 0 <= it <= 40

fn floats(track: [Int]) -> List<F64> { track.map(position => F64(position)) }

fn from_rest(move: Move, route: [F64]) -> List<Int> {
  var track: List<Int> = [move.start]
  expect move.can_take_over(track)
  move.follow(route, edit track, move.deadline)
  track
}

test "even a wild route is flown within the rules" (
  speed: SmallLimit,
  acceleration: SmallLimit,
  start: i8,
  end: i8,
  drift: Small,
  spare_frames: Small,
  wishes: [i16; 5],
) {
  limits = Limits { speed, acceleration }
  duration = limits.shortest_duration(start, end) + spare_frames
  route = List.filled_by(duration + 1, frame => F64(wishes[frame % 5]) * F64(frame) / 64.0)
  track = from_rest(Move { start, end, deadline: duration, drift, limits }, route)

  expect track.size == duration + 1 and track[0] == start and track[duration] == end
  expect checks.keeps_to_limits(track, speed, acceleration)
  expect track.all(position => Int(min(start, end)) - drift <= position)
  expect track.all(position => position <= Int(max(start, end)) + drift)
}

test "a route that can be flown is flown exactly" {
  route = [0, -1, -1, 1, 4, 7, 9, 9, 8]
  limits = Limits { speed: 3, acceleration: 2 }
  expect from_rest(Move { start: 0, end: 8, deadline: 8, drift: 1, limits }, floats(route)) == route
}

test "a route that never sets off still lands, by leaving at the last moment" {
  move = Move {
    start: 0,
    end: 9,
    deadline: 7,
    drift: 0,
    limits: Limits { speed: 3, acceleration: 1 },
  }

  expect from_rest(move, [0.0; 8]) == [0, 0, 0, 1, 3, 6, 8, 9]
}

test "the largest numbers don't overflow" {
  limits = Limits { speed: max_mm, acceleration: each(1_000_000, max_mm) }
  move = Move { start: -max_mm, end: max_mm, deadline: 200, drift: max_mm, limits }
  pull = each(-1e12, 1e12)
  track = from_rest(move, List.filled_by(201, frame => pull * F64(frame)))
  expect track[200] == max_mm and checks.keeps_to_limits(track, limits.speed, limits.acceleration)
}

test "a move takes over from a moving winch only if it can still brake and land in time" {
  limits = Limits { speed: 3, acceleration: 1 }
  move = Move { start: 0, end: 4, deadline: 9, drift: 6, limits }

  // From -3, it brakes to -4 and then takes five frames to get to 4.
  expect move.can_take_over([0, -1, -3])
  expect not Move { ..move, deadline: 8 }.can_take_over([0, -1, -3])
  expect not Move { ..move, deadline: 99, drift: 3 }.can_take_over([0, -1, -3])

  var track: List<Int> = [0, -1, -3]
  move.follow([0.0; 10], edit track, 9)
  expect track == [0, -1, -3, -4, -4, -3, -1, 1, 3, 4]
}
