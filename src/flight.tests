import ./checks
import ./space { Point }
import ./winch { Limits }

type Coordinate = Int where -3000 <= it <= 3000
type SpeedLimit = Int where 1 <= it <= 80
type AccelerationLimit = Int where 1 <= it <= 12

// A cue that can be flown, with some frames to spare.
data Sample {
  start: [Coordinate; 3],
  end: [Coordinate; 3],
  speed: SpeedLimit,
  acceleration: AccelerationLimit,
  spare_frames: u8,
}

fn Sample.cue(self) -> Cue {
  untimed = Cue {
    start: Point { x: @start[0], y: @start[1], z: @start[2] },
    end: Point { x: @end[0], y: @end[1], z: @end[2] },
    duration: 0,
    limits: Limits { speed: @speed, acceleration: @acceleration },
  }

  Cue { ..untimed, duration: untimed.shortest_duration() + @spare_frames }
}

fn crossing(duration: Frames) -> Cue {
  Cue {
    start: Point { x: -3000, y: 0, z: 6000 },
    end: Point { x: 3000, y: 1500, z: 4000 },
    duration,
    limits: Limits { speed: 40, acceleration: 2 },
  }
}

test "every axis lands on time, within the limits" (sample: Sample) {
  cue = sample.cue()
  flight = plan(cue)
  for axis in Axis.all {
    track = flight.track(axis)
    expect track.size == cue.duration + 1
    expect track[0] == cue.start.on(axis) and track[cue.duration] == cue.end.on(axis)
    expect checks.keeps_to_limits(track, sample.speed, sample.acceleration)
  }
}

test "the straight route asks no more than the limits give" (sample: Sample) {
  route = straight.route(sample.cue())
  for axis in Axis.all {
    var previous = 0.0
    for frame in 1..=route.size {
      step = if frame < route.size { (route[frame] - route[frame - 1]).on(axis) } else { 0.0 }
      expect step.abs() <= F64(sample.speed) + 1e-9
      expect (step - previous).abs() <= F64(sample.acceleration) + 1e-9
      previous = step
    }
  }
}

test "a cue that's too short is refused with the shortest duration" {
  // 19 frames to reach full speed and 19 to stop cover 760 mm. The other 5,240 mm take 131.
  expect plan(crossing(each(0, 1, 168))) fails TooShort { shortest: 169 }
  expect plan(crossing(169)).x.last() == 3000
}

test "the move is a straight line, to the millimetre" {
  flight = plan(crossing(each(169, 200, 300, 1000)))
  for frame, x in flight.x {
    along = F64(x + 3000) / 6000.0
    expect (F64(flight.y[frame]) - 1500.0 * along).abs() <= 1.0
    expect (F64(flight.z[frame]) - (6000.0 - 2000.0 * along)).abs() <= 1.0
  }
}

test "a cue with time to spare eases in and out" {
  x = plan(crossing(1000)).x
  expect [x[10], x[250], x[500], x[990]] == [-2998, -2062, 0, 2998]
}

test "a cue that goes nowhere can take no time" {
  cue = crossing(0)
  expect plan(Cue { ..cue, end: cue.start }).z == [6000]
}
