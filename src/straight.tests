// How straight the move is once it's flown, in whole millimetres.
import random
import ./checks { run_up_frames }
import ./cue { DriftSize, Ending }
import ./cues { LoneCue, MixedScene, Sample, crossing, tight_scene, vertical }
import ./flight
import ./plans { Plan }
import ./winch { Limit }

fn dot(a: Vec3, b: Vec3) -> F64 { a.x * b.x + a.y * b.y + a.z * b.z }

// The furthest that the prop gets, through the air, from the line between the start and the end.
fn off_the_line(cue: LoneCue) -> F64 {
  flown = LoneCue { ..cue, drift: DriftSize { x: 0, y: 0, z: 0 } }.flown()
  line = cue.end.vector() - cue.start.vector()
  var furthest = 0.0
  for frame, x in flown.x {
    moved = Point { x, y: flown.y[frame], z: flown.z[frame] }.vector() - cue.start.vector()
    aside = moved - line * (dot(moved, line) / max(dot(line, line), 1.0))
    furthest = max(furthest, dot(aside, aside).sqrt())
  }

  furthest
}

fn quickest(end: Point, speed: Limit, acceleration: Limit, spare_frames: Frames) -> LoneCue {
  untimed = LoneCue {
    ..crossing(0),
    start: Point { x: 0, y: 0, z: 0 },
    end,
    limits: Limits { speed, acceleration },
  }

  LoneCue { ..untimed, duration: untimed.shortest_duration() + spare_frames }
}

test "a move with twice the time that it needs is straight to 2 mm" (sample: Sample) {
  cue = sample.cue()
  expect off_the_line(LoneCue { ..cue, duration: cue.duration + cue.shortest_duration() }) <= 2.0
}

test "any move is straight to a millimetre for each frame of its run-up" (sample: Sample) {
  cue = sample.cue()
  expect off_the_line(cue) <= 1.0 + run_up_frames(cue.straight_move())
}

test "with acceleration to spare, each axis is on the route's nearest millimetre" (sample: Sample) {
  cue = LoneCue { ..sample.cue(), drift: DriftSize { x: 0, y: 0, z: 0 } }
  planned = cue.straight_move().route()

  // The first step of a ramp is the rate at which it gains speed.
  if cue.duration == 0 { return }
  first_step = planned[1] - planned[0]
  flown = cue.flown()
  for axis in Axis.all {
    if first_step.on(axis).abs() <= F64(cue.limits.acceleration) - 1.001 {
      for frame, position in flown.track(axis) {
        expect (F64(position) - planned[frame].on(axis)).abs() <= 0.501
      }
    }
  }
}

// The worst cues are the quickest ones, where several axes have nearly as far to go. Generated
// values lean small, so a seed spreads these out.
test "a tight move of up to 20 m on each axis is straight to 7 cm" (seed: u64) {
  var rng = random.new(seed)
  longest = 1000 + rng.below(19_001)
  end = Point { x: longest - rng.below(longest / 20), y: -longest, z: rng.below(longest + 1) }
  cue = quickest(end, 20 + rng.below(300), 1 + rng.below(3), rng.below(3))
  expect off_the_line(cue) <= min(70.0, 1.0 + run_up_frames(cue.straight_move()))
}

test "the least straight cues that are known get no worse" {
  (cue, millimetres) = each(
    (quickest(Point { x: -6307, y: -9104, z: -4002 }, 42, 1, 1), 18.0),
    (quickest(Point { x: 19_447, y: 19_096, z: 19_434 }, 568, 1, 1), 64.0),
    (quickest(Point { x: 18_690, y: -17_602, z: 16_974 }, 1009, 12, 0), 12.0),
    (quickest(Point { x: 90_591, y: -90_352, z: 89_228 }, 469, 1, 1), 120.0),
    (quickest(Point { x: 947_255, y: 937_781, z: 943_596 }, 798, 1, 0), 390.0),
  )
  expect off_the_line(cue) <= millimetres
}

// Rule 3 only keeps the prop between the ends, which would let it stray by metres in mid-move.
test "the bob takes no axis further from the move than its drift and its lag" (sample: Sample) {
  cue = sample.cue()
  planned = cue.straight_move().route()
  flown = cue.flown()
  for axis in Axis.all {
    allowed = F64(cue.drift.on(axis)) + 1.0 + run_up_frames(cue.straight_move())
    for frame, position in flown.track(axis) {
      expect (F64(position) - planned[frame].on(axis)).abs() <= allowed
    }
  }
}

// The worst scenes are chains of the quickest moves, where a cue can't make up the lag of the one
// before.
test "through floats, an axis lags its route by no more than twice what it can in one cue" {
  for seed in 0..200 {
    var rng = random.new(u64(seed))
    limits = Limits { speed: 5 + rng.below(200), acceleration: 1 + rng.below(3) }
    var rows = List<(Int, Int, Ending)>(), height = 0, run_up = 0.0
    for index in 0..12 {
      cue = quickest(
        Point { x: 0, y: 0, z: rng.below(6001) - 3000 },
        limits.speed,
        limits.acceleration,
        rng.below(3),
      )
      height += cue.end.z
      rows.push((cue.duration + 1, height, if index < 11 { :float } else { :land }))
      run_up = max(run_up, run_up_frames(cue.straight_move()))
    }

    scene = Scene { ..vertical(limits, rng.below(1001), rows), seed: u64(seed) }
    planned = Plan(scene, :z).route
    for frame, position in flight.plan(scene).z {
      expect (F64(position) - planned[frame]).abs() <= 2.0 * (1.0 + run_up)
    }
  }
}

fn expect_cues_are_clear(scene: Scene) {
  flown = flight.plan(scene)
  for axis in Axis.all {
    for index in 0..scene.cues.size {
      checks.expect_cue_is_clear(scene, axis, flown.track(axis), index)
    }
  }
}

test "each cue of any scene keeps its clearance" (sample: MixedScene) {
  expect_cues_are_clear(sample.scene())
}

test "each cue keeps its clearance among the quickest moves" (seed: u64) {
  expect_cues_are_clear(tight_scene(seed))
}
