// The spec's rules, written out plainly for the tests of several modules.
import ./scene { Scene }
import ./space { Axis }
import ./straight { StraightMove }

// The differences between neighbors, with a rest before the first and after the last.
pub fn steps_of(track: [Int]) -> List<Int> {
  var steps: List<Int> = [0]
  for frame in 1..track.size { steps.push(track[frame] - track[frame - 1]) }
  steps.push(0)
  steps
}

pub fn keeps_to_limits(track: [Int], speed: Int, acceleration: Int) -> Bool {
  steps = steps_of(track)
  for frame in 1..steps.size {
    if steps[frame].abs() > speed { return false }
    if (steps[frame] - steps[frame - 1]).abs() > acceleration { return false }
  }

  true
}

// How the step that leaves each frame differs from the one that arrives.
pub fn changes_of(track: [Int]) -> List<Int> {
  steps = steps_of(track)
  List.filled_by(track.size, frame => steps[frame + 1] - steps[frame])
}

pub fn expect_scene_is_kept(scene: Scene, axis: Axis, track: [Int]) {
  expect keeps_to_limits(track, scene.limits.speed, scene.limits.acceleration)
  var start = scene.start.on(axis), frame = 0
  expect track[0] == start
  for cue in scene.cues {
    (end, drift) = (cue.end.on(axis), cue.drift.on(axis))
    while frame <= cue.last_frame {
      expect min(start, end) - drift <= track[frame] <= max(start, end) + drift
      frame += 1
    }

    expect (track[cue.last_frame] - end).abs() <= drift
    if cue.drawn_ending == :land {
      expect track[cue.last_frame..].first_items(2).all(at => at == end)
    }

    start = end
  }

  expect track.size == frame
}

// How many frames the hardest-working winch would take to reach the most speed that it could use.
pub fn run_up_frames(move: StraightMove) -> F64 {
  distance = F64(max(move.distance(:x), max(move.distance(:y), move.distance(:z))))
  acceleration = F64(move.limits.acceleration)
  min(F64(move.limits.speed) / acceleration, (distance / acceleration).sqrt())
}

// The bounds that riggers set their clearances by.
pub fn expect_cue_is_clear(scene: Scene, axis: Axis, track: [Int], index: Int) {
  move = scene.straight_move(index)
  drift = F64(scene.cues[index].drift.on(axis))
  allowed = if scene.duration_of(index) < 2 * scene.shortest_duration(index) {
    drift + 2.5 * (1.0 + F64(scene.limits.speed) / F64(scene.limits.acceleration))
  } else if drift == 0.0 {
    2.0
  } else {
    drift + 1.0 + run_up_frames(move)
  }

  for frame, planned in move.route() {
    expect (F64(track[scene.first_frame(index) + frame]) - planned.on(axis)).abs() <= allowed
  }
}

pub fn brief_line(frames: Int) -> Text {
  "the cue is too brief for all of the drift: give it {frames} frames, or a shorter --period"
}
