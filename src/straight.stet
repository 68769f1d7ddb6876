// The move without any drift: a straight line that speeds up, cruises and slows down.
import ./cue { LoneCue }
import ./scene { Scene }
import ./space { Axis, Vec3 }

// How many frames to spend speeding up, and again slowing down. That's a quarter of the time that
// would be left over at full speed, or else as long as the winch needs.
fn ramp_frames(cue: LoneCue) -> F64 {
  distance = F64(cue.longest_distance())
  speed = F64(cue.limits.speed)
  max((F64(cue.duration) - distance / speed) / 4.0, speed / F64(cue.limits.acceleration))
}

// How much of the move is done at each frame, from 0 to 1.
fn progress(cue: LoneCue) -> List<F64> {
  if cue.duration == 0 { return [0.0] }

  ramp = ramp_frames(cue)
  var covered: List<F64> = [0.0]
  for frame in 1..=cue.duration {
    frames_from_rest = min(frame, cue.duration + 1 - frame)
    covered.push(covered[frame - 1] + min(ramp, F64(frames_from_rest)))
  }

  covered.map(so_far => so_far / covered[cue.duration])
}

// Returns a position for each frame. All axes keep the same pace, so that the line is straight.
pub fn route(cue: LoneCue) -> List<Vec3> {
  start = cue.start.vector()
  travel = cue.end.vector() - start
  progress(cue).map(done => start + travel * done)
}

// One axis of `route`.
pub fn route_on(cue: LoneCue, axis: Axis) -> List<F64> {
  route(cue).map(position => position.on(axis))
}

// Each cue's move in turn. A move's frame 0 repeats the position before it, which is the cue's
// rest.
pub fn scene_route(scene: Scene) -> List<Vec3> {
  var whole = route(scene.move(0))
  for index in 1..scene.cues.size { whole.append(route(scene.move(index))) }
  whole
}
