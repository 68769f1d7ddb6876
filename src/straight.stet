// The move without any drift: a straight line that speeds up, cruises and slows down.
import ./cue { Length }
import ./scene { Scene }
import ./space { Axis, Point, Vec3 }
import ./winch { Frames, Limits }

// A move from rest to rest. Each axis has a winch of its own, and they all have the same limits.
pub data StraightMove { start: Point, end: Point, duration: Length, limits: Limits }

pub fn StraightMove.distance(self, axis: Axis) -> Int { (@end.on(axis) - @start.on(axis)).abs() }

pub fn StraightMove.longest_distance(self) -> Int {
  max(@distance(:x), max(@distance(:y), @distance(:z)))
}

// The duration that the axis with furthest to go needs.
pub fn StraightMove.shortest_duration(self) -> Frames {
  x = @limits.shortest_duration(@start.x, @end.x)
  y = @limits.shortest_duration(@start.y, @end.y)
  z = @limits.shortest_duration(@start.z, @end.z)
  max(x, max(y, z))
}

// How many frames to spend speeding up, and again slowing down. That's a quarter of the time that
// would be left over at full speed, or else as long as the winch needs.
fn StraightMove.ramp_frames(self) -> F64 {
  distance = F64(@longest_distance())
  speed = F64(@limits.speed)
  max((F64(@duration) - distance / speed) / 4.0, speed / F64(@limits.acceleration))
}

// How much of the move is done at each frame, from 0 to 1.
fn StraightMove.progress(self) -> List<F64> {
  if @duration == 0 { return [0.0] }

  ramp = @ramp_frames()
  var covered: List<F64> = [0.0]
  for frame in 1..=@duration {
    frames_from_rest = min(frame, @duration + 1 - frame)
    covered.push(covered[frame - 1] + min(ramp, F64(frames_from_rest)))
  }

  covered.map(so_far => so_far / covered[@duration])
}

// Returns a position for each frame. All axes keep the same pace, so that the line is straight.
pub fn StraightMove.route(self) -> List<Vec3> {
  start = @start.vector()
  travel = @end.vector() - start
  @progress().map(done => start + travel * done)
}

// One axis of `route`.
pub fn StraightMove.route_on(self, axis: Axis) -> List<F64> {
  @route().map(position => position.on(axis))
}

// Each cue's move in turn. A move's frame 0 repeats the position before it, which is the cue's
// rest.
pub fn scene_route(scene: Scene) -> List<Vec3> {
  var whole = scene.straight_move(0).route()
  for index in 1..scene.cues.size { whole.append(scene.straight_move(index).route()) }
  whole
}
