// How close a cue that follows a float has to stay to its straight move: a slow one, as close as it
// would be after a landing.
//
// The governor only keeps a cue between its ends. A winch that comes to a float behind its route,
// or that had to land there, stays about as far from the route for a long time afterwards.
import ./scene { Scene }
import ./space { Axis }

// The owner has accepted this many times one cue's bound on lag, in a chain of quicker moves.
const chain_factor = 2.5

// How far the axis may be from the cue's straight move.
fn allowed(scene: Scene, axis: Axis, index: Int) -> F64 {
  move = scene.straight_move(index)
  drift = F64(scene.cues[index].drift.on(axis))

  // The winch may lag by 1 mm, and by 1 mm more for each frame that it needs to get up to speed.
  to_top_speed = F64(move.limits.speed) / F64(move.limits.acceleration)

  // A quicker cue can take over the lag of a longer move, so its own distance doesn't count.
  is_slow = scene.duration_of(index) >= 2 * scene.shortest_duration(index)
  if not is_slow { return drift + chain_factor * (1.0 + to_top_speed) }
  if drift == 0.0 { return 2.0 }

  // In a short move, it has to brake before it's at top speed.
  to_half_way = (F64(move.longest_distance()) / F64(move.limits.acceleration)).sqrt()
  drift + 1.0 + min(to_top_speed, to_half_way)
}

// Whether the cue follows a float, and is too far from its straight move in `track`.
pub fn is_broken(scene: Scene, axis: Axis, track: [Int], index: Int) -> Bool {
  // On an axis that has nowhere to go, keeping between the ends is all that it takes.
  move = scene.straight_move(index)
  if not scene.follows_float(index) or move.distance(axis) == 0 { return false }

  bound = allowed(scene, axis, index)
  first = scene.first_frame(index)
  for frame, planned in move.route_on(axis) {
    if (F64(track[first + frame]) - planned).abs() > bound { return true }
  }

  false
}
