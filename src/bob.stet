// The drift that's layered onto the straight move.
import extra/perlin
import ./cue { Cue }
import ./space { Axis, Vec3 }

// Each axis reads the noise along a line of its own. The lines slope, so that they don't keep
// meeting the noise's grid in the same way, which would give the bob a regular beat.
const line_spacing = 17.31
const line_slope = 0.381966

// Returns noise from -1 to 1 on each axis, `periods` into the cue. Sideways it wanders more slowly
// than it bobs.
fn noise_at(seed: u64, periods: F64) -> Vec3 {
  noise = perlin.Noise { grid_spacing: 1.0, seed }
  Vec3 {
    x: noise.sample(0.61 * periods, 0.61 * periods * line_slope + line_spacing),
    y: noise.sample(0.53 * periods, 0.53 * periods * line_slope + 2.0 * line_spacing),
    z: noise.sample(periods, periods * line_slope + 3.0 * line_spacing),
  }
}

// Rises smoothly from 0 to 1 as `progress` does, and then stays there.
fn fade_in(progress: F64) -> F64 {
  t = min(progress, 1.0)
  t * t * (3.0 - 2.0 * t)
}

// How long the bob takes to fade in, and again to fade out. Any less than a third of a period would
// make a very brief cue twitch.
fn fade_frames(cue: Cue) -> F64 {
  period = F64(cue.period)
  (F64(cue.duration) / 2.0).clamp(period / 3.0, period)
}

// If the cue is too brief for its drift to fade in fully, returns the least duration that isn't.
pub fn duration_needed(cue: Cue) -> Int? {
  claim (result is not none)
    == (3 * cue.duration < 2 * cue.period and cue.drift.x + cue.drift.y + cue.drift.z > 0)
  claim if result is some(frames) { 3 * (frames - 1) < 2 * cue.period <= 3 * frames }

  both_fades = (2 * cue.period).ceil_div(3)
  has_drift = Axis.all.any(axis => cue.drift.on(axis) > 0)
  if has_drift and cue.duration < both_fades { both_fades } else { none }
}

// Returns an offset for each frame, at the full size that the cue asks for. The first and the last
// are zero.
pub fn offsets(cue: Cue) -> List<Vec3> {
  size = cue.drift.vector()
  period = F64(cue.period)
  fade_length = fade_frames(cue)
  List.filled_by(cue.duration + 1, frame => {
    fade = fade_in(F64(frame) / fade_length) * fade_in(F64(cue.duration - frame) / fade_length)
    noise_at(cue.seed, F64(frame) / period) * size * fade
  })
}

// The largest share of `extra`, up to all of it, that can be added to `used` within `limit`.
fn share_that_fits(used: F64, extra: F64, limit: F64) -> F64 {
  room = max(0.0, limit - if extra < 0.0 { -used } else { used })
  if extra.abs() <= room { 1.0 } else { room / extra.abs() }
}

fn step_into(route: [Vec3], frame: Int, axis: Axis) -> F64 {
  if 1 <= frame < route.size { route[frame].on(axis) - route[frame - 1].on(axis) } else { 0.0 }
}

fn change_at(route: [Vec3], frame: Int, axis: Axis) -> F64 {
  step_into(route, frame, axis) - step_into(route, frame - 1, axis)
}

fn gain_on(axis: Axis, cue: Cue, route: [Vec3], bob: [Vec3]) -> F64 {
  var gain = 1.0
  for frame in 1..=route.size {
    by_speed = share_that_fits(
      step_into(route, frame, axis),
      step_into(bob, frame, axis),
      F64(cue.limits.speed),
    )
    by_acceleration = share_that_fits(
      change_at(route, frame, axis),
      change_at(bob, frame, axis),
      F64(cue.limits.acceleration),
    )
    gain = min(gain, min(by_speed, by_acceleration))
  }

  gain
}

// How much of the bob each axis can carry on top of `route`, from 0 to 1. Shrinking all of an
// axis's bob keeps it smooth, where cutting off its peaks would show as a jolt.
pub fn gain(cue: Cue, route: [Vec3], bob: [Vec3]) -> Vec3 {
  Vec3 {
    x: gain_on(:x, cue, route, bob),
    y: gain_on(:y, cue, route, bob),
    z: gain_on(:z, cue, route, bob),
  }
}
