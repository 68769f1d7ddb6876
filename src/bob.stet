// The drift that's layered onto the straight move.
import extra/perlin
import ./cue { Period }
import ./scene { Run, Scene }
import ./space { Axis, Vec3 }

// Each axis reads the noise along a line of its own. The lines slope, so that they don't keep
// meeting the noise's grid in the same way, which would give the bob a regular beat.
const line_spacing = 17.31
const line_slope = 0.381966

// Returns noise from -1 to 1 on each axis, `periods` into the scene. Sideways it wanders more
// slowly than it bobs.
fn noise_at(seed: u64, periods: F64) -> Vec3 {
  noise = perlin.Noise { grid_spacing: 1.0, seed }
  Vec3 {
    x: noise.sample(0.61 * periods, 0.61 * periods * line_slope + line_spacing),
    y: noise.sample(0.53 * periods, 0.53 * periods * line_slope + 2.0 * line_spacing),
    z: noise.sample(periods, periods * line_slope + 3.0 * line_spacing),
  }
}

// Rises smoothly from 0 to 1 as `progress` does, and then stays there.
pub fn fade_in(progress: F64) -> F64 {
  t = min(progress, 1.0)
  t * t * (3.0 - 2.0 * t)
}

// How long the bob takes to fade in, and again to fade out, in a stretch of this length. Any less
// than a third of a period would make a very brief one twitch.
pub fn fade_frames(length: Int, period: Period) -> F64 {
  (F64(length) / 2.0).clamp(F64(period) / 3.0, F64(period))
}

// If the stretch is too brief for its drift to fade in fully, returns the least duration of its
// last cue with which it isn't.
pub fn duration_needed(scene: Scene, stretch: Run) -> Int? {
  proved require scene.is_single_or_all_drifting(stretch)
  spec length = scene.cues[stretch.last].last_frame - scene.first_frame(stretch.first)
  spec others = length - scene.duration_of(stretch.last)
  spec drifts = any index in stretch.first..=stretch.last {
    scene.cues[index].drift.x + scene.cues[index].drift.y + scene.cues[index].drift.z > 0
  }

  claim (result is not none) == (3 * length < 2 * scene.period and drifts)
  claim if result is some(frames) {
    3 * (others + frames - 1) < 2 * scene.period <= 3 * (others + frames)
  }

  // More time for a cue that has no drift would give no cue any more of its bob.
  claim if result is not none { scene.cues[stretch.last].has_drift() }

  (first, last) = scene.frames_of(stretch)
  missing = (2 * scene.period).ceil_div(3) - (last - first)
  largest = scene.largest_drift(stretch)
  has_drift = Axis.all.any(axis => largest.on(axis) > 0)
  if has_drift and missing > 0 { scene.duration_of(stretch.last) + missing } else { none }
}

// Returns an offset for each frame, at the largest size that a cue of its stretch asks for. The
// first and the last of each stretch are zero.
pub fn offsets(scene: Scene) -> List<Vec3> {
  var bob = List<Vec3>()
  bob.reserve(scene.last_frame() + 1)
  for stretch in scene.stretches() {
    (first, last) = scene.frames_of(stretch)
    size = scene.largest_drift(stretch).vector()
    fade_length = fade_frames(last - first, scene.period)
    for frame in first..=last {
      fade = fade_in(F64(frame - first) / fade_length) * fade_in(F64(last - frame) / fade_length)
      bob.push(noise_at(scene.seed, F64(frame) / F64(scene.period)) * size * fade)
    }
  }

  bob
}
