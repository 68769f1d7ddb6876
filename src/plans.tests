// A scene's route as it's planned, before it's rounded, for the tests of several modules.
import ./bob
import ./cue { DriftSize }
import ./cues { with_drifts }
import ./scene { Run, Scene }
import ./shares
import ./space { Axis, Vec3 }
import ./straight

// One axis of a scene, in millimetres.
pub data Plan {
  scene: Scene,
  plain: List<F64>,   // The straight moves, by frame.
  noise: List<F64>,   // The bob that a drift of 1 mm would have, by frame.
  route: List<F64>,   // The straight moves with their bob, by frame.
  shares: List<F64>,  // The share of its own drift that each cue is said to get.
  sizes: List<F64>,   // The drift that each share comes to.
}

fn along(axis: Axis, vectors: [Vec3]) -> List<F64> { vectors.map(vector => vector.on(axis)) }

pub fn Plan.new(scene: Scene, axis: Axis) -> Plan {
  var route = straight.scene_route(scene)
  plain = along(axis, route)
  cue_shares = along(axis, shares.add_bob(scene, edit route))

  // A cue with no drift keeps none, so that the stretches are the same.
  unit = with_drifts(scene, index => {
    size = if scene.cues[index].has_drift() { 1 } else { 0 }
    DriftSize { x: size, y: size, z: size }
  })

  Plan {
    scene,
    plain,
    noise: along(axis, bob.offsets(unit)),
    route: along(axis, route),
    shares: cue_shares,
    sizes: List.filled_by(
      scene.cues.size,
      index => cue_shares[index] * F64(scene.cues[index].drift.on(axis)),
    ),
  }
}

pub fn Plan.offset(self, frame: Int) -> F64 { @route[frame] - @plain[frame] }

pub fn Plan.has_size(self, frame: Int, size: F64) -> Bool {
  (@offset(frame) - size * @noise[frame]).abs() <= 1e-9
}

// The largest part of either limit that's used, from the step that leaves the first of these frames
// to the one that leaves the last.
fn Plan.load_over(self, frames: (Int, Int), position: fn(Int) -> F64) -> F64 {
  var most = 0.0
  for frame in frames.0..=frames.1 {
    arriving = position(frame) - position(max(frame - 1, 0))
    leaving = position(min(frame + 1, @scene.last_frame())) - position(frame)
    most = max(most, leaving.abs() / F64(@scene.limits.speed))
    most = max(most, (leaving - arriving).abs() / F64(@scene.limits.acceleration))
  }

  most
}

// The load of the whole route.
pub fn Plan.load(self) -> F64 { @load_over((0, @route.size - 1), frame => @route[frame]) }

// The load on a cue that has a bob of this size throughout.
pub fn Plan.load_with(self, index: Int, size: F64) -> F64 {
  frames = @scene.frames_of(Run { first: index, last: index })
  @load_over(frames, frame => @plain[frame] + size * @noise[frame])
}
