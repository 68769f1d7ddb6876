import ./cue { DriftSize }
import ./cues { LoneCue, SamplePeriod, SampleScene, crossing }
import ./winch { Frames }

fn drifting(duration: Frames, period: Period, seed: u64) -> LoneCue {
  LoneCue { ..crossing(duration), drift: DriftSize { x: 300, y: 500, z: 1000 }, period, seed }
}

// The bob as it would be with no fade.
fn unfaded(cue: LoneCue, frame: Int) -> Vec3 {
  noise_at(cue.seed, F64(frame) / F64(cue.period)) * cue.drift.vector()
}

fn is_close(a: Vec3, b: Vec3) -> Bool {
  Axis.all.all(axis => (a.on(axis) - b.on(axis)).abs() <= 1e-9)
}

test "a cue of two thirds of a period or more has all of its drift in the middle" (
  period: SamplePeriod,
  seed: u64,
) {
  for middle in period.ceil_div(3)..=period + 1 {
    cue = drifting(2 * middle, period, seed)
    expect is_close(offsets(cue.scene())[middle], unfaded(cue, middle))
  }
}

// How much of the bob there is, `frames` from one end of the cue.
fn share_from_end(cue: LoneCue, frames: Int) -> F64 {
  var length = F64(cue.duration) / 2.0
  if cue.duration > 2 * cue.period { length = F64(cue.period) }
  if 3 * cue.duration < 2 * cue.period { length = F64(cue.period) / 3.0 }

  done = F64(frames) / length
  if done >= 1.0 { 1.0 } else { 3.0 * done.powi(2) - 2.0 * done.powi(3) }
}

test "each fade takes half of the cue, within a third of a period and a whole one" (
  period: SamplePeriod,
  seed: u64,
) {
  set_time_limit(120s)
  for duration in 0..=2 * period + 2 {
    cue = drifting(duration, period, seed)
    for frame, offset in offsets(cue.scene()) {
      share = share_from_end(cue, frame) * share_from_end(cue, duration - frame)
      expect is_close(offset, unfaded(cue, frame) * share)
    }
  }
}

test "a stretch fades as one cue of its length, over the noise of the scene's frames" (
  sample: SampleScene,
) {
  scene = sample.scene()
  bob = offsets(scene)
  expect bob.size == scene.last_frame() + 1

  var first = 0
  for cue in scene.cues.filter(cue => cue.drawn_ending == :land) {
    whole = LoneCue { ..sample.first.cue(), duration: cue.last_frame - first }
    for frame in first..=cue.last_frame {
      share = share_from_end(whole, frame - first) * share_from_end(whole, cue.last_frame - frame)
      expect is_close(bob[frame], unfaded(whole, frame) * share)
    }

    first = cue.last_frame + 1
  }
}
