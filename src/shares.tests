import ./cue { DriftSize, Ending }
import ./cues { MixedScene, vertical, with_drifts, with_heights }
import ./plans { Plan }

test "the route of any scene fits the limits, easing and all" (sample: MixedScene) {
  scene = sample.each_scene()
  for axis in Axis.all { expect Plan(scene, axis).load() <= 1.0 + 1e-9 }
}

test "a cue has no more than its own size, and all of it but for a period beside a smaller one" (
  sample: MixedScene,
) {
  scene = sample.each_scene()
  for axis in Axis.all {
    plan = Plan(scene, axis)
    expect plan.shares.all(share => 0.0 <= share <= 1.0)
    for stretch in scene.stretches() {
      for index in stretch.first..=stretch.last {
        size = plan.sizes[index]
        var from = scene.first_frame(index), to = scene.cues[index].last_frame
        for frame in from..=to {
          expect plan.offset(frame).abs() <= size * plan.noise[frame].abs() + 1e-9
        }

        for other in stretch.first..=stretch.last {
          if plan.sizes[other] >= size - 1e-10 { continue }
          if other < index {
            from = max(from, scene.first_frame(other + 1) + scene.period)
          }

          if other > index {
            to = min(to, scene.cues[other - 1].last_frame - scene.period)
          }
        }

        for frame in from..=to { expect plan.has_size(frame, size) }
      }
    }
  }
}

test "a cue's size fits in its own frames" (sample: MixedScene) {
  scene = sample.each_scene()
  for axis in Axis.all {
    plan = Plan(scene, axis)
    for index, size in plan.sizes { expect plan.load_with(index, size) <= 1.0 + 1e-9 }
  }
}

test "the bob never falls below the least size of its stretch, which is the most that fits" (
  sample: MixedScene,
) {
  scene = sample.each_scene()
  for axis in Axis.all {
    plan = Plan(scene, axis)
    for stretch in scene.stretches() {
      least = plan.sizes[stretch.first..=stretch.last].min() else panic("a stretch has a cue")
      (first, last) = scene.frames_of(stretch)
      for frame in first..=last {
        expect plan.offset(frame).abs() >= least * plan.noise[frame].abs() - 1e-9
      }

      // Where two cues' drifts differ, one size can be rounded in two ways.
      rounding = if scene.common_drift() is none { 1e-9 } else { 0.0 }
      expect any index in stretch.first..=stretch.last {
        plan.sizes[index] <= least + rounding
          and (plan.shares[index] == 1.0 or plan.load_with(index, least + 0.01) >= 1.0 - 1e-9)
      }
    }
  }
}

const winch_limits = Limits { speed: 14, acceleration: 3 }
const roomy_limits = Limits { speed: 1_000_000_000, acceleration: 1_000_000_000 }

fn eased(from: F64, to: F64, frames: Int) -> F64 {
  done = (F64(frames) / 150.0).clamp(0.0, 1.0)
  from + (to - from) * (3.0 * done.powi(2) - 2.0 * done.powi(3))
}

test "a fast fly-in doesn't deaden the hang after it, which eases in over a period" {
  // However the hang is cut into cues, it eases in the same way.
  cut = each(1, 10, 149, 600)
  rows = [
    (225, -3000, Ending.float),
    (cut, -3000, Ending.float),
    (750 - cut, -3000, Ending.float),
    (1000, 0, :land),
  ]
  plan = Plan(vertical(winch_limits, 250, rows), :z)
  expect plan.shares[0] < 0.2 and plan.shares[1..] == [1.0, 1.0, 1.0]
  for frame in 225..1500 {
    expect plan.has_size(frame, eased(plan.sizes[0], 250.0, frame - 226))
  }
}

test "a short hang between two moves at full speed has all of its drift in the middle" {
  rows = [(300, 3000, Ending.float), (121, 3000, Ending.float), (301, 0, Ending.land)]
  plan = Plan(vertical(Limits { speed: 10, acceleration: 10 }, 150, rows), :z)
  expect plan.shares.map(share => percent(share)) == [0.0, 100.0, 0.0]
  expect plan.has_size(301, 0.0) and plan.has_size(361, 150.0) and plan.has_size(421, 0.0)
}

test "each cue has the most that fits in its own frames, however many shares differ" {
  scene = vertical(winch_limits, 250, [
    (300, 3000, :float),
    (400, 0, :float),
    (500, 3000, :float),
    (350, 0, :float),
    (750, 0, :land),
  ])

  plan = Plan(scene, :z)
  expect plan.shares.map(share => percent(share)) == [36.0, 51.0, 78.0, 43.0, 100.0]
  for index in 0..4 {
    expect plan.load_with(index, 250.0 * (plan.shares[index] + 0.01)) > 1.0
  }
}

test "asking for less isn't losing any" (sample: MixedScene) {
  scene = Scene { ..sample.scene(), limits: roomy_limits }
  for axis in Axis.all { expect Plan(scene, axis).shares.all(share => share == 1.0) }
}

test "at a float the drift changes over a period, on the side of the larger" {
  (small, middle, large) = each((0, 40, 250), (249, 250, 251), (0, 1, 100_000))
  rows = List.filled(3, (500, 0, Ending.float)) + [(500, 0, :land)]

  // Each cue sways, since a float beside one with no drift at all is a landing.
  heights = [small, middle, large, small]
  scene = with_drifts(vertical(roomy_limits, 0, rows), index => DriftSize {
    x: 1,
    y: 0,
    z: heights[index],
  })

  plan = Plan(scene, :z)
  for frame in 0..=1000 {
    expect plan.has_size(frame, eased(F64(small), F64(middle), frame - 501))
  }

  for frame in 1001..=1250 {
    expect plan.has_size(frame, eased(F64(middle), F64(large), frame - 1001))
  }

  for frame in 1251..=2000 {
    expect plan.has_size(frame, eased(F64(small), F64(large), 1500 - frame))
  }
}

test "the bob eases from what a fast fly-in has room for to the next cue's drift, without a dip" {
  rows = [(225, -3000, Ending.float), (750, -3000, Ending.land)]
  (drift, reported) = each((250, 8.0), (1000, 2.0))
  plan = Plan(with_heights(vertical(winch_limits, 0, rows), [drift, 40]), :z)
  expect plan.shares.map(share => percent(share)) == [reported, 100.0]
  for frame in 0..=975 {
    expect plan.has_size(frame, eased(plan.sizes[0], 40.0, frame - 226))
  }
}

// A hang in which each cue has 1 mm more drift than the one before.
fn swell(limits: Limits, least: Int) -> Scene {
  rows = List.filled(399, (25, 0, Ending.float)) + [(25, 0, :land)]
  scene = with_heights(vertical(limits, 0, rows), List.filled_by(400, index => least + index))
  Scene { ..scene, period: 10 }
}

test "in a swell of hundreds of drifts, each cue has its own, and only late joins dip a little" {
  least = each(1, 100_000)
  scene = swell(roomy_limits, least)
  plan = Plan(scene, :z)
  expect plan.shares.all(share => share == 1.0)
  for index in 0..400 {
    (first, last) = scene.frames_of(Run { first: index, last: index })
    own = F64(least + index)
    lowest = if index < 100 { own - 1.0 } else { (own - 1.0) / 1.05 }
    for frame in first..=last {
      (offset, noise) = (plan.offset(frame).abs(), plan.noise[frame].abs())
      expect lowest * noise - 1e-9 <= offset <= own * noise + 1e-9
      if first + 10 <= frame <= last - 10 { expect plan.has_size(frame, own) }
    }
  }
}

test "a swell that outgrows the limits still fits them" {
  scene = swell(
    each(Limits { speed: 150, acceleration: 1000 }, Limits { speed: 1000, acceleration: 150 }),
    1,
  )
  plan = Plan(scene, :z)
  expect plan.shares[..110].all(share => share == 1.0) and plan.shares.any(share => share < 0.9)
  expect plan.load() <= 1.0 + 1e-9
}
