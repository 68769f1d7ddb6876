import ./cue { DriftSize }
import ./cues { MixedScene, SampleScene, vertical, with_drifts, with_heights }
import ./scene { Ending }
import ./straight

// One axis of a scene as it's planned, before it's rounded.
data Plan { plain: List<F64>, whole_bob: List<F64>, route: List<F64>, shares: List<F64> }

fn along(axis: Axis, vectors: [Vec3]) -> List<F64> { vectors.map(vector => vector.on(axis)) }

fn Plan.new(scene: Scene, axis: Axis) -> Plan {
  var route = straight.scene_route(scene)
  plain = along(axis, route)
  shares = add_bob(scene, edit route)
  Plan {
    plain,
    whole_bob: along(axis, bob.offsets(scene)),
    route: along(axis, route),
    shares: along(axis, shares),
  }
}

fn Plan.has_share(self, frame: Int, share: F64) -> Bool {
  (@route[frame] - @plain[frame] - share * @whole_bob[frame]).abs() <= 1e-9
}

// The largest part of either limit that's used, from the step that leaves `first` to the one that
// leaves `last`.
fn load(limits: Limits, first: Int, last: Int, size: Int, height: fn(Int) -> F64) -> F64 {
  var most = 0.0
  for frame in first..=last {
    arriving = height(frame) - height(max(frame - 1, 0))
    leaving = height(min(frame + 1, size - 1)) - height(frame)
    most = max(most, leaving.abs() / F64(limits.speed))
    most = max(most, (leaving - arriving).abs() / F64(limits.acceleration))
  }

  most
}

// The load on a cue that has this share of the bob throughout.
fn Plan.load_with(self, scene: Scene, index: Int, share: F64) -> F64 {
  (first, last) = scene.frames_of(Run { first: index, last: index })
  load(scene.limits, first, last, @plain.size, frame => @plain[frame] + share * @whole_bob[frame])
}

test "the route of any scene fits the limits, easing and all" (sample: SampleScene) {
  scene = sample.scene()
  for axis in Axis.all {
    route = Plan(scene, axis).route
    expect load(scene.limits, 0, route.size - 1, route.size, frame => route[frame]) <= 1.0 + 1e-9
  }
}

test "a cue has no more than its share, and all of it but for a period beside a smaller one" (
  sample: SampleScene,
) {
  scene = sample.scene()
  for axis in Axis.all {
    plan = Plan(scene, axis)
    for stretch in scene.stretches() {
      for index in stretch.first..=stretch.last {
        share = plan.shares[index]
        var from = scene.first_frame(index), to = scene.cues[index].last_frame
        for frame in from..=to {
          expect (plan.route[frame] - plan.plain[frame]).abs()
            <= share * plan.whole_bob[frame].abs() + 1e-9
        }

        for other in stretch.first..=stretch.last {
          if plan.shares[other] >= share { continue }
          if other < index {
            from = max(from, scene.first_frame(other + 1) + scene.period)
          }

          if other > index {
            to = min(to, scene.cues[other - 1].last_frame - scene.period)
          }
        }

        for frame in from..=to { expect plan.has_share(frame, share) }
      }
    }
  }
}

test "a cue's share fits in its own frames, and the least of a stretch is the most that does" (
  sample: SampleScene,
) {
  scene = sample.scene()
  for axis in Axis.all {
    plan = Plan(scene, axis)
    for stretch in scene.stretches() {
      least = plan.shares[stretch.first..=stretch.last].min() else panic("a stretch has a cue")
      var is_one_full = least == 1.0
      for index in stretch.first..=stretch.last {
        share = plan.shares[index]
        expect plan.load_with(scene, index, share) <= 1.0 + 1e-9
        if share == least and plan.load_with(scene, index, share + 0.01) >= 1.0 - 1e-9 {
          is_one_full = true
        }
      }

      expect is_one_full
    }
  }
}

const winch_limits = Limits { speed: 14, acceleration: 3 }

test "a fast fly-in doesn't deaden the hang after it, which eases in over a period" {
  // However the hang is cut into cues, it eases in the same way.
  cut = each(1, 10, 149, 600)
  rows = [
    (225, -3000, Ending.float),
    (cut, -3000, Ending.float),
    (750 - cut, -3000, Ending.float),
    (1000, 0, :land),
  ]
  plan = Plan(vertical(winch_limits, 250, rows), :z)
  low = plan.shares[0]
  expect low < 0.2 and plan.shares[1..] == [1.0, 1.0, 1.0]
  expect plan.has_share(225, low) and plan.has_share(226, low)
  for frame in 226..1500 {
    done = min(F64(frame - 226) / 150.0, 1.0)
    expect plan.has_share(frame, low + (1.0 - low) * (3.0 * done.powi(2) - 2.0 * done.powi(3)))
  }
}

test "a short hang between two moves at full speed has all of its drift in the middle" {
  rows = [(300, 3000, Ending.float), (121, 3000, Ending.float), (301, 0, Ending.land)]
  plan = Plan(vertical(Limits { speed: 10, acceleration: 10 }, 150, rows), :z)
  expect plan.shares.map(share => percent(share)) == [0.0, 100.0, 0.0]
  expect plan.has_share(301, 0.0) and plan.has_share(361, 1.0) and plan.has_share(421, 0.0)
}

test "each cue has the most that fits in its own frames, however many shares differ" {
  scene = vertical(winch_limits, 250, [
    (300, 3000, :float),
    (400, 0, :float),
    (500, 3000, :float),
    (350, 0, :float),
    (750, 0, :land),
  ])

  plan = Plan(scene, :z)
  expect plan.shares.map(share => percent(share)) == [36.0, 51.0, 78.0, 43.0, 100.0]
  for index in 0..4 {
    expect plan.load_with(scene, index, plan.shares[index] + 0.01) > 1.0
  }
}

// The plan of a scene whose cues have drifts of their own, in millimetres. `noise` is the bob of a
// drift of 1 mm, and `sizes` has the drift that each cue is said to get.
data SizedPlan { plan: Plan, noise: List<F64>, sizes: List<F64> }

fn SizedPlan.new(scene: Scene, axis: Axis) -> SizedPlan {
  plan = Plan(scene, axis)

  // A cue with no drift keeps none, so that the stretches are the same.
  unit = with_drifts(scene, index => {
    size = if scene.cues[index].has_drift() { 1 } else { 0 }
    DriftSize { x: size, y: size, z: size }
  })

  noise = along(axis, bob.offsets(unit))
  sizes = List.filled_by(
    scene.cues.size,
    index => plan.shares[index] * F64(scene.cues[index].drift.on(axis)),
  )
  SizedPlan { plan, noise, sizes }
}

fn SizedPlan.offset(self, frame: Int) -> F64 { @plan.route[frame] - @plan.plain[frame] }

fn SizedPlan.has_size(self, frame: Int, size: F64) -> Bool {
  (@offset(frame) - size * @noise[frame]).abs() <= 1e-9
}

fn SizedPlan.load_with(self, scene: Scene, index: Int, size: F64) -> F64 {
  (first, last) = scene.frames_of(Run { first: index, last: index })
  load(scene.limits, first, last, @noise.size, frame => @plan.plain[frame] + size * @noise[frame])
}

test "the route fits the limits, however the cues' drifts differ" (sample: MixedScene) {
  scene = sample.scene()
  for axis in Axis.all {
    route = Plan(scene, axis).route
    expect load(scene.limits, 0, route.size - 1, route.size, frame => route[frame]) <= 1.0 + 1e-9
  }
}

test "a cue has no more than its own size, and all of it but for a period beside a smaller one" (
  sample: MixedScene,
) {
  scene = sample.scene()
  for axis in Axis.all {
    sized = SizedPlan(scene, axis)
    expect sized.plan.shares.all(share => 0.0 <= share <= 1.0)
    for stretch in scene.stretches() {
      for index in stretch.first..=stretch.last {
        size = sized.sizes[index]
        var from = scene.first_frame(index), to = scene.cues[index].last_frame
        for frame in from..=to {
          expect sized.offset(frame).abs() <= size * sized.noise[frame].abs() + 1e-9
        }

        for other in stretch.first..=stretch.last {
          if sized.sizes[other] >= size - 1e-10 { continue }
          if other < index {
            from = max(from, scene.first_frame(other + 1) + scene.period)
          }

          if other > index {
            to = min(to, scene.cues[other - 1].last_frame - scene.period)
          }
        }

        for frame in from..=to { expect sized.has_size(frame, size) }
      }
    }
  }
}

test "the bob never falls below the least size of its stretch, which is the most that fits" (
  sample: MixedScene,
) {
  scene = sample.scene()
  for axis in Axis.all {
    sized = SizedPlan(scene, axis)
    for stretch in scene.stretches() {
      least = sized.sizes[stretch.first..=stretch.last].min() else panic("a stretch has a cue")
      (first, last) = scene.frames_of(stretch)
      for frame in first..=last {
        expect sized.offset(frame).abs() >= least * sized.noise[frame].abs() - 1e-9
      }

      expect any index in stretch.first..=stretch.last {
        F64(scene.cues[index].drift.on(axis)) <= least + 1e-9
          or sized.load_with(scene, index, least + 0.01) >= 1.0 - 1e-9
      }
    }
  }
}

const roomy_limits = Limits { speed: 1_000_000_000, acceleration: 1_000_000_000 }

test "asking for less isn't losing any" (sample: MixedScene) {
  scene = Scene { ..sample.scene(), limits: roomy_limits }
  for axis in Axis.all { expect Plan(scene, axis).shares.all(share => share == 1.0) }
}

fn eased(from: F64, to: F64, frames: Int) -> F64 {
  done = (F64(frames) / 150.0).clamp(0.0, 1.0)
  from + (to - from) * (3.0 * done.powi(2) - 2.0 * done.powi(3))
}

test "at a float the drift changes over a period, on the side of the larger" {
  (small, middle, large) = each((0, 40, 250), (249, 250, 251), (0, 1, 100_000))
  rows = List.filled(3, (500, 0, Ending.float)) + [(500, 0, :land)]

  // Each cue sways, since a float beside one with no drift at all is a landing.
  heights = [small, middle, large, small]
  scene = with_drifts(vertical(roomy_limits, 0, rows), index => DriftSize {
    x: 1,
    y: 0,
    z: heights[index],
  })

  sized = SizedPlan(scene, :z)
  for frame in 0..=1000 {
    expect sized.has_size(frame, eased(F64(small), F64(middle), frame - 501))
  }

  for frame in 1001..=1250 {
    expect sized.has_size(frame, eased(F64(middle), F64(large), frame - 1001))
  }

  for frame in 1251..=2000 {
    expect sized.has_size(frame, eased(F64(small), F64(large), 1500 - frame))
  }
}

test "the bob eases from what a fast fly-in has room for to the next cue's drift, without a dip" {
  rows = [(225, -3000, Ending.float), (750, -3000, Ending.land)]
  (drift, reported) = each((250, 8.0), (1000, 2.0))
  sized = SizedPlan(with_heights(vertical(winch_limits, 0, rows), [drift, 40]), :z)
  expect sized.plan.shares.map(share => percent(share)) == [reported, 100.0]
  for frame in 0..=975 {
    expect sized.has_size(frame, eased(sized.sizes[0], 40.0, frame - 226))
  }
}

// A hang in which each cue has 1 mm more drift than the one before.
fn swell(limits: Limits, least: Int) -> Scene {
  rows = List.filled(399, (25, 0, Ending.float)) + [(25, 0, :land)]
  scene = with_heights(vertical(limits, 0, rows), List.filled_by(400, index => least + index))
  Scene { ..scene, period: 10 }
}

test "in a swell of hundreds of drifts, each cue has its own, and only late joins dip a little" {
  least = each(1, 100_000)
  scene = swell(roomy_limits, least)
  sized = SizedPlan(scene, :z)
  expect sized.plan.shares.all(share => share == 1.0)
  for index in 0..400 {
    (first, last) = scene.frames_of(Run { first: index, last: index })
    own = F64(least + index)
    lowest = if index < 100 { own - 1.0 } else { (own - 1.0) / 1.05 }
    for frame in first..=last {
      (offset, noise) = (sized.offset(frame).abs(), sized.noise[frame].abs())
      expect lowest * noise - 1e-9 <= offset <= own * noise + 1e-9
      if first + 10 <= frame <= last - 10 { expect sized.has_size(frame, own) }
    }
  }
}

test "a swell that outgrows the limits still fits them" {
  scene = swell(
    each(Limits { speed: 150, acceleration: 1000 }, Limits { speed: 1000, acceleration: 150 }),
    1,
  )
  plan = Plan(scene, :z)
  expect plan.shares[..110].all(share => share == 1.0) and plan.shares.any(share => share < 0.9)
  expect load(scene.limits, 0, plan.route.size - 1, plan.route.size, frame => plan.route[frame])
    <= 1.0 + 1e-9
}
