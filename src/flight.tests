import ./checks { brief_line }
import ./cue { DriftSize, Ending }
import ./cues {
  LoneCue, MixedScene, Sample, SampleScene, crossing, name_of, vertical, with_drifts, with_heights,
}
import ./winch { Frames, Limits }

test "every axis lands on time, within the limits" (sample: Sample) {
  cue = sample.cue()
  flight = cue.flown()
  for axis in Axis.all {
    track = flight.track(axis)
    expect track.size == cue.duration + 1
    expect track[0] == cue.start.on(axis) and track[cue.duration] == cue.end.on(axis)
    expect checks.keeps_to_limits(track, sample.speed, sample.acceleration)
  }
}

test "the straight route asks no more than the limits give" (sample: Sample) {
  route = sample.cue().straight_move().route()
  for axis in Axis.all {
    var previous = 0.0
    for frame in 1..=route.size {
      step = if frame < route.size { (route[frame] - route[frame - 1]).on(axis) } else { 0.0 }
      expect step.abs() <= F64(sample.speed) + 1e-9
      expect (step - previous).abs() <= F64(sample.acceleration) + 1e-9
      previous = step
    }
  }
}

test "a cue that's too short is refused with the shortest duration" {
  // 19 frames to reach full speed and 19 to stop cover 760 mm. The other 5,240 mm take 131.
  expect crossing(each(0, 1, 168)).flown() fails ShortCues { cues }
    and cues.map(short => short.shortest) == [169]
  expect crossing(169).flown().x.last() == 3000
}

test "the move is a straight line, to the millimetre" {
  flight = crossing(each(169, 200, 300, 1000)).flown()
  for frame, x in flight.x {
    along = F64(x + 3000) / 6000.0
    expect (F64(flight.y[frame]) - 1500.0 * along).abs() <= 1.0
    expect (F64(flight.z[frame]) - (6000.0 - 2000.0 * along)).abs() <= 1.0
  }
}

test "a cue with time to spare eases in and out" {
  // Ramps of 212.5 frames lead to a cruise of 7.61 mm a frame.
  x = crossing(1000).flown().x
  expect [x[10], x[250], x[500], x[990]] == [-2998, -1902, 0, 2998]
}

test "a long cue that cruises near its speed limit doesn't lurch off" {
  x = LoneCue { ..crossing(750), limits: Limits { speed: 12, acceleration: 3 } }.flown().x
  expect checks.steps_of(x).first_items(11).all(step => step <= 2)
}

test "a cue that goes nowhere can take no time" {
  cue = crossing(0)
  expect LoneCue { ..cue, end: cue.start }.flown().z == [6000]
}

fn hover(duration: Frames, seed: u64) -> LoneCue {
  cue = crossing(duration)
  LoneCue { ..cue, end: cue.start, drift: DriftSize { x: 100, y: 100, z: 200 }, seed }
}

fn widest_gap(a: [Int], b: [Int]) -> Int {
  List.filled_by(a.size, frame => (a[frame] - b[frame]).abs()).max() else panic("there are frames")
}

test "the drift is about as big as asked for, and no bigger, all along the move" {
  still = crossing(3000)
  drift = DriftSize { x: 80, y: 0, z: 200 }
  lively = LoneCue { ..still, drift, seed: each(u64(0), 1, 2) }.flown()
  for axis in Axis.all {
    gap = widest_gap(lively.track(axis), still.flown().track(axis))
    expect drift.on(axis) * 3 / 4 <= gap <= drift.on(axis)
  }
}

test "the drift is gentle, and fades in and out" {
  z = hover(3000, each(u64(0), 1, 2)).flown().z
  expect checks.keeps_to_limits(z, speed: 12, acceleration: 2)
  expect (z.first_items(5) + z.last_items(5)).all(height => height == 6000)
}

test "a seed always gives the same motion, and another seed gives its own" (seed: u64) {
  z = hover(1000, seed).flown().z
  expect hover(1000, seed).flown().z == z
  expect widest_gap(hover(1000, seed +% 1).flown().z, z) > 100
}

test "each axis's drift depends on the seed" (seed: u64) {
  (first, second) = (hover(3000, seed).flown(), hover(3000, seed +% 1).flown())
  for axis in Axis.all {
    expect widest_gap(first.track(axis), second.track(axis))
      > first.scene.cues[0].drift.on(axis) / 2
  }
}

test "a bob takes roughly one period" (seed: u64) {
  period = each(40, 150)
  cue = LoneCue { ..hover(100 * period, seed), period }
  rises_and_falls =
    checks.steps_of(cue.flown().z).filter(step => step != 0).map(step => step.sign())
  expect 90 <= rises_and_falls.chunks_by(sign => sign).size / 2 <= 150
}

test "no half minute of the bob comes round again in an hour" {
  z = hover(90_000, 0).flown().z
  for later in 1000..89_000 {
    expect any frame in 0..750 { (z[later + frame] - z[500 + frame]).abs() > 20 }
  }
}

test "a drift that's too lively shrinks on just that axis, and keeps its shape" {
  cue = hover(3000, 0)
  free = cue.flown()
  calmed = LoneCue { ..cue, limits: Limits { speed: 4, acceleration: 2 } }.flown()
  share = calmed.drift_shares[0].z
  expect 0.3 < share < 0.6 and calmed.drift_shares[0].x == 1.0
  for frame, height in calmed.z {
    expect (F64(height - 6000) - share * F64(free.z[frame] - 6000)).abs() <= 1.0
  }
}

test "every axis of a scene keeps the rules" (sample: MixedScene) {
  scene = sample.each_scene()
  flown = plan(scene)
  for axis in Axis.all { checks.expect_scene_is_kept(scene, axis, flown.track(axis)) }
}

test "a scene of one cue has the positions of that cue alone" (sample: Sample) {
  alone = sample.cue().flown()
  flown = plan(SampleScene { first: sample, floats: false, later: [] }.scene())
  expect (flown.x, flown.y, flown.z) == (alone.x, alone.y, alone.z)
}

test "with no drift, each later cue rests for a frame and then moves as it would alone" (
  sample: SampleScene,
) {
  drift = DriftSize { x: 0, y: 0, z: 0 }
  scene = with_drifts(sample.scene(), _ => drift)
  var cue = LoneCue { ..sample.first.cue(), drift }
  var stitched: List<Flight> = [cue.flown()]
  for index in 1..scene.cues.size {
    duration = scene.cues[index].last_frame - scene.cues[index - 1].last_frame
    cue = LoneCue { ..cue, start: cue.end, end: scene.cues[index].end, duration: duration - 1 }
    stitched.push(cue.flown())
  }

  flown = plan(scene)
  for axis in Axis.all {
    expect flown.track(axis) == stitched.flat_map(alone => copy alone.track(axis))
  }
}

test "cutting a hang into cues that float doesn't change it" (seed: u64) {
  limits = Limits { speed: 40, acceleration: each(1, 3) }
  (duration, count) = each((1, 900), (7, 128), (300, 3))
  cut = vertical(limits, 150, List.filled(count, (duration, 0, Ending.float)) + [(1, 0, :land)])
  whole = vertical(limits, 150, [(cut.last_frame(), 0, :land)])
  (flown, expected) = (plan(Scene { ..cut, seed }), plan(Scene { ..whole, seed }))
  expect flown.z == expected.z and flown.lost_drift().is_empty()
}

// Each move takes 169 frames.
fn out_and_back(durations: [Int; 3], ending: Ending) -> Scene {
  rows = [
    (durations[0], 6000, ending),
    (durations[1], 6000, ending),
    (durations[2], 0, Ending.land),
  ]
  vertical(Limits { speed: 40, acceleration: 2 }, 250, rows)
}

test "a later cue needs one frame more than it would alone, whatever floats or lands" {
  ending = each(Ending.all)
  expect plan(out_and_back([169, 1, 170], ending)).z.size == 341

  (durations, expected) = each(
    ([168, 1, 170], "cue 0: 169"),
    ([169, 0, 170], "cue 1: 1"),
    ([169, 1, 169], "cue 2: 170"),
    ([0, 0, 0], "cue 0: 169, cue 1: 1, cue 2: 170"),
  )
  expect plan(out_and_back(durations, ending)) fails ShortCues { cues }
    and cues.map(short => "{name_of(short.cue)}: {short.shortest}").join(", ") == expected
}

test "a brief stretch is reported under its last cue, with the least duration that cures it" {
  // The first stretch starts on frame 0, and the second on the frame after the landing.
  (second, fourth, expected) = each(
    (69, 70, ["cue 1: {brief_line(70)}", "cue 3: {brief_line(71)}"][..]),
    (70, 1, ["cue 3: {brief_line(71)}"][..]),
    (1, 71, ["cue 1: {brief_line(70)}"][..]),
    (70, 71, []),
  )

  rows = [
    (30, 0, Ending.float),
    (second, 0, Ending.land),
    (30, 0, :float),
    (fourth, 0, Ending.land),
  ]
  expect plan(vertical(Limits { speed: 40, acceleration: 3 }, 250, rows)).lost_drift() == expected
}

test "a stretch is only too brief if one of its own cues has some drift" {
  (drifts, expected) = each(
    ([0, 0, 0, 250], []),
    ([250, 0, 0, 250], []),
    ([0, 1, 0, 0], ["cue 1: {brief_line(101)}"][..]),
    ([0, 0, 1, 0], ["cue 2: {brief_line(101)}"][..]),
    ([0, 1, 1, 0], ["cue 2: {brief_line(71)}"][..]),
  )

  rows = [(300, 0, Ending.land), (30, 0, Ending.float), (40, 0, Ending.land), (300, 0, Ending.land)]
  scene = with_heights(vertical(Limits { speed: 40, acceleration: 3 }, 0, rows), drifts)
  expect plan(scene).lost_drift() == expected
}

test "the prop holds still for a cue with no drift, between two that float" (seed: u64) {
  rows = [(400, -1200, Ending.float), (250, -1200, Ending.float), (900, 0, Ending.land)]
  scene = with_heights(vertical(Limits { speed: 40, acceleration: 3 }, 0, rows), [250, 0, 40])
  flown = plan(Scene { ..scene, seed })
  expect flown.z[398..=653].all(height => height == -1200) and flown.lost_drift().is_empty()
}

test "a float beside a cue with no drift gives the positions and the lines of a landing" (
  sample: MixedScene,
  are_still: [Bool; 7],
) {
  no_drift = DriftSize { x: 0, y: 0, z: 0 }
  mixed = sample.scene()

  // The second period makes every stretch too brief.
  period = each(mixed.period, 2 * mixed.last_frame() + 1)
  scene = Scene {
    ..with_drifts(mixed, index => if are_still[index] {
      no_drift
    } else {
      mixed.cues[index].drift
    }),
    period,
  }

  cues = List.filled_by(scene.cues.size, index => {
    is_beside_still = scene.cues[index..].first_items(2).any(cue => cue.drift == no_drift)
    if is_beside_still {
      Cue { ..scene.cues[index], drawn_ending: :land }
    } else {
      scene.cues[index]
    }
  })

  (flown, landed) = (plan(scene), plan(Scene { ..scene, cues }))
  expect (flown.x, flown.y, flown.z) == (landed.x, landed.y, landed.z)
  expect flown.lost_drift() == landed.lost_drift()
  for cue in scene.cues.filter(cue => cue.drift == no_drift) {
    expect not flown.lost_drift().any(line => line.starts_with("{name_of(cue)}:"))
  }
}
